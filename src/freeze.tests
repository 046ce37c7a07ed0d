import ./shorthand { loaded, numbered_threads }

// Each dump has threads 1 to 5 in `wait`, apart from one that's in `run`, or none if it's 0.
fn freeze_with(runners: [ThreadId]) -> Freeze {
  loaded(runners.map(runner => {
    numbered_threads([1, 2, 3, 4, 5].map(id => if id == runner { "at run" } else { "at wait" }))
  }))
}

test "a thread moved if it's elsewhere in any one of four dumps" {
  var runners: List<ThreadId> = [0, 0, 0, 0]
  runners[each(0..4)] = 2
  freeze = freeze_with(runners)
  expect freeze.motion(2) == :moved and freeze.motion(1) == :stayed
}

test "one thread that moved makes a group mixed, wherever it is in the group" {
  expect freeze_with([0, 0, each(1..=5)]).mark([1, 2, 3, 4, 5]) == "mixed"
}

test "a group whose threads all agree has their mark" {
  freeze = freeze_with([1, 2, 0])
  expect freeze.mark([1, 2]) == "moved" and freeze.mark([3, 4, 5]) == "stayed"
}

test "a thread that only the last dump has is unclear" {
  expect loaded(["thread 1", "thread 1", "thread 1; thread 2; at f"]).mark([1, 2]) == "unclear"
}
