import ./shorthand { parsed }

fn members(text: Str) -> List<List<ThreadId>> {
  group_by_stack(parsed(text)).map((_, ids) => ids.keys())
}

test "offsets, names and locks don't split a group" {
  expect members("thread 1 a; at f+0x10; holds x; thread 2 b; at f+0x24; wants y") == [[1, 2]]
}

test "the order and the depth of the calls do" {
  expect members("thread 1; at f; at g; thread 2; at g; at f; thread 3; at f") == [[1], [2], [3]]
}

test "threads with no recorded stack have a group too" {
  expect members("thread 1; thread 2; at f; thread 3") == [[1, 3], [2]]
}
