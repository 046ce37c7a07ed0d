// Compares a thread's history, from a dump's text to the words of its rows, with a slow model.
import random
import ./filter { Filter }
import ./pages
import ./shorthand { loaded }

// These are in byte order, which isn't that of a dictionary or of their numbers.
const lock_names = ["L10", "L9", "Z", "a", "a b", "é"]
const frames = ["__schedule", "f", "f+0x1", "f+0x1/0x8 [touch]", "g+0x1"]

// The lines that one dump has below `thread 7`, as a keyword and the rest.
type Lines = List<(Text, Text)>

fn calls_in(lines: Lines) -> List<Text> { lines.filter(line => line.0 == "at").map(line => line.1) }

fn model_call_changes(before: Lines, after: Lines) -> List<Text> {
  for at in 0..before.size + after.size {
    was = calls_in(before).get(at) else "(no call)"
    now = calls_in(after).get(at) else "(no call)"
    if was != now {
      return ["call {at + 1} was {was}", "call {at + 1} is now {now}"]
    }
  }

  []
}

fn model_lock_changes(before: Lines, after: Lines) -> List<Text> {
  var found = List<Text>()
  for keyword in ["holds", "wants"] {
    for (words, having, lacking) in [("no longer", before, after), ("now", after, before)] {
      for lock in lock_names {
        line: (Text, Text) = (keyword, lock)
        if having.has(line) and not lacking.has(line) { found.push("{words} {keyword} {lock}") }
      }
    }
  }

  found
}

// `others` has the lines that each dump has below `thread 8`.
fn model_history(dumps: [Lines], others: [Lines]) -> List<Text> {
  var history = List<Text>(), with_stacks = List<Lines>(), with_locks = List<Lines>()
  var is_missed = false
  for at, lines in dumps {
    history.push("in dump {at + 1}")
    if calls_in(lines).is_empty() {
      if not calls_in(others[at]).is_empty() { is_missed = true }
      continue
    }

    if with_stacks.last() is some(before) { history += model_call_changes(before, lines) }
    with_stacks.push(lines)

    if (lines + others[at]).all(line => line.0 == "at") { continue }
    if with_locks.last() is some(before) { history += model_lock_changes(before, lines) }
    with_locks.push(lines)
  }

  unmoved = if with_stacks.size >= 2 and not is_missed { "stayed put" } else { "can't be compared" }
  history.insert(0, if history.size > dumps.size { "moved" } else { unmoved })
  history
}

fn random_line(edit rng: random.Rng) -> (Text, Text) {
  keyword = ["at", "holds", "wants"][rng.below(3)]
  if keyword == "at" { return (keyword, frames[rng.below(frames.size)]) }
  (keyword, lock_names[rng.below(lock_names.size)])
}

// Most are small edits, since unrelated dumps would nearly always differ in their first call.
type Edit =
  | keep
  | add_line
  | drop_line
  | reorder_locks
  | drop_locks
  | drop_stack
  | drop_thread
  | start_over

fn edited(take lines: Lines, how: Edit, edit rng: random.Rng) -> Lines {
  match how {
    :keep => {}
    :add_line => lines.insert(rng.below(lines.size + 1), random_line(edit rng))
    :drop_line => if not lines.is_empty() { _ = lines.remove(rng.below(lines.size)) }
    :reorder_locks => lines.sort_by(line => if line.0 == "at" { "" } else { line.1 })
    :drop_locks => lines.retain(line => line.0 == "at")
    :drop_stack => lines.retain(line => line.0 != "at")
    :drop_thread => lines.clear()
    :start_over => lines = List.filled_by(rng.below(20), _ => random_line(edit rng))
  }

  lines
}

fn written(heading: Str, lines: Lines) -> Text {
  "{heading}; " + lines.map(line => "{line.0} {line.1}; ").join("")
}

fn expect_history_of_model(seed: u64, edits: [Edit]) {
  var rng = random.new(seed)
  usual = edited([], :start_over, edit rng)
  var dumps = edits.map(how => edited(usual, how, edit rng))
  while dumps.size < 2 { dumps.push(usual) }

  others = dumps.map(_ => List.filled_by(rng.below(2), _ => random_line(edit rng)))
  freeze = loaded(List.filled_by(dumps.size, at => {
    own = if dumps[at].is_empty() { "" } else { written("thread 7 job{rng.below(3)}", dumps[at]) }
    own + written("thread 8", others[at])
  }))

  expected = model_history(dumps, others)
  for at, lines in dumps {
    if lines.is_empty() { continue }
    shown = pages.sheet_for(freeze, at, :thread(7), Filter {}).rows
    start = shown.find_where(row => row.label == "dumps") else panic("there's no history")
    expect shown[start..].map(row => "{row.subject.trim()}") == expected
    expect shown[start..].all(row => row.link is none)
  }
}

test "a history is the model's, whatever the thread is called" (seed: u64, edits: List<Edit>) {
  set_time_limit(120s)
  expect_history_of_model(seed, edits)
}

// Over many dumps a thread nearly always moves, so the test above seldom has one that stayed put.
test "a history is the model's after any three edits" {
  edits = [each(Edit.all), each(Edit.all), each(Edit.all)]
  for seed in 0..4 { expect_history_of_model(u64(seed), edits) }
}
