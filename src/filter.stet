// Chooses the threads that the lists are about.
import ./dump { Thread, ThreadId }
import ./freeze { Freeze }
import ./motion { Motion }
import ./report { Report }

// `function` is any part of a function's name, in either case. If it's blank, every stack matches.
pub data Filter { function: Text = "", motion: Motion? = none }

pub fn Filter.is_on(self) -> Bool { not @function.is_blank() or @motion is not none }

// Finishes the phrase "only threads".
pub fn Filter.description(self) -> Text {
  var parts = List<Text>()
  if not @function.is_blank() { parts.push("in {@function.trim()}") }
  if @motion is some(wanted) { parts.push("that {wanted.phrase}") }
  parts.join(" ")
}

pub fn Filter.with_next_motion(self) -> Filter {
  next = if @motion is some(current) { Int(current) + 1 } else { 0 }
  Filter { ..self, motion: Motion.all.get(next) }
}

pub fn Filter.select(self, freeze: Freeze, report: Report) -> Set<ThreadId> {
  part = @function.trim().lower_ascii()
  var chosen = Set.of(report.locks.dump.threads.keys())
  if not part.is_empty() { chosen.retain(id => calls(report.thread(id), part)) }
  if @motion is some(wanted) { chosen.retain(id => freeze.motion(id) == wanted) }
  chosen
}

fn calls(thread: Thread, part: Str) -> Bool {
  thread.calls.any(call => call.function.lower_ascii().contains(part))
}
