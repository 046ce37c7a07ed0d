// Chooses the threads that the lists are about.
import ./dump { Thread, ThreadId }
import ./report { Report }

// `function` is any part of a function's name, in either case. If it's blank, every thread matches.
pub data Filter { function: Text = "" }

pub fn Filter.is_on(self) -> Bool { not @function.is_blank() }

// Finishes the phrase "only threads".
pub fn Filter.description(self) -> Text { "in {@function.trim()}" }

pub fn Filter.select(self, report: Report) -> Set<ThreadId> {
  part = @function.trim().lower_ascii()
  Set.of(report.locks.dump.threads.keys())
    .filter(id => part.is_empty() or calls(report.thread(id), part))
}

fn calls(thread: Thread, part: Str) -> Bool {
  thread.calls.any(call => call.function.lower_ascii().contains(part))
}
