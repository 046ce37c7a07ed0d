// Chooses the threads that the lists are about.
import unicode
import ./dump { Thread, ThreadId }
import ./freeze { Freeze }
import ./motion { Motion }
import ./report { Report }
import ./unseen

// `function` is any part of a function's name, in either case. If it's empty, every stack matches.
pub data Filter { function: Text = "", motion: Motion? = none, shows_idle: Bool = false }

// A name that's pasted often comes with characters around it that can't be seen.
pub fn Filter.trimmed(self) -> Str { unseen.trim(@function) }

pub fn Filter.has_function(self) -> Bool { not @trimmed().is_empty() }

// Leaving out the idle threads doesn't count, since the screen has other words for that.
pub fn Filter.is_on(self) -> Bool { @has_function() or @motion is not none }

pub fn Filter.with_next_motion(self) -> Filter {
  next = if @motion is some(current) { Int(current) + 1 } else { 0 }
  Filter { ..self, motion: Motion.all.get(next) }
}

fn Filter.part(self) -> Text { unicode.fold_simple(@trimmed()) }

pub spec fn Filter.keeps(self, freeze: Freeze, report: Report, id: ThreadId) -> Bool {
  report.dump().threads.get(id) is some(thread)
    and (not @has_function() or has_call(thread, @part()))
    and (if @motion is some(wanted) { motion.is_right(wanted, freeze.reports, id) })
}

spec fn has_call(thread: Thread, part: [u8]) -> Bool {
  any call in thread.calls { unicode.fold_simple(call.function).bytes.contains(part) }
}

// Returns the threads that match, which the list of causes is about.
pub fn Filter.select_including_idle(self, freeze: Freeze, report: Report) -> Set<ThreadId> {
  claim every id: ThreadId { result.has(id) == @keeps(freeze, report, id) }

  // The harm: rows are missing, and the screen doesn't say that a filter is on.
  claim if not @is_on() {
    every id, _ in report.dump().threads { result.has(id) }
  }

  part = @part()
  var chosen = Set.of(report.dump().threads.keys())
  if @has_function() { chosen.retain(id => calls(report.thread(id), part)) }
  prove every id: ThreadId {
    chosen.has(id)
      == (report.dump().threads.get(id) is some(thread)
        and (not @has_function() or has_call(thread, part)))
  }

  if @motion is some(wanted) { chosen.retain(id => freeze.motion(id) == wanted) }
  prove every id in chosen {
    if @motion is some(wanted) { motion.is_right(wanted, freeze.reports, id) }
  }

  chosen
}

// Also leaves out the idle threads, unless they've been brought back. The lists of threads and of
// groups are about these.
pub fn Filter.select_except_hidden_idle(self, freeze: Freeze, report: Report) -> Set<ThreadId> {
  claim every id: ThreadId {
    result.has(id)
      == (@keeps(freeze, report, id) and (@shows_idle or not report.dump().is_idle(id)))
  }

  var chosen = @select_including_idle(freeze, report)
  if not @shows_idle { chosen.retain(id => not report.idle.has(id)) }
  chosen
}

fn calls(thread: Thread, part: Str) -> Bool {
  claim result == has_call(thread, part)

  thread.calls.any(call => unicode.fold_simple(call.function).contains(part))
}
