// Compares a thread across several dumps of one freeze.
import ./dump { Thread, ThreadId }
import ./report { Report }

pub table Motion | mark: Str | phrase: Str {
  stayed         | "stayed"  | "stayed put"
  moved          | "moved"   | "moved"
  unclear        | "unclear" | "can't be compared"
}

// A dump that lacks the thread, or has no stack for it, says nothing about where it was.
pub fn sighting(report: Report, id: ThreadId) -> read Thread? {
  thread = try report.locks.dump.threads.get(id)
  if thread.calls.is_empty() { none } else { thread }
}

spec fn shows(report: Report, id: ThreadId) -> Bool {
  report.locks.dump.threads.get(id) is some(thread) and thread.calls.size > 0
}

spec fn disagree(a: Report, b: Report, id: ThreadId) -> Bool {
  shows(a, id) and shows(b, id) and a.locks.dump.threads[id] != b.locks.dump.threads[id]
}

// It moved if two dumps record it differently.
pub spec fn has_moved(reports: [Report], id: ThreadId) -> Bool {
  any a in reports {
    any b in reports { disagree(a, b, id) }
  }
}

// Otherwise it stayed put, but only if there are several dumps and all of them show it.
pub spec fn has_stayed(reports: [Report], id: ThreadId) -> Bool {
  not has_moved(reports, id) and reports.size >= 2 and every report in reports { shows(report, id) }
}

pub spec fn is_right(motion: Motion, reports: [Report], id: ThreadId) -> Bool {
  (motion == :moved) == has_moved(reports, id) and (motion == :stayed) == has_stayed(reports, id)
}

pub fn motion_of(reports: [Report], id: ThreadId) -> Motion {
  claim is_right(result, reports, id)

  seen = reports.filter_map(report => sighting(report, id))
  if seen.any(thread => thread != seen[0]) { return :moved }
  if seen.size >= 2 and seen.size == reports.size { :stayed } else { :unclear }
}
