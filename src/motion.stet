// Compares a thread across several dumps of one freeze.
import ./dump { Thread, ThreadId }
import ./report { Report }

pub table Motion | mark: Str | phrase: Str {
  stayed         | "stayed"  | "stayed put"
  moved          | "moved"   | "moved"
  unclear        | "unclear" | "can't be compared"
}

// A dump that lacks the thread, or has no stack for it, says nothing about where it was.
pub fn sighting(report: Report, id: ThreadId) -> read Thread? {
  thread = try report.locks.dump.threads.get(id)
  if thread.calls.is_empty() { none } else { thread }
}

pub spec fn shows(report: Report, id: ThreadId) -> Bool {
  report.locks.dump.threads.get(id) is some(thread) and thread.calls.size > 0
}

pub spec fn disagree(a: Report, b: Report, id: ThreadId) -> Bool {
  shows(a, id) and shows(b, id) and differ(a.locks.dump.threads[id], b.locks.dump.threads[id])
}

pub spec fn differ(a: Thread, b: Thread) -> Bool {
  a.calls != b.calls or a.holds != b.holds or a.wants != b.wants
}

// It moved if two dumps give it different calls, offsets or locks.
pub spec fn has_moved(reports: [Report], id: ThreadId) -> Bool {
  any a in reports {
    any b in reports { disagree(a, b, id) }
  }
}

// Otherwise it stayed put, but only if there are several dumps and all of them show it.
pub spec fn has_stayed(reports: [Report], id: ThreadId) -> Bool {
  not has_moved(reports, id) and reports.size >= 2 and every report in reports { shows(report, id) }
}

pub spec fn is_right(motion: Motion, reports: [Report], id: ThreadId) -> Bool {
  (motion == :moved) == has_moved(reports, id) and (motion == :stayed) == has_stayed(reports, id)
}

pub fn motion_of(reports: [Report], id: ThreadId) -> Motion {
  claim is_right(result, reports, id)

  seen = reports.filter_map(report => sighting(report, id))
  if seen.any(thread => not is_in_same_place(thread, seen[0])) { return :moved }

  prove every report in reports {
    if shows(report, id) {
      seen.size > 0 and not differ(report.locks.dump.threads[id], seen[0])
    }
  }

  prove not has_moved(reports, id)
  if seen.size >= 2 and seen.size == reports.size { :stayed } else { :unclear }
}

// Names aren't compared, since a kworker's shows its latest job.
fn is_in_same_place(a: Thread, b: Thread) -> Bool {
  claim result == not differ(a, b)

  a.calls == b.calls and a.holds == b.holds and a.wants == b.wants
}

// The dumps have the same threads, with the same calls and locks, but under any names, idle or not,
// and whatever locks they're unsure of.
pub spec fn are_renamed(first: [Report], second: [Report]) -> Bool {
  first.size == second.size and every at in 0..first.size {
    every id: ThreadId { is_renamed(first[at], second[at], id) }
  }
}

spec fn is_renamed(first: Report, second: Report, id: ThreadId) -> Bool {
  match (first.locks.dump.threads.get(id), second.locks.dump.threads.get(id)) {
    (some(a), some(b)) => b == Thread { ..a, name: b.name, unsure: b.unsure, is_idle: b.is_idle }
    (none, none) => true
    else => false
  }
}

pub proof fn names_are_ignored(first: [Report], second: [Report], id: ThreadId) {
  require are_renamed(first, second)
  claim has_moved(first, id) == has_moved(second, id)
  claim has_stayed(first, id) == has_stayed(second, id)

  prove every at in 0..first.size { is_renamed(first[at], second[at], id) }
  prove every at in 0..first.size { shows(first[at], id) == shows(second[at], id) }
  prove every i in 0..first.size {
    every j in 0..first.size {
      disagree(first[i], first[j], id) == disagree(second[i], second[j], id)
    }
  }
}
