// Compares a thread across several dumps of one freeze.
import ./dump { Lock, Thread, ThreadId }
import ./report { Report }

pub table Motion | mark: Str | phrase: Str {
  stayed         | "stayed"  | "stayed put"
  moved          | "moved"   | "moved"
  unclear        | "unclear" | "can't be compared"
}

// These are compared separately, since a dump can record a thread's calls and not its locks.
pub type Aspect = calls | locks

// A dump that lacks the thread, or has no stack for it, says nothing about it. One in which no
// thread has a lock says nothing about its locks.
pub fn sighting(report: Report, id: ThreadId, aspect: Aspect) -> read Thread? {
  thread = try report.dump().threads.get(id)
  if thread.calls.is_empty() { return none }
  if aspect == :locks and not report.locks.has_held_or_wanted() { return none }
  thread
}

pub spec fn shows(report: Report, id: ThreadId, aspect: Aspect) -> Bool {
  report.dump().threads.get(id) is some(thread)
    and thread.calls.size > 0
    and (aspect == :calls or report.dump().has_locks())
}

pub spec fn disagree(a: Report, b: Report, id: ThreadId, aspect: Aspect) -> Bool {
  shows(a, id, aspect)
    and shows(b, id, aspect)
    and differ(a.dump().threads[id], b.dump().threads[id], aspect)
}

pub spec fn differ(a: Thread, b: Thread, aspect: Aspect) -> Bool {
  match aspect {
    :calls => a.calls != b.calls
    :locks => any lock: Lock {
      a.holds.has(lock) != b.holds.has(lock) or a.wants.has(lock) != b.wants.has(lock)
    }
  }
}

pub spec fn any_disagree(reports: [Report], id: ThreadId, aspect: Aspect) -> Bool {
  any a in reports {
    any b in reports { disagree(a, b, id, aspect) }
  }
}

// It moved if two dumps that have a stack for it give it different calls or offsets, or both have
// locks and give it different ones.
pub spec fn has_moved(reports: [Report], id: ThreadId) -> Bool {
  any_disagree(reports, id, :calls) or any_disagree(reports, id, :locks)
}

// Otherwise it stayed put, but only if several dumps have stacks and all of those show it.
pub spec fn has_stayed(reports: [Report], id: ThreadId) -> Bool {
  not has_moved(reports, id) and several_have_stacks(reports) and every report in reports {
    if report.dump().has_stacks() { shows(report, id, :calls) }
  }
}

spec fn several_have_stacks(reports: [Report]) -> Bool {
  any later in 0..reports.size {
    any earlier in 0..later {
      reports[earlier].dump().has_stacks() and reports[later].dump().has_stacks()
    }
  }
}

pub spec fn is_right(motion: Motion, reports: [Report], id: ThreadId) -> Bool {
  (motion == :moved) == has_moved(reports, id) and (motion == :stayed) == has_stayed(reports, id)
}

pub fn motion_of(reports: [Report], id: ThreadId) -> Motion {
  claim is_right(result, reports, id)

  // A long log has thousands of dumps, so the thread is looked for in all of them just once.
  showing = reports.filter_map(report => if_shown(report, id))

  // Only dumps that show it can disagree, so the others can be left out.
  prove every aspect: Aspect {
    any_disagree(reports, id, aspect) == any a in showing {
      any b in showing { disagree(a, b, id, aspect) }
    }
  }

  if varies(showing, id, :calls) or varies(showing, id, :locks) { return :moved }

  // Only a dump that has stacks can show it, so the counts are equal just if all of those do.
  prove showing.size == reports.count(report => shows(report, id, :calls))
  prove every report in reports {
    if shows(report, id, :calls) { report.has_stacks }
  }

  prove if every report in reports { shows(report, id, :calls) == report.has_stacks } {
    showing.size == reports.count(report => report.has_stacks)
  }

  prove several_have_stacks(reports) == (reports.count(report => report.has_stacks) >= 2)
  if showing.size >= 2 and showing.size == reports.count(report => report.has_stacks) {
    :stayed
  } else {
    :unclear
  }
}

fn if_shown(report: Report, id: ThreadId) -> read Report? {
  if sighting(report, id, :calls) is none { none } else { report }
}

fn varies(reports: [read Report], id: ThreadId, aspect: Aspect) -> Bool {
  claim result == any a in reports {
    any b in reports { disagree(a, b, id, aspect) }
  }

  seen = reports.filter_map(report => sighting(report, id, aspect))
  if seen.any(thread => not is_same(thread, seen[0], aspect)) { return true }

  prove every report in reports {
    if shows(report, id, aspect) {
      seen.size > 0 and not differ(report.dump().threads[id], seen[0], aspect)
    }
  }

  false
}

// Names aren't compared, since a kworker's shows its latest job.
fn is_same(a: Thread, b: Thread, aspect: Aspect) -> Bool {
  claim result == not differ(a, b, aspect)

  match aspect {
    :calls => a.calls == b.calls
    :locks => a.holds == b.holds and a.wants == b.wants
  }
}

// The harm: a stray list of locks, anywhere among the dumps, changes who stayed put or moved.
pub proof fn stackless_dump_is_ignored(
  before: [Report],
  added: Report,
  after: [Report],
  id: ThreadId,
) {
  require not added.dump().has_stacks()
  claim has_moved(before + [added] + after, id) == has_moved(before + after, id)
  claim has_stayed(before + [added] + after, id) == has_stayed(before + after, id)
}

pub spec fn have_same_calls_and_locks(first: [Report], second: [Report]) -> Bool {
  first.size == second.size
    and every at in 0..first.size { first[at].dump().has_same_calls_and_locks(second[at].dump()) }
}

pub proof fn only_calls_and_locks_decide_motion(first: [Report], second: [Report], id: ThreadId) {
  require have_same_calls_and_locks(first, second)
  claim has_moved(first, id) == has_moved(second, id)
  claim has_stayed(first, id) == has_stayed(second, id)

  prove every at in 0..first.size {
    shows(first[at], id, :calls) == shows(second[at], id, :calls)
  }

  prove every at in 0..first.size {
    first[at].dump().has_locks() == second[at].dump().has_locks()
  }

  prove every i in 0..first.size {
    every j in 0..first.size {
      every aspect: Aspect {
        disagree(first[i], first[j], id, aspect) == disagree(second[i], second[j], id, aspect)
      }
    }
  }
}
