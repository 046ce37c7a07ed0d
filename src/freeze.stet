// All the dumps of one freeze, in the order that the user named them.
import ./dump { ThreadId }
import ./motion { Motion }
import ./report { Report }

pub type Freeze { pub readonly reports: List<Report>, motions: Map<ThreadId, Motion> }
  where reports.size > 0
  claim every id, stored in @motions { motion.is_right(stored, @reports, id) }
  claim every report in @reports {
    every id, _ in report.dump().threads { @motions.has(id) }
  }

pub fn Freeze.new(take reports: List<Report>) -> Freeze {
  require reports.size > 0
  claim identical(result.reports, reports)

  var motions = Map<ThreadId, Motion>()
  for report in reports {
    invariant every id, stored in motions { motion.is_right(stored, reports, id) }

    for id, _ in report.dump().threads {
      if not motions.has(id) { motions[id] = motion.motion_of(reports, id) }
    }
  }

  Freeze { reports, motions }
}

pub fn Freeze.has_several_dumps(self) -> Bool { @reports.size > 1 }

pub fn Freeze.has_log(self) -> Bool { @reports.any(report => report.unread is not none) }

pub fn Freeze.has_idle(self) -> Bool { @reports.any(report => not report.idle.is_empty()) }

// The thread has to be in at least one of the dumps.
pub fn Freeze.motion(self, id: ThreadId) -> Motion {
  claim motion.is_right(result, @reports, id)

  @motions[id]
}

// Returns a word for how these threads moved, which is empty if there's nothing to compare.
pub fn Freeze.mark(self, ids: [ThreadId]) -> Str {
  claim (result == "") == (ids.size == 0 or @reports.size == 1)
  claim if result != "" {
    (result == "stayed") == every id in ids { motion.has_stayed(@reports, id) }
  }

  claim if result != "" {
    (result == "moved") == every id in ids { motion.has_moved(@reports, id) }
  }

  claim if result != "" {
    (result == "unclear") == every id in ids { motion.is_right(:unclear, @reports, id) }
  }

  claim result is "" | "stayed" | "moved" | "unclear" | "mixed"

  // The harm: she passes over a group as stuck, though some dump has one of its threads elsewhere.
  claim if result == "stayed" {
    every id in ids {
      every a in @reports {
        every b in @reports {
          if a.dump().has_stacks() and b.dump().has_stacks() {
            a.dump().threads.get(id) is some(in_a)
              and b.dump().threads.get(id) is some(in_b)
              and in_a.calls == in_b.calls
          }
        }
      }
    }
  }

  if ids.is_empty() or not @has_several_dumps() { return "" }
  first = @motion(ids[0])
  if ids.all(id => @motion(id) == first) { first.mark } else { "mixed" }
}

// Like the other claims about marks, this is about the calls that return.
pub proof fn only_calls_and_locks_decide_marks(first: Freeze, second: Freeze, ids: List<ThreadId>) {
  require motion.have_same_calls_and_locks(first.reports, second.reports)
  claim if first.mark(ids) returns before {
    if second.mark(ids) returns after { before == after }
  }

  prove every id in ids {
    motion.has_moved(first.reports, id) == motion.has_moved(second.reports, id)
      and motion.has_stayed(first.reports, id) == motion.has_stayed(second.reports, id)
  } by {
    motion.only_calls_and_locks_decide_motion(first.reports, second.reports, id)
  }
}
