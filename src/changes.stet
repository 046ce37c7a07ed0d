// What changed about a thread from one dump to a later one.
import ./dump { Call, Lock, Thread, ThreadId }
import ./motion { Aspect, disagree, shows }
import ./report { Report }

// Calls are numbered from 1, which is the innermost. One that's past the end of a stack is none.
pub type Change =
  | call_was(Int, Call?)
  | call_is_now(Int, Call?)
  | no_longer_holds(Lock)
  | now_holds(Lock)
  | no_longer_wants(Lock)
  | now_wants(Lock)

spec fn Change.aspect(self) -> Aspect {
  if self is :call_was(_, _) | :call_is_now(_, _) { :calls } else { :locks }
}

spec fn Change.is_between(self, before: Thread, after: Thread) -> Bool {
  match self {
    :call_was(number, call) => first_differ_at(before.calls, after.calls, number - 1)
      and call == before.calls.get(number - 1)
    :call_is_now(number, call) =>
      first_differ_at(before.calls, after.calls, number - 1) and call == after.calls.get(number - 1)
    :no_longer_holds(lock) => before.holds.has(lock) and not after.holds.has(lock)
    :now_holds(lock) => after.holds.has(lock) and not before.holds.has(lock)
    :no_longer_wants(lock) => before.wants.has(lock) and not after.wants.has(lock)
    :now_wants(lock) => after.wants.has(lock) and not before.wants.has(lock)
  }
}

spec fn are_between(changes: [Change], before: Thread, after: Thread, aspect: Aspect) -> Bool {
  every change: Change {
    changes.has(change) == (change.aspect() == aspect and change.is_between(before, after))
  }
}

spec fn first_differ_at(before: [Call], after: [Call], at: Int) -> Bool {
  0 <= at <= min(before.size, after.size)
    and before.get(at) != after.get(at)
    and every i in 0..at { before[i] == after[i] }
}

// Both dumps show this aspect of the thread, and none between them does.
spec fn are_compared(
  reports: [Report],
  earlier: Int,
  at: Int,
  id: ThreadId,
  aspect: Aspect,
) -> Bool {
  0 <= earlier < at < reports.size
    and shows(reports[earlier], id, aspect)
    and shows(reports[at], id, aspect)
    and every i in earlier + 1..at { not shows(reports[i], id, aspect) }
}

spec fn has_changed_in(reports: [Report], at: Int, id: ThreadId, aspect: Aspect) -> Bool {
  any earlier in 0..at {
    are_compared(reports, earlier, at, id, aspect)
      and disagree(reports[earlier], reports[at], id, aspect)
  }
}

pub spec fn has_changed(reports: [Report], at: Int, id: ThreadId) -> Bool {
  has_changed_in(reports, at, id, :calls) or has_changed_in(reports, at, id, :locks)
}

spec fn Change.is_under(self, reports: [Report], at: Int, id: ThreadId) -> Bool {
  any earlier in 0..at {
    are_compared(reports, earlier, at, id, @aspect())
      and @is_between(reports[earlier].dump().threads[id], reports[at].dump().threads[id])
  }
}

pub fn in_dump(reports: [Report], at: Size, id: ThreadId) -> List<Change> {
  require at < reports.size
  claim (result.size > 0) == has_changed(reports, at, id)

  // Every change is a true one, and none is left out.
  claim every change: Change { result.has(change) == change.is_under(reports, at, id) }

  // The harm: she's told that a thread took or let go of a lock, by a dump that printed none.
  claim if any change in result { change is not :call_was(_, _) | :call_is_now(_, _) } {
    reports[at].dump().has_locks() and any earlier in 0..at { reports[earlier].dump().has_locks() }
  }

  compare(reports, at, id, :calls) + compare(reports, at, id, :locks)
}

// Compares the dump with the nearest earlier one that shows this aspect of the thread.
fn compare(reports: [Report], at: Size, id: ThreadId, aspect: Aspect) -> List<Change> {
  require at < reports.size
  claim (result.size > 0) == has_changed_in(reports, at, id, aspect)
  claim every change: Change {
    result.has(change) == (change.aspect() == aspect and change.is_under(reports, at, id))
  }

  after = motion.sighting(reports[at], id, aspect) else return []
  for earlier in reverse 0..at {
    invariant every i in earlier..at { not shows(reports[i], id, aspect) }

    before = motion.sighting(reports[earlier], id, aspect) else continue
    return match aspect {
      :calls => call_changes(before, after)
      :locks => lock_changes(before, after)
    }
  }

  []
}

// Only the first call that differs is given.
fn call_changes(before: Thread, after: Thread) -> List<Change> {
  claim are_between(result, before, after, :calls)
  claim (result.size > 0) == motion.differ(before, after, :calls)

  if before.calls == after.calls { return [] }
  at = before.calls.common_prefix(after.calls).size
  [:call_was(at + 1, before.calls.get(at)), :call_is_now(at + 1, after.calls.get(at))]
}

fn lock_changes(before: Thread, after: Thread) -> List<Change> {
  claim are_between(result, before, after, :locks)
  claim (result.size > 0) == motion.differ(before, after, :locks)

  released = only_in(before.holds, after.holds).map(lock => Change.no_longer_holds(lock))
  taken = only_in(after.holds, before.holds).map(lock => Change.now_holds(lock))
  unwanted = only_in(before.wants, after.wants).map(lock => Change.no_longer_wants(lock))
  wanted = only_in(after.wants, before.wants).map(lock => Change.now_wants(lock))

  // Each list has just the true changes of its own kind.
  prove every change: Change {
    released.has(change)
      == (change is :no_longer_holds(lock) and before.holds.has(lock) and not after.holds.has(lock))
  }

  prove every change: Change {
    taken.has(change)
      == (change is :now_holds(lock) and after.holds.has(lock) and not before.holds.has(lock))
  }

  prove every change: Change {
    unwanted.has(change)
      == (change is :no_longer_wants(lock) and before.wants.has(lock) and not after.wants.has(lock))
  }

  prove every change: Change {
    wanted.has(change)
      == (change is :now_wants(lock) and after.wants.has(lock) and not before.wants.has(lock))
  }

  prove every change: Change {
    (released + taken + unwanted + wanted).has(change)
      == (released.has(change) or taken.has(change) or unwanted.has(change) or wanted.has(change))
  }

  released + taken + unwanted + wanted
}

// Returns the locks that `others` lacks, in byte order.
fn only_in(locks: Set<Lock>, others: Set<Lock>) -> List<Lock> {
  claim (result.size == 0) == every lock in locks { others.has(lock) }
  claim every lock: Lock {
    result.has(lock) == (locks.has(lock) and not others.has(lock))
  }

  locks.difference(others).keys().sorted()
}

pub proof fn moved_if_changed(reports: [Report], id: ThreadId) {
  claim motion.has_moved(reports, id) == any at in 0..reports.size { has_changed(reports, at, id) }

  disagree_if_changed(reports, id, :calls)
  disagree_if_changed(reports, id, :locks)
}

// If each dump agrees with the last one that shows the aspect, they all agree with one another.
proof fn disagree_if_changed(reports: [Report], id: ThreadId, aspect: Aspect) {
  claim motion.any_disagree(reports, id, aspect)
    == any at in 0..reports.size { has_changed_in(reports, at, id, aspect) }

  if every at in 0..reports.size { not has_changed_in(reports, at, id, aspect) } {
    prove every later in 0..reports.size {
      every earlier in 0..later { not disagree(reports[earlier], reports[later], id, aspect) }
    } by {
      agree_if_unchanged(reports, earlier, later, id, aspect)
    }
  }
}

proof fn agree_if_unchanged(
  reports: [Report],
  earlier: Int,
  later: Int,
  id: ThreadId,
  aspect: Aspect,
) {
  require 0 <= earlier < later < reports.size
  require every at in 0..reports.size { not has_changed_in(reports, at, id, aspect) }
  claim not disagree(reports[earlier], reports[later], id, aspect)
  decreases later - earlier

  if reports[earlier + 1..later].find_where(report => shows(report, id, aspect)) is some(skipped) {
    middle = earlier + 1 + skipped
    agree_if_unchanged(reports, earlier, middle, id, aspect)
    agree_if_unchanged(reports, middle, later, id, aspect)
  } else {
    // No dump between them shows it, so if these two do, they were compared directly.
    prove not has_changed_in(reports, later, id, aspect)
  }
}
