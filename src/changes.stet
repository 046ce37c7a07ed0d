// What changed about a thread from one dump to a later one.
import ./dump { Call, Lock, Thread, ThreadId }
import ./motion { disagree, shows }
import ./report { Report }

// Calls are numbered from 1, which is the innermost. One that's past the end of a stack is none.
pub type Change =
  | call_was(Int, Call?)
  | call_is_now(Int, Call?)
  | no_longer_holds(Lock)
  | now_holds(Lock)
  | no_longer_wants(Lock)
  | now_wants(Lock)

spec fn Change.is_between(self, before: Thread, after: Thread) -> Bool {
  match self {
    :call_was(number, call) => first_differ_at(before.calls, after.calls, number - 1)
      and call == before.calls.get(number - 1)
    :call_is_now(number, call) =>
      first_differ_at(before.calls, after.calls, number - 1) and call == after.calls.get(number - 1)
    :no_longer_holds(lock) => before.holds.has(lock) and not after.holds.has(lock)
    :now_holds(lock) => after.holds.has(lock) and not before.holds.has(lock)
    :no_longer_wants(lock) => before.wants.has(lock) and not after.wants.has(lock)
    :now_wants(lock) => after.wants.has(lock) and not before.wants.has(lock)
  }
}

spec fn are_between(changes: [Change], before: Thread, after: Thread) -> Bool {
  every change: Change { changes.has(change) == change.is_between(before, after) }
}

spec fn first_differ_at(before: [Call], after: [Call], at: Int) -> Bool {
  0 <= at <= min(before.size, after.size)
    and before.get(at) != after.get(at)
    and every i in 0..at { before[i] == after[i] }
}

// Both dumps have a stack for the thread, and none between them has.
spec fn are_compared(reports: [Report], earlier: Int, at: Int, id: ThreadId) -> Bool {
  0 <= earlier < at < reports.size
    and shows(reports[earlier], id)
    and shows(reports[at], id)
    and every i in earlier + 1..at { not shows(reports[i], id) }
}

pub spec fn has_changed(reports: [Report], at: Int, id: ThreadId) -> Bool {
  any earlier in 0..at {
    are_compared(reports, earlier, at, id) and disagree(reports[earlier], reports[at], id)
  }
}

// Compares the dump with the nearest earlier one that has a stack for the thread.
pub fn in_dump(reports: [Report], at: Size, id: ThreadId) -> List<Change> {
  require at < reports.size
  claim (result.size > 0) == has_changed(reports, at, id)

  // Every change is a true one, and none is left out.
  claim every earlier in 0..at {
    if are_compared(reports, earlier, at, id) {
      are_between(result, reports[earlier].thread(id), reports[at].thread(id))
    }
  }

  // The harm: she's told that a thread took or let go of a lock, by a dump that printed none.
  claim if any change in result { change is not :call_was(_, _) | :call_is_now(_, _) } {
    reports[at].locks.dump.has_locks()
      and any earlier in 0..at { reports[earlier].locks.dump.has_locks() }
  }

  after = motion.sighting(reports[at], id) else return []
  for earlier in reverse 0..at {
    invariant every i in earlier..at { not shows(reports[i], id) }

    before = motion.sighting(reports[earlier], id) else continue
    return between(before, after)
  }

  []
}

fn between(before: Thread, after: Thread) -> List<Change> {
  claim are_between(result, before, after)
  claim (result.size > 0) == motion.differ(before, after)

  calls = call_changes(before.calls, after.calls)
  released = only_in(before.holds, after.holds).map(lock => Change.no_longer_holds(lock))
  taken = only_in(after.holds, before.holds).map(lock => Change.now_holds(lock))
  unwanted = only_in(before.wants, after.wants).map(lock => Change.no_longer_wants(lock))
  wanted = only_in(after.wants, before.wants).map(lock => Change.now_wants(lock))

  // Each list has just the true changes of its own kind.
  prove every change: Change {
    calls.has(change)
      == (change is :call_was(_, _) | :call_is_now(_, _) and change.is_between(before, after))
  }

  prove every change: Change {
    released.has(change) == (change is :no_longer_holds(_) and change.is_between(before, after))
  }

  prove every change: Change {
    taken.has(change) == (change is :now_holds(_) and change.is_between(before, after))
  }

  prove every change: Change {
    unwanted.has(change) == (change is :no_longer_wants(_) and change.is_between(before, after))
  }

  prove every change: Change {
    wanted.has(change) == (change is :now_wants(_) and change.is_between(before, after))
  }

  prove every change: Change {
    (calls + released + taken + unwanted + wanted).has(change)
      == (calls.has(change)
        or released.has(change)
        or taken.has(change)
        or unwanted.has(change)
        or wanted.has(change))
  }

  prove (released.size + taken.size == 0) == (before.holds == after.holds)
  prove (unwanted.size + wanted.size == 0) == (before.wants == after.wants)
  calls + released + taken + unwanted + wanted
}

// Only the first call that differs is given.
fn call_changes(before: [Call], after: [Call]) -> List<Change> {
  claim (result.size == 0) == (before == after)

  if before == after { return [] }
  at = before.common_prefix(after).size
  [:call_was(at + 1, before.get(at)), :call_is_now(at + 1, after.get(at))]
}

// Returns the locks that `others` lacks, in byte order.
fn only_in(locks: Set<Lock>, others: Set<Lock>) -> List<Lock> {
  claim (result.size == 0) == every lock in locks { others.has(lock) }
  claim every lock: Lock {
    result.has(lock) == (locks.has(lock) and not others.has(lock))
  }

  locks.difference(others).keys().sorted()
}

// If each dump agrees with the last one that has a stack, they all agree with one another.
pub proof fn moved_if_changed(reports: [Report], id: ThreadId) {
  claim motion.has_moved(reports, id) == any at in 0..reports.size { has_changed(reports, at, id) }

  if every at in 0..reports.size { not has_changed(reports, at, id) } {
    prove every later in 0..reports.size {
      every earlier in 0..later { not disagree(reports[earlier], reports[later], id) }
    } by {
      agree_if_unchanged(reports, earlier, later, id)
    }
  }
}

proof fn agree_if_unchanged(reports: [Report], earlier: Int, later: Int, id: ThreadId) {
  require 0 <= earlier < later < reports.size
  require every at in 0..reports.size { not has_changed(reports, at, id) }
  claim not disagree(reports[earlier], reports[later], id)
  decreases later - earlier

  if reports[earlier + 1..later].find_where(report => shows(report, id)) is some(skipped) {
    middle = earlier + 1 + skipped
    agree_if_unchanged(reports, earlier, middle, id)
    agree_if_unchanged(reports, middle, later, id)
  } else {
    // No dump between them has a stack, so if these two have, they were compared directly.
    prove not has_changed(reports, later, id)
  }
}
