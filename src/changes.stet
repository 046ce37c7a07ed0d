// What changed about a thread from one dump to a later one.
import ./dump { Call, Lock, Thread, ThreadId }
import ./motion
import ./report { Report }

// Calls are numbered from 1, which is the innermost. One that's past the end of a stack is none.
pub type Change =
  | call_was(Int, Call?)
  | call_is_now(Int, Call?)
  | no_longer_holds(Lock)
  | now_holds(Lock)
  | no_longer_wants(Lock)
  | now_wants(Lock)

// Compares the dump with the nearest earlier one that has a stack for the thread.
pub fn in_dump(reports: [Report], at: Size, id: ThreadId) -> List<Change> {
  require at < reports.size

  after = motion.sighting(reports[at], id) else return []
  for earlier in reverse 0..at {
    if motion.sighting(reports[earlier], id) is some(before) { return between(before, after) }
  }

  []
}

fn between(before: Thread, after: Thread) -> List<Change> {
  call_changes(before.calls, after.calls)
    + only_in(before.holds, after.holds).map(lock => Change.no_longer_holds(lock))
    + only_in(after.holds, before.holds).map(lock => Change.now_holds(lock))
    + only_in(before.wants, after.wants).map(lock => Change.no_longer_wants(lock))
    + only_in(after.wants, before.wants).map(lock => Change.now_wants(lock))
}

// Only the first call that differs is given.
fn call_changes(before: [Call], after: [Call]) -> List<Change> {
  if before == after { return [] }
  at = before.common_prefix(after).size
  [:call_was(at + 1, before.get(at)), :call_is_now(at + 1, after.get(at))]
}

// Returns the locks that `others` lacks, in byte order.
fn only_in(locks: Set<Lock>, others: Set<Lock>) -> List<Lock> {
  locks.difference(others).keys().sorted()
}
