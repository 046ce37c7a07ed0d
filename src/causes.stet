// Finds where the chains of waits end. These are the only things that the program blames.
import ./dump { Chain, Dump, Lock, ThreadId }
import ./locks { Locks }
import ./waits

pub type Cause =
  | deadlock(List<ThreadId>)  // Each thread waits for the next, and the last for the first.
  | holder(ThreadId)          // Others wait for this thread, and it waits for no lock itself.
  | unknown(Lock)             // This lock is wanted, and has no recorded holder.

// `waiting` counts the threads that the cause holds up, which include a deadlock's own.
pub data Finding { cause: Cause, waiting: Size }

spec fn is_root_holder(dump: Dump, id: ThreadId) -> Bool {
  (any waiter: ThreadId { dump.waits_for(waiter, id) })
    and every lock: Lock { not dump.wants(id, lock) }
}

spec fn is_recorded(dump: Dump, cause: Cause) -> Bool {
  match cause {
    :deadlock(chain) => dump.is_closed_loop(chain)
    :holder(id) => is_root_holder(dump, id)
    :unknown(lock) => dump.is_unknown(lock)
  }
}

// Nothing is blamed unless the dump records it, and nothing that it records is left out. The cause
// that holds up the most threads comes first.
pub spec fn are_right(findings: [Finding], dump: Dump) -> Bool {
  (every finding in findings { is_recorded(dump, finding.cause) })
    and has_every_deadlock(findings, dump)
    and (every id: ThreadId {
      if is_root_holder(dump, id) { has_cause(findings, :holder(id)) }
    })
    and (every lock: Lock {
      if dump.is_unknown(lock) { has_cause(findings, :unknown(lock)) }
    })
    and every i in 1..findings.size { findings[i - 1].waiting >= findings[i].waiting }
}

spec fn has_every_deadlock(findings: [Finding], dump: Dump) -> Bool {
  every id: ThreadId {
    if dump.is_on_closed_loop(id) {
      any finding in findings { finding.cause is :deadlock(chain) and chain.has(id) }
    }
  }
}

spec fn has_cause(findings: [Finding], cause: Cause) -> Bool {
  any finding in findings { finding.cause == cause }
}

// A chain of recorded waits leads from the thread to the cause.
spec fn holds_up(dump: Dump, cause: Cause, id: ThreadId) -> Bool {
  match cause {
    :deadlock(chain) => any member in chain { is_behind_thread(dump, id, member) }
    :holder(holder) => is_behind_thread(dump, id, holder)
    :unknown(lock) => dump.is_behind(id, Set.of([lock]))
  }
}

spec fn is_behind_thread(dump: Dump, id: ThreadId, holder: ThreadId) -> Bool {
  dump.threads.get(holder) is some(thread) and dump.is_behind(id, thread.holds)
}

pub spec fn have_right_counts(findings: [Finding], locks: Locks) -> Bool {
  every finding in findings { finding.waiting == held_up(locks, finding.cause).size }
}

pub fn rank_causes(locks: Locks) -> List<Finding> {
  claim are_right(result, locks.dump)
  claim have_right_counts(result, locks)

  var findings =
    find_causes(locks).map(cause => Finding { cause, waiting: held_up(locks, cause).size })
  findings.sort_by(finding => -finding.waiting)
  findings
}

fn find_causes(locks: Locks) -> List<Cause> {
  // Nothing is blamed unless the dump records it.
  claim every cause in result { is_recorded(locks.dump, cause) }

  // Nothing that it records is left out.
  claim every id: ThreadId {
    if locks.dump.is_on_closed_loop(id) {
      any cause in result { cause is :deadlock(chain) and chain.has(id) }
    }
  }

  claim every id: ThreadId {
    if is_root_holder(locks.dump, id) { result.has(:holder(id)) }
  }

  claim every lock: Lock {
    if locks.dump.is_unknown(lock) { result.has(:unknown(lock)) }
  }

  loops = deadlocks(locks).map(chain => Cause.deadlock(chain))
  holders = root_holders(locks).map(id => Cause.holder(id))
  unknown = locks.unknown().sorted().map(lock => Cause.unknown(lock))
  loops + holders + unknown
}

fn held_up(locks: Locks, cause: Cause) -> waits.Behind {
  claim if is_recorded(locks.dump, cause) {
    every id: ThreadId { result.has(id) == holds_up(locks.dump, cause, id) }
  }

  blocking = match cause {
    // Whoever is behind one thread of a loop is behind all of them.
    :deadlock(chain) => locks.dump.threads[chain[0]].holds
    :holder(id) => locks.dump.threads[id].holds
    :unknown(lock) => Set.of([lock])
  }

  prove every id: ThreadId {
    if is_recorded(locks.dump, cause) {
      locks.dump.is_behind(id, blocking) == holds_up(locks.dump, cause, id)
    }
  } by {
    if cause is :deadlock(chain) { behind_whole_loop(locks.dump, id, chain) }
  }

  waits.behind(locks, blocking)
}

// Loops that share threads can be very many, so this returns one only for a thread that's in
// none of those before it.
fn deadlocks(locks: Locks) -> List<List<ThreadId>> {
  claim every chain in result { locks.dump.is_closed_loop(chain) }
  claim every id: ThreadId {
    if locks.dump.is_on_closed_loop(id) {
      any chain in result { chain.has(id) }
    }
  }

  var loops = List<List<ThreadId>>(), shown = Set<ThreadId>()
  ids = locks.dump.threads.keys().sorted()
  for at, id in ids {
    invariant every member in shown {
      any chain in loops { chain.has(member) }
    }

    invariant every done in ids[..at] { shown.has(done) or not locks.dump.is_on_closed_loop(done) }

    if shown.has(id) { continue }
    chain = waits.loop_from(locks, id) else continue
    shown.extend(chain)
    loops.push(chain)
  }

  prove every id: ThreadId {
    if locks.dump.is_on_closed_loop(id) { shown.has(id) }
  } by {
    prove locks.dump.threads.has(id) by { loops_have_only_recorded_threads(locks.dump, id) }
    prove ids.has(id)
  }

  loops
}

fn root_holders(locks: Locks) -> List<ThreadId> {
  claim every id: ThreadId { result.has(id) == is_root_holder(locks.dump, id) }

  locks.dump.threads.keys().filter(id => ends_chain(locks, id)).sorted()
}

fn ends_chain(locks: Locks, id: ThreadId) -> Bool {
  require locks.dump.threads.has(id)
  claim result == is_root_holder(locks.dump, id)

  thread = locks.dump.threads[id]
  thread.wants.is_empty() and thread.holds.any(lock => not locks.waiters_for(lock).is_empty())
}

proof fn loops_have_only_recorded_threads(dump: Dump, id: ThreadId) {
  require dump.is_on_closed_loop(id)
  claim dump.threads.has(id)
}

proof fn behind_whole_loop(dump: Dump, id: ThreadId, chain: [ThreadId]) {
  require dump.is_closed_loop(chain)
  claim is_behind_thread(dump, id, chain[0])
    == any member in chain { is_behind_thread(dump, id, member) }

  if chain.find_where(member => is_behind_thread(dump, id, member)) is some(at) {
    behind_start_of_loop(dump, id, chain, at)
  }
}

proof fn behind_start_of_loop(dump: Dump, id: ThreadId, chain: [ThreadId], at: Int) {
  require dump.is_closed_loop(chain), 0 <= at < chain.size, is_behind_thread(dump, id, chain[at])
  claim is_behind_thread(dump, id, chain[0])
  decreases chain.size - at

  if at + 1 < chain.size {
    behind_next(dump, id, chain[at], chain[at + 1])
    behind_start_of_loop(dump, id, chain, at + 1)
  } else {
    // The last thread waits for the first.
    behind_next(dump, id, chain[at], chain[0])
  }
}

proof fn behind_next(dump: Dump, id: ThreadId, waiter: ThreadId, holder: ThreadId) {
  require is_behind_thread(dump, id, waiter), dump.waits_for(waiter, holder)
  claim is_behind_thread(dump, id, holder)

  prove every chain: Chain {
    if dump.leads_to(chain.ids, id, dump.threads[waiter].holds) {
      dump.is_behind(id, dump.threads[holder].holds)
    }
  } by {
    chain_leads_behind(dump, id, dump.threads[holder].holds, Chain { ids: chain.ids + [waiter] })
  }
}

proof fn chain_leads_behind(dump: Dump, id: ThreadId, blocking: Set<Lock>, chain: Chain) {
  require dump.leads_to(chain.ids, id, blocking)
  claim dump.is_behind(id, blocking)
}

// A thread's rank counts the threads that it holds up, so this covers the ranking too.
pub proof fn only_calls_and_locks_decide_causes_and_counts(
  first: Dump,
  second: Dump,
  findings: [Finding],
) {
  require first.has_same_calls_and_locks(second)
  claim are_right(findings, first) == are_right(findings, second)
  claim every cause: Cause, id: ThreadId {
    holds_up(first, cause, id) == holds_up(second, cause, id)
  }

  prove every id: ThreadId, lock: Lock {
    first.holds(id, lock) == second.holds(id, lock)
      and first.wants(id, lock) == second.wants(id, lock)
  }

  prove every a: ThreadId, b: ThreadId { first.waits_for(a, b) == second.waits_for(a, b) }
  prove every id: ThreadId { first.is_on_closed_loop(id) == second.is_on_closed_loop(id) }
  prove every cause: Cause { is_recorded(first, cause) == is_recorded(second, cause) }
  prove every id: ThreadId, locks: Set<Lock> {
    first.is_behind(id, locks) == second.is_behind(id, locks)
  }

  prove every id: ThreadId, holder: ThreadId {
    is_behind_thread(first, id, holder) == is_behind_thread(second, id, holder)
  }
}
