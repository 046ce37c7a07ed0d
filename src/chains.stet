// Follows waits forward, from a waiter to its holders and on to theirs.
import ./causes { Cause }
import ./dump { Dump, Lock, ThreadId }
import ./locks { Locks }

// One wait. If `holder` is none, the lock has no recorded holder and the chain ends there.
pub data Hop { waiter: ThreadId, lock: Lock, holder: ThreadId? }

// All that some threads wait for. `threads` includes those threads themselves. The nearest hops
// come first, and a lock is followed only from the first waiter that's found for it.
pub data Ahead { hops: List<Hop>, threads: Set<ThreadId>, wanted: Set<Lock> }

spec fn is_recorded(dump: Dump, hop: Hop) -> Bool {
  dump.wants(hop.waiter, hop.lock) and match hop.holder {
    some(holder) => dump.holds(holder, hop.lock)
    none => every id: ThreadId { not dump.holds(id, hop.lock) }
  }
}

pub fn follow(locks: Locks, starts: [ThreadId]) -> Ahead {
  // A hop leads only to a recorded holder, and is unknown only if there's none.
  claim every hop in result.hops { is_recorded(locks.dump, hop) }

  var hops = List<Hop>(), threads = Set.of(starts), wanted = Set<Lock>(), done = 0
  while done < threads.size {
    waiter = threads.key_at(done)
    for lock in locks.dump.threads[waiter].wants {
      if not wanted.add(lock) { continue }
      holders = locks.holders_of(lock)
      if holders.is_empty() { hops.push(Hop { waiter, lock, holder: none }) }
      for holder in holders { hops.push(Hop { waiter, lock, holder }) }
      threads.add_all(holders)
    }

    done += 1
  }

  Ahead { hops, threads, wanted }
}

pub fn Ahead.reaches(self, cause: Cause) -> Bool {
  match cause {
    :deadlock(chain) => @threads.has(chain[0])
    :holder(id) => @threads.has(id)
    :unknown(lock) => @wanted.has(lock)
  }
}
