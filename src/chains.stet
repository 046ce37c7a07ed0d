// Follows waits forward, from a waiter to its holders and on to theirs.
import ./causes { Cause, Finding }
import ./dump { Chain, Dump, Lock, ThreadId }
import ./locks { Locks }

// One wait. If `holder` is none, the lock has no recorded holder and the chain ends there.
pub data Hop { waiter: ThreadId, lock: Lock, holder: ThreadId? }

// All that some threads wait for. `threads` includes those threads themselves. The nearest hops
// come first, and a lock is followed only from the first waiter that's found for it.
pub data Ahead { hops: List<Hop>, threads: Set<ThreadId>, wanted: Set<Lock> }

spec fn is_recorded(dump: Dump, hop: Hop) -> Bool {
  dump.wants(hop.waiter, hop.lock) and match hop.holder {
    some(holder) => dump.holds(holder, hop.lock)
    none => every id: ThreadId { not dump.holds(id, hop.lock) }
  }
}

// There's a hop to each holder of the lock, or to unknown if it has none.
spec fn has_hops(dump: Dump, hops: [Hop], lock: Lock) -> Bool {
  (any hop in hops { hop.lock == lock }) and every holder: ThreadId {
    if dump.holds(holder, lock) {
      any hop in hops { hop.lock == lock and hop.holder == holder }
    }
  }
}

// It goes to the end of every chain, however long, and nowhere else.
pub spec fn Ahead.is_whole(self, dump: Dump, starts: [ThreadId]) -> Bool {
  (every id: ThreadId { @threads.has(id) == dump.is_ahead(id, starts) })
    and (every id in starts { @threads.has(id) })
    and every lock: Lock {
      @wanted.has(lock) == any id in @threads { dump.wants(id, lock) }
    }
}

// No hop is left out. Each leads to a recorded holder, and is unknown only if there's none.
pub spec fn Ahead.has_right_hops(self, dump: Dump, starts: [ThreadId]) -> Bool {
  (every lock in @wanted { has_hops(dump, @hops, lock) })
    and (every id: ThreadId {
      @threads.has(id) == (starts.has(id) or any hop in @hops { hop.holder == id })
    })
    and every hop in @hops { is_recorded(dump, hop) and @threads.has(hop.waiter) }
}

pub fn follow(locks: Locks, starts: [ThreadId]) -> Ahead {
  claim result.is_whole(locks.dump, starts)
  claim result.has_right_hops(locks.dump, starts)

  var ahead = Ahead { hops: [], threads: Set.of(starts), wanted: Set() }, done = 0
  prove every id in starts { locks.dump.is_ahead(id, starts) } by {
    chain_leads_ahead(locks.dump, starts, Chain { ids: [id] })
  }

  while done < ahead.threads.size {
    invariant 0 <= done <= ahead.threads.size
    invariant every id in starts { ahead.threads.has(id) }
    invariant is_sound(locks.dump, starts, ahead)
    invariant every at in 0..done {
      every lock: Lock {
        if locks.dump.wants(ahead.threads.key_at(at), lock) { ahead.wanted.has(lock) }
      }
    }

    waiter = ahead.threads.key_at(done)
    wants = locks.dump.threads[waiter].wants
    spec before = ahead
    for lock in wants {
      invariant is_sound(locks.dump, starts, ahead)
      invariant only_grows(before, ahead)
      invariant every other in wants { ahead.wanted.has(other) or _rest.has(other) }

      proof holders_are_ahead(locks.dump, starts, waiter)
      if not ahead.wanted.has(lock) { ahead.add_wait(locks, waiter, lock) }
    }

    done += 1
  }

  // This step keeps the proof about the hops quick.
  prove every id in ahead.threads {
    starts.has(id) or any hop in ahead.hops { hop.holder == id }
  }

  prove is_closed(locks.dump, ahead.threads)
  prove every chain: Chain {
    if locks.dump.is_chain(chain.ids) and starts.has(chain.ids[0]) {
      ahead.threads.has(chain.ids[chain.ids.size - 1])
    }
  } by {
    no_chain_leaves(locks.dump, ahead.threads, chain.ids, chain.ids.size - 1)
  }

  ahead
}

fn Ahead.add_wait(edit self, locks: Locks, waiter: ThreadId, lock: Lock) {
  proved require locks.dump.wants(waiter, lock) and @threads.has(waiter)
  claim only_grows(old self, self) and @wanted.has(lock)
  claim if has_true_hops(locks.dump, old self) { has_true_hops(locks.dump, self) }
  claim every id in @threads { (old @threads).has(id) or locks.dump.holds(id, lock) }

  @wanted.add(lock)
  holders = locks.holders_of(lock)
  if holders.is_empty() { @hops.push(Hop { waiter, lock, holder: none }) }
  @hops.append(holders.keys().map(holder => Hop { waiter, lock, holder }))
  @threads.add_all(holders)
}

// Returns the causes that hold up one of the starts, or are one of them.
pub fn Ahead.ends(self, locks: Locks, findings: [Finding], starts: [ThreadId]) -> List<Finding> {
  proved require @is_whole(locks.dump, starts) and causes.are_right(findings, locks.dump)
  claim result == findings.filter(finding => is_end(locks.dump, finding.cause, starts))
  claim if every id, _ in locks.dump.threads { starts.has(id) } { result == findings }

  prove if every id, _ in locks.dump.threads { starts.has(id) } {
    every finding in findings { @reaches(finding.cause) }
  } by {
    prove every id, _ in locks.dump.threads { @threads.has(id) }
    prove every lock: Lock {
      if locks.dump.is_unknown(lock) { @wanted.has(lock) }
    }

    prove every finding in findings {
      if finding.cause is :deadlock(chain) { locks.dump.threads.has(chain[0]) }
    }

    prove every finding in findings {
      if finding.cause is :holder(id) { locks.dump.threads.has(id) }
    }
  }

  prove every finding in findings {
    @reaches(finding.cause) == is_end(locks.dump, finding.cause, starts)
  } by {
    if finding.cause is :deadlock(chain) { loop_is_reached_whole(locks.dump, starts, chain) }
  }

  findings.filter(finding => @reaches(finding.cause))
}

pub spec fn is_end(dump: Dump, cause: Cause, starts: [ThreadId]) -> Bool {
  match cause {
    :deadlock(chain) => any id in chain { dump.is_ahead(id, starts) }
    :holder(id) => dump.is_ahead(id, starts)
    :unknown(lock) => any id: ThreadId { dump.is_ahead(id, starts) and dump.wants(id, lock) }
  }
}

fn Ahead.reaches(self, cause: Cause) -> Bool {
  match cause {
    :deadlock(chain) => @threads.has(chain[0])
    :holder(id) => @threads.has(id)
    :unknown(lock) => @wanted.has(lock)
  }
}

// The search is right for two reasons. A thread is added only for a recorded wait, so whatever is
// found has a chain. And whoever a found thread waits for is found too, so no chain is cut short.

spec fn is_sound(dump: Dump, starts: [ThreadId], ahead: Ahead) -> Bool {
  has_true_hops(dump, ahead) and every id in ahead.threads {
    dump.is_ahead(id, starts)
      and (starts.has(id) or any lock in ahead.wanted { dump.holds(id, lock) })
  }
}

spec fn has_true_hops(dump: Dump, ahead: Ahead) -> Bool {
  (every hop in ahead.hops { is_recorded(dump, hop) and ahead.threads.has(hop.waiter) })
    and (every lock in ahead.wanted { has_hops(dump, ahead.hops, lock) })
    and every lock: Lock, id: ThreadId {
      if ahead.wanted.has(lock) and dump.holds(id, lock) { ahead.threads.has(id) }
    }
}

spec fn only_grows(before: Ahead, after: Ahead) -> Bool {
  before.threads.size <= after.threads.size
    and (every at in 0..before.threads.size {
      after.threads.key_at(at) == before.threads.key_at(at)
    })
    and (every id in before.threads { after.threads.has(id) })
    and every lock in before.wanted { after.wanted.has(lock) }
}

spec fn is_closed(dump: Dump, threads: Set<ThreadId>) -> Bool {
  every waiter: ThreadId, holder: ThreadId {
    if threads.has(waiter) and dump.waits_for(waiter, holder) { threads.has(holder) }
  }
}

proof fn chain_leads_ahead(dump: Dump, starts: [ThreadId], chain: Chain) {
  require dump.is_chain(chain.ids), starts.has(chain.ids[0])
  claim dump.is_ahead(chain.ids[chain.ids.size - 1], starts)
}

proof fn holders_are_ahead(dump: Dump, starts: [ThreadId], waiter: ThreadId) {
  require dump.is_ahead(waiter, starts)
  claim every holder: ThreadId {
    if dump.waits_for(waiter, holder) { dump.is_ahead(holder, starts) }
  }

  prove every chain: Chain, holder: ThreadId {
    if dump.is_chain(chain.ids)
        and starts.has(chain.ids[0])
        and dump.waits_for(chain.ids[chain.ids.size - 1], holder) {
      dump.is_ahead(holder, starts)
    }
  } by {
    chain_leads_ahead(dump, starts, Chain { ids: chain.ids + [holder] })
  }
}

proof fn no_chain_leaves(dump: Dump, threads: Set<ThreadId>, chain: [ThreadId], at: Int) {
  require is_closed(dump, threads), dump.is_chain(chain), threads.has(chain[0])
  require 0 <= at < chain.size
  claim threads.has(chain[at])
  decreases at

  if at > 0 { no_chain_leaves(dump, threads, chain, at - 1) }
}

proof fn loop_is_reached_whole(dump: Dump, starts: [ThreadId], chain: [ThreadId]) {
  require dump.is_closed_loop(chain)
  claim dump.is_ahead(chain[0], starts) == any id in chain { dump.is_ahead(id, starts) }

  if chain.find_where(id => dump.is_ahead(id, starts)) is some(at) {
    loop_leads_to_its_start(dump, starts, chain, at)
  }
}

proof fn loop_leads_to_its_start(dump: Dump, starts: [ThreadId], chain: [ThreadId], at: Int) {
  require dump.is_closed_loop(chain), 0 <= at < chain.size, dump.is_ahead(chain[at], starts)
  claim dump.is_ahead(chain[0], starts)
  decreases chain.size - at

  holders_are_ahead(dump, starts, chain[at])
  if at + 1 < chain.size { loop_leads_to_its_start(dump, starts, chain, at + 1) }
}
