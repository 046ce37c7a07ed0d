// Finds the threads that wait behind some locks, directly or through other threads.
import ./dump { Chain, Dump, Lock, ThreadId }
import ./locks { Locks }

// How a thread comes to be behind the locks. `next` is the thread that it waits for on the way, or
// none if it wants one of them itself. `distance` counts the threads on that way.
pub data Link { next: ThreadId?, distance: Size }

pub type Behind = Map<ThreadId, Link>

pub fn behind(locks: Locks, blocking: Set<Lock>) -> Behind {
  // It finds just the threads from which a chain of recorded waits leads to one of these locks.
  claim every id: ThreadId { result.has(id) == locks.dump.is_behind(id, blocking) }
  claim has_true_links(locks.dump, blocking, result)

  // This is a breadth-first search, whose queue is the entries of `found` from `done` on.
  var found: Behind = Map(), seen = Set<Lock>(), done = 0
  add_waiters(locks, blocking, Link { next: none, distance: 0 }, edit found, edit seen)
  while done < found.size {
    invariant 0 <= done <= found.size
    invariant has_true_links(locks.dump, blocking, found)
    invariant has_waiters(locks.dump, seen, found)
    invariant every lock in blocking { seen.has(lock) }
    invariant every at in 0..done {
      every lock: Lock {
        if locks.dump.holds(found.key_at(at), lock) { seen.has(lock) }
      }
    }

    holder = found.key_at(done)
    link = Link { next: holder, distance: found[holder].distance + 1 }
    add_waiters(locks, locks.dump.threads[holder].holds, link, edit found, edit seen)
    done += 1
  }

  prove is_complete(locks.dump, blocking, found)
  prove every id: ThreadId {
    if found.has(id) { locks.dump.is_behind(id, blocking) }
  } by {
    links_make_a_chain(locks.dump, blocking, found, id)
  }

  prove every id: ThreadId, chain: Chain {
    if locks.dump.leads_to(chain.ids, id, blocking) { found.has(id) }
  } by {
    no_chain_is_missed(locks.dump, blocking, found, chain.ids, 0)
  }

  found
}

// A lock with many holders is met many times, so `seen` keeps its waiters from being read again.
fn add_waiters(
  locks: Locks,
  held: Set<Lock>,
  link: Link,
  edit found: Behind,
  edit seen: Set<Lock>,
) {
  proved require has_waiters(locks.dump, seen, found)
  claim has_waiters(locks.dump, seen, found)
  claim every lock: Lock { seen.has(lock) == ((old seen).has(lock) or held.has(lock)) }
  claim only_adds(locks.dump, held, link, old found, found)

  for lock in held {
    invariant has_waiters(locks.dump, seen, found)
    invariant every other: Lock {
      seen.has(other) == ((old seen).has(other) or (held.has(other) and not _rest.has(other)))
    }

    invariant only_adds(locks.dump, held, link, old found, found)

    if seen.has(lock) { continue }
    waiters = locks.waiters_for(lock)
    for waiter in waiters {
      invariant has_waiters(locks.dump, seen, found)
      invariant only_adds(locks.dump, held, link, old found, found)
      invariant every id in waiters { found.has(id) or _rest.has(id) }

      if not found.has(waiter) { found[waiter] = link }
    }

    seen.add(lock)
  }
}

// Returns the other threads that wait behind this one.
pub fn behind_thread(locks: Locks, id: ThreadId) -> Set<ThreadId> {
  require locks.dump.threads.has(id)
  claim every other: ThreadId {
    result.has(other) == (other != id and locks.dump.is_behind(other, locks.dump.threads[id].holds))
  }

  var others = Set.of(behind(locks, locks.dump.threads[id].holds).keys())
  others.swap_remove(id)
  others
}

// Returns the shortest closed loop of waits that starts at this thread, if there's any.
pub fn loop_from(locks: Locks, id: ThreadId) -> List<ThreadId>? {
  require locks.dump.threads.has(id)
  claim if result is some(chain) { locks.dump.is_closed_loop(chain) and chain[0] == id }
  claim if result is none { not locks.dump.is_on_closed_loop(id) }

  held = locks.dump.threads[id].holds
  found = behind(locks, held)
  prove every chain: Chain {
    if locks.dump.is_closed_loop(chain.ids) and chain.ids[0] == id {
      locks.dump.leads_to(chain.ids, id, held)
    }
  }

  if not found.has(id) { return none }

  var chain: List<ThreadId> = [id]
  while found[chain[chain.size - 1]].next is some(next) {
    invariant locks.dump.is_chain(chain) and chain[0] == id and found.has(chain[chain.size - 1])

    chain.push(next)
  }

  chain
}

// The search is right for two reasons. Each link is a recorded wait that leads closer to the locks,
// so whatever is found has a chain. And whoever waits for a thread that's found is found too, so no
// chain is missed.

spec fn has_true_links(dump: Dump, blocking: Set<Lock>, found: Behind) -> Bool {
  every id, link in found {
    match link.next {
      none => dump.wants_any(id, blocking)
      some(next) =>
        dump.waits_for(id, next) and found.has(next) and found[next].distance < link.distance
    }
  }
}

spec fn has_waiters(dump: Dump, locks: Set<Lock>, found: Behind) -> Bool {
  every lock: Lock, id: ThreadId {
    if locks.has(lock) and dump.wants(id, lock) { found.has(id) }
  }
}

spec fn is_complete(dump: Dump, blocking: Set<Lock>, found: Behind) -> Bool {
  has_waiters(dump, blocking, found) and every waiter: ThreadId, holder: ThreadId {
    if found.has(holder) and dump.waits_for(waiter, holder) { found.has(waiter) }
  }
}

// The old entries keep their places, and each new one wants a lock in `held` and has this link.
spec fn only_adds(dump: Dump, held: Set<Lock>, link: Link, before: Behind, after: Behind) -> Bool {
  before.size <= after.size
    and (every at in 0..before.size { after.key_at(at) == before.key_at(at) })
    and (every id, kept in before { after.get(id) == kept })
    and (every id, added in after {
      before.has(id) or (added == link and dump.wants_any(id, held))
    })
}

spec fn linked_chain(found: Behind, id: ThreadId, steps: Int) -> [ThreadId] {
  if steps > 0 and found.get(id) is some(link) and link.next is some(next) {
    [id] + linked_chain(found, next, steps - 1)
  } else {
    [id]
  }
}

proof fn links_make_a_chain(dump: Dump, blocking: Set<Lock>, found: Behind, id: ThreadId) {
  require has_true_links(dump, blocking, found), found.has(id)
  claim dump.is_behind(id, blocking)

  follow_links(dump, blocking, found, id, found[id].distance)
}

proof fn follow_links(dump: Dump, blocking: Set<Lock>, found: Behind, id: ThreadId, steps: Int) {
  require has_true_links(dump, blocking, found), found.has(id), found[id].distance <= steps
  claim dump.leads_to(linked_chain(found, id, steps), id, blocking)
  decreases steps

  if found[id].next is some(next) { follow_links(dump, blocking, found, next, steps - 1) }
}

proof fn no_chain_is_missed(
  dump: Dump,
  blocking: Set<Lock>,
  found: Behind,
  chain: [ThreadId],
  at: Int,
) {
  require is_complete(dump, blocking, found), dump.is_chain(chain), 0 <= at < chain.size
  require dump.wants_any(chain[chain.size - 1], blocking)
  claim found.has(chain[at])
  decreases chain.size - at

  if at + 1 < chain.size { no_chain_is_missed(dump, blocking, found, chain, at + 1) }
}
