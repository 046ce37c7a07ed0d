// Finds the threads that wait behind some locks, directly or through other threads.
import ./dump { Lock, ThreadId }
import ./locks { Locks }

// How a thread comes to be behind the locks. `next` is the thread that it waits for on the way, or
// none if it wants one of them itself. `distance` counts the threads on that way.
pub data Link { next: ThreadId?, distance: Int }

pub type Behind = Map<ThreadId, Link>

pub fn behind(locks: Locks, blocking: Set<Lock>) -> Behind {
  // This is a breadth-first search, whose queue is the entries of `found` from `done` on.
  var found: Behind = Map(), seen = Set<Lock>(), done = 0
  add_waiters(locks, blocking, Link { next: none, distance: 0 }, edit found, edit seen)
  while done < found.size {
    holder = found.key_at(done)
    link = Link { next: holder, distance: found[holder].distance + 1 }
    add_waiters(locks, locks.dump.threads[holder].holds, link, edit found, edit seen)
    done += 1
  }

  found
}

// A lock with many holders is met many times, so `seen` keeps its waiters from being read again.
fn add_waiters(
  locks: Locks,
  held: Set<Lock>,
  link: Link,
  edit found: Behind,
  edit seen: Set<Lock>,
) {
  for lock in held {
    if not seen.add(lock) { continue }
    for waiter in locks.waiters_for(lock) {
      if not found.has(waiter) { found[waiter] = link }
    }
  }
}

// Returns the other threads that wait behind this one.
pub fn behind_thread(locks: Locks, id: ThreadId) -> Set<ThreadId> {
  var others = Set.of(behind(locks, locks.dump.threads[id].holds).keys())
  others.swap_remove(id)
  others
}

// Returns the shortest closed loop of waits that starts at this thread, if there's any.
pub fn loop_from(locks: Locks, id: ThreadId) -> List<ThreadId>? {
  found = behind(locks, locks.dump.threads[id].holds)
  if not found.has(id) { return none }

  var chain: List<ThreadId> = [id]
  while found[chain[chain.size - 1]].next is some(next) { chain.push(next) }
  chain
}
