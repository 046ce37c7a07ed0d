// Looks up who holds a lock, and who wants it.
import ./dump { Dump, Lock, ThreadId }

type Index = Map<Lock, Set<ThreadId>>

spec fn lists(index: Index, lock: Lock, id: ThreadId) -> Bool {
  index.get(lock) is some(ids) and ids.has(id)
}

spec fn has_no_empty_entry(index: Index) -> Bool {
  every _, ids in index { not ids.is_empty() }
}

// A dump, indexed by lock. It keeps the dump so that the two can't disagree. Code that has a Report
// asks that for the dump.
pub type Locks { pub readonly dump: Dump, holders: Index, waiters: Index }
  claim every lock: Lock, id: ThreadId { lists(@holders, lock, id) == @dump.holds(id, lock) }
  claim every lock: Lock, id: ThreadId { lists(@waiters, lock, id) == @dump.wants(id, lock) }
  claim has_no_empty_entry(@holders) and has_no_empty_entry(@waiters)

pub fn Locks.new(take dump: Dump) -> Locks {
  claim identical(result.dump, dump)

  var holders: Index = Map(), waiters: Index = Map()
  for id, thread in dump.threads {
    invariant every lock: Lock, other: ThreadId {
      lists(holders, lock, other) == (dump.holds(other, lock) and not _rest.has(other))
    }

    invariant every lock: Lock, other: ThreadId {
      lists(waiters, lock, other) == (dump.wants(other, lock) and not _rest.has(other))
    }

    list_under(edit holders, thread.holds, id)
    list_under(edit waiters, thread.wants, id)
  }

  Locks { dump, holders, waiters }
}

fn list_under(edit index: Index, locks: Set<Lock>, id: ThreadId) {
  claim every lock: Lock, other: ThreadId {
    lists(index, lock, other)
      == (lists(old index, lock, other) or (other == id and locks.has(lock)))
  }

  claim if has_no_empty_entry(old index) { has_no_empty_entry(index) }

  for lock in locks {
    invariant every listed: Lock, other: ThreadId {
      lists(index, listed, other)
        == (lists(old index, listed, other)
          or (other == id and locks.has(listed) and not _rest.has(listed)))
    }

    index.get_or_insert(lock, Set()).add(id)
  }
}

pub fn Locks.has_held_or_wanted(self) -> Bool {
  claim result == @dump.has_locks()

  not @holders.is_empty() or not @waiters.is_empty()
}

pub fn Locks.holders_of(self, lock: Lock) -> Set<ThreadId> {
  // No holder is guessed, and none is left out.
  claim every id: ThreadId { result.has(id) == @dump.holds(id, lock) }

  @holders.get(lock) else Set()
}

pub fn Locks.waiters_for(self, lock: Lock) -> Set<ThreadId> {
  claim every id: ThreadId { result.has(id) == @dump.wants(id, lock) }

  @waiters.get(lock) else Set()
}

pub fn Locks.unsure_of(self, lock: Lock) -> Set<ThreadId> {
  claim every id: ThreadId { result.has(id) == @dump.is_unsure(id, lock) }

  Set.of(@dump.threads.keys().filter(id => @dump.threads[id].unsure == lock))
}

pub fn Locks.idle_threads(self) -> Set<ThreadId> {
  claim every id: ThreadId { result.has(id) == @dump.is_idle(id) }

  Set.of(@dump.threads.keys().filter(id => @is_idle(id)))
}

fn Locks.is_idle(self, id: ThreadId) -> Bool {
  claim result == @dump.is_idle(id)

  thread = @dump.threads[id]
  thread.is_asleep and thread.wants.is_empty() and not thread.holds.any(lock => @waiters.has(lock))
}

// Returns the locks at which a chain of waits ends as unknown.
pub fn Locks.unknown(self) -> List<Lock> {
  claim every lock: Lock {
    result.has(lock)
      == ((any id: ThreadId { @dump.wants(id, lock) })
        and not (any id: ThreadId { @dump.holds(id, lock) }))
  }

  @waiters.keys().filter(lock => not @holders.has(lock))
}
