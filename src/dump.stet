// What one thread dump records.

pub type ThreadId = Int where it >= 0

// A lock is known by its whole name, exactly as the dump spells it.
pub type Lock = Text

// `offset` is the rest of the frame as it was written, such as "+0x2c/0x40 [touch]". It may be
// empty.
pub data Call { function: Text, offset: Text = "" }

pub fn Call.as_written(self) -> Text { @function + @offset }

pub data Thread {
  name: Text,
  calls: List<Call> = [],  // The innermost call comes first.
  holds: Set<Lock> = Set(),
  wants: Set<Lock> = Set(),
  unsure: Lock? = none,     // A lock that it may hold or may be waiting for. It counts as neither.
  is_asleep: Bool = false,  // Its task line in a log has the state S or I.
}

// The functions of a thread's calls, without their offsets.
pub type Stack = List<Text>

pub fn Thread.stack(self) -> Stack {
  // The claims about groups rely on this: no call is dropped or moved.
  claim result.size == @calls.size and every at, call in @calls { result[at] == call.function }

  @calls.map(call => call.function)
}

pub data Dump { threads: Map<ThreadId, Thread> }

// The claims about waits are all stated in the terms below, which read nothing but the dump.

pub spec fn Dump.holds(self, id: ThreadId, lock: Lock) -> Bool {
  @threads.get(id) is some(thread) and thread.holds.has(lock)
}

pub spec fn Dump.wants(self, id: ThreadId, lock: Lock) -> Bool {
  @threads.get(id) is some(thread) and thread.wants.has(lock)
}

pub spec fn Dump.is_unsure(self, id: ThreadId, lock: Lock) -> Bool {
  @threads.get(id) is some(thread) and thread.unsure == lock
}

// A dump with none, as from SysRq-d or a lockdep warning, says nothing about who stayed put.
pub spec fn Dump.has_stacks(self) -> Bool {
  any id: ThreadId { @threads.get(id) is some(thread) and thread.calls.size > 0 }
}

// Some thread holds or wants a lock. A dump with none, as from SysRq-w, says nothing about locks.
pub spec fn Dump.has_locks(self) -> Bool {
  any id: ThreadId, lock: Lock { @holds(id, lock) or @wants(id, lock) }
}

// The thread is asleep, wants no lock, and holds none that a thread wants.
pub spec fn Dump.is_idle(self, id: ThreadId) -> Bool {
  @threads.get(id) is some(thread)
    and thread.is_asleep
    and thread.wants.size == 0
    and every lock in thread.holds {
      every other: ThreadId { not @wants(other, lock) }
    }
}

pub spec fn Dump.waits_for(self, waiter: ThreadId, holder: ThreadId) -> Bool {
  any lock: Lock { @wants(waiter, lock) and @holds(holder, lock) }
}

pub spec fn Dump.wants_a_lock(self, id: ThreadId) -> Bool {
  any lock: Lock { @wants(id, lock) }
}

// The thread waits, even if the holder is unknown, or is waited for.
pub spec fn Dump.is_in_a_wait(self, id: ThreadId) -> Bool {
  @wants_a_lock(id) or any waiter: ThreadId { @waits_for(waiter, id) }
}

// Lets a claim speak of chains of any length, where a List by itself would have a limit.
pub spec data Chain { ids: List<ThreadId> }

// Each thread of a chain waits for the next one.
pub spec fn Dump.is_chain(self, chain: [ThreadId]) -> Bool {
  chain.size > 0 and every i in 1..chain.size { @waits_for(chain[i - 1], chain[i]) }
}

// The last thread of a closed loop waits for the first.
pub spec fn Dump.is_closed_loop(self, chain: [ThreadId]) -> Bool {
  @is_chain(chain) and @waits_for(chain[chain.size - 1], chain[0])
}

pub spec fn Dump.is_on_closed_loop(self, id: ThreadId) -> Bool {
  any chain: Chain { @is_closed_loop(chain.ids) and chain.ids[0] == id }
}

pub spec fn Dump.wants_any(self, id: ThreadId, locks: Set<Lock>) -> Bool {
  any lock in locks { @wants(id, lock) }
}

// The chain goes from this thread to one that wants one of the locks.
pub spec fn Dump.leads_to(self, chain: [ThreadId], id: ThreadId, locks: Set<Lock>) -> Bool {
  @is_chain(chain) and chain[0] == id and @wants_any(chain[chain.size - 1], locks)
}

pub spec fn Dump.is_behind(self, id: ThreadId, locks: Set<Lock>) -> Bool {
  any chain: Chain { @leads_to(chain.ids, id, locks) }
}

// The thread is one of the starts, or a chain leads to it from one of them.
pub spec fn Dump.is_ahead(self, id: ThreadId, starts: [ThreadId]) -> Bool {
  any chain: Chain {
    @is_chain(chain.ids) and starts.has(chain.ids[0]) and chain.ids[chain.ids.size - 1] == id
  }
}

// The lock is wanted, and has no recorded holder.
pub spec fn Dump.is_unknown(self, lock: Lock) -> Bool {
  (any id: ThreadId { @wants(id, lock) }) and every id: ThreadId { not @holds(id, lock) }
}

// The dumps have the same threads, which differ at most in their names, their unsure locks and
// whether they're asleep.
pub spec fn Dump.has_same_calls_and_locks(self, other: Dump) -> Bool {
  every id: ThreadId {
    match (@threads.get(id), other.threads.get(id)) {
      (some(a), some(b)) => a.calls == b.calls and a.holds == b.holds and a.wants == b.wants
      (none, none) => true
      else => false
    }
  }
}
