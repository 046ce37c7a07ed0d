// What one thread dump records.

pub type ThreadId = Int where it >= 0

// A lock is known by its whole name, exactly as the dump spells it.
pub type Lock = Text

// `offset` is the rest of the frame as it was written, such as "+0x2c/0x40 [touch]". It may be
// empty.
pub data Call { function: Text, offset: Text = "" }

pub data Thread {
  name: Text,
  calls: List<Call> = [],  // The innermost call comes first.
  holds: Set<Lock> = Set(),
  wants: Set<Lock> = Set(),
}

// The functions of a thread's calls, without their offsets.
pub type Stack = List<Text>

pub fn Thread.stack(self) -> Stack { @calls.map(call => call.function) }

pub data Dump { threads: Map<ThreadId, Thread> }

// The claims about waits are all stated in the terms below, which read nothing but the dump.

pub spec fn Dump.holds(self, id: ThreadId, lock: Lock) -> Bool {
  @threads.get(id) is some(thread) and thread.holds.has(lock)
}

pub spec fn Dump.wants(self, id: ThreadId, lock: Lock) -> Bool {
  @threads.get(id) is some(thread) and thread.wants.has(lock)
}
