// Dumps for tests, and a slow model of their waits that shares no code with the
// program.
import random
import ./causes { Cause }
import ./dump { Call, Dump, Thread, ThreadId }
import ./freeze { Freeze }
import ./locks { Locks }
import ./report { Report }
import ./shorthand { numbered_threads, parsed }

// Each item is a thread's lines. The threads are numbered from 1.
pub fn locks_of(threads: [Text]) -> Locks { Locks(parsed(numbered_threads(threads))) }

// For dumps that weren't read from a file.
pub fn freeze_of(dumps: [Dump]) -> Freeze { Freeze(dumps.map(dump => Report("dump", dump))) }

// With so few locks and functions, threads often share them.
pub type Name = a | b | c | d | e

pub data Sketch {
  calls: (Name?, Name?),
  holds: (Name?, Name?),
  wants: Name?,
  also_wants: Name?,
  is_asleep: Bool,
}

pub type World = List<Sketch> where it.size <= 8

fn names(pair: (Name?, Name?)) -> List<Text> {
  [pair.0, pair.1].filter_map(name => name.map(given => "{given}"))
}

// The threads' numbers aren't in order, and aren't their positions.
pub fn dump_of(world: World) -> Dump {
  var threads = Map<ThreadId, Thread>()
  for at, sketch in world {
    threads[(at * 7 + 5) % 11] = Thread {
      name: "worker",
      calls: names(sketch.calls).map(function => Call { function }),
      holds: Set.of(names(sketch.holds)),
      wants: Set.of(names((sketch.wants, sketch.also_wants))),
      is_asleep: sketch.is_asleep,
    }
  }

  Dump { threads }
}

// A dump of a phone's size, with dozens of causes and groups. A thread mostly wants a lock of one
// of its neighbors, which makes chains and loops.
pub fn crowd(seed: u16) -> Dump {
  var rng = random.new(u64(seed)), threads = Map<ThreadId, Thread>()
  for at in 0..200 {
    var thread = Thread { name: "worker", calls: [Call { function: "f{rng.below(80)}" }] }
    if rng.below(8) > 0 { thread.holds.add("lock{at}") }
    if rng.below(8) == 0 { thread.holds.add("lock{at + 1}") }
    for odds in [1, 8] {
      if rng.below(4 * odds) < 3 { thread.wants.add("lock{at + rng.below(9) - 4}") }
    }

    threads[at * 37 % 211] = thread
  }

  Dump { threads }
}

// Returns the threads that wait at this cause, or behind one that does.
pub fn held_up_by(dump: Dump, pairs: Set<(ThreadId, ThreadId)>, cause: Cause) -> List<ThreadId> {
  ids = dump.threads.keys()
  match cause {
    :deadlock(chain) => ids.filter(id => chain.any(member => pairs.has((id, member))))
    :holder(holder) => ids.filter(id => pairs.has((id, holder)))
    :unknown(lock) => {
      waiters = ids.filter(id => dump.threads[id].wants.has(lock))
      ids.filter(id => waiters.any(last => last == id or pairs.has((id, last))))
    }
  }
}

pub fn waits_directly(dump: Dump, waiter: ThreadId, holder: ThreadId) -> Bool {
  dump.threads[waiter].wants.has_any(dump.threads[holder].holds)
}

// Returns each (waiter, holder) that one or more waits lead between, by Warshall's algorithm.
pub fn all_waits(dump: Dump) -> Set<(ThreadId, ThreadId)> {
  ids = dump.threads.keys()
  var pairs = Set<(ThreadId, ThreadId)>()
  for from in ids {
    for to in ids {
      if waits_directly(dump, from, to) { pairs.add((from, to)) }
    }
  }

  for via in ids {
    for from in ids {
      if not pairs.has((from, via)) { continue }
      for to in ids {
        if pairs.has((via, to)) { pairs.add((from, to)) }
      }
    }
  }

  pairs
}
