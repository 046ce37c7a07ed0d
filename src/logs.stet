// Makes dumps of the sections of a kernel's log.
import ./dump { Call, Dump, Thread, ThreadId }
import ./sections { Listing, Section }

// `number` is that of the dump's first task line or lock heading.
pub data Logged { number: Int, dump: Dump }

// A thread is taken to be waiting for a lock if a function in its stack has one of these in its
// name.
const waiting_words = ["mutex_lock", "mutex_slowlock", "down_read", "down_write"]

pub fn dumps_of(found: [Section]) -> List<Logged> {
  var dumps = List<Logged>(), listed = Set<ThreadId>()
  for section in found {
    if dumps.is_empty() or begins_dump(section, dumps[dumps.size - 1].dump, listed) {
      dumps.push(Logged { number: section.number, dump: Dump { threads: Map() } })
      listed.clear()
    }

    add_section(edit dumps[dumps.size - 1].dump, section)
    if section.body is :locks(_) { listed.add(section.id) }
  }

  dumps
}

// `listed` has the threads that have a lock heading in the current dump.
fn begins_dump(section: Section, current: Dump, listed: Set<ThreadId>) -> Bool {
  match section.body {
    :stack(_) => section.follows_show or not listed.is_empty() or current.threads.has(section.id)
    :locks(_) => listed.has(section.id)
  }
}

// A dump's stacks all come before its locks, so a thread's is known by the time that it's needed.
fn add_section(edit dump: Dump, section: Section) {
  edit thread = dump.threads.get_or_insert(section.id, Thread { name: section.name })
  match section.body {
    :stack(trace) => thread.calls = trace.calls
    :locks(listing) => add_locks(edit thread, listing)
  }
}

// Lockdep lists a lock that a thread is still waiting for as its last held one.
fn add_locks(edit thread: Thread, listing: Listing) {
  for turn, lock in listing.locks {
    if turn + 1 < listing.count {
      thread.holds.add(lock)
    } else if thread.calls.is_empty() {
      thread.unsure = lock
    } else if is_waiting(thread.calls) {
      thread.wants.add(lock)
    } else {
      thread.holds.add(lock)
    }
  }
}

fn is_waiting(calls: [Call]) -> Bool {
  calls.any(call => waiting_words.any(word => call.function.contains(word)))
}
