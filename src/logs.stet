// Makes dumps of the sections of a kernel's log.
import ./dump { Call, Dump, Lock, Thread, ThreadId }
import ./names_spec { is_clean, is_clean_dump, is_clean_section, is_clean_thread }
import ./sections { Listing, Section }

// `number` is that of the dump's first task line or lock heading.
pub data Logged { number: Int, dump: Dump }

// A thread is taken to be waiting for a lock if a function in its stack has one of these in its
// name.
const waiting_words = ["mutex_lock", "mutex_slowlock", "down_read", "down_write"]

pub fn dumps_of(found: [Section]) -> List<Logged> {
  claim are_dumps(result, runs_of(found))

  spec starts_clean = every section in found { is_clean_section(section) }
  claim if starts_clean {
    every logged in result { is_clean_dump(logged.dump) }
  }

  // The harm: a thread is blamed for a lock because it's waiting for it, or may be.
  claim every logged in result {
    every id: ThreadId, lock: Lock {
      dump = logged.dump
      if dump.holds(id, lock) and (dump.wants(id, lock) or dump.is_unsure(id, lock)) {
        any section in found {
          section.id == id and section.body is :locks(listing) and is_before_last(listing, lock)
        }
      }
    }
  }

  var dumps = List<Logged>(), listed = Set<ThreadId>()
  for at, section in found {
    invariant are_dumps(dumps, runs_of(found[..at]))
    invariant if starts_clean {
      every logged in dumps { is_clean_dump(logged.dump) }
    }

    invariant every id: ThreadId {
      listed.has(id) == (runs_of(found[..at]).last() is some(run) and has_heading(run, id))
    }

    // The section joins `run`, which is empty for a new dump. The first `kept` dumps are finished.
    spec runs = runs_of(found[..at])
    spec before = dumps
    spec is_new = not (runs.last() is some(last) and continues(last, section))
    spec run = if is_new { [] } else { runs[runs.size - 1] }
    spec kept = if is_new { runs.size } else { runs.size - 1 }
    prove runs_of(found[..at + 1]) == runs[..kept] + [run + [section]]
    prove if dumps.size > 0 {
      is_new == begins_dump(section, dumps[dumps.size - 1].dump, listed)
    }

    if dumps.is_empty() or begins_dump(section, dumps[dumps.size - 1].dump, listed) {
      dumps.push(Logged { number: section.number, dump: Dump { threads: Map() } })
      listed.clear()
    }

    prove dumps.size == kept + 1
    spec current = dumps[kept].dump
    prove is_dump_of(current, run)
    add_section(edit dumps[dumps.size - 1].dump, section)
    proof one_more_section(current, dumps[kept].dump, run, section)
    prove every i in 0..kept { identical(dumps[i], before[i]) }
    prove dumps[kept].number == (run + [section])[0].number
    if section.body is :locks(_) { listed.add(section.id) }
  }

  dumps
}

// `listed` has the threads that have a lock heading in the current dump.
fn begins_dump(section: Section, current: Dump, listed: Set<ThreadId>) -> Bool {
  match section.body {
    :stack(_) => section.follows_show or not listed.is_empty() or current.threads.has(section.id)
    :locks(_) => listed.has(section.id)
  }
}

// A dump's stacks all come before its locks, so a thread's is known by the time that it's needed.
fn add_section(edit dump: Dump, section: Section) {
  claim is_added(old dump, dump, section)
  claim if is_clean_dump(old dump) and is_clean_section(section) { is_clean_dump(dump) }

  edit thread = dump.threads.get_or_insert(section.id, Thread { name: section.name })
  match section.body {
    :stack(trace) => {
      thread.calls = trace.calls
      thread.is_asleep = trace.is_asleep
    }
    :locks(listing) => add_locks(edit thread, listing)
  }
}

// Lockdep lists a lock that a thread is still waiting for as its last held one.
fn add_locks(edit thread: Thread, listing: Listing) {
  claim thread.calls == old thread.calls and thread.is_asleep == old thread.is_asleep
  claim if has_no_locks(old thread) { has_listed_locks(thread, listing) }
  claim if is_clean_thread(old thread) and every lock in listing.locks { is_clean(lock) } {
    is_clean_thread(thread)
  }

  for turn, lock in listing.locks {
    invariant if has_no_locks(old thread) {
      has_listed_locks(thread, Listing { count: listing.count, locks: listing.locks[..turn] })
    }

    if turn + 1 < listing.count {
      thread.holds.add(lock)
    } else if thread.calls.is_empty() {
      thread.unsure = lock
    } else if is_in_lock_function(thread.calls) {
      thread.wants.add(lock)
    } else {
      thread.holds.add(lock)
    }
  }
}

fn is_in_lock_function(calls: [Call]) -> Bool {
  claim result == takes_a_lock(calls)

  calls.any(call => waiting_words.any(word => call.function.contains(word)))
}

// The claims are stated in the terms below, which share no code with the above.

// Returns the sections of each dump.
spec fn runs_of(found: [Section]) -> List<List<Section>> {
  claim (result.size == 0) == (found.size == 0)
  claim every run in result {
    run.size > 0 and every section in run { found.has(section) }
  }

  last = found.last() else return []
  before = runs_of(found[..found.size - 1])
  if before.last() is some(run) and continues(run, last) {
    before[..before.size - 1] + [run + [last]]
  } else {
    before + [[last]]
  }
}

spec fn continues(run: [Section], next: Section) -> Bool {
  if next.body is :locks(_) { return not has_heading(run, next.id) }
  not next.follows_show
    and every section in run { section.body is :stack(_) and section.id != next.id }
}

spec fn has_heading(run: [Section], id: ThreadId) -> Bool {
  any section in run { section.id == id and section.body is :locks(_) }
}

spec fn has_task(run: [Section], id: ThreadId) -> Bool {
  any section in run { section.id == id and section.body is :stack(_) }
}

spec fn are_dumps(dumps: [Logged], runs: [List<Section>]) -> Bool {
  dumps.size == runs.size and every at, run in runs {
    run.size > 0 and dumps[at].number == run[0].number and is_dump_of(dumps[at].dump, run)
  }
}

// It has all that the sections give it, and nothing else.
spec fn is_dump_of(dump: Dump, run: [Section]) -> Bool {
  (every section in run {
    dump.threads.get(section.id) is some(thread) and is_given(thread, section)
  })
    and every id, thread in dump.threads {
      (has_task(run, id) or has_heading(run, id))
        and (has_task(run, id) or (thread.calls.size == 0 and not thread.is_asleep))
        and (has_heading(run, id) or has_no_locks(thread))
    }
}

spec fn is_given(thread: Thread, section: Section) -> Bool {
  match section.body {
    :stack(trace) => thread.calls == trace.calls and thread.is_asleep == trace.is_asleep
    :locks(listing) => has_listed_locks(thread, listing)
  }
}

spec fn has_no_locks(thread: Thread) -> Bool {
  thread.holds.size == 0 and thread.wants.size == 0 and thread.unsure is none
}

spec fn has_listed_locks(thread: Thread, listing: Listing) -> Bool {
  has_stack = thread.calls.size > 0
  waits = takes_a_lock(thread.calls)
  every lock: Lock {
    is_last = listing.locks.size == listing.count and listing.locks.last() == lock
    thread.holds.has(lock)
        == (is_before_last(listing, lock) or (is_last and has_stack and not waits))
      and thread.wants.has(lock) == (is_last and waits)
      and (thread.unsure == lock) == (is_last and not has_stack)
  }
}

spec fn is_before_last(listing: Listing, lock: Lock) -> Bool {
  any turn in 0..listing.locks.size { turn < listing.count - 1 and listing.locks[turn] == lock }
}

spec fn takes_a_lock(calls: [Call]) -> Bool {
  any call in calls {
    name = call.function.bytes
    name.contains("mutex_lock")
      or name.contains("mutex_slowlock")
      or name.contains("down_read")
      or name.contains("down_write")
  }
}

// What one section does to a dump.
spec fn is_added(before: Dump, after: Dump, section: Section) -> Bool {
  was = before.threads.get(section.id) else Thread { name: "" }
  thread = after.threads.get(section.id) else return false
  (every id: ThreadId {
    if id != section.id { identical(after.threads.get(id), before.threads.get(id)) }
  })
    and (if section.body is :locks(_) {
      thread.calls == was.calls and thread.is_asleep == was.is_asleep
    } else {
      has_no_locks(thread) == has_no_locks(was)
    })
    and if has_no_locks(was) { is_given(thread, section) }
}

proof fn one_more_section(before: Dump, after: Dump, run: [Section], section: Section) {
  require is_dump_of(before, run), is_added(before, after, section)
  require run.size == 0 or continues(run, section)
  claim is_dump_of(after, run + [section])
}
