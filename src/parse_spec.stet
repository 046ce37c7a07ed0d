// What the lines of a dump say, in the terms of README.md. Only the parser's claims use this, and
// it shares no code with the parser.
import ./dump { Call, Lock, Thread, ThreadId }
import ./reading { first_word_of, rest_of }

pub spec fn is_ignored(line: [u8]) -> Bool { line.size == 0 or line[0] == '#' }

pub spec fn count_threads(lines: [List<u8>]) -> Int {
  lines.count(line => first_word_of(line) == "thread")
}

// Returns what follows the keyword on each line that has it, for the thread at this position.
pub spec fn listed(lines: [List<u8>], position: Int, keyword: [u8]) -> List<List<u8>> {
  claim if position >= count_threads(lines) { result.size == 0 }

  last = lines.last() else return []
  before = listed(lines[..lines.size - 1], position, keyword)
  if count_threads(lines) == position + 1 and first_word_of(last) == keyword {
    before + [rest_of(last)]
  } else {
    before
  }
}

// There's a thread for each `thread` line, and it has just what the lines below that one give it.
pub spec fn are_as_written(threads: Map<ThreadId, Thread>, lines: [List<u8>]) -> Bool {
  threads.size == count_threads(lines) and every at in 0..threads.size {
    is_as_written(threads.key_at(at), threads.value_at(at), lines, at)
  }
}

pub spec fn is_as_written(id: ThreadId, thread: Thread, lines: [List<u8>], at: Int) -> Bool {
  has_number(id, listed(lines, at, "thread"))
    and are_calls(thread.calls, listed(lines, at, "at"))
    and are_locks(thread.holds, listed(lines, at, "holds"))
    and are_locks(thread.wants, listed(lines, at, "wants"))
    and thread.unsure is none
    and not thread.is_asleep
}

spec fn has_number(id: ThreadId, headings: [List<u8>]) -> Bool {
  headings.size == 1 and first_word_of(headings[0]).parse_digits(10) == id
}

spec fn are_calls(calls: [Call], frames: [List<u8>]) -> Bool {
  calls.size == frames.size
    and every at, call in calls { call.function.bytes + call.offset.bytes == frames[at] }
}

spec fn are_locks(locks: Set<Lock>, names: [List<u8>]) -> Bool {
  (every lock in locks { names.has(lock.bytes) }) and every name in names {
    any lock in locks { lock.bytes == name }
  }
}

// Each line is blank, a comment or a part of some thread.
pub spec fn are_all_known(lines: [List<u8>]) -> Bool {
  every at, line in lines {
    keyword = first_word_of(line)
    not line.has('\r')
      and (is_ignored(line)
        or keyword == "thread"
        or (count_threads(lines[..at]) > 0
          and (keyword == "at" or keyword == "holds" or keyword == "wants")))
  }
}

// What one line does to the threads that were read before it.
pub spec fn is_step(
  before: Map<ThreadId, Thread>,
  after: Map<ThreadId, Thread>,
  line: [u8],
) -> Bool {
  if line.has('\r') { return false }
  if is_ignored(line) { return identical(after, before) }
  if first_word_of(line) == "thread" {
    after.size == before.size + 1
      and agree_up_to(before, after, before.size)
      and is_new(after.key_at(before.size), after.value_at(before.size), line)
  } else {
    last = before.size - 1
    last >= 0
      and after.size == before.size
      and agree_up_to(before, after, last)
      and after.key_at(last) == before.key_at(last)
      and is_extended(before.value_at(last), after.value_at(last), line)
  }
}

spec fn agree_up_to(before: Map<ThreadId, Thread>, after: Map<ThreadId, Thread>, end: Int) -> Bool {
  end <= before.size and end <= after.size and every at in 0..end {
    after.key_at(at) == before.key_at(at) and identical(after.value_at(at), before.value_at(at))
  }
}

spec fn is_new(id: ThreadId, thread: Thread, line: [u8]) -> Bool {
  has_number(id, [rest_of(line)])
    and thread.calls.size == 0
    and thread.holds.size == 0
    and thread.wants.size == 0
    and thread.unsure is none
    and not thread.is_asleep
}

spec fn is_extended(before: Thread, after: Thread, line: [u8]) -> Bool {
  keyword = first_word_of(line)
  (keyword == "at" or keyword == "holds" or keyword == "wants")
    and after.unsure == before.unsure
    and after.is_asleep == before.is_asleep
    and (if keyword == "at" {
      adds_call(before.calls, after.calls, rest_of(line))
    } else {
      after.calls == before.calls
    })
    and (if keyword == "holds" {
      adds_lock(before.holds, after.holds, rest_of(line))
    } else {
      identical(after.holds, before.holds)
    })
    and (if keyword == "wants" {
      adds_lock(before.wants, after.wants, rest_of(line))
    } else {
      identical(after.wants, before.wants)
    })
}

spec fn adds_call(before: [Call], after: [Call], frame: [u8]) -> Bool {
  after.size == before.size + 1
    and after[..before.size] == before
    and are_calls(after[before.size..], [frame])
}

spec fn adds_lock(before: Set<Lock>, after: Set<Lock>, name: [u8]) -> Bool {
  (every lock in before { after.has(lock) })
    and (every lock in after { before.has(lock) or lock.bytes == name })
    and any lock in after { lock.bytes == name }
}

pub proof fn one_more_line(
  before: Map<ThreadId, Thread>,
  after: Map<ThreadId, Thread>,
  lines: [List<u8>],
  line: [u8],
) {
  require are_all_known(lines), are_as_written(before, lines), is_step(before, after, line)
  claim are_all_known(lines + [line])
  claim are_as_written(after, lines + [line])
}
