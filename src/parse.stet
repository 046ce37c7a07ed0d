// Reads a dump in the program's own format. A line that's skipped could be the one that names a
// holder, so any line that can't be read makes the whole dump fail.
import ./dump { Dump, Thread, ThreadId }
import ./names_spec { is_clean_dump, is_clean_thread }
import ./parse_spec
import ./reading { BadName, first_word, read_call, read_name }

pub table Problem | message: LogLine {
  unknown_keyword | "expected a line that starts with thread, at, holds, wants or #"
  bad_id          | "expected the thread's number after `thread`"
  repeated_id     | "this thread is already in the dump, and each dump needs a file of its own"
  outside_thread  | "expected a `thread` line before this one"
  missing_name    | "expected the name of a function or a lock"
  unseen_edge     | "the name has a space or an unseen character at its edge"
  not_utf8        | "the line isn't UTF-8"
  inner_return    | "there's a carriage return inside this line, and only LF or CR LF can end one"
}

pub data BadLine { number: Int, problem: Problem }

table problem_with(name: BadName) -> Problem {
  :missing     => :missing_name
  :not_utf8    => :not_utf8
  :unseen_edge => :unseen_edge
}

pub fn read_dump(contents: [u8]) -> Dump {
  // No line is skipped, and each call and lock goes to its own thread, spelled as it was written.
  spec lines = reading.lines_of(contents)
  claim if succeeds {
    parse_spec.are_all_known(lines) and parse_spec.are_as_written(result.threads, lines)
  }

  claim if succeeds { is_clean_dump(result) }

  var threads = Map<ThreadId, Thread>(), number = 0
  for line in reading.without_byte_order_mark(contents).split('\n') {
    invariant 0 <= number <= lines.size
      and _rest.remaining().map(left => left.trim()) == lines[number..]

    // The threads are just what the lines so far say.
    invariant parse_spec.are_all_known(lines[..number])
      and parse_spec.are_as_written(threads, lines[..number])

    spec before = threads
    number += 1
    add_line(edit threads, line.trim()) catch e {
      problem = match e {
        Problem(given) => given
        BadName(name) => problem_with(name)
      }

      fail BadLine { number, problem }
    }

    proof parse_spec.one_more_line(before, threads, lines[..number - 1], lines[number - 1])
  }

  Dump { threads }
}

fn add_line(edit threads: Map<ThreadId, Thread>, line: [u8]) {
  claim if succeeds { parse_spec.is_step(old threads, threads, line) }
  claim if succeeds and every _, thread in old threads { is_clean_thread(thread) } {
    every _, thread in threads { is_clean_thread(thread) }
  }

  // What follows it may be a line of its own, which would be lost in a comment or a name.
  if line.has('\r') { fail Problem.inner_return }
  if line.is_empty() or line.starts_with("#") { return }
  (keyword, rest) = first_word(line)
  match keyword.utf8() else fail Problem.not_utf8 {
    "thread" => start_thread(edit threads, rest)
    "at" => latest(edit threads).calls.push(read_call(read_name(rest)))
    "holds" => latest(edit threads).holds.add(read_name(rest))
    "wants" => latest(edit threads).wants.add(read_name(rest))
    else => fail Problem.unknown_keyword
  }
}

fn start_thread(edit threads: Map<ThreadId, Thread>, heading: [u8]) {
  (digits, name) = first_word(heading)
  number = digits.parse_digits(10) else fail Problem.bad_id
  id = ThreadId.of(number) else fail Problem.bad_id
  if threads.has(id) { fail Problem.repeated_id }

  // The kernel cuts a thread's name at 15 bytes, even in the middle of a character.
  threads[id] = Thread { name: name.utf8_lossy() }
}

fn latest(edit threads: Map<ThreadId, Thread>) -> edit Thread fails Problem {
  if threads.is_empty() { fail Problem.outside_thread }
  threads.value_at(threads.size - 1)
}
