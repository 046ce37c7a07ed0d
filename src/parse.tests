test "a dump has threads, with their calls and locks" {
  text = """
    # Taken at 09:14.
    thread 412 Jit thread pool
      at schedule+0x2c/0x40 [touch]
      at do_work
      holds &dev->mutex ffff0010
      wants bus_lock

    thread 7
    """
  busy = Thread {
    name: "Jit thread pool",
    calls: [
      Call { function: "schedule", offset: "+0x2c/0x40 [touch]" },
      Call { function: "do_work" },
    ],
    holds: Set.of(["&dev->mutex ffff0010"]),
    wants: Set.of(["bus_lock"]),
  }

  expect read_dump(text).threads == Map.of_pairs([(412, busy), (7, Thread { name: "" })])
}

test "tabs, CR LF and a byte-order mark don't change a dump" {
  expect read_dump("\u{feff}thread\t1\ta\r\n\tholds  x \r\n") == read_dump("thread 1 a\nholds x")
}

test "a lock that's listed twice counts once" {
  expect read_dump("thread 1\nholds x\nholds x").threads[1].holds.size == 1
}

test "a function's name may have a plus sign" {
  expect read_call("Sum::operator++0x10") == Call { function: "Sum::operator+", offset: "+0x10" }
}

test "a line that can't be read is reported by its number" {
  expect read_dump("thread 1\n\nhold x") fails BadLine { number: 3, problem: :unknown_keyword }
  expect read_dump("# a\nholds x") fails BadLine { number: 2, problem: :outside_thread }
  expect read_dump("thread 1\nthread 01") fails BadLine { number: 2, problem: :repeated_id }
}

test "a carriage return can't hide a line inside another" {
  line = each("thread 2 b", "# A comment.", "at f+0x10", "wants y")
  expect read_dump("thread 1\n{line}\rholds x") fails BadLine { number: 2, problem: :inner_return }
}

test "a console's extra carriage returns at the ends of a line are harmless" {
  expect read_dump("thread 1 a\r\r\n\rholds x\n\r") == read_dump("thread 1 a\nholds x")
}

test "a thread needs a number" {
  id = each("", "init", "-1", "1x", "9223372036854775808", "99999999999999999999")
  expect read_dump("thread {id}") fails BadLine { number: 1, problem: :bad_id }
}

test "a call or a lock needs a name" {
  line = each("at", "at +0x10", "holds", "wants ")
  expect read_dump("thread 1\n{line}") fails BadLine { number: 2, problem: :missing_name }
}

test "only a thread's name may be broken UTF-8" {
  expect read_dump(concat(["thread 1 caf", [0xc3]])).threads[1].name == "caf\u{fffd}"
  expect read_dump(concat(["thread 1\nholds caf", [0xc3]])) fails BadLine {
    number: 2,
    problem: :not_utf8,
  }
}
