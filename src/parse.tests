import unicode
import ./dump { Call }

test "a dump has threads, with their calls and locks" {
  text = """
    # Taken at 09:14.
    thread 412 Jit thread pool
      at schedule+0x2c/0x40 [touch]
      at do_work
      holds &dev->mutex ffff0010
      wants bus_lock

    thread 7
    """
  busy = Thread {
    name: "Jit thread pool",
    calls: [
      Call { function: "schedule", offset: "+0x2c/0x40 [touch]" },
      Call { function: "do_work" },
    ],
    holds: Set.of(["&dev->mutex ffff0010"]),
    wants: Set.of(["bus_lock"]),
  }

  expect read_dump(text).threads == Map.of_pairs([(412, busy), (7, Thread { name: "" })])
}

test "tabs, CR LF and a byte-order mark don't change a dump" {
  expect read_dump("\u{feff}thread\t1\ta\r\n\tholds  x \r\n") == read_dump("thread 1 a\nholds x")
}

test "a lock that's listed twice counts once" {
  expect read_dump("thread 1\nholds x\nholds x").threads[1].holds.size == 1
}

test "a function's name may have a plus sign" {
  expect read_call("Sum::operator++0x10") == Call { function: "Sum::operator+", offset: "+0x10" }
}

test "a line that can't be read is reported by its number" {
  expect read_dump("thread 1\n\nhold x") fails BadLine { number: 3, problem: :unknown_keyword }
  expect read_dump("# a\nholds x") fails BadLine { number: 2, problem: :outside_thread }
  expect read_dump("thread 1\nthread 01") fails BadLine { number: 2, problem: :repeated_id }
}

test "a carriage return can't hide a line inside another" {
  line = each("thread 2 b", "# A comment.", "at f+0x10", "wants y")
  expect read_dump("thread 1\n{line}\rholds x") fails BadLine { number: 2, problem: :inner_return }
}

test "a console's extra carriage returns at the ends of a line are harmless" {
  expect read_dump("thread 1 a\r\r\n\rholds x\n\r") == read_dump("thread 1 a\nholds x")
}

test "a thread needs a number" {
  id = each("", "init", "-1", "1x", "9223372036854775808", "99999999999999999999")
  expect read_dump("thread {id}") fails BadLine { number: 1, problem: :bad_id }
}

test "a call or a lock needs a name" {
  line = each("at", "at +0x10", "holds", "wants ")
  expect read_dump("thread 1\n{line}") fails BadLine { number: 2, problem: :missing_name }
}

test "only a thread's name may be broken UTF-8" {
  expect read_dump(concat(["thread 1 caf", [0xc3]])).threads[1].name == "caf\u{fffd}"
  expect read_dump(concat(["thread 1\nholds caf", [0xc3]])) fails BadLine {
    number: 2,
    problem: :not_utf8,
  }
}

test "no unseen character can be at the edge of a lock, a function or an offset" {
  for code in 0..=0x10ffff {
    c = Char.of(u32(code)) else continue
    if c is '\n' | '\r' or not ("{c}".is_blank() or unicode.is_default_ignorable(c)) { continue }
    expect read_dump("thread 1\nat f{c}+0x1") fails BadLine { number: 2, problem: :unseen_edge }
    for line in [
      "holds _L", "holds L_", "wants _L", "wants L_", "at _f", "at f_", "at _f+0x1", "at f+0x1_",
      "at f+0x_",
    ] {
      text = "thread 1\n{line}"
      if c is ' ' | '\t' | '\x0c' {
        expect read_dump(text.replace("_", "{c}")) == read_dump(text.replace("_", ""))
      } else {
        expect read_dump(text.replace("_", "{c}")) fails BadLine {
          number: 2,
          problem: :unseen_edge,
        }
      }
    }

    // Anywhere else, it's kept.
    inside = "#{c}\nthread 1 \u{a0}a{c}\u{200b}\nat f{c}g+0x{c}1\nholds a{c}b\nwants b{c}a"
    expect read_dump(inside).threads[1] == Thread {
      name: "\u{a0}a{c}\u{200b}",
      calls: [Call { function: "f{c}g", offset: "+0x{c}1" }],
      holds: Set.of(["a{c}b"]),
      wants: Set.of(["b{c}a"]),
    }
  }
}

test "a name that's wholly unseen is refused, and so is one whose edge is beside a space" {
  line = each("wants \u{200b}", "at \u{feff}+0x1", "holds L\u{200b} ", "holds L \u{200b}")
  expect read_dump("thread 1\n{line}") fails BadLine { number: 2, problem: :unseen_edge }
}

// Names are made of these, so that they differ in ways that a parser might be tempted to tidy.
table Piece | spelling: Str {
  lower     | "lock"
  upper     | "LOCK"
  address   | "@ffff0010"
  member    | "&dev->"
  spaces    | "a  \tb"
  hash      | "#1"
  keyword   | "holds x"
  accent    | "É"
}

type Pieces = List<Piece> where it.size <= 4
data Draft { name: Pieces, calls: List<(Pieces, Bool)>, holds: List<Pieces>, wants: List<Pieces> }

fn spell(pieces: Pieces) -> Text {
  if pieces.is_empty() { "x" } else { pieces.map(piece => piece.spelling).join("") }
}

// The claims allow any dump to be refused, and leave out names and where an offset starts.
test "a dump that's written out is read back exactly" (drafts: List<Draft>) {
  var text = "", threads = Map<ThreadId, Thread>()
  for at, draft in drafts {
    thread = Thread {
      name: spell(draft.name),
      calls: draft.calls.map(((pieces, has_offset)) => Call {
        function: spell(pieces),
        offset: if has_offset { "+0xA8/0x1c0 [Mod+0x1]" } else { "" },
      }),
      holds: Set.of(draft.holds.map(pieces => spell(pieces))),
      wants: Set.of(draft.wants.map(pieces => spell(pieces))),
    }

    id = at * 4_194_304
    text.add("thread {id} {thread.name}\n")
    for lock in thread.wants { text.add("  wants {lock}\n") }
    for call in thread.calls { text.add("  at {call.function}{call.offset}\n") }
    for lock in thread.holds { text.add("  holds {lock}\n\n") }
    threads[id] = thread
  }

  expect read_dump(text).threads == threads
}

test "the first bad line of a long dump is reported by its own number" {
  (bad, problem) = each(
    (concat(["Wants x"]), Problem.unknown_keyword),
    (concat(["thread 7"]), Problem.repeated_id),
    (concat([[0xff], " x"]), Problem.not_utf8),
  )
  good = List.filled_by(500, id => "# Next.\r\nthread {id}\n  at f\n\n").join("")
  expect read_dump(concat([good, bad, each("", "\nworse\n")])) fails BadLine {
    number: 2001,
    problem,
  }
}
