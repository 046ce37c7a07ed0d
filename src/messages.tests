import unicode

fn meaning(line: [u8]) -> Message { read_line(line).message }

fn call(function: Str, offset: Str) -> Message { :call(Call { function, offset }) }

fn asleep(id: ThreadId, name: Str) -> Message { :task(Task { id, name, is_asleep: true }) }

fn awake(id: ThreadId, name: Str) -> Message { :task(Task { id, name, is_asleep: false }) }

test "a line's prefix is ignored" {
  prefix = each("", "  ", "<6>", "[  312.1] ", "<14>[ 312.1][ T4410]  ", "[a] [] \t", "\r<6>")
  line = read_line("{prefix}healthd: [l=57] \r")
  expect line.text == "healthd: [l=57]" and line.message == :other
  expect meaning("{prefix}Call trace:\r") == :call_trace
  expect meaning(prefix) == :blank
}

test "what only looks like a prefix is kept" {
  text = each("<TASK>", "<>x", "<6", "<6a>x", "[ 312.1", "]")
  expect read_line(text).text == text and read_line("[1.0] {text}").text == text
  expect read_line(each("[1.0] <6>x", "<4><6>x")).text == "<6>x"
}

test "a byte-order mark is no part of the first line" {
  expect read_lines("\u{feff}Call Trace:\n\nx").map(line => line.message)
    == [:call_trace, :blank, :other]
}

test "a task line gives a number and a name, however they're padded" {
  fields = each(
    "state:D stack:    0 pid:  231 ppid:     2 flags:0x00000008",
    "state:R  running task     stack:0     pid:231   tgid:200   ppid:2      flags:0x8",
    "state:D pid:231",
    "state:D pid:231 ppid:2 flags:0x8 binder: pid:9 state:up",
  )
  name = each("irq/302-touch", "Jit thread pool", "a state:b pid:3", "f+0x1/0x2", "[a]", "")
  expect meaning("task:{name}{each(" ", "    ")}{fields}") == awake(231, name)
}

test "a task is asleep if its state is just S or I" {
  fields = each(" stack:0 pid:7", "\tstack:0 pid:7", " pid:7 state:D")
  start = "task:a state:{each("", " ")}"
  expect meaning(start + each("S", "I") + fields) == asleep(7, "a")
  expect meaning(start + each("R", "D", "T", "s", "i", "SI", "S+", "") + fields) == awake(7, "a")
}

test "only the state that ends a task's name counts" {
  expect meaning("task:a state:S state:D stack:0 pid:6") == awake(6, "a state:S")
  expect meaning("task:a state:S pid:3 state:D pid:6") == awake(6, "a state:S pid:3")
  expect meaning("task:a state:D pid:6 state:S") == awake(6, "a")
  expect meaning("task:b state:D state:I stack:    0 pid:    9") == asleep(9, "b state:D")
}

test "a task line needs a state and then its own number" {
  expect meaning(
    each(
      "task:a pid:7",
      "task:a pid:7 state:D",
      "task:a state:D ppid:7",
      "task:a state:D pid: ppid:7",
      "task:a state:D pid:7x",
      "task:a state:D pid:-7",
      "task:a state:D pid:9223372036854775808",
      "# task:a state:D pid:7",
    )
  ) == :other
}

test "a lock heading gives a number, a name and a count" {
  expect meaning("1 lock held by irq/302-touch/231:") == :heading(231, "irq/302-touch", 1)
  expect meaning("12 locks held by Jit pool/7:/612:") == :heading(612, "Jit pool/7:", 12)
  expect meaning(
    each(
      "2 lock held by a/7:",
      "no locks held by a/7.",
      "locks held by a/7:",
      "2 locks held by a/7",
      "2 locks held by 7:",
      "2 locks held by a/:",
    )
  ) == :other
}

test "a lock is named by its class and its address, without the numbers that end the class" {
  (class, name) = each(
    ("(wq_completion)events", "(wq_completion)events"),
    ("(work_completion)(&(&a->w)->work)", "(work_completion)(&(&a->w)->work)"),
    ("&ts->mutex/1", "&ts->mutex"),
    ("&type->i_mutex_key#3/12", "&type->i_mutex_key"),
    ("a/1/2", "a/1"),
    ("a/1b", "a/1b"),
    ("a/", "a/"),
    ("a#1#2/3", "a#1"),
    ("a#1/2/3", "a#1/2"),
    ("a#1b", "a#1b"),
  )
  expect meaning(" #10: fF80 ({class})\{+.+.}-\{3:3}, at: f+0x1/0x2 (g)\{")
    == :lock(10, "{name}@fF80")
}

// What a class is made of, which can look like the numbers that lockdep adds to it.
table Piece | text: Str {
  word      | "s_umount"
  arrow     | "->"
  hash      | "#"
  slash     | "/"
  digit     | "7"
}

test "a lock has one name, whichever numbers lockdep adds to its class" (
  pieces: List<Piece>,
  version: u32?,
  level: u32?,
) {
  class = pieces.map(piece => piece.text).join("") + each("key", "key2", "#", "/", ")")
  added = (version.map(number => "#{number}") else "") + (level.map(number => "/{number}") else "")
  expect meaning("#0: a0 ({class}{added})\{") == :lock(0, "{class}@a0")
}

test "a lock needs a number, an address and a class" {
  expect meaning(
    each(
      `#0: (____ptrval____) (A){+.+.}`,
      `#0:  (A){+.+.}`,
      `#0: 0xa0 (A){+.+.}`,
      `#: a0 (A){+.+.}`,
      `#0: a0 (A)`,
    )
  ) == :other
}

test "a call's offset runs to the end of the line" {
  expect meaning(" f.isra.0+0x3C/0x31c [i2c_geni] ") == call("f.isra.0", "+0x3C/0x31c [i2c_geni]")
  expect meaning("f+0x1+0x2/0x3") == call("f", "+0x1+0x2/0x3")
}

test "a call is the line's first word, with both numbers" {
  expect meaning(
    each(
      "? f+0x1/0x2",
      "pc : f+0x1/0x2",
      "f",
      "f+0x1",
      "f+0x/0x2",
      "f+0x1/0x",
      "f+0x1/0x2,",
      "f+0xg/0x2",
      "+0x1/0x2",
    )
  ) == :other
}

test "a trace's heading has its line to itself, and SysRq's only has to start one" {
  expect meaning(each("Call trace: x", "call trace:", "Call Trace", "sysrq: HELP")) == :other
  expect meaning(each("sysrq: Show State", "sysrq: Show Blocked State")) == :show
}

test "a notice of dropped messages only has to start its line" (count: u64, rest: List<u8>) {
  notice = "** {count}{each("", "9".repeat(20))} printk messages dropped **"
  after = each("", " task:a state:D pid:7", "\rx")
  expect meaning(concat([each("", "<6>[ 1.5] ", "[1\r2]"), notice, after, rest])) == :dropped
}

test "a notice of dropped messages needs its count and all of its words" {
  expect meaning(
    each(
      "**  printk messages dropped **",
      "** -3 printk messages dropped **",
      "** 3x printk messages dropped **",
      "** 3 printk messages dropped",
      "3 printk messages dropped **",
      "x ** 3 printk messages dropped **",
    )
  ) == :other
}

// Each has an underscore where a stray byte goes.
const damageable = [
  "task:a state:D_ pid:7",
  "task:a state:D pid:7 _x",
  "f_g+0x1/0x2",
  "f+0x1/0x2 [_]",
  `#0: a0 (A_B){`,
  `#0: a0 (A){_}`,
  "sysrq: Show _x",
]

test "bad UTF-8 or an inner carriage return makes a line mean nothing" {
  line = each(damageable)
  expect meaning(line) != :other
  expect meaning(line.bytes.replace("_", [each(u8(0xff), u8(13))])) == :other
}

test "a thread's name and a prefix may have bad UTF-8, but no carriage return" {
  (line, message) = each(
    ("task:a_b state:D pid:7", awake(7, "a\u{fffd}b")),
    ("1 lock held by a_b/7:", Message.heading(7, "a\u{fffd}b", 1)),
    ("[1_2] Call trace:", Message.call_trace),
  )
  expect meaning(line.bytes.replace("_", [0xc3])) == message
  expect meaning(line.replace("_", "\r")) == :other
}

test "a lock, a function or an offset with an unseen edge makes its line mean nothing" {
  expect meaning(`#0: a0 ( A){`) == :other
  for code in 0..=0x10ffff {
    c = Char.of(u32(code)) else continue
    if c is ' ' | '\t' | '\n' | '\r' | '\x0c' { continue }
    if not c.is_space() and not unicode.is_default_ignorable(c) { continue }
    for line in ["_f+0x1/0x2", "f_+0x1/0x2", "f+0x1/0x2 [m]_", `#0: a0 (_A){`] {
      expect meaning(line.replace("_", "{c}")) == :other
    }

    expect meaning("#0: a0 (A{c})\{") == :lock(0, "A{c}@a0")
  }
}
