// These tests run the real main on a fake terminal. Time is simulated, so waiting takes no time.
import sockets { FakeSignals }
import system { FakeDisk, FakeEnv, FakeLog, FakeStdin, FakeStdout }
import unix { FakeTerminal }
import extra/tui
import ./shorthand { expand }

const first_dump = expand("thread 1 init; at wait+0x8; wants x; thread 2 touch; at poll; holds x;")

fn disk_with_dumps() -> FakeDisk {
  var disk = FakeDisk.new()
  disk.write_file("a.txt", first_dump)
  disk
}

with Env = FakeEnv { vars: Map(), arguments: ["a.txt"] },
  Fs, Disk, FileInfo = disk_with_dumps(),
  Log = FakeLog.new(),
  Signals = FakeSignals.new(),
  Stdin = FakeStdin { input: [], stays_open: true },
  Stdout, Console = FakeStdout.new(),
  Terminal = FakeTerminal.new()

// Plays the output on a terminal emulator, up to where the program leaves the full screen.
fn last_screen() -> Text {
  var screen = tui.Pane.new(80, 24, 0)
  _ = screen.push(Stdout.out.cut_bytes("\x1b[?1049l").0)
  screen.frame(0).text()
}

test "q quits, and the terminal is put back" {
  // If the q were lost, the program would rightly keep running.
  run_as_written()
  Stdin.after(2s, "q")
  expect main() == 0 and Terminal.mode is :normal
  expect last_screen().contains("1  2 touch")
}

test "Ctrl-C isn't a success" {
  run_as_written()
  Stdin.after(1s, "\x03")
  expect main() == 130
}

test "the terminal is put back after SIGTERM" {
  run_as_written()  // If the signal were lost, the program would rightly keep running.
  Signals.after(1s, :term)
  _ = main()
  expect Terminal.mode is :normal and Signals.exit_signal == :term
}

test "it says so if there's no terminal" {
  Terminal.attached = false
  expect main() == 1 and Log.lines.any(line => line.contains("can't use the terminal"))
}

test "a bad line is reported with its file and number" {
  Fs.write_file("a.txt", expand("thread 1; thread 1;"))
  expect main() == 1 and Log.lines.size == 1
  expect Log.lines[0].starts_with("blockers: a.txt:2: this thread is already in the dump")
}

const unseen_edge = "the name has a space or an unseen character at its edge"

test "a lock with an unseen edge is refused, and can't hide a deadlock" {
  lock = each("L\u{200b}", "L\u{a0}", "\u{a0}L")
  dump = "thread 7; at f; holds {lock}; wants M; thread 9; at g; holds M; wants L"
  Fs.write_file("a.txt", expand(dump))
  expect main() == 1 and Log.lines == ["blockers: a.txt:3: {unseen_edge}"]
}

test "a function or an offset with an unseen edge is refused" {
  Fs.write_file("a.txt", expand("thread 7; at {each("f +0x1", "f+0x1\u{a0}")}"))
  expect main() == 1 and Log.lines == ["blockers: a.txt:2: {unseen_edge}"]
}

test "spaces around a line or inside a name are accepted, and so is a thread's unseen edge" {
  run_as_written()
  dump = "thread 7 kw\u{a0};at f+0x1/0x8 [touch];holds   big lock;thread 9;at g;wants big lock;"
  Fs.write_file("a.txt", dump.replace(";", " \t\r\n"))
  Stdin.after(1s, "q")
  expect main() == 0
  expect last_screen().lines()[3..5].map(line => line.words().list().join(" "))
    == ["│ 1 7 kw\u{a0} f │", "│ │"]
}

test "a dump with no threads is refused" {
  Fs.write_file("a.txt", "# Nothing was captured.\n")
  expect main() == 1 and Log.lines == ["blockers: a.txt: there are no threads in it"]
}

test "a file with no task line or lock heading isn't a log, and is refused" {
  Fs.write_file("a.txt", each("hello", "sysrq: Show State\nCall trace:", "task:a state:D\r pid:7"))
  expect main() == 1 and Log.lines.size == 1 and Log.lines[0].starts_with("blockers: a.txt:1: ")
}

test "a log with another kind of prefix is refused"
    with Env = FakeEnv { vars: Map(), arguments: ["k.log"] } {
  Fs.write_file("k.log", "Jan  9 05:00:00 phone kernel: " + expand("T(7)"))
  expect main() == 1
  expect Log.lines
    == ["blockers: k.log:1: expected a line that starts with thread, at, holds, wants or #"]
}

test "a log's dumps count in order, among the other files'"
    with Env = FakeEnv { vars: Map(), arguments: ["a.txt", "k.log", "b.txt"] } {
  run_as_written()
  write_four_dumps()
  Fs.write_file("k.log", expand("thread 1; H(1,7); hello; H(1,7);"))
  (keys, heading, tab) = each(
    ("1", "Dump 1 of 4  a.txt ", "4 Unread (0)"),
    ("]", "Dump 2 of 4  k.log:2 ", "4 Unread (2)"),
    ("]]", "Dump 3 of 4  k.log:4 ", "4 Unread (2)"),
    ("]]]", "Dump 4 of 4  b.txt ", "4 Unread (0)"),
  )
  Stdin.after(1s, keys)
  Stdin.after(2s, "q")
  expect main() == 0 and last_screen().starts_with(heading) and last_screen().contains(tab)
}

test "a missing file is reported" with Env = FakeEnv { vars: Map(), arguments: ["lost.txt"] } {
  expect main() == 1 and Log.lines == ["blockers: \"lost.txt\": no such file or folder"]
}

test "several dumps are loaded" with Env = FakeEnv { vars: Map(), arguments: ["a.txt", "b.txt"] } {
  run_as_written()
  Fs.write_file("b.txt", "thread 1 init\n")
  Stdin.after(1s, "q")
  expect main() == 0 and last_screen().starts_with("Dump 1 of 2")
}

const four_dumps: List<Text> = ["a.txt", "b.txt", "c.txt", "d.txt"]

// The later dumps are copies of the first.
fn write_four_dumps() {
  for name in four_dumps[1..] { Fs.write_file(name, first_dump) }
}

test "every dump is loaded and compared, in the order that they're named"
    with Env = FakeEnv { vars: Map(), arguments: four_dumps } {
  run_as_written()
  write_four_dumps()
  Fs.write_file("d.txt", first_dump.replace("poll", "read"))
  Stdin.after(1s, "[")
  Stdin.after(2s, "q")
  expect main() == 0 and last_screen().starts_with("Dump 4 of 4  d.txt")
  row = last_screen().lines()[3]
  expect row.contains("2 touch") and row.contains("read") and row.contains("moved")
}

test "a bad line stops the program, however far into whichever dump"
    with Env = FakeEnv { vars: Map(), arguments: four_dumps } {
  write_four_dumps()
  name = each(four_dumps)
  Fs.write_file(name, first_dump + " at __schedule+0x48/0x394\n".repeat(5000) + "hold x")
  Stdin.after(1s, "q")  // If the line were skipped, the program would wait for a key.
  expect main() == 1 and Log.lines.size == 1
  expect Log.lines[0].starts_with("blockers: {name}:5007: expected a line that starts with")
}

test "a dump can't be named again after another"
    with Env = FakeEnv { vars: Map(), arguments: ["a.txt", "b.txt", "c.txt", "b.txt"] } {
  write_four_dumps()
  expect main() == 1 and Log.lines == ["blockers: b.txt: this dump is named twice"]
}

test "a dump can't be compared with itself"
    with Env = FakeEnv { vars: Map(), arguments: ["a.txt", "./a.txt"] } {
  expect main() == 1 and Log.lines == ["blockers: ./a.txt: this dump is named twice"]
}

test "it needs a dump" with Env = FakeEnv.new() { expect main() == 2 }
