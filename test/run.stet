// Types into the built program, PROGRAM, on a terminal of its own, and checks what it draws.
//
// The dumps are several times the size of a phone's, and their threads form one long chain, which
// is slow to rank. Test whole screens in src/screens instead.
import exec
import io
import net
import settings
import tasks
import extra/tui

const thread_count = 2000

// Each thread waits for the one before it. The last one is in `last_function`.
fn long_chain(last_function: Str) -> Text {
  var text = ""
  for id in 1..=thread_count {
    text.add("thread {id} worker\n  holds lock{id}\n")
    if id > 1 { text.add("  wants lock{id - 1}\n") }
    if id == thread_count { text.add("  at {last_function}\n") }
    for depth in 0..30 { text.add("  at call_{depth}_{id % 40}+0x10/0x40\n") }
  }

  text
}

// The same chain as the kernel would print it, with an unread line for each thread.
fn logged_chain(last_function: Str) -> Text {
  var lines: List<Text> = ["sysrq: Show State"]
  for id in 1..=thread_count {
    lines.extend(["task:worker state:D pid:{id} ppid:2", "Workqueue: job{id}", "Call trace:"])
    if id == thread_count { lines.push(" {last_function}+0x10/0x40") }
    if id > 1 { lines.push(" __mutex_lock+0x10/0x40") }
    for depth in 0..30 { lines.push(" call_{depth}_{id % 40}+0x10/0x40") }
  }

  for id in 1..=thread_count {
    lines.push("{if id > 1 { "2 locks" } else { "1 lock" }} held by worker/{id}:")
    lines.push(" #0: {id} (lock)\{+.+.}")
    if id > 1 { lines.push(" #1: {id - 1} (lock)\{+.+.}") }
  }

  lines.map(line => "<6>[  312.100006][ T4410] {line}\n").join("")
}

// A phone's threads, nearly all of which have nothing to do.
fn mostly_idle() -> Text {
  var text = ""
  for id in 1..=thread_count {
    (state, function) = if id % 100 == 0 { ("D", "i2c_xfer") } else { ("S", "futex_wait") }
    text.add(
      "task:worker state:{state} pid:{id}\nWorkqueue: job\nCall trace:\n {function}+0x1/0x4\n"
    )
  }

  text
}

// Plays the program's output on `screen`, which is a terminal emulator, until that shows `text`.
fn wait_for(terminal: net.Conn, edit screen: tui.Pane, text: Str) {
  while not screen.frame(0).text().contains(text) {
    output = tasks.limit_waits(60s, () => terminal.next()) catch _ { none }
    _ = screen.push(output else panic("it didn't show {text}, but {screen.frame(0).text()}"))
  }
}

// Each step is some keys, and what the screen shows after them.
fn play(command: exec.Command, steps: [(Str, Str)]) {
  options = exec.Start {
    input: :terminal,
    output: :terminal,
    rows: 24,
    columns: 80,
    input_permit: exec.any_input(),
  }

  :started(child) = exec.start(command, options) else panic("it didn't start")
  terminal = Exec.stream(child, :input) else panic("it has no terminal")
  var screen = tui.Pane.new(80, 24, 0)
  for (keys, expected) in steps {
    terminal.add(keys.bytes)
    wait_for(terminal, edit screen, expected)
  }

  terminal.add("q".bytes)

  // Read to the end, since it can't end while the terminal's buffer is full.
  while tasks.limit_waits(60s, () => terminal.next()) is not none {}
  if not exec.wait_for_end(child) is :exited(0) { panic("it didn't end cleanly") }
}

fn main() {
  program = settings.program("PROGRAM") else panic("PROGRAM isn't set")
  io.save("first.txt", long_chain("spin"))
  io.save("second.txt", long_chain("sleep"))
  play("{program} first.txt second.txt", [
    ("", "Thread 1 worker, with 1999 waiting behind it"),
    ("2mm\r", "Thread 2000 worker, with 0 waiting behind it"),
    ("\x1b[F", "call 1 is now sleep"),                             // End
    ("\x1b[H\r", "Thread 1999 worker, with 1 waiting behind it"),  // Home, Enter
    ("]", "second.txt"),
    ("3/sleep\r", "Group in sleep"),
  ])

  io.save("k.log", logged_chain("spin") + logged_chain("sleep"))
  play("{program} k.log", [
    ("", "Thread 1 worker, with 1999 waiting behind it"),
    ("2mm\r", "Thread 2000 worker, with 0 waiting behind it"),
    ("\x1b[F", "call 1 is now sleep+0x10/0x40"),
    ("4", "[4 Unread (4000)]"),
    ("\x1b[F", "Workqueue: job2000"),
    ("]", "k.log:74002"),
  ])

  // A warning's locks come first, and then the chain asleep: without its locks, and then with them.
  asleep = logged_chain("spin").replace("state:D", "state:S")
  warning = "1 lock held by init/1:\n #0: c0 (rcu_read_lock)\{....}\n"
  io.save("mixed.log", warning + asleep.cut_text("1 lock held by").0 + "\n" + asleep)
  play("{program} mixed.log", [
    ("", "Dump 2 of 3"),
    ("2", "2000 idle left out"),
    ("]m", "Thread 1 worker, with 1999 waiting behind it"),
    ("\x1b[F", "Thread 2000 worker, with 0 waiting behind it"),
  ])

  io.save("idle.log", mostly_idle().repeat(10))
  play("{program} idle.log", [
    ("", "1980 idle left out"),
    ("3m", "Group in i2c_xfer"),
    ("i\x1b[H", "Group in futex_wait"),
    ("i", "1980 idle left out"),
  ])
}
