// Types into the built program, PROGRAM, on a terminal of its own, and checks what it draws.
//
// The dumps are several times the size of a phone's, and their threads form one long chain, which
// is slow to rank. Test whole screens with a ui.Session instead.
import exec
import io
import net
import settings
import tasks
import extra/tui

const thread_count = 2000

// Each thread waits for the one before it. The last one is in `last_function`.
fn long_chain(last_function: Str) -> Text {
  var text = ""
  for id in 1..=thread_count {
    text.add("thread {id} worker\n  holds lock{id}\n")
    if id > 1 { text.add("  wants lock{id - 1}\n") }
    if id == thread_count { text.add("  at {last_function}\n") }
    for depth in 0..30 { text.add("  at call_{depth}_{id % 40}+0x10/0x40\n") }
  }

  text
}

// Plays the program's output on `screen`, which is a terminal emulator, until that shows `text`.
fn wait_for(terminal: net.Conn, edit screen: tui.Pane, text: Str) {
  while not screen.frame(0).text().contains(text) {
    output = tasks.limit_waits(60s, () => terminal.next()) catch _ { none }
    _ = screen.push(output else panic("it didn't show {text}, but {screen.frame(0).text()}"))
  }
}

fn main() {
  program = settings.program("PROGRAM") else panic("PROGRAM isn't set")
  options = exec.Start {
    input: :terminal,
    output: :terminal,
    rows: 24,
    columns: 80,
    input_permit: exec.any_input(),
  }

  io.save("first.txt", long_chain("spin"))
  io.save("second.txt", long_chain("sleep"))
  :started(child) =
    exec.start("{program} first.txt second.txt", options) else panic("it didn't start")
  terminal = Exec.stream(child, :input) else panic("it has no terminal")
  var screen = tui.Pane.new(80, 24, 0)
  steps = [
    ("", "Thread 1 worker, with 1999 waiting behind it"),
    ("2mm\r", "Thread 2000 worker, with 0 waiting behind it"),
    ("\x1b[F", "call 1 is now sleep"),                             // End
    ("\x1b[H\r", "Thread 1999 worker, with 1 waiting behind it"),  // Home, Enter
    ("]", "second.txt"),
    ("3/sleep\r", "Group in sleep"),
  ]
  for (keys, expected) in steps {
    terminal.add(keys.bytes)
    wait_for(terminal, edit screen, expected)
  }

  terminal.add("q".bytes)

  // Read to the end, since it can't end while the terminal's buffer is full.
  while tasks.limit_waits(60s, () => terminal.next()) is not none {}
  if not exec.wait_for_end(child) is :exited(0) { panic("it didn't end cleanly") }
}
