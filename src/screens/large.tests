// Dumps of a real phone's size, whose pages take many screens.
import ../freeze { Freeze }
import ../shorthand { loaded, numbered_threads }
import ./screen { Program, down, end, left, page_down, screen_after }

const many = 300

// Returns `count` pieces of text, for the numbers from 1 on.
fn numbered(count: Size, piece: fn(Int) -> Text) -> List<Text> {
  List.filled_by(count, at => piece(at + 1))
}

// `lines` gives those of the thread with that number.
fn dump_with(count: Size, lines: fn(Int) -> Text) -> Freeze {
  loaded([numbered_threads(numbered(count, lines))])
}

// Each thread waits for the next, and the last for a lock with no holder.
fn long_chain() -> Freeze {
  dump_with(many, id => "at f{id}; holds Lock{id}; wants Lock{id + 1}")
}

fn long_loop() -> Text {
  numbered_threads(numbered(many, id => "at f; holds L{id}; wants L{id % many + 1}"))
}

// Scrolls to the end of the page, and returns each different row that was drawn on the way. The
// screen is too short for a preview.
fn whole_page_after(keys: Str, dumps: Freeze) -> List<Text> {
  var program = Program(dumps, 100, 18), seen = Set<Text>()
  program.press(keys)
  var last_selected: Size? = none
  loop {
    seen.extend(program.screen().rows)
    if program.app.selected == last_selected { return seen.keys() }
    last_selected = program.app.selected
    program.press(page_down)
  }
}

// Puts a heading before the first line.
fn headed(heading: Str, take lines: List<Text>) -> List<Text> {
  lines[0] = "{heading} {lines[0]}"
  lines
}

test "every one of hundreds of deadlocks is drawn" {
  expect whole_page_after("", dump_with(many, id => "holds L{id}; wants L{id}"))
    == numbered(many, id => "1 Deadlock {id} → {id}")
}

test "every thread and every group is drawn, and a filter changes no count" {
  ranks = numbered(many - 1, id => "{id - 1} {id} waits for {id + 1}").reversed()
  expect whole_page_after(each("2", "2/F\r"), long_chain())
    == ["299 300 waits for an unknown holder of Lock301"] + ranks
  expect whole_page_after("3", long_chain()) == numbered(many, id => "1 f{id}")
  expect whole_page_after("2/f250\r", long_chain()) == ["249 250 waits for 251"]
  expect whole_page_after("/f250\r", long_chain()) == ["300 Unknown no recorded holder of Lock301"]
}

test "a group's page draws every call and every thread" {
  stack = numbered(80, depth => "f{depth}")
  dump = dump_with(many, _ => "wants x; at {stack.join("; at ")}")
  expect whole_page_after("3\r", dump)
    == headed("stack", stack)
      + headed("threads", numbered(many, id => "{id} waits for an unknown holder of x"))
}

test "a lock's page draws every holder and every waiter" {
  dump = dump_with(2 * many, id => if id <= many { "at f; holds x" } else { "wants x" })
  expect whole_page_after("\r{down}\r", dump)
    == headed("held by", numbered(many, id => "{id} f"))
      + headed("wanted by", numbered(many, at => "{many + at} waits for 300 holders of x"))
}

test "a deadlock's page draws every wait of a long loop" {
  expect whole_page_after("\r", loaded([long_loop()]))
    == headed("loop", numbered(many, id => "{id} wants L{id % many + 1}, held by {id % many + 1}"))
}

test "a waiter's page draws a long chain to its end" {
  further = numbered(many - 2, at => "{at + 2} holds Lock{at + 2}, wanted by {at + 1}")
  expect whole_page_after("2{end}\r", long_chain())
    == headed("waits for", ["2 holds Lock2"]) + headed("then for", further) + [
      "Unknown no recorded holder of Lock301, wanted by 300",
      "ends at Unknown no recorded holder of Lock301",
      "holds Lock1 wanted by 0 threads",
      "group 1 thread with this stack",
      "stack f1",
    ]
}

test "a row that's taller than the screen can be scrolled past" {
  lines = whole_page_after("2\r", loaded([long_loop()]))
  expect lines.any(line => line.starts_with("ends at Deadlock 1 → 2 → 3"))
  expect lines.last() == "stack f"
}

test "a thread's page draws every lock that it holds, and its whole stack" {
  dump = dump_with(1, _ => numbered(80, at => "holds L{at}; at f{at}+0x8").join("; "))
  expect whole_page_after("2\r", dump)
    == headed("waits for", ["no recorded lock"])
      + headed("holds", numbered(80, at => "L{at} wanted by 0 threads"))
      + ["group 1 thread with this stack"]
      + headed("stack", numbered(80, at => "f{at}+0x8"))
}

test "Enter walks a long chain of threads that the filter hides, and Esc walks back" {
  there = "2/f200\r\r" + "\r".repeat(100)
  expect screen_after(there, long_chain()).title == "Thread 300, with 299 waiting behind it"
  expect screen_after(there + "\r", long_chain()).title == "Lock Lock301"
  expect screen_after(there + left.repeat(100), long_chain()).title
    == "Thread 200, with 199 waiting behind it"
}

test "a large group or deadlock isn't marked as stayed if its last thread moved in the last dump" {
  moved = long_loop().replace("thread 300; at f", "thread 300; at f+0x4")
  keys = each("", "3")
  expect screen_after(keys, loaded([long_loop(), long_loop(), long_loop()])).rows[0]
    .ends_with(" stayed")
  expect screen_after(keys, loaded([long_loop(), long_loop(), moved])).rows[0].ends_with(" mixed")
}
