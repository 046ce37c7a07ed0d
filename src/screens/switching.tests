// Going from one dump to another.
import ../freeze { Freeze }
import ../shorthand { loaded }
import ./samples { both_samples }
import ./screen { down, escape, screen_after }

test "it opens on the first dump that has a stack, or on the first if none has" {
  (dumps, number) = each(
    (loaded(["thread 1; holds L", "thread 1", "thread 1; thread 2; at f", "thread 1; at f"]), 3),
    (loaded(["thread 1", "thread 1; holds L"]), 1),
  )
  expect screen_after("", dumps).top_line.starts_with("Dump {number} of ")
}

test "] and [ go around the dumps" {
  expect screen_after("]", both_samples()).top_line == "Dump 2 of 2 dump 18 threads in 12 groups"
  expect screen_after(each("]]", "]["), both_samples()).top_line.starts_with("Dump 1 of 2")
  expect screen_after("[", both_samples()).top_line.starts_with("Dump 2 of 2")
}

test "] and [ go opposite ways through three dumps, and the page goes with them" {
  dumps = loaded(["thread 1 a", "thread 1 b", "thread 1 c"])
  (keys, name) = each(("]", "b"), ("]]", "c"), ("]]]", "a"), ("[", "c"), ("[[", "b"))
  expect screen_after("2\r{keys}", dumps).title.starts_with("Thread 1 {name},")
}

test "the selection follows its thread to another dump" {
  dumps = loaded(["thread 1 a; thread 2 b", "thread 1 a; wants x; thread 2 b; holds x"])
  expect screen_after("2{down}]\r", dumps).title.starts_with("Thread 2 b")
  expect screen_after("2{down}\r]{escape}\r", dumps).title.starts_with("Thread 2 b")
}

test "a deadlock isn't carried over to a dump in which its loop is open" {
  dumps = loaded(["thread 1; holds x; wants x", "thread 1; wants x"])
  expect screen_after("\r", dumps).title == "Deadlock of 1 thread"
  expect screen_after("\r]", dumps).title == "Thread 1"
  expect screen_after("\r]", dumps).rows[0]
    == "Its recorded waits form no closed loop in this dump."
}

test "a page says so if what it's about isn't in the other dump" {
  dumps = loaded(["thread 1; at f; holds x; wants x; wants y", "thread 2"])
  expect screen_after(each("2\r]", "\r]"), dumps).rows[0] == "This thread isn't in this dump."
  expect screen_after("{down}\r]", dumps).rows[0] == "This lock isn't in this dump."
  expect screen_after("3\r]", dumps).rows[0] == "No thread has this stack in this dump."
}

test "with one dump there's nothing to compare" {
  expect screen_after("2m]").lines == screen_after("2").lines
}

// The tests below use logs that have several dumps.

// Returns how the heading names each of three dumps.
fn three_names(log: Freeze) -> List<Text> {
  ["", "]", "]]"].map(keys => screen_after(keys, log).top_line.split(' ').list()[..5].join(" "))
}

test "a log's dumps are compared as if each were a file" {
  log = loaded([
    "T(9); CT; C(g); sysrq: Show State; T(7); CT; C(f); T(9); CT; C(g); "
      + "T(7); CT; C(h); T(9); CT; C(g)",
  ])
  expect three_names(log) == ["Dump 1 of 3 dump:1", "Dump 2 of 3 dump:5", "Dump 3 of 3 dump:11"]
  expect screen_after("", log).tab_lines[0].ends_with("4 Unread (0)")
  expect screen_after("4", log).rows == ["Every line of this file was read."]
  expect screen_after("]2", log).rows == ["0 7 t7 f moved", "0 9 t9 g stayed"]
  expect screen_after("]2\r", log, columns: 80).history().last_items(3)
    == ["in dump 3 h", "call 1 was f+0x10/0x40", "call 1 is now h+0x10/0x40"]
}

test "each dump of a log has the unread lines of the whole file" {
  log = loaded([
    "hello; T(7); CT; C(f); H(1,7); L(0,a0,A); sysrq: Show Locks Held; H(1,7); L(0,a0,A); T(8)",
  ])
  expect three_names(log) == ["Dump 1 of 3 dump:2", "Dump 2 of 3 dump:8", "Dump 3 of 3 dump:10"]
  expect screen_after("2\r", log).rows[1] == "holds A@a0 wanted by 0 threads"
  expect screen_after("2\r]", log).rows[1] == "unsure A@a0 wanted by 0 threads"
  expect screen_after("]]2", log).rows == ["0 8 t8 (no stack recorded) unclear"]
  keys = each("", "]", "]]")
  expect screen_after(keys, log).tab_lines[0].ends_with("4 Unread (1)")
  expect screen_after("4{keys}", log).rows == ["1 hello"]
}

test "a log can be compared with a dump in the program's own format" {
  files =
    loaded(["hello; T(7); CT; C(f); H(1,7); L(0,a0,A)", "thread 7 x; at f+0x10/0x40; holds A@a0"])
  expect screen_after("2", files).rows == ["0 7 t7 f stayed"]
  expect screen_after("", files).tab_lines[0].ends_with("4 Unread (1)")
  expect screen_after("]", files).tab_lines[0].ends_with("4 Unread (0)")
  expect screen_after("4]", files).rows == ["Every line of this file was read."]
}
