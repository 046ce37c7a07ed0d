// What's shown of a kernel's log: its threads, their locks, and the lines that weren't read.
import ../freeze { Freeze }
import ../shorthand { expand, loaded, loaded_bytes }
import ./samples { log_sample }
import ./screen { down, end, right, screen_after }

fn unread_numbers(log: Freeze) -> Text {
  screen_after("4", log).rows.map(row => row.cut(' ').0).join(" ")
}

test "a log opens on its cause, whatever its lines' prefixes" {
  expect screen_after("", log_sample()).top_line == "dump:2 3 threads in 3 groups"
  expect screen_after("", log_sample()).rows == ["2 231 irq/302-touch geni_i2c_xfer"]
  expect screen_after("\r", log_sample()).rows.last_items(2)
    == ["stack __schedule+0x48/0x394", "geni_i2c_xfer+0x34/0x31c [i2c_geni]"]
}

test "a waiter in a log doesn't hold the lock that's listed last for it" {
  expect screen_after("2{end}\r", log_sample()).rows == [
    "waits for 274 kworker/u16:3 holds &ts->mutex@ffffff8012b27f48",
    "then for 231 irq/302-touch holds i2c_bus@ffffff8012c4a1e0, wanted by 274",
    "ends at 231 irq/302-touch geni_i2c_xfer",
    "group 1 thread with this stack",
    "stack __mutex_lock+0x48/0x210",
    "touch_notify+0x60/0x1ac",
  ]
  expect screen_after("2{end}\r", log_sample()).title.starts_with("Thread 612 Jit thread pool,")
  expect screen_after("2{end}\r\r", log_sample()).rows[2..] == [
    "holds (wq_completion)events@ffffff8000010948 wanted by 0 threads",
    "&ts->mutex@ffffff8012b27f48 wanted by 1 thread",
    "group 1 thread with this stack",
    "stack __schedule+0x48/0x394",
    "__rt_mutex_slowlock+0x60/0x1c0",
    "i2c_transfer+0x28/0x2fc",
  ]
}

test "locks in a log are told apart by their addresses" {
  (last, cause) = each(
    ("L(1,a0,A)", "2 Deadlock 7 t7 → 9 t9 → 7"),
    ("L(1,a8,A)", "2 Unknown no recorded holder of A@a8"),
    ("L(1,b0,B)", "2 Deadlock 9 t9 → 9"),
  )
  log = "T(7); CT; C(__mutex_lock); T(9); CT; C(rwsem_down_write_slowpath); "
    + "H(2,7); L(0,a0,A); L(1,b0,B); H(2,9); L(0,b0,B); {last}"
  expect screen_after("", loaded([log])).rows == [cause]
}

test "a lock's holder is found under another number of its class, at the same address" {
  log = "T(7); CT; C(down_read); T(9); CT; C(f); H(1,7); L(0,a0,s_umount#54); H(1,9)"
  same = loaded(["{log}; L(0,a0,s_umount#41/1)"])
  expect screen_after("", same).rows == ["1 9 t9 f"]
  expect screen_after("\r", same).rows[1] == "holds s_umount@a0 wanted by 1 thread"
  expect screen_after("", loaded(["{log}; L(0,a8,s_umount#41/1)"])).rows
    == ["1 Unknown no recorded holder of s_umount@a0"]
}

test "a class loses just the one number that ends it, and only in a log" {
  log = loaded(["T(7); CT; C(f); H(3,7); L(0,a0,A#2#3); L(1,b0,B#x); L(2,c0,C/1#2)"])
  expect screen_after("2\r", log).rows[1..4] == [
    "holds A#2@a0 wanted by 0 threads",
    "B#x@b0 wanted by 0 threads",
    "C/1@c0 wanted by 0 threads",
  ]

  (wanted, held) = each(("A#1", "A#2"), ("A#1@a0", "A@a0"))
  expect screen_after("", loaded(["thread 7; wants {wanted}; thread 9; holds {held}"])).rows
    == ["1 Unknown no recorded holder of {wanted}"]
}

test "a thread with no stack is unsure of its last lock, and isn't blamed for it" {
  log = loaded([
    "INFO: task t7:7 blocked for more than 120 seconds.; T(7); CT; C(__mutex_lock); "
      + "H(1,7); L(0,a0,A); H(2,9); L(0,b0,B); L(1,a0,A); H(3,11)",
  ])
  expect screen_after("", log).top_line == "dump:2 3 threads in 2 groups"
  expect screen_after("", log).rows == ["1 Unknown no recorded holder of A@a0"]
  expect screen_after("\r", log).rows == [
    "held by Unknown no recorded holder of A@a0",
    "wanted by 7 t7 waits for an unknown holder of A@a0",
    "unsure 9 t9 (no stack recorded)",
  ]
  expect screen_after("\r{end}\r", log).title == "Thread 9 t9, with 0 waiting behind it"
  expect screen_after("\r{end}\r", log).rows == [
    "waits for no recorded lock",
    "holds B@b0 wanted by 0 threads",
    "unsure A@a0 wanted by 1 thread",
    "group 2 threads with this stack",
  ]
  expect screen_after("\r{end}\r{down}{down}\r", log).title == "Lock A@a0"
  expect screen_after("2{end}\r", log).title.starts_with("Thread 11 t11,")
  expect screen_after("2{end}\r", log).rows
    == ["waits for no recorded lock", "group 2 threads with this stack"]
  expect unread_numbers(log) == "1"
}

test "a thread that's unsure of its last lock can be a cause, and closes no loop" {
  log = loaded([
    "T(7); CT; C(__mutex_lock); H(2,7); L(0,a0,A); L(1,b0,B); H(2,9); L(0,b0,B); L(1,a0,A)",
  ])
  expect screen_after("", log).rows == ["1 9 t9 (no stack recorded)"]
  expect screen_after("\r", log).rows == [
    "waits for no recorded lock",
    "holds B@b0 wanted by 1 thread",
    "unsure A@a0 wanted by 0 threads",
    "group 1 thread with this stack",
  ]
}

// The tests below are about unread lines.

test "4 lists the unread lines, which open nothing and which no filter hides" {
  keys = each("4", "4\r", "4{right}", "/zz\r4", "4/zz\r")
  expect screen_after(keys, log_sample()).tab_lines[0]
    .starts_with("1 Causes 2 Threads 3 Groups [4 Unread (3)]")
  expect screen_after(keys, log_sample()).rows == [
    "7 Workqueue: events touch_resume",
    "10 healthd: battery l=57",
    "18 Showing all locks held in the system:",
  ]
}

test "an unread line can be read to its end, and its control characters don't reach the terminal" {
  long = "word ".repeat(60) + "\x1b[2J"
  expect screen_after("4", loaded(["T(7); {long}"])).rows.join(" ")
    == "2 {long.replace("\x1b", "?")}"
}

test "a line that's all in brackets is blank, and one after a late byte-order mark is unread" {
  marked = "\u{feff}" + expand("T(9)")
  log = loaded(["T(7); [ 1.0] [ BUG: Invalid wait context ]; [ 1.1] [drm:foo] *ERROR* x; {marked}"])
  expect screen_after("2", log).rows == ["0 7 t7 (no stack recorded)"]
  expect unread_numbers(log) == "3 4" and screen_after("4", log).rows[0] == "3 *ERROR* x"
}

test "with no log there's no fourth list" {
  dump =
    loaded(["# task:t7 state:D pid:7; thread 7 1 lock held by t7/7:; at f+0x10/0x40; holds A@a0"])
  expect screen_after(each("", "4"), dump).tab_lines[0] == "[1 Causes] 2 Threads 3 Groups"
}

test "a guessed frame and a warning's trace are no part of a stack" {
  log = loaded([
    "T(7); Call Trace:; <TASK>; C(f); ? __mutex_lock+0x1/0x2; C(g); RIP: 0033:0x7f12; </TASK>; "
      + "WARNING: CPU: 0 PID: 5 at a.c:1 w+0x1/0x2; CT; C(mutex_lock); H(1,7); L(0,a0,A)",
  ])
  expect screen_after("2\r", log).rows == [
    "waits for no recorded lock",
    "holds A@a0 wanted by 0 threads",
    "group 1 thread with this stack",
    "stack f+0x10/0x40",
    "g+0x10/0x40",
  ]
  expect unread_numbers(log) == "3 5 7 8 9 10 11"
}

test "a lock that's out of turn is unread, and makes no wait" {
  text = expand(
    "T(7); CT; C(mutex_lock); T(9); CT; C(f); H(3,7); L(0,a0,A); L(1,(____ptrval____),B); "
      + "L(2,c0,C); H(1,9); L(0,c0,C); L(0,d0,D); L(1,e0,E);"
  )
  log = loaded_bytes([concat([text, [0xff]])])
  (keys, held) = each(("2\r", "A@a0"), ("2{down}\r", "C@c0"))
  expect screen_after(keys, log).rows[..3] == [
    "waits for no recorded lock",
    "holds {held} wanted by 0 threads",
    "group 1 thread with this stack",
  ]
  expect screen_after("", log).rows == ["No thread is recorded as waiting for a lock."]
  expect unread_numbers(log) == "9 10 13 14 15"
}

test "a lock after dropped messages is unread, and makes no deadlock" {
  log = loaded(["T(7); CT; C(__mutex_lock); H(2,7); L(0,a0,A); DROP; L(1,a0,A)"])
  expect screen_after("", log).rows == ["No thread is recorded as waiting for a lock."]
  expect screen_after("2\r", log).rows[..2]
    == ["waits for no recorded lock", "holds A@a0 wanted by 0 threads"]
  expect unread_numbers(log) == "6 7"
}

test "dropped messages end a stack or the search for one, and begin no dump" {
  log = loaded(["T(7); CT; C(f); DROP; C(__mutex_lock); T(9); DROP; CT; C(g); H(1,7); L(0,a0,A)"])
  expect screen_after("", log).top_line == "dump:1 2 threads in 2 groups"
  expect screen_after("2", log).rows == ["0 7 t7 f", "0 9 t9 (no stack recorded)"]
  expect screen_after("2\r", log).rows == [
    "waits for no recorded lock",
    "holds A@a0 wanted by 0 threads",
    "group 1 thread with this stack",
    "stack f+0x10/0x40",
  ]
  expect unread_numbers(log) == "4 5 7 8 9"
}
