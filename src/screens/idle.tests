// The idle threads, their count, and the key i, which brings them back.
import ../freeze { Freeze }
import ../shorthand { loaded }
import ./samples { both_samples, log_sample, one_wakes }
import ./screen { end, escape, screen_after }

fn three_idle() -> Freeze {
  loaded([
    "T(1,S); CT; C(futex_wait); T(2,S); CT; C(futex_wait); T(3,I); CT; C(worker_thread); "
      + "T(7,D); CT; C(__mutex_lock); T(9,D); CT; C(i2c_xfer); H(1,7); L(0,a0,A); H(1,9); L(0,a0,A)",
  ])
}

fn odd_states() -> Freeze {
  loaded([
    "T(1,R); T(2,D); T(3,T); T(4,s); T(5,SI); task:a state:S state:D stack:0 pid:6; "
      + "task:b state:D state:I stack:    0 pid:    9; CT; C(g); H(1,8)",
  ])
}

fn idle_then_own() -> Freeze { loaded(["T(7,S); CT; C(f)", "thread 7 x; at g"]) }

// Returns the numbers of the threads on the list.
fn threads_after(keys: Str, dumps: Freeze) -> Text {
  screen_after(keys, dumps).rows.map(row => row.split(' ').list()[1]).join(" ")
}

// Returns what follows the four tabs, up to the page.
fn notices_after(keys: Str, dumps: Freeze) -> List<Text> {
  lines = screen_after(keys, dumps, columns: 80).tab_lines
  after_tabs = lines[0].cut(')').1 else panic("there's no fourth tab")
  ["{after_tabs.trim_prefix("]").trim()}"] + lines[1..]
}

test "idle threads and their groups are left out from the start" {
  expect screen_after("", three_idle()).top_line == "dump:1 5 threads in 4 groups"
  expect screen_after("", three_idle()).rows == ["1 9 t9 i2c_xfer"]
  expect threads_after("2", three_idle()) == "9 7"
  expect screen_after("3", three_idle()).rows == ["1 __mutex_lock", "1 i2c_xfer"]
}

test "i brings them back, and again leaves them out, back on the list" {
  expect threads_after(each("2i", "i2"), three_idle()) == "9 1 2 3 7"
  expect screen_after("3i", three_idle()).rows
    == ["2 futex_wait", "1 worker_thread", "1 __mutex_lock", "1 i2c_xfer"]
  expect screen_after("2i\r", three_idle()).title.starts_with("Thread 9 ")
  expect screen_after("2i\ri", three_idle()).lines == screen_after("2", three_idle()).lines
}

test "i works together with a filter, and neither Esc nor typing changes it" {
  expect screen_after("2/futex\r", three_idle()).rows == ["Nothing here matches the filter."]
  expect threads_after("2/futex\ri", three_idle()) == "1 2"
  expect threads_after("2/futex\ri{escape}", three_idle()) == "9 1 2 3 7"
  drop = each(escape, "\r{escape}")
  expect threads_after("2/i2c{drop}", three_idle()) == "9 7"
  expect threads_after("2i/i2c{drop}", three_idle()) == "9 1 2 3 7"
}

test "a thread with any other state, or with no task line, is listed" {
  expect threads_after("2", odd_states()) == "1 2 3 4 5 6 8"
  expect screen_after("3", odd_states()).rows == ["7 (no stack recorded)"]
}

test "each dump has its own idle threads, and i works with m and lasts from one to the next" {
  expect threads_after("2", one_wakes()) == "7"
  expect screen_after("2]", one_wakes()).rows == ["0 2 t2 k moved", "0 7 t7 h stayed"]
  expect threads_after("2]m/h\r", one_wakes()) == "7"
  expect threads_after("2]m/h\r{escape}mi{each("", "[")}", one_wakes()) == "1 7"
}

test "a thread in the program's own format isn't idle" {
  expect screen_after(each("2", "3"), idle_then_own()).rows
    == ["Every thread in this dump is idle."]
  expect threads_after("2]", idle_then_own()) == "7"
}

test "a group with idle threads and others is whole, and m goes by the others" {
  log = loaded(["T(1,S); CT; C(f); T(2,D); CT; C(f); T(1,S); CT; C(f); T(2,D); CT; C(g)"])
  expect screen_after(each("3", "3mm", "3mi"), log).rows == ["2 f mixed"]
  expect screen_after("3\r", log).rows[1..] == ["threads 1 t1 f stayed", "2 t2 f moved"]
  expect screen_after("3m", log).rows == ["Nothing here matches the filter."]
}

test "the top of every page counts the idle threads, while they're left out" {
  keys = each("", "2", "3", "4", "2\r")
  expect notices_after(each("", "ii") + keys, three_idle()) == ["3 idle left out"]
  expect not screen_after("i{keys}", three_idle()).text.contains("idle left out")
  expect notices_after(keys, odd_states()) == ["1 idle left out"]
}

test "the count is that of the current dump, under any filter, and is omitted if it's 0" {
  expect notices_after("2/{each("futex", "i2c")}\r", three_idle())[0] == "3 idle left out"
  expect notices_after("2", one_wakes()) == ["2 idle left out"]
  expect notices_after("2]m/h\r", one_wakes())
    == ["1 idle left out", "only threads in h that stayed put"]
  expect notices_after("2", idle_then_own()) == ["1 idle left out"]
  expect not screen_after("2]", idle_then_own()).text.contains("idle left out")
}

test "the line of keys offers i if any dump has an idle thread, and fits in 80 columns" {
  expect screen_after(each("2]", "2]i"), idle_then_own(), columns: 80).key_line
    .ends_with(" i idle q quit")
  expect screen_after("2m", one_wakes(), columns: 80).key_line
    == "enter open / filter escape clear ] next dump m stayed/moved i idle q quit"
  expect screen_after("3\r{end}", one_wakes(), columns: 80).key_line
    == "enter open escape back / filter ] next dump m stayed/moved i idle q quit"
}

test "with no idle thread, i isn't offered and does nothing" {
  dumps = each(log_sample(), both_samples())
  keys = each("", "2", "3", "2\r")
  expect screen_after("{keys}i", dumps).text == screen_after(keys, dumps).text
  expect not screen_after(keys, dumps).text.contains("idle")
  expect screen_after("/i2c\r", dumps, columns: 80).key_line.contains("escape show all")
}

// The tests below have threads in S that wait, or are waited for.

test "a waiter and its holder aren't idle, though both are in S" {
  log = loaded([
    "T(7,S); CT; C(mutex_lock_interruptible); T(9,S); CT; C(i2c_xfer); T(11,S); CT; C(n_tty_read); "
      + "T(12,I); CT; C(worker_thread); LOCKS; H(1,11); L(0,b0,B)",
  ])
  expect notices_after("", log) == ["2 idle left out"]
  expect threads_after("2", log) == "9 7"
  expect screen_after("3", log).rows == ["1 mutex_lock_interruptible", "1 i2c_xfer"]
  expect threads_after("2/mutex\r", log) == "7"
  expect threads_after("2/mutex\r{escape}i", log) == "9 7 11 12"
}

test "a thread in S is listed in just the dumps where it wants a lock, even one with no holder" {
  task = "T(7,S); CT; C(mutex_lock)"
  log = loaded(["{task}; H(1,7); L(0,a0,A); {task}"])
  expect threads_after("2", log) == "7"
  expect screen_after("2]", log).rows == ["Every thread in this dump is idle."]
}

test "a thread in S is idle if it's only unsure of the lock that's wanted" {
  log = loaded(["T(7,S); CT; C(mutex_lock); T(9,S); LOCKS"])
  expect threads_after("2", log) == "7" and notices_after("", log) == ["1 idle left out"]
}

test "a holder in S is a cause, is listed with its waiters, and can be stepped to" {
  log = loaded([
    "T(1,S); CT; C(f); T(2,S); CT; C(mutex_lock); T(7,D); CT; C(down_read); "
      + "H(1,1); L(0,a0,A); H(1,2); L(0,a0,A); H(1,7); L(0,a0,A)",
  ])
  expect screen_after(each("", "i", "/mutex\r"), log).rows == ["2 1 t1 f"]
  expect threads_after("2", log) == "1 2 7"
  expect screen_after("2{end}\r\r", log).title == "Thread 1 t1, with 2 waiting behind it"
}

test "a deadlock of threads in S is shown, and none of them is idle" {
  log = loaded([
    "T(1,S); CT; C(mutex_lock_interruptible); T(2,S); CT; C(mutex_lock_interruptible); "
      + "H(2,1); L(0,a0,A); L(1,b0,B); H(2,2); L(0,b0,B); L(1,a0,A)",
  ])
  expect screen_after("", log).rows == ["2 Deadlock 1 t1 → 2 t2 → 1"]
  expect threads_after("2", log) == "1 2"
  expect not screen_after("2", log).text.contains("idle")
}
