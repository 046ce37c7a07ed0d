// Who stayed put and who moved, and the key m, which chooses among them.
import ../freeze { Freeze }
import ../shorthand { loaded }
import ./samples { both_samples }
import ./screen { down, escape, screen_after }

const both_stayed: List<Text> = ["1 9 t9 i2c_xfer stayed", "0 7 t7 waits for 9 t9 stayed"]
const both_unclear: List<Text> = ["1 9 t9 i2c_xfer unclear", "0 7 t7 waits for 9 t9 unclear"]

fn waiter_moves() -> Freeze {
  first = "thread 7; at f; wants L; thread 9; at g; holds L; thread 8; at h; wants M"
  loaded([first, first.replace("at f", "at f+0x4")])
}

test "m goes through those that stayed put, those that moved, the rest, and then all" {
  stayed = screen_after("2m", both_samples())
  expect stayed.tab_lines[0].ends_with("only threads that stayed put")
  expect stayed.rows.size == 17 and stayed.rows.all(row => row.ends_with(" stayed"))
  expect screen_after("2mm", both_samples()).rows == ["0 455 logd do_epoll_wait moved"]
  expect screen_after("2mmm", both_samples()).rows == ["0 3050 dumpstate pipe_read unclear"]

  (all, unfiltered) = (screen_after("2mmmm", both_samples()), screen_after("2", both_samples()))
  expect all.top_line == unfiltered.top_line and all.tab_lines == unfiltered.tab_lines
  expect all.title == unfiltered.title and all.rows == unfiltered.rows
}

test "both filters apply at once, and a group keeps its whole size" {
  screen = screen_after("3/epoll\rm", both_samples())
  expect screen.tab_lines[0].ends_with("only threads in epoll that stayed put")
  expect screen.rows == ["2 do_epoll_wait mixed"]
  expect screen_after("2/epoll\rm", both_samples()).rows == ["0 1 init do_epoll_wait stayed"]
}

test "m keeps a cause for the threads that it holds up, and the cause keeps its own mark" {
  (holder, unknown) = ("1 9 g stayed", "1 Unknown no recorded holder of M")
  expect screen_after(each("", "m"), waiter_moves()).rows == [holder, unknown]
  expect screen_after("mm", waiter_moves()).rows == [holder]
  expect screen_after("mmm", waiter_moves()).rows == ["Nothing here matches the filter."]
}

test "what m chose outlasts a new name, and the Esc that ends its typing" {
  (holder, other) = ("1 9 g stayed", "0 8 waits for an unknown holder of M stayed")
  expect screen_after("2m/h\r", waiter_moves()).rows == [other]

  screen = screen_after("2m/h\r/{each("", escape)}", waiter_moves())
  expect screen.rows == [holder, other]
  expect screen.tab_lines[0].ends_with(" only threads that stayed put")
  expect screen_after("2m/h\r/{escape}{escape}", waiter_moves()).rows
    == [holder, "0 7 waits for 9 moved", other]
}

test "a deadlock is marked by how its own threads moved" {
  expect screen_after("", both_samples()).rows[1].ends_with("→ 901 stayed")
}

test "a kworker whose name alone changed stayed put, and each dump shows its own name for it" {
  first = "thread 7 kworker/u16:3-events; at i2c_xfer+0x10/0x40; holds L;"
    + "thread 9 app; at mutex_lock; wants L"
  dumps = loaded([first, first.replace("events", "writeback")])
  expect screen_after("", dumps, columns: 80).rows == ["1 7 kworker/u16:3-events i2c_xfer stayed"]
  expect screen_after("3", dumps, columns: 80).rows[0] == "1 i2c_xfer stayed"
  expect screen_after("2m", dumps, columns: 80).rows == [
    "1 7 kworker/u16:3-events i2c_xfer stayed",
    "0 9 app waits for 7 kworker/u16:3-events stayed",
  ]
  expect screen_after("2m\r", dumps, columns: 80).history()
    == ["dumps stayed put", "in dump 1 i2c_xfer", "in dump 2 i2c_xfer"]
  expect screen_after("2m]", dumps, columns: 80).rows[0]
    == "1 7 kworker/u16:3-writeback i2c_xfer stayed"
}

test "another state doesn't mean that a thread moved" {
  expect screen_after("2", loaded(["T(1,D); CT; C(f); T(1,S); CT; C(f)"])).rows
    == ["0 1 t1 f stayed"]
}

// The tests below have a dump with no locks, or one with no stacks.

test "a stuck holder and its waiter stayed put, though one dump has no locks" {
  log = loaded(["W; R"])
  expect screen_after("", log).top_line.starts_with("Dump 1 of 2 ")
  expect screen_after("", log).rows == ["No thread is recorded as waiting for a lock."]
  expect screen_after("]", log).rows == ["1 9 t9 i2c_xfer stayed"]
  expect screen_after("2m", log).rows == ["0 7 t7 __mutex_lock stayed", "0 9 t9 i2c_xfer stayed"]
  expect screen_after("2\r", log, columns: 80).history()
    == ["dumps stayed put", "in dump 1 __mutex_lock", "in dump 2 waits for 9 t9"]
  expect screen_after("2{down}\r", log, columns: 80).history()
    == ["dumps stayed put", "in dump 1 i2c_xfer", "in dump 2 i2c_xfer"]
}

test "a lock that's only unsure doesn't make a dump one that has locks" {
  expect screen_after("2", loaded(["R; W; H(1,1); L(0,c0,C)"])).rows == both_stayed
}

test "a warning's list of locks isn't opened on, and doesn't keep threads from staying put" {
  log = loaded(["WARNING: suspicious RCU usage; H(1,1); L(0,c0,C); R; R"])
  expect screen_after("", log).top_line.starts_with("Dump 2 of 3 ")
  expect screen_after("", log).rows == ["1 9 t9 i2c_xfer stayed"]
  expect screen_after("2", log).rows == both_stayed
  expect screen_after("\r", log, columns: 80).history()
    == ["dumps stayed put", "in dump 1 (not there)", "in dump 2 i2c_xfer", "in dump 3 i2c_xfer"]
  expect screen_after("[", log).top_line.starts_with("Dump 1 of 3 ")
  expect screen_after("[2", log).rows == ["0 1 t1 (no stack recorded) unclear"]
}

test "a dump with no stacks counts neither against staying put nor for it" {
  log = "R; sysrq: Show Locks Held; LOCKS"
  expect screen_after("", loaded(["{log}; R"])).top_line.starts_with("Dump 1 of 3 ")
  expect screen_after("2", loaded(["{log}; R"])).rows == both_stayed
  expect screen_after("2", loaded([log])).rows == both_unclear
}

test "a dump that has a stack, and lacks a thread, still leaves it unclear" {
  expect screen_after("2", loaded(["R; R; T(8); CT; C(g)"])).rows == both_unclear
}
