// The lists of one dump, and the pages that their rows open.
import ../shorthand { loaded }
import ./screen { down, escape, left, right, screen_after }

test "it opens on the causes" {
  screen = screen_after("")
  expect screen.top_line == "dump 19 threads in 12 groups"
  expect screen.rows == [
    "7 231 irq/302-touch wait_for_completion ← geni_i2c_xfer ← touch_irq",
    "3 Deadlock 901 cameraserver → 905 camera-jpeg → 901",
    "2 Unknown no recorded holder of journal_lock@5f6a90",
  ]
}

test "it says so if nobody waits" {
  expect screen_after("", loaded(["thread 1"])).rows
    == ["No thread is recorded as waiting for a lock."]
}

test "causes that tie have threads by number, and then unknown locks in byte order" {
  dump = loaded([
    "thread 1; wants b; thread 2; wants a; thread 3; wants B; thread 9; holds y; "
      + "thread 8; holds z; thread 4; wants y; thread 5; wants z",
  ])
  expect screen_after("", dump).rows == [
    "1 8 (no stack recorded)",
    "1 9 (no stack recorded)",
    "1 Unknown no recorded holder of B",
    "1 Unknown no recorded holder of a",
    "1 Unknown no recorded holder of b",
  ]
}

test "2 ranks the threads" {
  screen = screen_after("2")
  expect screen.rows[1..3] == [
    "5 274 kworker/u16:3 waits for 231 irq/302-touch",
    "4 612 surfaceflinger waits for 274 kworker/u16:3",
  ]
  expect screen.rows.has("0 1320 sqlite waits for an unknown holder of journal_lock@5f6a90")
}

test "3 shows the groups, the largest first" {
  expect screen_after("3").rows[..2]
    == ["4 __mutex_lock ← drm_modeset_lock ← drm_ioctl", "3 binder_thread_read ← binder_ioctl"]
}

test "groups that tie are in the order of the dump" {
  expect screen_after("3", loaded(["thread 3; at b; thread 1; at c; thread 2; at a"])).rows
    == ["1 b", "1 c", "1 a"]
}

test "a group is named even if it has no stack, or only the scheduler's" {
  expect screen_after("3", loaded(["thread 1; thread 2; at __schedule"])).rows
    == ["1 (no stack recorded)", "1 __schedule"]
}

test "only a group's summary leaves out the scheduler's frames, and only those at the top" {
  dump = loaded([
    "thread 1; at __switch_to; at __schedule; at io_schedule; at f; at schedule; at g; "
      + "thread 2; at f; at schedule; at g",
  ])
  expect screen_after("3", dump).rows == ["1 f ← schedule ← g", "1 f ← schedule ← g"]
  expect screen_after("3\r", dump).rows == [
    "stack __switch_to",
    "__schedule",
    "io_schedule",
    "f",
    "schedule",
    "g",
    "threads 1 f ← schedule ← g",
  ]
}

test "the arrows move the selection" {
  expect screen_after(down).selection.starts_with("3 Deadlock")
}

test "a waiter's page follows its chain to the end" {
  expect screen_after("2{down}{down}\r").title
    == "Thread 612 surfaceflinger, with 4 waiting behind it"
  expect screen_after("2{down}{down}\r").rows[..6] == [
    "waits for 274 kworker/u16:3 holds touch_mutex@b27f48",
    "then for 231 irq/302-touch holds i2c_bus_lock@c4a1e0, wanted by 274",
    "ends at 231 irq/302-touch wait_for_completion ← geni_i2c_xfer ← touch_irq",
    "holds modeset_lock@9d0310 wanted by 4 threads",
    "group 1 thread with this stack",
    "stack __schedule+0x48/0x394",
  ]
}

test "Enter steps from a waiter to its holder, and stops at the last one" {
  expect screen_after("2{down}{down}\r\r").title.starts_with("Thread 274 ")
  expect screen_after("2{down}{down}\r\r{each(right, "\r\r\r")}").title.starts_with("Thread 231 ")
}

test "Esc goes back to the row that was opened" {
  expect screen_after("2{down}{down}\r\r{escape}{each(escape, left)}").selection
    .starts_with("4 612 ")
}

test "stepping toward a holder that isn't recorded ends at the lock" {
  dump = loaded(["thread 1 a; wants x; thread 2 b; holds y"])
  expect screen_after("2\r", dump).rows[0] == "waits for Unknown no recorded holder of x"
  expect screen_after("2\r\r\r", dump).title == "Lock x"
  expect screen_after("2\r\r\r", dump).rows
    == ["held by Unknown no recorded holder of x", "wanted by 1 a waits for an unknown holder of x"]
}

test "each holder of a read lock has a row to step to" {
  dump = loaded(["thread 1 a; wants x; thread 2 b; holds x; thread 3 c; holds x"])
  expect screen_after("2", dump).rows[2] == "0 1 a waits for 2 holders of x"
  expect screen_after("2{down}{down}\r{down}\r", dump).title.starts_with("Thread 3 c")
}

test "a deadlock's page has each wait of its loop" {
  expect screen_after("{down}\r").rows == [
    "loop 901 cameraserver wants mmap_lock@71c5a8, held by 905",
    "905 camera-jpeg wants ion_lock@88e2c0, held by 901",
  ]
}

test "a deadlock's page names every lock that a thread wants from the next" {
  dump = loaded(["thread 1; holds c; wants b; wants a; thread 2; holds a; holds b; wants c"])
  expect screen_after("", dump).rows == ["2 Deadlock 1 → 2 → 1"]
  expect screen_after("\r", dump).rows
    == ["loop 1 wants b and a, held by 2", "2 wants c, held by 1"]
  expect screen_after("2", dump).rows == ["1 1 waits for 2; waits for 2", "1 2 waits for 1"]
}

test "a group's page has its threads and its stack" {
  expect screen_after("3\r").rows[3..5]
    == ["drm_ioctl", "threads 640 composer waits for 612 surfaceflinger"]
}
