// The end of a thread's page, which says where it was in each dump and what had changed.
import ../freeze { Freeze }
import ../shorthand { loaded }
import ./samples { both_samples }
import ./screen { down, end, right, screen_after, up }

fn moved_in_two_calls() -> Freeze {
  first = "thread 7 kw; at __schedule+0x48/0x394; at i2c_xfer+0x10/0x40; at a"
  loaded([first, first.replace("+0x10", "+0x14").replace("at a", "at b")])
}

test "a thread's page says where it was in each dump" {
  expect screen_after("2mm\r", both_samples()).history() == [
    "dumps moved",
    "in dump 1 do_epoll_wait",
    "in dump 2 unix_dgram_recvmsg",
    "call 2 was do_epoll_wait+0x20/0x35c",
    "call 2 is now unix_dgram_recvmsg+0x38/0x388",
  ]
  expect screen_after("2mmm\r", both_samples()).history()
    == ["dumps can't be compared", "in dump 1 pipe_read", "in dump 2 (not there)"]
}

test "a history has the first call that differs, with its offset, and counts the scheduler's" {
  expect screen_after("2\r", moved_in_two_calls(), columns: 80).history() == [
    "dumps moved",
    "in dump 1 i2c_xfer ← a",
    "in dump 2 i2c_xfer ← b",
    "call 2 was i2c_xfer+0x10/0x40",
    "call 2 is now i2c_xfer+0x14/0x40",
  ]
}

test "Enter on a change does nothing" {
  (keys, change) = each(("2\r{end}{up}", "call 2 was"), ("2\r{end}", "call 2 is now"))
  screen = screen_after(keys + each("\r", right), moved_in_two_calls())
  expect screen.selection.contains(change)
  expect screen.text == screen_after(keys, moved_in_two_calls()).text
}

test "a history has each lock that differs, by kind and then in byte order" {
  dumps = loaded([
    "thread 7; at f; holds A; holds K; wants M",
    "thread 7; at f; wants N; holds b; holds M; holds K",
  ])
  expect screen_after("2\r", dumps, columns: 80).history() == [
    "dumps moved",
    "in dump 1 waits for an unknown holder of M",
    "in dump 2 waits for an unknown holder of N",
    "no longer holds A",
    "now holds M",
    "now holds b",
    "no longer wants M",
    "now wants N",
  ]
}

test "a history's changes skip the dumps that have no stack for the thread" {
  dumps = loaded([
    "thread 7; at f; wants L",
    "thread 8; at f",
    "thread 7; holds X",
    "thread 7; at f; at g; wants L",
  ])
  expect screen_after(each("2\r", "2\r]]", "2\r["), dumps, columns: 80).history() == [
    "dumps moved",
    "in dump 1 waits for an unknown holder of L",
    "in dump 2 (not there)",
    "in dump 3 (no stack recorded)",
    "in dump 4 waits for an unknown holder of L",
    "call 2 was (no call)",
    "call 2 is now g",
  ]
}

test "a history shows a thread leaving and coming back, from any dump and under any filter" {
  dumps = loaded(["thread 7; at f", "thread 7; at g", "thread 7; at f"])
  keys = "2{each("", "mm", "/f\r")}\r{each("", "]", "]]")}"
  expect screen_after(keys, dumps, columns: 80).history() == [
    "dumps moved",
    "in dump 1 f",
    "in dump 2 g",
    "call 1 was f",
    "call 1 is now g",
    "in dump 3 f",
    "call 1 was g",
    "call 1 is now f",
  ]
}

test "a call that's too long for one line keeps the offset that changed" {
  function = "_ZN7android14IPCThreadState".repeat(4)
  dumps = loaded(["thread 7; at f; at {function}+0x10", "thread 7; at f; at {function}+0x14"])
  history = screen_after("2\r", dumps, columns: 80).history()
  expect history.join("")
    .replace(" ", "")
    .ends_with("call2was{function}+0x10call2isnow{function}+0x14")
}

test "a thread has let go of a lock only if the later dump has some other" {
  first = "thread 7; at f; holds L"
  expect screen_after("2\r", loaded([first, "thread 7; at f"]), columns: 80).history()
    == ["dumps stayed put", "in dump 1 f", "in dump 2 f"]
  with_other = loaded([first, "thread 7; at f; thread 8; at g; holds K"])
  expect screen_after("2\r", with_other, columns: 80).history()
    == ["dumps moved", "in dump 1 f", "in dump 2 f", "no longer holds L"]
}

test "a history's changes of locks skip a dump that has none" {
  log = loaded(["R; W; sysrq: Show State; TASKS; H(1,7); L(0,b0,B); H(1,9); L(0,a0,A)"])
  expect screen_after("2", log).rows == ["1 9 t9 i2c_xfer stayed", "0 7 t7 waits for 9 t9 moved"]
  expect screen_after("2{down}\r", log).history() == [
    "dumps moved",
    "in dump 1 waits for 9 t9",
    "in dump 2 __mutex_lock",
    "in dump 3 waits for an unknown holder of B@b0",
    "no longer wants A@a0",
    "now wants B@b0",
  ]
}
