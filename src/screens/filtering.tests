// The filter by function. Those by mark and for idle threads are in marks.tests and idle.tests.
import ../shorthand { loaded }
import ./screen { escape, screen_after }

test "the filter keeps the threads with a matching function, as it's typed" {
  screen = screen_after("2/I2C_tr")
  expect screen.tab_lines[0].ends_with("only threads in I2C_tr")
  expect screen.rows == [
    "5 274 kworker/u16:3 waits for 231 irq/302-touch",
    "0 288 charger waits for 231 irq/302-touch",
  ]
}

test "the filter ignores spaces around it, and the case of a function's name" {
  expect screen_after("2/ dorun ", loaded(["thread 1; at DoRun; thread 2; at f"])).rows
    == ["0 1 DoRun"]
}

test "a name that's pasted with a no-break or a zero-width space still finds its threads" {
  pasted = each("battery_read\u{a0}", "\u{200b}battery_read")
  expect screen_after("2/{pasted}").rows == ["0 288 charger waits for 231 irq/302-touch"]
}

test "the filter looks at functions, and not at names, locks or offsets" {
  expect screen_after("2/{each("charger", "mmap_lock", "0x48")}").rows
    == ["Nothing here matches the filter."]
}

test "filtered causes are those that hold up a matching thread, with their whole counts" {
  expect screen_after("/kswapd\r").rows == ["3 Deadlock 901 cameraserver → 905 camera-jpeg → 901"]
  expect screen_after("/binder\r").rows == ["Nothing here matches the filter."]
}

test "the filter stays on from one list to the next" {
  expect screen_after("/binder\r3").rows == ["3 binder_thread_read ← binder_ioctl"]
}

test "a holder that the filter hides can still be stepped to" {
  expect screen_after("2/drm_ioctl\r\r\r").title.starts_with("Thread 612 ")
}

test "a filter that's only a space of any kind hides nothing" {
  space = each(" ", "\u{a0}", "\u{3000}", "\u{200b}")
  expect screen_after("/{space}\r").lines == screen_after("").lines
}

test "keys that are typed into the filter aren't commands" {
  screen = screen_after("/q2/")
  expect screen.tab_lines[0].starts_with("[1 Causes]") and screen.key_line == "Function: q2/"
}

test "Esc drops the filter, and the selection stays on its thread" {
  keys = "2/battery{each("", "\r")}{escape}"
  (screen, unfiltered) = (screen_after(keys), screen_after("2"))
  expect screen.top_line == unfiltered.top_line and screen.tab_lines == unfiltered.tab_lines
  expect screen.title == unfiltered.title and screen.rows == unfiltered.rows
  expect screen.selection.starts_with("0 288 charger")
}

test "a filter that's started on a thread's page goes back to the list" {
  expect screen_after("2\r/").title.starts_with("Threads, by")
}
