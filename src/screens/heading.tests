// The lines above the page: the dump's name, the tabs, and what's being left out.
import ../shorthand { loaded }
import ./samples { both_samples, first_sample, log_sample, one_wakes }
import ./screen { screen_after }

test "with no idle thread and room for the filters, the page starts right under the tabs" {
  keys = each("", "2", "3", "2\r", "2/i2c", "/i2c\r", "2m", "3/epoll\rm")
  dumps = each(first_sample(), both_samples(), log_sample())
  expect screen_after(keys, dumps, columns: each(80, 100)).tab_lines.size == 1
}

test "a long function's name doesn't push what m chose off an 80-column screen" {
  screen = screen_after("/rwsem_down_write_slowpath\rm", both_samples(), columns: 80)
  expect screen.tab_lines[0].ends_with(" that stayed put")
}

test "the filters stay beside the four tabs if they fit" {
  screen = screen_after("m", loaded(["T(7); T(7)" + "; hello".repeat(1000)]), columns: 80)
  expect screen.tab_lines[0].ends_with("4 Unread (1000) only threads that stayed put")
  expect screen.tab_lines.size == 1
}

type Columns = Int where 80 <= it <= 200

test "the heading names each filter that's on, however long the function's name" (
  length: u8,
  columns: Columns,
) {
  // The words for the filters follow `start`, and may be beside it, below it, or either.
  tabs = "[1 Causes] 2 Threads 3 Groups"
  (dumps, start, may_be_beside, may_be_below) = each(
    (loaded(["thread 1", "thread 1"]), tabs, true, false),
    (loaded(["T(7); T(7)" + "; hello".repeat(100)]), "{tabs} 4 Unread (100)", true, true),
    (one_wakes(), "{tabs} 4 Unread (0) 2 idle left out", false, true),
  )
  letter = each("f", "日")
  (presses, phrase) = each(("m", "stayed put"), ("mm", "moved"), ("mmm", "can't be compared"))
  screen = screen_after("/{letter.repeat(Int(length))}\r{presses}", dumps, columns)
  expect screen.text.lines()[1].starts_with("[1 Causes]  2 Threads   3 Groups ")

  words = screen.tab_lines.join(" ").trim_prefix("{start} ")
  expect words.starts_with(
    if length > 0 { "only threads in {letter}" } else { "only threads that" }
  )
  expect words.ends_with(" that {phrase}")
  expect (may_be_beside and screen.tab_lines == ["{start} {words}"])
    or (may_be_below and screen.tab_lines == [start, words])
}
