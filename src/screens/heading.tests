// The lines above the page: the dump's name, the tabs, and what's being left out.
import ./samples { both_samples, first_sample, log_sample }
import ./screen { screen_after }

test "with no idle thread and room for the filters, the page starts right under the tabs" {
  keys = each("", "2", "3", "2\r", "2/i2c", "/i2c\r", "2m", "3/epoll\rm")
  dumps = each(first_sample(), both_samples(), log_sample())
  expect screen_after(keys, dumps, columns: each(80, 100)).tab_lines.size == 1
}
