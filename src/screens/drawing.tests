// The preview, screens of odd sizes, and names that could upset the layout.
import unicode
import ../shorthand { loaded }
import ./samples { first_sample }
import ./screen { Program, down, screen_after }

test "a list has a preview of the page that its selected row opens" {
  screen = screen_after(down)
  expect screen.lines[31].contains("Deadlock of 2 threads")
    and screen.lines[32] == screen_after("{down}\r").rows[0]
}

test "a short screen leaves the preview out" {
  var program = Program(first_sample(), 80, 12)
  expect not program.screen().text.contains("Thread 231")
}

test "a screen of any size can be drawn" (columns: u8, rows: u8) {
  var program = Program(first_sample(), columns, rows)
  _ = program.draw()
}

test "a name's wide letters, accents and control characters don't move the column after it" {
  name = each("camera", "相机服务", "e\u{301}cran", "a\x1bb", "a\tb", "\u{202e}a")
  line = screen_after("2", loaded(["thread 1 {name}; at poll"])).text.lines()[3]
  expect unicode.display_width(line.cut_text("poll").0) == 35
}

test "control characters in a dump don't reach the terminal" {
  dump = loaded(["thread 1 \x1b[2J; at \x1b[2J; holds \x1b[2J; wants \x1b[2J"])
  text = screen_after(each("", "2\r", "3\r", "\r", "2\r{down}{down}\r"), dump).text
  expect text.contains("?[2J") and not text.contains("\x1b")
}
