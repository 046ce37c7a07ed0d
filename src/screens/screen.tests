// Runs the view with no terminal, and reads back what it draws. The other tests in this folder all
// go through here.
import extra/term_ui as ui
import extra/tui
import ../app { App }
import ../freeze { Freeze }
import ../view
import ./samples { first_sample }

pub const up = "\x1b[A"
pub const down = "\x1b[B"
pub const right = "\x1b[C"
pub const left = "\x1b[D"
pub const page_down = "\x1b[6~"
pub const end = "\x1b[F"
pub const escape = "\x1b"

const scroll_bar = "┃"

// `text` is just what was drawn. The other fields have no borders at their sides, and have single
// spaces between their words.
pub data Screen {
  text: Text,
  lines: List<Text>,
  top_line: Text,
  tab_lines: List<Text>,  // from the tabs down to the page
  title: Text,
  rows: List<Text>,  // the page's lines that aren't empty
  selection: Text,
  key_line: Text,
}

// Returns the last section of a thread's page.
pub fn Screen.history(self) -> [Text] {
  @rows[@rows.find_where(row => row.starts_with("dumps ")) else panic("there's no history")..]
}

pub fn screen_after(keys: Str, dumps: Freeze = first_sample(), columns: Size = 100) -> Screen {
  var program = Program(dumps, columns, 60)
  program.press(keys)
  program.screen()
}

// For a test that chooses the screen's height, or looks at it between keys.
pub data Program { app: App, session: ui.Session }

pub fn Program.new(take dumps: Freeze, columns: Size, rows: Size) -> Program {
  Program { app: App(dumps), session: ui.Session.new((columns, rows)) }
}

pub fn Program.press(edit self, keys: Str) { @session.send_keys(keys, uses_alt: false) }

pub fn Program.draw(edit self) -> tui.Frame {
  @session.render((edit provider) => with ui.View = edit provider { view.show(edit @app) })
}

// The page is the first panel, and any preview is the second.
pub fn Program.screen(edit self) -> Screen {
  frame = @draw()
  text = frame.text()
  lines = text.replace("│", "").replace(scroll_bar, "").lines().map(line => squeeze(line))
  top = lines.find_where(line => line.starts_with("╭")) else panic("there's no page")
  bottom = lines.find_where(line => line.starts_with("╰")) else panic("the page has no end")
  Screen {
    text,
    lines,
    top_line: lines[0],
    tab_lines: lines[1..top],
    title: lines[top].replace("─", "").replace("╭", "").replace("╮", "").trim(),
    rows: lines[top + 1..bottom].filter(line => line != ""),
    selection: squeeze(ui.highlighted_text(frame)),
    key_line: lines[lines.size - 1],
  }
}

fn squeeze(line: Str) -> Text { line.words().list().join(" ") }
