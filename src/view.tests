// A Session runs the view with no terminal.
import unicode
import ./freeze { Freeze }
import ./loading
import ./worlds { World }

const first_sample: [u8] = embed "../samples/freeze-1.txt"

const down = "\x1b[B"
const left = "\x1b[D"
const page_down = "\x1b[6~"
const end = "\x1b[F"
const escape = "\x1b"

// A form feed separates one file from the next.
fn app_for(dumps: [u8]) -> App {
  App(Freeze(dumps.split('\x0c').list().flat_map(file => loading.reports_in("dump", file))))
}

fn render(edit session: ui.Session, edit app: App) -> tui.Frame {
  session.render((edit provider) => with ui.View = edit provider { show(edit app) })
}

fn frame_after(keys: Str, dumps: [u8] = first_sample, columns: Size = 100) -> tui.Frame {
  var app = app_for(dumps), session = ui.Session.new((columns, 60))
  session.send_keys(keys, uses_alt: false)
  render(edit session, edit app)
}

// Returns the lines of the screen, without their borders and with single spaces between words.
fn lines_after(keys: Str, dumps: [u8] = first_sample, columns: Size = 100) -> List<Text> {
  frame_after(keys, dumps, columns).text().lines().map(line => squeeze(line.replace("│", "")))
}

fn squeeze(line: Str) -> Text { line.words().list().join(" ") }

// Returns the title of the page, from its top border.
fn title_after(keys: Str, dumps: [u8] = first_sample) -> Text {
  lines_after(keys, dumps)[2].replace("─", "").replace("╭", "").replace("╮", "").trim()
}

// A semicolon ends each line.
fn dumps_of(dumps: [Str]) -> Text { dumps.join("\x0c").replace(";", "\n") }

test "a list has a preview of the page that its selected row opens" {
  lines = lines_after(down)
  expect lines[31].contains("Deadlock of 2 threads") and lines[32] == lines_after("{down}\r")[3]
}

test "a short screen leaves the preview out" {
  var app = app_for(first_sample), session = ui.Session.new((80, 12))
  expect not render(edit session, edit app).text().contains("Thread 231")
}

test "a screen of any size can be drawn" (columns: u8, rows: u8) {
  var app = app_for(first_sample), session = ui.Session.new((Int(columns), Int(rows)))
  _ = render(edit session, edit app)
}

test "a name's wide letters, accents and control characters don't move the column after it" {
  name = each("camera", "相机服务", "e\u{301}cran", "a\x1bb", "a\tb", "\u{202e}a")
  line = frame_after("2", "thread 1 {name}\nat poll").text().lines()[3]
  expect unicode.display_width(line.cut_text("poll").0) == 35
}

test "control characters in a dump don't reach the terminal" {
  dump = "thread 1 \x1b[2J\nat \x1b[2J\nholds \x1b[2J\nwants \x1b[2J"
  text = frame_after(each("", "2\r", "3\r", "\r", "2\r{down}{down}\r"), dump).text()
  expect text.contains("?[2J") and not text.contains("\x1b")
}

// The tests below use dumps of a real phone's size, whose pages take many screens.

const many = 300
const scroll_bar = "┃"

// Returns `count` pieces of text, for the numbers from 1 on.
fn numbered(count: Size, piece: fn(Int) -> Text) -> List<Text> {
  List.filled_by(count, at => piece(at + 1))
}

// Each thread's lines have commas between them.
fn dump_with(count: Size, lines: fn(Int) -> Text) -> Text {
  numbered(count, id => "thread {id}\n{lines(id).replace(",", "\n")}\n").join("")
}

// Each thread waits for the next, and the last for a lock with no holder.
fn long_chain() -> Text {
  dump_with(many, id => "at f{id}, holds Lock{id}, wants Lock{id + 1}")
}

fn long_loop() -> Text {
  dump_with(many, id => "at f, holds L{id}, wants L{id % many + 1}")
}

// Scrolls to the end of the page, and returns each different line that was drawn on the way. The
// screen is too short for a preview.
fn whole_page_after(keys: Str, dumps: [u8]) -> List<Text> {
  var app = app_for(dumps), session = ui.Session.new((100, 18)), seen = Set<Text>()
  session.send_keys(keys, uses_alt: false)
  var last_selected: Size? = none
  loop {
    screen = render(edit session, edit app).text().replace("│", "").replace(scroll_bar, "")
    seen.extend(screen.lines()[3..16].map(line => squeeze(line)).filter(line => line != ""))
    if app.selected == last_selected { return seen.keys() }
    last_selected = app.selected
    session.send_keys(page_down, uses_alt: false)
  }
}

// Puts a heading before the first line.
fn headed(heading: Str, take lines: List<Text>) -> List<Text> {
  lines[0] = "{heading} {lines[0]}"
  lines
}

test "every one of hundreds of deadlocks is drawn" {
  expect whole_page_after("", dump_with(many, id => "holds L{id}, wants L{id}"))
    == numbered(many, id => "1 Deadlock {id} → {id}")
}

test "every thread and every group is drawn, and a filter changes no count" {
  ranks = numbered(many - 1, id => "{id - 1} {id} waits for {id + 1}").reversed()
  expect whole_page_after(each("2", "2/F\r"), long_chain())
    == ["299 300 waits for an unknown holder of Lock301"] + ranks
  expect whole_page_after("3", long_chain()) == numbered(many, id => "1 f{id}")
  expect whole_page_after("2/f250\r", long_chain()) == ["249 250 waits for 251"]
  expect whole_page_after("/f250\r", long_chain()) == ["300 Unknown no recorded holder of Lock301"]
}

test "a group's page draws every call and every thread" {
  stack = numbered(80, depth => "f{depth}")
  dump = dump_with(many, _ => "wants x, at {stack.join(", at ")}")
  expect whole_page_after("3\r", dump)
    == headed("stack", stack)
      + headed("threads", numbered(many, id => "{id} waits for an unknown holder of x"))
}

test "a lock's page draws every holder and every waiter" {
  dump = dump_with(2 * many, id => if id <= many { "at f, holds x" } else { "wants x" })
  expect whole_page_after("\r{down}\r", dump)
    == headed("held by", numbered(many, id => "{id} f"))
      + headed("wanted by", numbered(many, at => "{many + at} waits for 300 holders of x"))
}

test "a deadlock's page draws every wait of a long loop" {
  expect whole_page_after("\r", long_loop())
    == headed("loop", numbered(many, id => "{id} wants L{id % many + 1}, held by {id % many + 1}"))
}

test "a waiter's page draws a long chain to its end" {
  further = numbered(many - 2, at => "{at + 2} holds Lock{at + 2}, wanted by {at + 1}")
  expect whole_page_after("2{end}\r", long_chain())
    == headed("waits for", ["2 holds Lock2"]) + headed("then for", further) + [
      "Unknown no recorded holder of Lock301, wanted by 300",
      "ends at Unknown no recorded holder of Lock301",
      "holds Lock1 wanted by 0 threads",
      "group 1 thread with this stack",
      "stack f1",
    ]
}

test "a row that's taller than the screen can be scrolled past" {
  lines = whole_page_after("2\r", long_loop())
  expect lines.any(line => line.starts_with("ends at Deadlock 1 → 2 → 3"))
  expect lines.last() == "stack f"
}

test "a thread's page draws every lock that it holds, and its whole stack" {
  dump = "thread 1\n" + numbered(80, at => "holds L{at}\nat f{at}+0x8\n").join("")
  expect whole_page_after("2\r", dump)
    == headed("waits for", ["no recorded lock"])
      + headed("holds", numbered(80, at => "L{at} wanted by 0 threads"))
      + ["group 1 thread with this stack"]
      + headed("stack", numbered(80, at => "f{at}+0x8"))
}

test "Enter walks a long chain of threads that the filter hides, and Esc walks back" {
  there = "2/f200\r\r" + "\r".repeat(100)
  expect title_after(there, long_chain()) == "Thread 300, with 299 waiting behind it"
  expect title_after(there + "\r", long_chain()) == "Lock Lock301"
  expect title_after(there + left.repeat(100), long_chain())
    == "Thread 200, with 199 waiting behind it"
}

test "a large group or deadlock isn't marked as stayed if its last thread moved in the last dump" {
  moved = long_loop().replace("thread 300\nat f", "thread 300\nat f+0x4")
  keys = each("", "3")
  expect lines_after(keys, [long_loop(), long_loop(), long_loop()].join("\x0c"))[3]
    .ends_with(" stayed")
  expect lines_after(keys, [long_loop(), long_loop(), moved].join("\x0c"))[3].ends_with(" mixed")
}

table Press     | keys: Str {
  open          | "\r"
  back          | escape
  next_row      | down
  last_row      | end
  causes        | "1"
  threads       | "2"
  groups        | "3"
  filter        | "/"
  letter        | "a"
  motion        | "m"
  idle          | "i"
  next_dump     | "]"
  previous_dump | "["
}

type Presses = List<Press> where it.size <= 40

test "no keys lead to a panic, a selection off the page, a changed count or a false deadlock" (
  first: World,
  second: World,
  presses: Presses,
) {
  dumps = [worlds.dump_of(first), worlds.dump_of(second)]
  var app = App(worlds.freeze_of(dumps)), session = ui.Session.new((60, 20))
  for press in presses {
    session.send_keys(press.keys, uses_alt: false)
    _ = render(edit session, edit app)
    expect app.selected < max(app.sheet.rows.size, 1)

    previewed = if app.depth() == 0 { app.link() } else { none }
    expect app.preview?.rows
      == previewed.map(page => pages.sheet_for(app.freeze, app.dump_at, page, app.filter).rows)

    pairs = worlds.all_waits(dumps[app.dump_at])
    for row in app.sheet.rows {
      if row.tone == :deadlock { expect row.threads.all(id => pairs.has((id, id))) }
      if app.page == :threads and row.link is some(:thread(id)) {
        expect row.label == "{pairs.count(((from, to)) => to == id and from != id)}"
      }
    }
  }
}
