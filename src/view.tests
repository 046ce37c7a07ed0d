// A Session runs the view with no terminal.
import unicode
import ./freeze { Freeze }
import ./loading
import ./shorthand { expand }
import ./worlds { World }

const first_sample: [u8] = embed "../samples/freeze-1.txt"
const second_sample: [u8] = embed "../samples/freeze-2.txt"
const log_sample: [u8] = embed "../samples/k.log"

const down = "\x1b[B"
const left = "\x1b[D"
const page_down = "\x1b[6~"
const end = "\x1b[F"
const escape = "\x1b"

// A form feed separates one file from the next.
fn app_for(dumps: [u8]) -> App {
  App(Freeze(dumps.split('\x0c').list().flat_map(file => loading.reports_in("dump", file))))
}

fn both_samples() -> List<u8> { concat([first_sample, "\x0c", second_sample]) }

fn render(edit session: ui.Session, edit app: App) -> tui.Frame {
  session.render((edit provider) => with ui.View = edit provider { show(edit app) })
}

fn frame_after(keys: Str, dumps: [u8] = first_sample, columns: Size = 100) -> tui.Frame {
  var app = app_for(dumps), session = ui.Session.new((columns, 60))
  session.send_keys(keys, uses_alt: false)
  render(edit session, edit app)
}

// Returns the lines of the screen, without their borders and with single spaces between words.
fn lines_after(keys: Str, dumps: [u8] = first_sample, columns: Size = 100) -> List<Text> {
  frame_after(keys, dumps, columns).text().lines().map(line => squeeze(line.replace("│", "")))
}

fn squeeze(line: Str) -> Text { line.words().list().join(" ") }

// Returns the title of the page, from its top border.
fn title_after(keys: Str, dumps: [u8] = first_sample) -> Text {
  lines_after(keys, dumps)[2].replace("─", "").replace("╭", "").replace("╮", "").trim()
}

test "a long function's name doesn't push what m chose off an 80-column screen" {
  frame = frame_after("/rwsem_down_write_slowpath\rm", both_samples(), columns: 80)
  expect frame.text().lines()[1].ends_with(" that stayed put")
}

type Columns = Int where 80 <= it <= 200

test "the heading names each filter that's on, however long the function's name" (
  length: u8,
  columns: Columns,
) {
  letter = each("f", "日")
  (presses, phrase) = each(("m", "stayed put"), ("mm", "moved"), ("mmm", "can't be compared"))
  keys = "/{letter.repeat(Int(length))}\r{presses}"
  heading = frame_after(keys, "thread 1\x0cthread 1", columns).text().lines()[1]
  expect heading.starts_with("[1 Causes]  2 Threads   3 Groups ")
  expect heading.contains(if length > 0 { "only threads in {letter}" } else { "only threads that" })
  expect heading.ends_with(" that {phrase}")
}

// A semicolon ends each line.
fn dumps_of(dumps: [Str]) -> Text { dumps.join("\x0c").replace(";", "\n") }

test "a list has a preview of the page that its selected row opens" {
  lines = lines_after(down)
  expect lines[31].contains("Deadlock of 2 threads") and lines[32] == lines_after("{down}\r")[3]
}

test "a short screen leaves the preview out" {
  var app = app_for(first_sample), session = ui.Session.new((80, 12))
  expect not render(edit session, edit app).text().contains("Thread 231")
}

test "a screen of any size can be drawn" (columns: u8, rows: u8) {
  var app = app_for(first_sample), session = ui.Session.new((Int(columns), Int(rows)))
  _ = render(edit session, edit app)
}

test "a name's wide letters, accents and control characters don't move the column after it" {
  name = each("camera", "相机服务", "e\u{301}cran", "a\x1bb", "a\tb", "\u{202e}a")
  line = frame_after("2", "thread 1 {name}\nat poll").text().lines()[3]
  expect unicode.display_width(line.cut_text("poll").0) == 35
}

test "control characters in a dump don't reach the terminal" {
  dump = "thread 1 \x1b[2J\nat \x1b[2J\nholds \x1b[2J\nwants \x1b[2J"
  text = frame_after(each("", "2\r", "3\r", "\r", "2\r{down}{down}\r"), dump).text()
  expect text.contains("?[2J") and not text.contains("\x1b")
}

fn top_border(lines: [Text]) -> Int {
  lines.find_where(line => line.starts_with("╭")) else panic("there's no page")
}

// Returns the rows of the page, up to the first empty line.
fn rows_after(keys: Str, dumps: [u8]) -> List<Text> {
  screen = lines_after(keys, dumps)
  lines = screen[top_border(screen) + 1..]
  lines[..lines.find("") else panic("the page fills the screen")]
}

test "the fourth tab doesn't keep the heading from naming each filter" (
  length: u8,
  columns: Columns,
) {
  (presses, phrase) = each(("m", "stayed put"), ("mm", "moved"), ("mmm", "can't be compared"))
  keys = "/{"日".repeat(Int(length))}\r{presses}"
  lines = lines_after(keys, expand("T(7); T(7)" + "; hello".repeat(100)), columns)
  heading = lines[1..3].filter(line => not line.starts_with("╭")).join(" ")
  expect heading.starts_with("[1 Causes] 2 Threads 3 Groups 4 Unread (100) only threads ")
  expect heading.contains(if length > 0 { "only threads in 日" } else { "only threads that" })
  expect heading.ends_with(" that {phrase}")
}

test "the filters stay beside the four tabs if they fit" {
  lines = lines_after("m", expand("T(7); T(7)" + "; hello".repeat(1000)), columns: 80)
  expect lines[1].ends_with("4 Unread (1000) only threads that stayed put")
  expect lines[2].starts_with("╭")
}

// The tests below use logs that have idle threads.

fn three_idle() -> Text {
  expand(
    "T(1,S); CT; C(futex_wait); T(2,S); CT; C(futex_wait); T(3,I); CT; C(worker_thread); "
      + "T(7,D); CT; C(__mutex_lock); T(9,D); CT; C(i2c_xfer); H(1,7); L(0,a0,A); H(1,9); L(0,a0,A)"
  )
}

// Thread 1 is idle in both dumps, and thread 2 only in the first.
fn one_wakes() -> Text {
  expand(
    "T(1,S); CT; C(f); T(2,S); CT; C(g); T(7,D); CT; C(h); "
      + "T(1,S); CT; C(f); T(2,R); CT; C(k); T(7,D); CT; C(h)"
  )
}

fn odd_states() -> Text {
  expand(
    "T(1,R); T(2,D); T(3,T); T(4,s); T(5,SI); task:a state:S state:D stack:0 pid:6; "
      + "task:b state:D state:I stack:    0 pid:    9; CT; C(g); H(1,8)"
  )
}

fn idle_then_own() -> Text { dumps_of([expand("T(7,S); CT; C(f)"), "thread 7 x; at g"]) }

// Returns the numbers of the threads on the list.
fn threads_after(keys: Str, dumps: [u8]) -> Text {
  rows_after(keys, dumps).map(row => row.split(' ').list()[1]).join(" ")
}

fn key_line_after(keys: Str, dumps: [u8]) -> Text { lines_after(keys, dumps, columns: 80)[59] }

test "idle threads and their groups are left out from the start" {
  expect lines_after("", three_idle())[0] == "dump:1 5 threads in 4 groups"
  expect rows_after("", three_idle()) == ["1 9 t9 i2c_xfer"]
  expect threads_after("2", three_idle()) == "9 7"
  expect rows_after("3", three_idle()) == ["1 __mutex_lock", "1 i2c_xfer"]
}

test "i brings them back, and again leaves them out, back on the list" {
  expect threads_after(each("2i", "i2"), three_idle()) == "9 1 2 3 7"
  expect rows_after("3i", three_idle())
    == ["2 futex_wait", "1 worker_thread", "1 __mutex_lock", "1 i2c_xfer"]
  expect title_after("2i\r", three_idle()).starts_with("Thread 9 ")
  expect lines_after("2i\ri", three_idle()) == lines_after("2", three_idle())
}

test "i works together with a filter, and neither Esc nor typing changes it" {
  expect rows_after("2/futex\r", three_idle()) == ["Nothing here matches the filter."]
  expect threads_after("2/futex\ri", three_idle()) == "1 2"
  expect threads_after("2/futex\ri{escape}", three_idle()) == "9 1 2 3 7"
  drop = each(escape, "\r{escape}")
  expect threads_after("2/i2c{drop}", three_idle()) == "9 7"
  expect threads_after("2i/i2c{drop}", three_idle()) == "9 1 2 3 7"
}

test "a thread with any other state, or with no task line, is listed" {
  expect threads_after("2", odd_states()) == "1 2 3 4 5 6 8"
  expect rows_after("3", odd_states()) == ["7 (no stack recorded)"]
}

test "each dump has its own idle threads, and i works with m and lasts from one to the next" {
  expect threads_after("2", one_wakes()) == "7"
  expect rows_after("2]", one_wakes()) == ["0 2 t2 k moved", "0 7 t7 h stayed"]
  expect threads_after("2]m/h\r", one_wakes()) == "7"
  expect threads_after("2]m/h\r{escape}mi{each("", "[")}", one_wakes()) == "1 7"
}

test "a thread in the program's own format isn't idle" {
  expect rows_after(each("2", "3"), idle_then_own()) == ["Every thread in this dump is idle."]
  expect threads_after("2]", idle_then_own()) == "7"
}

// Returns what follows the four tabs, up to the page.
fn notices_after(keys: Str, dumps: [u8], columns: Size = 80) -> List<Text> {
  lines = lines_after(keys, dumps, columns)
  after_tabs = lines[1].cut(')').1 else panic("there's no fourth tab")
  ["{after_tabs.trim_prefix("]").trim()}"] + lines[2..top_border(lines)]
}

test "the top of every page counts the idle threads, while they're left out" {
  keys = each("", "2", "3", "4", "2\r")
  expect notices_after(each("", "ii") + keys, three_idle()) == ["3 idle left out"]
  expect not frame_after("i{keys}", three_idle()).text().contains("idle left out")
  expect notices_after(keys, odd_states()) == ["1 idle left out"]
}

test "the count is that of the current dump, under any filter, and is omitted if it's 0" {
  expect notices_after("2/{each("futex", "i2c")}\r", three_idle())[0] == "3 idle left out"
  expect notices_after("2", one_wakes()) == ["2 idle left out"]
  expect notices_after("2]m/h\r", one_wakes())
    == ["1 idle left out", "only threads in h that stayed put"]
  expect notices_after("2", idle_then_own()) == ["1 idle left out"]
  expect not frame_after("2]", idle_then_own()).text().contains("idle left out")
}

test "the count doesn't keep the heading from naming each filter" (length: u8, columns: Columns) {
  (presses, phrase) = each(("m", "stayed put"), ("mm", "moved"), ("mmm", "can't be compared"))
  notices = notices_after("/{"日".repeat(Int(length))}\r{presses}", one_wakes(), columns)
  expect notices.size == 2 and notices[0] == "2 idle left out"
  expect notices[1].starts_with(if length > 0 { "only threads in 日" } else { "only threads that" })
  expect notices[1].ends_with(" that {phrase}")
}

test "the line of keys offers i if any dump has an idle thread, and fits in 80 columns" {
  expect key_line_after(each("2]", "2]i"), idle_then_own()).ends_with(" i idle q quit")
  expect key_line_after("2m", one_wakes())
    == "enter open / filter escape clear ] next dump m stayed/moved i idle q quit"
  expect key_line_after("3\r{end}", one_wakes())
    == "enter open escape back / filter ] next dump m stayed/moved i idle q quit"
}

test "with no idle thread, i isn't offered and does nothing" {
  dumps = each(copy log_sample, both_samples())
  keys = each("", "2", "3", "2\r")
  expect frame_after("{keys}i", dumps).text() == frame_after(keys, dumps).text()
  expect not frame_after(keys, dumps).text().contains("idle")
  expect key_line_after("/i2c\r", dumps).contains("escape show all")
}

test "a waiter and its holder aren't idle, though both are in S" {
  log = expand(
    "T(7,S); CT; C(mutex_lock_interruptible); T(9,S); CT; C(i2c_xfer); T(11,S); CT; C(n_tty_read); "
      + "T(12,I); CT; C(worker_thread); LOCKS; H(1,11); L(0,b0,B)"
  )
  expect notices_after("", log) == ["2 idle left out"]
  expect threads_after("2", log) == "9 7"
  expect rows_after("3", log) == ["1 mutex_lock_interruptible", "1 i2c_xfer"]
  expect threads_after("2/mutex\r", log) == "7"
  expect threads_after("2/mutex\r{escape}i", log) == "9 7 11 12"
}

test "a thread in S is listed in just the dumps where it wants a lock, even one with no holder" {
  task = "T(7,S); CT; C(mutex_lock)"
  log = expand("{task}; H(1,7); L(0,a0,A); {task}")
  expect threads_after("2", log) == "7"
  expect rows_after("2]", log) == ["Every thread in this dump is idle."]
}

test "a thread in S is idle if it's only unsure of the lock that's wanted" {
  log = expand("T(7,S); CT; C(mutex_lock); T(9,S); LOCKS")
  expect threads_after("2", log) == "7" and notices_after("", log) == ["1 idle left out"]
}

test "a holder in S is a cause, is listed with its waiters, and can be stepped to" {
  log = expand(
    "T(1,S); CT; C(f); T(2,S); CT; C(mutex_lock); T(7,D); CT; C(down_read); "
      + "H(1,1); L(0,a0,A); H(1,2); L(0,a0,A); H(1,7); L(0,a0,A)"
  )
  expect rows_after(each("", "i", "/mutex\r"), log) == ["2 1 t1 f"]
  expect threads_after("2", log) == "1 2 7"
  expect title_after("2{end}\r\r", log) == "Thread 1 t1, with 2 waiting behind it"
}

test "a deadlock of threads in S is shown, and none of them is idle" {
  log = expand(
    "T(1,S); CT; C(mutex_lock_interruptible); T(2,S); CT; C(mutex_lock_interruptible); "
      + "H(2,1); L(0,a0,A); L(1,b0,B); H(2,2); L(0,b0,B); L(1,a0,A)"
  )
  expect rows_after("", log) == ["2 Deadlock 1 t1 → 2 t2 → 1"]
  expect threads_after("2", log) == "1 2"
  expect not frame_after("2", log).text().contains("idle")
}

test "a group with idle threads and others is whole, and m goes by the others" {
  log = expand("T(1,S); CT; C(f); T(2,D); CT; C(f); T(1,S); CT; C(f); T(2,D); CT; C(g)")
  expect rows_after(each("3", "3mm", "3mi"), log) == ["2 f mixed"]
  expect rows_after("3\r", log)[1..] == ["threads 1 t1 f stayed", "2 t2 f moved"]
  expect rows_after("3m", log) == ["Nothing here matches the filter."]
}

// The tests below use dumps of a real phone's size, whose pages take many screens.

const many = 300
const scroll_bar = "┃"

// Returns `count` pieces of text, for the numbers from 1 on.
fn numbered(count: Size, piece: fn(Int) -> Text) -> List<Text> {
  List.filled_by(count, at => piece(at + 1))
}

// Each thread's lines have commas between them.
fn dump_with(count: Size, lines: fn(Int) -> Text) -> Text {
  numbered(count, id => "thread {id}\n{lines(id).replace(",", "\n")}\n").join("")
}

// Each thread waits for the next, and the last for a lock with no holder.
fn long_chain() -> Text {
  dump_with(many, id => "at f{id}, holds Lock{id}, wants Lock{id + 1}")
}

fn long_loop() -> Text {
  dump_with(many, id => "at f, holds L{id}, wants L{id % many + 1}")
}

// Scrolls to the end of the page, and returns each different line that was drawn on the way. The
// screen is too short for a preview.
fn whole_page_after(keys: Str, dumps: [u8]) -> List<Text> {
  var app = app_for(dumps), session = ui.Session.new((100, 18)), seen = Set<Text>()
  session.send_keys(keys, uses_alt: false)
  var last_selected: Size? = none
  loop {
    screen = render(edit session, edit app).text().replace("│", "").replace(scroll_bar, "")
    seen.extend(screen.lines()[3..16].map(line => squeeze(line)).filter(line => line != ""))
    if app.selected == last_selected { return seen.keys() }
    last_selected = app.selected
    session.send_keys(page_down, uses_alt: false)
  }
}

// Puts a heading before the first line.
fn headed(heading: Str, take lines: List<Text>) -> List<Text> {
  lines[0] = "{heading} {lines[0]}"
  lines
}

test "every one of hundreds of deadlocks is drawn" {
  expect whole_page_after("", dump_with(many, id => "holds L{id}, wants L{id}"))
    == numbered(many, id => "1 Deadlock {id} → {id}")
}

test "every thread and every group is drawn, and a filter changes no count" {
  ranks = numbered(many - 1, id => "{id - 1} {id} waits for {id + 1}").reversed()
  expect whole_page_after(each("2", "2/F\r"), long_chain())
    == ["299 300 waits for an unknown holder of Lock301"] + ranks
  expect whole_page_after("3", long_chain()) == numbered(many, id => "1 f{id}")
  expect whole_page_after("2/f250\r", long_chain()) == ["249 250 waits for 251"]
  expect whole_page_after("/f250\r", long_chain()) == ["300 Unknown no recorded holder of Lock301"]
}

test "a group's page draws every call and every thread" {
  stack = numbered(80, depth => "f{depth}")
  dump = dump_with(many, _ => "wants x, at {stack.join(", at ")}")
  expect whole_page_after("3\r", dump)
    == headed("stack", stack)
      + headed("threads", numbered(many, id => "{id} waits for an unknown holder of x"))
}

test "a lock's page draws every holder and every waiter" {
  dump = dump_with(2 * many, id => if id <= many { "at f, holds x" } else { "wants x" })
  expect whole_page_after("\r{down}\r", dump)
    == headed("held by", numbered(many, id => "{id} f"))
      + headed("wanted by", numbered(many, at => "{many + at} waits for 300 holders of x"))
}

test "a deadlock's page draws every wait of a long loop" {
  expect whole_page_after("\r", long_loop())
    == headed("loop", numbered(many, id => "{id} wants L{id % many + 1}, held by {id % many + 1}"))
}

test "a waiter's page draws a long chain to its end" {
  further = numbered(many - 2, at => "{at + 2} holds Lock{at + 2}, wanted by {at + 1}")
  expect whole_page_after("2{end}\r", long_chain())
    == headed("waits for", ["2 holds Lock2"]) + headed("then for", further) + [
      "Unknown no recorded holder of Lock301, wanted by 300",
      "ends at Unknown no recorded holder of Lock301",
      "holds Lock1 wanted by 0 threads",
      "group 1 thread with this stack",
      "stack f1",
    ]
}

test "a row that's taller than the screen can be scrolled past" {
  lines = whole_page_after("2\r", long_loop())
  expect lines.any(line => line.starts_with("ends at Deadlock 1 → 2 → 3"))
  expect lines.last() == "stack f"
}

test "a thread's page draws every lock that it holds, and its whole stack" {
  dump = "thread 1\n" + numbered(80, at => "holds L{at}\nat f{at}+0x8\n").join("")
  expect whole_page_after("2\r", dump)
    == headed("waits for", ["no recorded lock"])
      + headed("holds", numbered(80, at => "L{at} wanted by 0 threads"))
      + ["group 1 thread with this stack"]
      + headed("stack", numbered(80, at => "f{at}+0x8"))
}

test "Enter walks a long chain of threads that the filter hides, and Esc walks back" {
  there = "2/f200\r\r" + "\r".repeat(100)
  expect title_after(there, long_chain()) == "Thread 300, with 299 waiting behind it"
  expect title_after(there + "\r", long_chain()) == "Lock Lock301"
  expect title_after(there + left.repeat(100), long_chain())
    == "Thread 200, with 199 waiting behind it"
}

test "a large group or deadlock isn't marked as stayed if its last thread moved in the last dump" {
  moved = long_loop().replace("thread 300\nat f", "thread 300\nat f+0x4")
  keys = each("", "3")
  expect lines_after(keys, [long_loop(), long_loop(), long_loop()].join("\x0c"))[3]
    .ends_with(" stayed")
  expect lines_after(keys, [long_loop(), long_loop(), moved].join("\x0c"))[3].ends_with(" mixed")
}

table Press     | keys: Str {
  open          | "\r"
  back          | escape
  next_row      | down
  last_row      | end
  causes        | "1"
  threads       | "2"
  groups        | "3"
  filter        | "/"
  letter        | "a"
  motion        | "m"
  idle          | "i"
  next_dump     | "]"
  previous_dump | "["
}

type Presses = List<Press> where it.size <= 40

test "no keys lead to a panic, a selection off the page, a changed count or a false deadlock" (
  first: World,
  second: World,
  presses: Presses,
) {
  dumps = [worlds.dump_of(first), worlds.dump_of(second)]
  var app = App(worlds.freeze_of(dumps)), session = ui.Session.new((60, 20))
  for press in presses {
    session.send_keys(press.keys, uses_alt: false)
    _ = render(edit session, edit app)
    expect app.selected < max(app.sheet.rows.size, 1)

    previewed = if app.depth() == 0 { app.link() } else { none }
    expect app.preview?.rows
      == previewed.map(page => pages.sheet_for(app.freeze, app.dump_at, page, app.filter).rows)

    pairs = worlds.all_waits(dumps[app.dump_at])
    for row in app.sheet.rows {
      if row.tone == :deadlock { expect row.threads.all(id => pairs.has((id, id))) }
      if app.page == :threads and row.link is some(:thread(id)) {
        expect row.label == "{pairs.count(((from, to)) => to == id and from != id)}"
      }
    }
  }
}
