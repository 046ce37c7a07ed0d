// A Session runs the view with no terminal.
import ./parse
import ./report { Report }

const first_sample: [u8] = embed "../samples/freeze-1.txt"

const down = "\x1b[B"

fn app_for(dump: [u8]) -> App { App(Report("dump", parse.read_dump(dump))) }

fn render(edit session: ui.Session, edit app: App) -> tui.Frame {
  session.render((edit provider) => with ui.View = edit provider { show(edit app) })
}

fn frame_after(keys: Str, dump: [u8] = first_sample) -> tui.Frame {
  var app = app_for(dump), session = ui.Session.new((100, 40))
  session.send_keys(keys, uses_alt: false)
  render(edit session, edit app)
}

// Returns the lines of the screen, without their borders and with single spaces between words.
fn lines_after(keys: Str, dump: [u8] = first_sample) -> List<Text> {
  frame_after(keys, dump).text().lines().map(line => squeeze(line.replace("│", "")))
}

fn squeeze(line: Str) -> Text { line.words().list().join(" ") }

fn selection_after(keys: Str) -> Text { squeeze(ui.highlighted_text(frame_after(keys))) }

test "it opens on the causes" {
  lines = lines_after("")
  expect lines[0] == "dump 19 threads in 12 groups"
  expect lines[3..7] == [
    "7 231 irq/302-touch wait_for_completion ← geni_i2c_xfer ← touch_irq",
    "3 Deadlock 901 cameraserver → 905 camera-jpeg → 901",
    "2 Unknown no recorded holder of journal_lock@5f6a90",
    "",
  ]
}

test "it says so if nobody waits" {
  expect lines_after("", "thread 1").has("No thread is recorded as waiting for a lock.")
}

test "2 ranks the threads" {
  lines = lines_after("2")
  expect lines[4..6] == [
    "5 274 kworker/u16:3 waits for 231 irq/302-touch",
    "4 612 surfaceflinger waits for 274 kworker/u16:3",
  ]
  expect lines.has("0 1320 sqlite waits for an unknown holder of journal_lock@5f6a90")
}

test "3 shows the groups, the largest first" {
  expect lines_after("3")[3..5]
    == ["4 __mutex_lock ← drm_modeset_lock ← drm_ioctl", "3 binder_thread_read ← binder_ioctl"]
}

test "a group is named even if it has no stack, or only the scheduler's" {
  expect lines_after("3", "thread 1\nthread 2\nat __schedule")[3..5]
    == ["1 (no stack recorded)", "1 __schedule"]
}

test "the arrows move the selection" { expect selection_after(down).starts_with("3 Deadlock") }

test "a screen of any size can be drawn" (columns: u8, rows: u8) {
  var app = app_for(first_sample), session = ui.Session.new((Int(columns), Int(rows)))
  _ = render(edit session, edit app)
}
