// What the screen shows, and what each key does.
import extra/term_ui as ui
import extra/tui { Run, Style }
import ./app { App }
import ./filter { Filter }
import ./freeze { Freeze }
import ./pages { Sheet }
import ./rows { Page, Row, Tone }

table Tab | key: Char | title: Str | page: Page {
  causes  | '1'       | "Causes"   | :causes
  threads | '2'       | "Threads"  | :threads
  groups  | '3'       | "Groups"   | :groups
  unread  | '4'       | "Unread"   | :unread
}

const muted = Style { dim: true }
const label_width = 9
const subject_width = 22
const mark_width = 7
const min_rows_for_preview = 16

table style_of(tone: Tone) -> Style {
  :plain    => Style {}
  :deadlock => Style { color: :red, bold: true }
  :holder   => Style { color: :yellow, bold: true }
  :unknown  => Style { color: :magenta, bold: true }
}

// This runs again after every key, so change the state only inside a handler.
pub fn show(edit app: App) {
  heading(app)
  tabs(edit app)
  body(edit app)
  if app.is_typing { return filter_input(edit app) }

  navigation_keys(edit app)
  filter_keys(edit app)
  if app.freeze.has_several_dumps() { dump_keys(edit app) }
  if app.freeze.has_idle() { idle_key(edit app) }
  if ui.is_pressed(:char('q'), help: "quit") { ui.quit() }
  ui.key_help()
}

fn heading(app: App) {
  threads = app.report().ranks.size.with_noun("thread", "threads")
  groups = app.report().groups.size.with_noun("group", "groups")
  ui.row(gap: 2, () => {
    if app.freeze.has_several_dumps() {
      ui.label("Dump {app.dump_at + 1} of {app.freeze.reports.size}")
    }

    ui.label(app.report().name, style: Style { bold: true }, width: :fill)
    ui.label("{threads} in {groups}")
  })
}

fn tabs(edit app: App) {
  shown = Tab.all.filter(tab => tab != :unread or app.freeze.has_log())
  left_out = if app.filter.shows_idle { 0 } else { app.report().idle.size }
  ui.with_size(height: :auto, (width, _) => {
    // The fourth tab can leave too little room to name both filters, and the count of idle threads
    // takes the rest.
    room = width - shown.sum(tab => tab_title(app, tab).size + 1)
    is_crowded = left_out > 0
      or (shown.has(:unread) and app.filter.motion is not none and summary_width(app.filter) > room)
    ui.row(gap: 1, () => {
      for tab in shown {
        is_current = app.list() == tab.page
        ui.label(
          tab_title(app, tab),
          style: if is_current { Style { color: :cyan, bold: true } } else { muted },
        )
        if ui.is_pressed(:char(tab.key)) { app.show_list(tab.page) }
      }

      if left_out > 0 {
        ui.label(
          "{left_out} idle left out",
          style: Style { color: :cyan },
          align: :right,
          width: :fill,
        )
      }

      if app.filter.is_on() and not is_crowded { filter_summary(app.filter) }
    })

    if app.filter.is_on() and is_crowded { ui.row(gap: 1, () => filter_summary(app.filter)) }
  })
}

fn tab_title(app: App, tab: Tab) -> Text {
  count = if tab == :unread { " ({app.report().unread_lines().size})" } else { "" }
  words = "{tab.key} {tab.title}{count}"
  if app.list() == tab.page { "[{words}]" } else { " {words} " }
}

// If there's no room for it all, the function's name is what's cut short.
fn filter_summary(filter: Filter) {
  style = Style { color: :cyan }
  (threads, motion) = summary_words(filter)
  ui.label(threads, style: style, align: :right, width: :fill)
  if motion is some(words) { ui.label(words, style: style) }
}

fn summary_words(filter: Filter) -> (Text, Text?) {
  threads = if filter.has_function() {
    "only threads in {filter.trimmed()}"
  } else {
    "only threads"
  }

  (threads, filter.motion.map(wanted => "that {wanted.phrase}"))
}

fn summary_width(filter: Filter) -> Int {
  (threads, motion) = summary_words(filter)
  tui.display_width(if motion is some(words) { "{threads} {words}" } else { threads })
}

fn navigation_keys(edit app: App) {
  if app.link() is not none and (ui.is_pressed(:enter, help: "open") or ui.is_pressed(:right)) {
    app.open_selected()
  }

  if app.depth() > 0 and (ui.is_pressed(:escape, help: "back") or ui.is_pressed(:left)) {
    app.go_back()
  }
}

fn filter_keys(edit app: App) {
  if ui.is_pressed(:char('/'), help: "filter") {
    app.set_filter(Filter { ..app.filter, function: "" })
    app.is_typing = true
  }

  // Esc doesn't bring back the idle threads, so where there are any it doesn't offer to show all.
  help = if app.freeze.has_idle() { "clear" } else { "show all" }
  if app.depth() == 0 and app.filter.is_on() and ui.is_pressed(:escape, help: help) {
    app.set_filter(Filter { shows_idle: app.filter.shows_idle })
  }
}

fn dump_keys(edit app: App) {
  if ui.is_pressed(:char(']'), help: "next dump") { app.switch_dump(1) }
  if ui.is_pressed(:char('[')) { app.switch_dump(-1) }
  if ui.is_pressed(:char('m'), help: "stayed/moved") {
    app.set_filter(app.filter.with_next_motion())
  }
}

fn idle_key(edit app: App) {
  if ui.is_pressed(:char('i'), help: "idle") {
    app.set_filter(Filter { ..app.filter, shows_idle: not app.filter.shows_idle })
  }
}

fn filter_input(edit app: App) {
  var function = app.filter.function
  ui.row(() => {
    ui.label("Function: ", style: Style { bold: true })
    if ui.text_input("filter", edit function, placeholder: "part of a name, then Enter") {
      app.is_typing = false
    }
  })

  if ui.is_pressed(:escape) { (function, app.is_typing) = ("", false) }
  if function != app.filter.function { app.set_filter(Filter { ..app.filter, function }) }
}

fn body(edit app: App) {
  ui.with_size((_, height) => {
    current_page(edit app)
    if height >= min_rows_for_preview and app.preview is some(sheet) {
      preview(app.freeze, sheet, height / 2)
    }
  })
}

fn preview(freeze: Freeze, sheet: Sheet, height: Size) {
  ui.panel(sheet.title, height: :fixed(height), border_style: muted, () => {
    for row in sheet.rows.first_items(height) { draw_row(freeze, row, wraps: false) }
  })
}

fn current_page(edit app: App) {
  sheet = app.sheet

  // A list keeps to one line for each row, and the page behind it has the rest. An unread line has
  // no such page.
  wraps = app.depth() > 0 or app.page == :unread
  ui.panel(sheet.title, height: :fill, () => {
    if sheet.rows.is_empty() { return ui.text(sheet.if_empty) }

    // Under a new name, a list forgets how far the last page was scrolled.
    name = "{app.depth()} {app.page}"
    selected = ui.list(
      name,
      sheet.rows.size,
      app.selected,
      takes_focus: false,
      at => draw_row(app.freeze, sheet.rows[at], wraps),
    )
    if selected != app.selected { app.select(selected) }
  })
}

fn draw_row(freeze: Freeze, row: Row, wraps: Bool) {
  ui.row(gap: 2, () => {
    ui.label(row.label, align: :right, width: :fixed(label_width))
    padding = " ".repeat(max(subject_width - tui.display_width(row.subject), 0))
    subject = Run { text: row.subject + padding, style: style_of(row.tone) }
    ui.styled_text([subject, Run { text: " {row.detail}" }], wraps: wraps, width: :fill)
    if freeze.has_several_dumps() {
      ui.label(freeze.mark(row.threads), width: :fixed(mark_width))
    }
  })
}
