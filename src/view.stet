// What the screen shows, and what each key does.
import extra/term_ui as ui
import extra/tui { Run, Style }
import ./app { App }
import ./filter { Filter }
import ./freeze { Freeze }
import ./heading
import ./pages { Sheet }
import ./rows { Row, Tone }

const muted = Style { dim: true }
const label_width = 9
const subject_width = 22
const mark_width = 7
const min_rows_for_preview = 16

table style_of(tone: Tone) -> Style {
  :plain    => Style {}
  :deadlock => Style { color: :red, bold: true }
  :holder   => Style { color: :yellow, bold: true }
  :unknown  => Style { color: :magenta, bold: true }
}

// This runs again after every key, so change the state only inside a handler.
pub fn show(edit app: App) {
  heading.show(app)
  tab_keys(edit app)
  body(edit app)
  if app.is_typing { return filter_input(edit app) }

  navigation_keys(edit app)
  filter_keys(edit app)
  if app.freeze.has_several_dumps() { dump_keys(edit app) }
  if app.freeze.has_idle() { idle_key(edit app) }
  if ui.is_pressed(:char('q'), help: "quit") { ui.quit() }
  ui.key_help()
}

fn tab_keys(edit app: App) {
  for tab in heading.tabs_for(app.freeze) {
    if ui.is_pressed(:char(tab.key)) { app.show_list(tab.page) }
  }
}

fn navigation_keys(edit app: App) {
  if app.link() is not none and (ui.is_pressed(:enter, help: "open") or ui.is_pressed(:right)) {
    app.open_selected()
  }

  if app.depth() > 0 and (ui.is_pressed(:escape, help: "back") or ui.is_pressed(:left)) {
    app.go_back()
  }
}

fn filter_keys(edit app: App) {
  if ui.is_pressed(:char('/'), help: "filter") {
    app.set_filter(Filter { ..app.filter, function: "" })
    app.is_typing = true
  }

  // Esc doesn't bring back the idle threads, so where there are any it doesn't offer to show all.
  help = if app.freeze.has_idle() { "clear" } else { "show all" }
  if app.depth() == 0 and app.filter.is_on() and ui.is_pressed(:escape, help: help) {
    app.set_filter(Filter { shows_idle: app.filter.shows_idle })
  }
}

fn dump_keys(edit app: App) {
  if ui.is_pressed(:char(']'), help: "next dump") { app.switch_dump(1) }
  if ui.is_pressed(:char('[')) { app.switch_dump(-1) }
  if ui.is_pressed(:char('m'), help: "stayed/moved") {
    app.set_filter(app.filter.with_next_motion())
  }
}

fn idle_key(edit app: App) {
  if ui.is_pressed(:char('i'), help: "idle") {
    app.set_filter(Filter { ..app.filter, shows_idle: not app.filter.shows_idle })
  }
}

fn filter_input(edit app: App) {
  var function = app.filter.function
  ui.row(() => {
    ui.label("Function: ", style: Style { bold: true })
    if ui.text_input("filter", edit function, placeholder: "part of a name, then Enter") {
      app.is_typing = false
    }
  })

  if ui.is_pressed(:escape) { (function, app.is_typing) = ("", false) }
  if function != app.filter.function { app.set_filter(Filter { ..app.filter, function }) }
}

fn body(edit app: App) {
  ui.with_size((_, height) => {
    current_page(edit app)
    if height >= min_rows_for_preview and app.preview is some(sheet) {
      preview(app.freeze, sheet, height / 2)
    }
  })
}

fn preview(freeze: Freeze, sheet: Sheet, height: Size) {
  ui.panel(sheet.title, height: :fixed(height), border_style: muted, () => {
    for row in sheet.rows.first_items(height) { draw_row(freeze, row, wraps: false) }
  })
}

fn current_page(edit app: App) {
  sheet = app.sheet

  // A list keeps to one line for each row, and the page behind it has the rest. An unread line has
  // no such page.
  wraps = app.depth() > 0 or app.page == :unread
  ui.panel(sheet.title, height: :fill, () => {
    if sheet.rows.is_empty() { return ui.text(sheet.if_empty) }

    // Under a new name, a list forgets how far the last page was scrolled.
    name = "{app.depth()} {app.page}"
    selected = ui.list(
      name,
      sheet.rows.size,
      app.selected,
      takes_focus: false,
      at => draw_row(app.freeze, sheet.rows[at], wraps),
    )
    if selected != app.selected { app.select(selected) }
  })
}

fn draw_row(freeze: Freeze, row: Row, wraps: Bool) {
  ui.row(gap: 2, () => {
    ui.label(row.label, align: :right, width: :fixed(label_width))
    padding = " ".repeat(max(subject_width - tui.display_width(row.subject), 0))
    subject = Run { text: row.subject + padding, style: style_of(row.tone) }
    ui.styled_text([subject, Run { text: " {row.detail}" }], wraps: wraps, width: :fill)
    if freeze.has_several_dumps() {
      ui.label(freeze.mark(row.threads), width: :fixed(mark_width))
    }
  })
}
