// Draws the lines above the page: the dump's name, the tabs, and what's being left out.
import extra/term_ui as ui
import extra/tui { Style }
import ./app { App }
import ./filter { Filter }
import ./freeze { Freeze }
import ./rows { Page }

pub table Tab | key: Char | title: Str | page: Page {
  causes      | '1'       | "Causes"   | :causes
  threads     | '2'       | "Threads"  | :threads
  groups      | '3'       | "Groups"   | :groups
  unread      | '4'       | "Unread"   | :unread
}

// One that `fills` takes the room that's left on its line, and is cut short if that's too little.
data Label { text: Text, style: Style = Style { color: :cyan }, fills: Bool = false }

pub fn tabs_for(freeze: Freeze) -> List<Tab> {
  Tab.all.filter(tab => tab != :unread or freeze.has_log())
}

pub fn show(app: App) {
  dump_line(app)
  ui.with_size(height: :auto, (width, _) => {
    for line in tab_lines(app, width) { draw_line(line) }
  })
}

fn dump_line(app: App) {
  threads = app.report().ranks.size.with_noun("thread", "threads")
  groups = app.report().groups.size.with_noun("group", "groups")
  ui.row(gap: 2, () => {
    if app.freeze.has_several_dumps() {
      ui.label("Dump {app.dump_at + 1} of {app.freeze.reports.size}")
    }

    ui.label(app.report().name, style: Style { bold: true }, width: :fill)
    ui.label("{threads} in {groups}")
  })
}

fn tab_lines(app: App, width: Size) -> List<List<Label>> {
  start = tabs_for(app.freeze).map(tab => tab_label(app, tab)) + idle_count(app)
  filters = filter_words(app.filter)
  all_fits = width_of(start + filters) <= width
  if filters_get_own_line(app, all_fits) { [start, filters] } else { [start + filters] }
}

// This is the only way that the heading takes a third line.
fn filters_get_own_line(app: App, all_fits: Bool) -> Bool {
  if not app.filter.is_on() { return false }

  // The count of idle threads is where they would go.
  if app.idle_left_out() > 0 { return true }

  // Words that don't fit are usually cut short. But the fourth tab and what `m` chose could leave
  // no room at all for the function's name.
  not all_fits and app.freeze.has_log() and app.filter.motion is not none
}

fn tab_label(app: App, tab: Tab) -> Label {
  count = if tab == :unread { " ({app.report().unread_lines().size})" } else { "" }
  words = "{tab.key} {tab.title}{count}"
  if app.list() == tab.page {
    Label { text: "[{words}]", style: Style { color: :cyan, bold: true } }
  } else {
    Label { text: " {words} ", style: Style { dim: true } }
  }
}

fn idle_count(app: App) -> List<Label> {
  count = app.idle_left_out()
  if count == 0 { [] } else { [Label { text: "{count} idle left out", fills: true }] }
}

// If there's no room for it all, the function's name is what's cut short.
fn filter_words(filter: Filter) -> List<Label> {
  if not filter.is_on() { return [] }
  function = if filter.has_function() { " in {filter.trimmed()}" } else { "" }
  threads = Label { text: "only threads{function}", fills: true }
  wanted = filter.motion else return [threads]
  [threads, Label { text: "that {wanted.phrase}" }]
}

fn width_of(line: [Label]) -> Int { tui.display_width(line.map(label => label.text).join(" ")) }

fn draw_line(line: [Label]) {
  ui.row(gap: 1, () => {
    for label in line {
      if label.fills {
        ui.label(label.text, style: label.style, align: :right, width: :fill)
      } else {
        ui.label(label.text, style: label.style)
      }
    }
  })
}
