// Where the user is, and the moves that she can make. This module knows nothing about the screen.
import ./filter { Filter }
import ./freeze { Freeze }
import ./pages { Sheet }
import ./report { Report }
import ./rows { Page }

// A page, with the row that's selected on it and the page that this row opens.
type Visit { page: Page, selected: Size = 0, link: Page? = none }

// The state is copied for each key, so its large parts are Frozen.
pub type App {
  pub readonly freeze: Frozen<Freeze>,
  pub readonly dump_at: Size,
  pub readonly filter: Filter = Filter {},
  pub readonly page: Page = :causes,
  pub readonly sheet: Frozen<Sheet>,
  pub readonly selected: Size = 0,
  pub readonly preview: Frozen<Sheet>? = none,  // On a list, the page that the selected row opens.
  pub is_typing: Bool = false,
  trail: List<Visit> = [],
}
  // What's shown is never left over from another page, dump or filter.
  claim @dump_at < @freeze.reports.size
    and @sheet == pages.sheet_for(@freeze, @dump_at, @page, @filter)

pub fn App.new(take freeze: Freeze) -> App {
  claim identical(result.freeze.reports, freeze.reports)
  claim result.page == :causes and not result.filter.is_on()
  claim not result.filter.shows_idle

  // It opens on the first dump that has a stack, or on the first if none has.
  claim every earlier in freeze.reports[..result.dump_at] { not earlier.dump().has_stacks() }
  claim result.dump_at == 0 or result.report().dump().has_stacks()

  // The harm: the first screen is of a dump that has no stacks, though another has some.
  claim if any report in freeze.reports { report.dump().has_stacks() } {
    result.report().dump().has_stacks()
  }

  dump_at = freeze.reports.find_where(report => report.has_stacks) else 0
  sheet = pages.sheet_for(freeze, dump_at, :causes, Filter {})
  var app = App { freeze: Frozen.of(freeze), dump_at, sheet: Frozen.of(sheet) }
  app.select(0)
  app
}

pub fn App.report(self) -> read Report { @freeze.reports[@dump_at] }

// Returns how many of this dump's threads are being left out as idle, under any filter.
pub fn App.idle_left_out(self) -> Size {
  if @filter.shows_idle { 0 } else { @report().idle.size }
}

// Returns how many pages have been opened since the list.
pub fn App.depth(self) -> Size { @trail.size }

// Returns the list that the user is on, or came from.
pub fn App.list(self) -> Page { @trail.first()?.page else @page }

// Returns the page that the selected row opens.
pub fn App.link(self) -> Page? { @sheet.rows.get(@selected)?.link }

pub fn App.show_list(edit self, take list: Page) {
  @trail.clear()
  @go_to(Visit { page: list }, @dump_at, @filter)
}

pub fn App.select(edit self, row: Size) {
  @selected = row
  @preview = if @depth() == 0 { @link().map(page => @sheet_for(page)) } else { none }
}

pub fn App.open_selected(edit self) {
  // No filter keeps a row from being opened.
  claim if (old self).sheet.rows.get(old @selected) is some(row) and row.link is some(link) {
    @page == link and @dump_at == old @dump_at
  }

  page = @link() else return
  @trail.push(@visit())
  @go_to(Visit { page }, @dump_at, @filter)
}

pub fn App.go_back(edit self) {
  if @trail.pop() is some(visit) { @go_to(visit, @dump_at, @filter) }
}

// A filter shows only on a list, so this goes back to one.
pub fn App.set_filter(edit self, take filter: Filter) {
  list = @trail.first() else @visit()
  @trail.clear()
  @go_to(list, @dump_at, filter)
}

// Shows the same page in the next dump, or with a `step` of -1 the previous one, wrapping around.
pub fn App.switch_dump(edit self, step: Int) {
  @go_to(@visit(), (@dump_at + step).floor_mod(@freeze.reports.size), @filter)
}

fn App.visit(self) -> Visit { Visit { page: @page, selected: @selected, link: @link() } }

fn App.sheet_for(self, page: Page) -> Frozen<Sheet> {
  Frozen.of(pages.sheet_for(@freeze, @dump_at, page, @filter))
}

// The sheet and all that it depends on change together.
fn App.go_to(edit self, visit: Visit, dump_at: Size, take filter: Filter) {
  @sheet = Frozen.of(pages.sheet_for(@freeze, dump_at, visit.page, filter))
  @page = visit.page
  @dump_at = dump_at
  @filter = filter
  @select(visit.row_in(@sheet))
}

// The page's rows may have changed since the visit. The selection then follows its row, or starts
// at the top if that's gone.
fn Visit.row_in(self, sheet: Sheet) -> Size {
  if sheet.rows.get(@selected) is some(row) and row.link == @link { return @selected }
  if @link is none { return 0 }
  sheet.rows.find_where(row => row.link == @link) else 0
}
