// Where the user is, and the moves that she can make. This module knows nothing about the screen.
import ./pages { Sheet }
import ./report { Report }
import ./rows { Page }

// A page that the user has left by opening one of its rows.
type Visit { page: Page, selected: Size }

// The state is copied for each key, so its large parts are Frozen.
pub type App {
  pub readonly report: Frozen<Report>,
  pub readonly page: Page = :causes,
  pub readonly sheet: Frozen<Sheet>,
  pub selected: Size = 0,
  trail: List<Visit> = [],
}

pub fn App.new(take report: Report) -> App {
  App { sheet: Frozen.of(pages.sheet_for(report, :causes)), report: Frozen.of(report) }
}

// Returns how many pages have been opened since the list.
pub fn App.depth(self) -> Size { @trail.size }

// Returns the list that the user is on, or came from.
pub fn App.list(self) -> Page { @trail.first()?.page else @page }

// Returns the page that the selected row opens.
pub fn App.link(self) -> Page? { @sheet.rows.get(@selected)?.link }

pub fn App.show_list(edit self, take list: Page) {
  @trail.clear()
  @go_to(Visit { page: list, selected: 0 })
}

pub fn App.open_selected(edit self) {
  page = @link() else return
  @trail.push(Visit { page: @page, selected: @selected })
  @go_to(Visit { page, selected: 0 })
}

pub fn App.go_back(edit self) {
  if @trail.pop() is some(visit) { @go_to(visit) }
}

fn App.go_to(edit self, visit: Visit) {
  @sheet = Frozen.of(pages.sheet_for(@report, visit.page))
  @page = visit.page
  @selected = visit.selected
}
