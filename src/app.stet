// Where the user is, and the moves that she can make. This module knows nothing about the screen.
import ./pages { Sheet }
import ./report { Report }
import ./rows { Page }

// The state is copied for each key, so its large parts are Frozen.
pub type App {
  pub readonly report: Frozen<Report>,
  pub readonly page: Page = :causes,
  pub readonly sheet: Frozen<Sheet>,
  pub selected: Size = 0,
}

pub fn App.new(take report: Report) -> App {
  App { sheet: Frozen.of(pages.sheet_for(report, :causes)), report: Frozen.of(report) }
}

pub fn App.show_list(edit self, take list: Page) {
  @sheet = Frozen.of(pages.sheet_for(@report, list))
  @page = list
  @selected = 0
}
