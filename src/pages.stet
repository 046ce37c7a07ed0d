// What each page says about a dump. How that looks on a terminal is left to the view.
import ./lists
import ./report { Report }
import ./rows { Page, Row }

// `if_empty` is shown when there are no rows.
pub data Sheet { title: Text, rows: List<Row>, if_empty: Text = "" }

pub fn sheet_for(report: Report, page: Page) -> Sheet {
  match page {
    :causes => Sheet {
      title: "Where the waits end, by threads held up",
      rows: lists.cause_list(report),
      if_empty: "No thread is recorded as waiting for a lock.",
    }
    :threads => Sheet {
      title: "Threads, by how many wait behind them",
      rows: lists.thread_list(report),
    }
    :groups => Sheet {
      title: "Groups with the same stack, by size",
      rows: lists.group_list(report),
    }
  }
}
