// What each page says about a dump. How that looks on a terminal is left to the view.
import ./details
import ./dump { Lock, Stack, ThreadId }
import ./filter { Filter }
import ./freeze { Freeze }
import ./lists
import ./report { Report }
import ./rows { Page, Row }
import ./waits

// `if_empty` is shown when there are no rows.
pub data Sheet { title: Text, rows: List<Row>, if_empty: Text = no_match }

const no_match = "Nothing here matches the filter."

// The filter applies only to the lists, so it can't hide a step of a chain.
pub fn sheet_for(freeze: Freeze, dump_at: Size, page: Page, filter: Filter) -> Sheet {
  report = freeze.reports[dump_at]
  match page {
    :causes => Sheet {
      title: "Where the waits end, by threads held up",
      rows: lists.cause_list(report, filter.select(freeze, report)),
      if_empty: if filter.is_on() {
        no_match
      } else {
        "No thread is recorded as waiting for a lock."
      },
    }
    :threads => Sheet {
      title: "Threads, by how many wait behind them",
      rows: lists.thread_list(report, filter.select(freeze, report)),
    }
    :groups => Sheet {
      title: "Groups with the same stack, by size",
      rows: lists.group_list(report, filter.select(freeze, report)),
    }
    :thread(id) => thread_sheet(freeze, report, id)
    :lock(lock) => lock_sheet(report, lock)
    :group(stack) => group_sheet(report, stack)
    :deadlock(id) => deadlock_sheet(report, id)
  }
}

// A page stays open when the user switches dumps, so what it's about may not be in this one.
fn absent(title: Str, reason: Str) -> Sheet { Sheet { title, rows: [], if_empty: reason } }

fn absent_thread(id: ThreadId) -> Sheet { absent("Thread {id}", "This thread isn't in this dump.") }

fn thread_sheet(freeze: Freeze, report: Report, id: ThreadId) -> Sheet {
  if not report.has_thread(id) { return absent_thread(id) }

  waiting = waits.behind_thread(report.locks, id).size
  Sheet {
    title: "Thread {rows.thread_title(report, id)}, with {waiting} waiting behind it",
    rows: details.thread_page(freeze, report, id),
  }
}

fn lock_sheet(report: Report, lock: Lock) -> Sheet {
  title = "Lock {lock}"
  if report.locks.holders_of(lock).is_empty() and report.locks.waiters_for(lock).is_empty() {
    return absent(title, "This lock isn't in this dump.")
  }

  Sheet { title, rows: details.lock_page(report, lock) }
}

fn group_sheet(report: Report, stack: Stack) -> Sheet {
  title = "Group in {rows.stack_summary(stack)}"
  if not report.groups.has(stack) {
    return absent(title, "No thread has this stack in this dump.")
  }

  Sheet { title, rows: details.group_page(report, stack) }
}

fn deadlock_sheet(report: Report, id: ThreadId) -> Sheet {
  if not report.has_thread(id) { return absent_thread(id) }
  chain = waits.loop_from(report.locks, id)
    else return absent("Thread {id}", "Its recorded waits form no closed loop in this dump.")
  Sheet {
    title: "Deadlock of {chain.size.with_noun("thread", "threads")}",
    rows: details.deadlock_page(report, chain),
  }
}
