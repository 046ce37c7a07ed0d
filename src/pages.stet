// What each page says about a dump. How that looks on a terminal is left to the view.
import ./details
import ./dump { Lock, Stack, ThreadId }
import ./filter { Filter }
import ./freeze { Freeze }
import ./lists
import ./pages_spec { is_detail, is_list }
import ./report { Report }
import ./rows { Page, Row }
import ./waits

// `if_empty` is shown when there are no rows.
pub data Sheet { title: Text, rows: List<Row>, if_empty: Text = no_match }

const no_match = "Nothing here matches the filter."
const all_idle = "Every thread in this dump is idle."

// The filter applies only to the lists, so it can't hide a step of a chain.
pub fn sheet_for(freeze: Freeze, dump_at: Size, page: Page, filter: Filter) -> Sheet {
  require dump_at < freeze.reports.size
  spec shown = freeze.reports[dump_at]
  claim is_detail(result.rows, shown, page)

  // Only two lists leave out the idle threads, and only until they're brought back.
  claim if page is :threads | :groups and not filter.shows_idle {
    is_list(result.rows, shown, page, filter.select_except_hidden_idle(freeze, shown))
  } else {
    is_list(result.rows, shown, page, filter.select_including_idle(freeze, shown))
  }

  // A thread's history is the same in every dump that has it, and under any filter.
  claim if page is :thread(id) and shown.has_thread(id) {
    result.rows.ends_with(details.history(freeze, id))
  }

  // The harm: a thread that isn't idle, or a waiter or its holder, goes missing from the lists.
  claim if not filter.is_on() {
    pages_spec.lists_all_but_idle(result.rows, shown.dump(), page)
  }

  claim pages_spec.lists_every_wait(result.rows, freeze, shown, page, filter)

  // The harm: she's told of a deadlock that isn't there, or the first screen leaves one out.
  claim if page is :causes | :thread(_) {
    pages_spec.has_no_false_deadlock(result.rows, shown.dump())
  }

  claim if page == :causes and not filter.is_on() { pages_spec.has_every_cause(result.rows, shown) }

  report = freeze.reports[dump_at]
  match page {
    :causes => Sheet {
      title: "Where the waits end, by threads held up",
      rows: lists.cause_list(report, filter.select_including_idle(freeze, report)),
      if_empty: if filter.is_on() {
        no_match
      } else {
        "No thread is recorded as waiting for a lock."
      },
    }
    :threads => Sheet {
      title: "Threads, by how many wait behind them",
      rows: lists.thread_list(report, filter.select_except_hidden_idle(freeze, report)),
      if_empty: if filter.is_on() { no_match } else { all_idle },
    }
    :groups => Sheet {
      title: "Groups with the same stack, by size",
      rows: lists.group_list(report, filter.select_except_hidden_idle(freeze, report)),
      if_empty: if filter.is_on() { no_match } else { all_idle },
    }
    :unread => Sheet {
      title: "Lines of this file that weren't read",
      rows: lists.unread_list(report),
      if_empty: "Every line of this file was read.",
    }
    :thread(id) => thread_sheet(freeze, report, id)
    :lock(lock) => lock_sheet(report, lock)
    :group(stack) => group_sheet(report, stack)
    :deadlock(id) => deadlock_sheet(report, id)
  }
}

// A page stays open when the user switches dumps, so what it's about may not be in this one.
fn absent(title: Str, reason: Str) -> Sheet { Sheet { title, rows: [], if_empty: reason } }

fn absent_thread(id: ThreadId) -> Sheet { absent("Thread {id}", "This thread isn't in this dump.") }

fn thread_sheet(freeze: Freeze, report: Report, id: ThreadId) -> Sheet {
  claim is_detail(result.rows, report, :thread(id))
  claim if report.has_thread(id) { result.rows.ends_with(details.history(freeze, id)) }

  if not report.has_thread(id) { return absent_thread(id) }

  waiting = waits.behind_thread(report.locks, id).size
  Sheet {
    title: "Thread {rows.thread_title(report, id)}, with {waiting} waiting behind it",
    rows: details.thread_page(freeze, report, id),
  }
}

fn lock_sheet(report: Report, lock: Lock) -> Sheet {
  claim is_detail(result.rows, report, :lock(lock))

  title = "Lock {lock}"
  if report.locks.holders_of(lock).is_empty()
      and report.locks.waiters_for(lock).is_empty()
      and report.locks.unsure_of(lock).is_empty() {
    return absent(title, "This lock isn't in this dump.")
  }

  Sheet { title, rows: details.lock_page(report, lock) }
}

fn group_sheet(report: Report, stack: Stack) -> Sheet {
  claim is_detail(result.rows, report, :group(stack))

  title = "Group in {rows.stack_summary(stack)}"
  if not report.groups.has(stack) {
    return absent(title, "No thread has this stack in this dump.")
  }

  Sheet { title, rows: details.group_page(report, stack) }
}

fn deadlock_sheet(report: Report, id: ThreadId) -> Sheet {
  claim is_detail(result.rows, report, :deadlock(id))

  if not report.has_thread(id) { return absent_thread(id) }
  chain = waits.loop_from(report.locks, id)
    else return absent("Thread {id}", "Its recorded waits form no closed loop in this dump.")
  Sheet {
    title: "Deadlock of {chain.size.with_noun("thread", "threads")}",
    rows: details.deadlock_page(report, chain),
  }
}
