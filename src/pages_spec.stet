// What the rows of each page have to be. Only the claims in pages.stet use this.
import ./chains
import ./details
import ./dump { Chain, Dump, Thread, ThreadId }
import ./filter { Filter }
import ./freeze { Freeze }
import ./lists
import ./report { Report }
import ./rows { Page, Row, has_link }

// A filter decides which rows a list has, and nothing about their counts.
pub spec fn is_list(shown: [Row], report: Report, page: Page, chosen: Set<ThreadId>) -> Bool {
  match page {
    :causes => lists.are_causes(
      shown,
      report.findings.filter(finding => chains.is_end(report.dump(), finding.cause, chosen.keys())),
    )
    :threads => lists.are_ranks(shown, report.ranks.filter(rank => chosen.has(rank.id)))
    :groups => lists.are_groups(shown, report.groups, chosen)
    :unread => lists.are_unread(shown, report.unread_lines())
    else => true
  }
}

// The other pages don't depend on the filter. They're empty if what they're about isn't in the
// dump.
pub spec fn is_detail(shown: [Row], report: Report, page: Page) -> Bool {
  dump = report.dump()
  match page {
    :causes | :threads | :groups | :unread => true
    :thread(id) => if dump.threads.has(id) {
      details.is_thread_page(shown, report, id)
    } else {
      shown.size == 0
    }
    :lock(lock) => if any id: ThreadId {
      dump.holds(id, lock) or dump.wants(id, lock) or dump.is_unsure(id, lock)
    } {
      details.is_lock_page(shown, dump, lock)
    } else {
      shown.size == 0
    }
    :group(stack) => details.is_group_page(shown, dump, stack)
    :deadlock(id) => if dump.is_on_closed_loop(id) {
      is_loop(shown, dump, id)
    } else {
      shown.size == 0
    }
  }
}

spec fn is_loop(shown: [Row], dump: Dump, id: ThreadId) -> Bool {
  any chain: Chain {
    dump.is_closed_loop(chain.ids)
      and chain.ids[0] == id
      and shown.size == chain.ids.size
      and every at, member in chain.ids { shown[at].is_thread(member) }
  }
}

// The thread is on the list of threads, and its group is on the list of groups.
spec fn is_listed(shown: [Row], page: Page, id: ThreadId, thread: Thread) -> Bool {
  (if page == :threads { has_link(shown, :thread(id)) })
    and if page == :groups { has_link(shown, :group(thread.stack())) }
}

pub spec fn lists_all_but_idle(shown: [Row], dump: Dump, page: Page) -> Bool {
  every id, thread in dump.threads {
    if not dump.is_idle(id) { is_listed(shown, page, id, thread) }
  }
}

// It has each thread that the filter matches and that waits, or is waited for.
pub spec fn lists_every_wait(
  shown: [Row],
  freeze: Freeze,
  report: Report,
  page: Page,
  filter: Filter,
) -> Bool {
  every id, thread in report.dump().threads {
    if filter.keeps(freeze, report, id) and report.dump().is_in_a_wait(id) {
      is_listed(shown, page, id, thread)
    }
  }
}

pub spec fn has_no_false_deadlock(shown: [Row], dump: Dump) -> Bool {
  every row in shown {
    if row.tone == :deadlock { dump.is_closed_loop(row.threads) }
  }
}

// There's a row for every cause, and each thread on a closed loop is in one of the deadlocks.
pub spec fn has_every_cause(shown: [Row], report: Report) -> Bool {
  lists.are_causes(shown, report.findings) and every id: ThreadId {
    if report.dump().is_on_closed_loop(id) {
      any row in shown { row.tone == :deadlock and row.threads.has(id) }
    }
  }
}
