// The pages about one thread, lock, group or deadlock.
import ./chains { Ahead, Hop }
import ./changes
import ./dump { Dump, Lock, Stack, ThreadId }
import ./freeze { Freeze }
import ./motion
import ./report { Report }
import ./rows { Page, Row, has_link }

// It opens every thread that this one waits for, however far along the chain, and no other.
pub spec fn has_whole_chain(shown: [Row], dump: Dump, id: ThreadId) -> Bool {
  every other: ThreadId {
    if other != id {
      has_link(shown, :thread(other)) == dump.is_ahead(other, [id])
    }
  }
}

// If the thread wants a lock, there's a row for each cause at which its waits end.
pub spec fn has_every_end(shown: [Row], report: Report, id: ThreadId) -> Bool {
  every finding in report.findings {
    if report.dump().wants_a_lock(id) and chains.is_end(report.dump(), finding.cause, [id]) {
      any row in shown { row.is_cause(finding.cause) }
    }
  }
}

// Nothing else is marked as a cause.
pub spec fn blames_only_ends(shown: [Row], report: Report, id: ThreadId) -> Bool {
  every row in shown { row.tone == :plain or is_end_row(row, report, id) }
}

spec fn is_end_row(row: Row, report: Report, id: ThreadId) -> Bool {
  any finding in report.findings {
    row.is_cause(finding.cause) and chains.is_end(report.dump(), finding.cause, [id])
  }
}

pub spec fn is_thread_page(shown: [Row], report: Report, id: ThreadId) -> Bool {
  has_whole_chain(shown, report.dump(), id)
    and has_every_end(shown, report, id)
    and blames_only_ends(shown, report, id)
}

spec fn says_nothing_of_waits(shown: [Row]) -> Bool {
  every row in shown { row.tone == :plain and row.link is not some(:thread(_)) }
}

// The first row leads to the holder, so that Enter alone walks along a chain.
pub fn thread_page(freeze: Freeze, report: Report, id: ThreadId) -> List<Row> {
  claim is_thread_page(result, report, id)
  claim result.ends_with(history(freeze, id))

  wait_sections(report, id) + own_sections(freeze, report, id)
}

fn own_sections(freeze: Freeze, report: Report, id: ThreadId) -> List<Row> {
  claim says_nothing_of_waits(result)
  claim result.ends_with(history(freeze, id))

  thread = report.thread(id)
  stack = thread.stack()
  group = Row {
    subject: "{report.groups[stack].size.with_noun("thread", "threads")} with this stack",
    link: :group(stack),
  }

  calls = thread.calls.map(call => Row { subject: call.as_written() })
  unsure: List<Row> = if thread.unsure is some(lock) { [lock_row(report, lock)] } else { [] }
  section("holds", thread.holds.map(lock => lock_row(report, lock)))
    + section("unsure", unsure)
    + section("group", [group])
    + section("stack", calls)
    + history(freeze, id)
}

fn wait_sections(report: Report, id: ThreadId) -> List<Row> {
  claim has_whole_chain(result, report.dump(), id)
  claim has_every_end(result, report, id)
  claim blames_only_ends(result, report, id)

  if report.thread(id).wants.is_empty() {
    return section("waits for", [Row { subject: "no recorded lock" }])
  }

  ahead = chains.follow(report.locks, [id])
  hop_sections(report, id, ahead) + end_section(report, id, ahead)
}

fn hop_sections(report: Report, id: ThreadId, ahead: Ahead) -> List<Row> {
  proved require ahead.is_whole(report.dump(), [id]), ahead.has_right_hops(report.dump(), [id])
  claim has_whole_chain(result, report.dump(), id)
  claim blames_only_ends(result, report, id)

  direct = ahead.hops.filter(hop => hop.waiter == id).map(hop => hop_row(report, hop))
  further = ahead.hops.filter(hop => hop.waiter != id).map(hop => further_row(report, hop))

  prove every other: ThreadId {
    has_link(direct, :thread(other))
      == any hop in ahead.hops { hop.waiter == id and hop.holder == other }
  }

  prove every other: ThreadId {
    has_link(further, :thread(other))
      == any hop in ahead.hops { hop.waiter != id and hop.holder == other }
  }

  prove every hop in ahead.hops {
    every row: Row {
      if is_hop(row, hop) { row.tone == :plain or is_end_row(row, report, id) }
    }
  } by {
    prove if hop.holder is none { report.dump().is_unknown(hop.lock) }
    prove chains.is_end(report.dump(), :unknown(hop.lock), [id])
  }

  prove every row in direct {
    any hop in ahead.hops { is_hop(row, hop) }
  }

  prove every row in further {
    any hop in ahead.hops { is_hop(row, hop) }
  }

  prove blames_only_ends(direct, report, id)
  prove blames_only_ends(further, report, id)
  section("waits for", direct) + section("then for", further)
}

fn end_section(report: Report, id: ThreadId, ahead: Ahead) -> List<Row> {
  proved require ahead.is_whole(report.dump(), [id])
  claim has_every_end(result, report, id)
  claim blames_only_ends(result, report, id)
  claim every other: ThreadId {
    if has_link(result, :thread(other)) { report.dump().is_ahead(other, [id]) }
  }

  ends = ahead.ends(report.locks, report.findings, [id])
  section("ends at", ends.map(finding => rows.cause_row(report, finding.cause)))
}

spec fn is_hop(row: Row, hop: Hop) -> Bool {
  match hop.holder {
    some(holder) => row.is_thread(holder) and row.tone == :plain
    none => row.is_cause(:unknown(hop.lock))
  }
}

fn hop_row(report: Report, hop: Hop) -> Row {
  claim is_hop(result, hop)

  holder = hop.holder else return rows.cause_row(report, :unknown(hop.lock))
  Row { ..rows.thread_row(report, holder), detail: "holds {hop.lock}" }
}

fn further_row(report: Report, hop: Hop) -> Row {
  claim is_hop(result, hop)

  row = hop_row(report, hop)
  Row { ..row, detail: "{row.detail}, wanted by {hop.waiter}" }
}

fn lock_row(report: Report, lock: Lock) -> Row {
  waiters = report.locks.waiters_for(lock).size
  Row {
    subject: lock,
    detail: "wanted by {waiters.with_noun("thread", "threads")}",
    link: :lock(lock),
  }
}

// Returns how the thread moved, and then what it was doing in each dump and what had changed.
pub fn history(freeze: Freeze, id: ThreadId) -> List<Row> {
  spec count = freeze.reports.size
  claim says_nothing_of_waits(result)
  claim if count > 1 {
    result.size > 0
      and result[1..] == range_list(0, count).flat_map(at => dump_rows(freeze.reports, at, id))
  }

  // Besides the first row and one for each dump, there's a row exactly when the thread moved.
  claim (result.size > 1 + count) == motion.has_moved(freeze.reports, id)

  if not freeze.has_several_dumps() { return [] }

  var lines = List<Row>()
  for at in 0..freeze.reports.size {
    invariant says_nothing_of_waits(lines)
    invariant lines == range_list(0, at).flat_map(done => dump_rows(freeze.reports, done, id))
    invariant lines.size >= at
      and (lines.size > at) == any done in 0..at { changes.has_changed(freeze.reports, done, id) }

    lines += dump_rows(freeze.reports, at, id)
  }

  proof changes.moved_if_changed(freeze.reports, id)
  section("dumps", [Row { subject: freeze.motion(id).phrase }]) + lines
}

fn dump_rows(reports: [Report], at: Size, id: ThreadId) -> List<Row> {
  require at < reports.size
  spec found = changes.in_dump(reports, at, id)
  claim result.size == 1 + found.size
    and every i, change in found { result[1 + i] == rows.change_row(change) }
  claim (result.size > 1) == changes.has_changed(reports, at, id)
  claim every row in result { row.tone == :plain and row.link is none }

  report = reports[at]
  detail = if report.has_thread(id) { rows.activity(report, id) } else { "(not there)" }
  [Row { subject: "in dump {at + 1}", detail }]
    + changes.in_dump(reports, at, id).map(change => rows.change_row(change))
}

// The holders come first, then the waiters, and then the threads that are unsure of it.
pub spec fn is_lock_page(shown: [Row], dump: Dump, lock: Lock) -> Bool {
  any waiters_at in 0..=shown.size {
    any unsure_at in waiters_at..=shown.size {
      are_holders(shown[..waiters_at], dump, lock)
        and are_waiters(shown[waiters_at..unsure_at], dump, lock)
        and are_unsure(shown[unsure_at..], dump, lock)
    }
  }
}

// This part is never empty, since it says so if the holder is unknown.
spec fn are_holders(part: [Row], dump: Dump, lock: Lock) -> Bool {
  (every id: ThreadId { has_link(part, :thread(id)) == dump.holds(id, lock) })
    and part.size > 0
    and part[0].label == "held by"
    and (part[0].tone == :unknown) == every id: ThreadId { not dump.holds(id, lock) }
}

spec fn are_waiters(part: [Row], dump: Dump, lock: Lock) -> Bool {
  (every id: ThreadId { has_link(part, :thread(id)) == dump.wants(id, lock) })
    and (part.size == 0 or part[0].label == "wanted by")
}

spec fn are_unsure(part: [Row], dump: Dump, lock: Lock) -> Bool {
  (every id: ThreadId { has_link(part, :thread(id)) == dump.is_unsure(id, lock) })
    and (part.size == 0 or part[0].label == "unsure")
}

pub fn lock_page(report: Report, lock: Lock) -> List<Row> {
  claim is_lock_page(result, report.dump(), lock)

  var holders = thread_rows(report, report.locks.holders_of(lock))
  if holders.is_empty() {
    holders.push(Row { ..rows.cause_row(report, :unknown(lock)), link: none })
  }

  held_by = section("held by", holders)
  wanted_by = section("wanted by", thread_rows(report, report.locks.waiters_for(lock)))
  unsure = section("unsure", thread_rows(report, report.locks.unsure_of(lock)))
  proof parts_make_lock_page(held_by, wanted_by, unsure, report.dump(), lock)
  held_by + wanted_by + unsure
}

// The prover finds where to cut the page much sooner here than in `lock_page`.
proof fn parts_make_lock_page(
  holders: [Row],
  waiters: [Row],
  unsure: [Row],
  dump: Dump,
  lock: Lock,
) {
  require are_holders(holders, dump, lock), are_waiters(waiters, dump, lock)
  require are_unsure(unsure, dump, lock)
  claim is_lock_page(holders + waiters + unsure, dump, lock)
}

// It opens every thread that has the stack, and no other.
pub spec fn is_group_page(shown: [Row], dump: Dump, stack: Stack) -> Bool {
  every id: ThreadId {
    has_link(shown, :thread(id))
      == (dump.threads.get(id) is some(thread) and thread.stack() == stack)
  }
}

// The stack comes first, since a group can have hundreds of threads.
pub fn group_page(report: Report, stack: Stack) -> List<Row> {
  claim is_group_page(result, report.dump(), stack)

  section("stack", stack.map(function => Row { subject: function }))
    + section("threads", thread_rows(report, report.groups[stack]))
}

pub fn deadlock_page(report: Report, chain: [ThreadId]) -> List<Row> {
  claim result.size == chain.size and every at, id in chain { result[at].is_thread(id) }

  var members = List<Row>()
  for at, id in chain {
    next = chain[(at + 1) % chain.size]
    contested = report.thread(id).wants.intersection(report.thread(next).holds).keys().join(" and ")
    members.push(Row { ..rows.thread_row(report, id), detail: "wants {contested}, held by {next}" })
  }

  section("loop", members)
}

fn thread_rows(report: Report, ids: Set<ThreadId>) -> List<Row> {
  claim result.size == ids.size
  claim every id: ThreadId { has_link(result, :thread(id)) == ids.has(id) }
  claim every row in result { row.tone == :plain }

  ids.keys().sorted().map(id => rows.thread_row(report, id))
}

// Puts a heading in the margin of the first row.
fn section(heading: Str, take members: List<Row>) -> List<Row> {
  claim result.size == members.size
  claim every at, row in members {
    result[at] == Row { ..row, label: if at == 0 { heading } else { row.label } }
  }

  claim every page: Page { has_link(result, page) == has_link(members, page) }

  if not members.is_empty() { members[0].label = heading }
  members
}
