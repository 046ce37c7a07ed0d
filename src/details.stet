// The pages about one thread, lock, group or deadlock.
import ./chains { Hop }
import ./dump { Lock, Stack, ThreadId }
import ./freeze { Freeze }
import ./report { Report }
import ./rows { Row }

// The first row leads to the holder, so that Enter alone walks along a chain.
pub fn thread_page(freeze: Freeze, report: Report, id: ThreadId) -> List<Row> {
  thread = report.thread(id)
  stack = thread.stack()
  group = Row {
    subject: "{report.groups[stack].size.with_noun("thread", "threads")} with this stack",
    link: :group(stack),
  }

  calls = thread.calls.map(call => Row { subject: call.function + call.offset })
  wait_sections(report, id)
    + section("holds", thread.holds.map(lock => held_lock_row(report, lock)))
    + section("group", [group])
    + section("stack", calls)
    + section("dumps", history(freeze, id))
}

fn wait_sections(report: Report, id: ThreadId) -> List<Row> {
  if report.thread(id).wants.is_empty() {
    return section("waits for", [Row { subject: "no recorded lock" }])
  }

  ahead = chains.follow(report.locks, [id])
  direct = ahead.hops.filter(hop => hop.waiter == id).map(hop => hop_row(report, hop))
  further = ahead.hops.filter(hop => hop.waiter != id).map(hop => {
    row = hop_row(report, hop)
    Row { ..row, detail: "{row.detail}, wanted by {hop.waiter}" }
  })

  ends = chains.ends(report.locks, report.findings, [id])
  section("waits for", direct)
    + section("then for", further)
    + section("ends at", ends.map(finding => rows.cause_row(report, finding.cause)))
}

fn hop_row(report: Report, hop: Hop) -> Row {
  holder = hop.holder else return rows.cause_row(report, :unknown(hop.lock))
  Row { ..rows.thread_row(report, holder), detail: "holds {hop.lock}" }
}

fn held_lock_row(report: Report, lock: Lock) -> Row {
  waiters = report.locks.waiters_for(lock).size
  Row {
    subject: lock,
    detail: "wanted by {waiters.with_noun("thread", "threads")}",
    link: :lock(lock),
  }
}

// Returns how the thread moved, and then what it was doing in each dump.
fn history(freeze: Freeze, id: ThreadId) -> List<Row> {
  if not freeze.has_several_dumps() { return [] }

  var lines: List<Row> = [Row { subject: freeze.motion(id).phrase }]
  for at, report in freeze.reports {
    detail = if report.has_thread(id) { rows.activity(report, id) } else { "(not there)" }
    lines.push(Row { subject: "in dump {at + 1}", detail })
  }

  lines
}

pub fn lock_page(report: Report, lock: Lock) -> List<Row> {
  var holders = thread_rows(report, report.locks.holders_of(lock))
  if holders.is_empty() {
    holders.push(Row { ..rows.cause_row(report, :unknown(lock)), link: none })
  }

  section("held by", holders)
    + section("wanted by", thread_rows(report, report.locks.waiters_for(lock)))
}

// The stack comes first, since a group can have hundreds of threads.
pub fn group_page(report: Report, stack: Stack) -> List<Row> {
  section("stack", stack.map(function => Row { subject: function }))
    + section("threads", thread_rows(report, report.groups[stack]))
}

pub fn deadlock_page(report: Report, chain: [ThreadId]) -> List<Row> {
  var members = List<Row>()
  for at, id in chain {
    next = chain[(at + 1) % chain.size]
    contested = report.thread(id).wants.intersection(report.thread(next).holds).keys().join(" and ")
    members.push(Row { ..rows.thread_row(report, id), detail: "wants {contested}, held by {next}" })
  }

  section("loop", members)
}

fn thread_rows(report: Report, ids: Set<ThreadId>) -> List<Row> {
  ids.keys().sorted().map(id => rows.thread_row(report, id))
}

// Puts a heading in the margin of the first row.
fn section(heading: Str, take members: List<Row>) -> List<Row> {
  if not members.is_empty() { members[0].label = heading }
  members
}
