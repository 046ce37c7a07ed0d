// The three lists that give an overview of a dump. Each has only the rows that concern the `chosen`
// threads, but its counts are always those of the whole dump.
import ./chains
import ./dump { ThreadId }
import ./report { Report }
import ./rows { Row }

// A cause concerns a thread if it holds that thread up, or is that thread.
pub fn cause_list(report: Report, chosen: Set<ThreadId>) -> List<Row> {
  ahead = chains.follow(report.locks, chosen.keys())
  findings = report.findings.filter(finding => ahead.reaches(finding.cause))
  findings.map(finding => Row {
    ..rows.cause_row(report, finding.cause),
    label: "{finding.waiting}",
  })
}

pub fn thread_list(report: Report, chosen: Set<ThreadId>) -> List<Row> {
  ranks = report.ranks.filter(rank => chosen.has(rank.id))
  ranks.map(rank => Row { ..rows.thread_row(report, rank.id), label: "{rank.waiting}" })
}

// The largest group comes first.
pub fn group_list(report: Report, chosen: Set<ThreadId>) -> List<Row> {
  stacks = report.groups.keys().filter(stack => report.groups[stack].any(id => chosen.has(id)))
  stacks.sorted_by(stack => -report.groups[stack].size).map(stack => Row {
    label: "{report.groups[stack].size}",
    subject: rows.stack_summary(stack),
    link: :group(stack),
    threads: report.groups[stack].keys(),
  })
}
