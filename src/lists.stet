// The three lists that give an overview of a dump.
import ./report { Report }
import ./rows { Row }

pub fn cause_list(report: Report) -> List<Row> {
  report.findings.map(finding => Row {
    ..rows.cause_row(report, finding.cause),
    label: "{finding.waiting}",
  })
}

pub fn thread_list(report: Report) -> List<Row> {
  report.ranks.map(rank => Row { ..rows.thread_row(report, rank.id), label: "{rank.waiting}" })
}

// The largest group comes first.
pub fn group_list(report: Report) -> List<Row> {
  stacks = report.groups.keys().sorted_by(stack => -report.groups[stack].size)
  stacks.map(stack => Row {
    label: "{report.groups[stack].size}",
    subject: rows.stack_summary(stack),
    link: :group(stack),
  })
}
