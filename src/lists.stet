// The lists that give an overview of a dump. One that's given `chosen` threads has only the rows
// that concern those, but its counts are always those of the whole dump.
import ./causes { Finding }
import ./chains
import ./dump { Stack, ThreadId }
import ./groups { Groups }
import ./ranking { Rank }
import ./report { Report }
import ./rows { Row }
import ./sections { Unread }

// There's a row for each of these findings, in order, with its count.
pub spec fn are_causes(shown: [Row], findings: [Finding]) -> Bool {
  shown.size == findings.size and every at, finding in findings {
    shown[at].is_cause(finding.cause) and shown[at].counts(finding.waiting)
  }
}

pub spec fn are_ranks(shown: [Row], ranks: [Rank]) -> Bool {
  shown.size == ranks.size and every at, rank in ranks {
    shown[at].is_thread(rank.id) and shown[at].counts(rank.waiting)
  }
}

// There's a row for just the groups that have a chosen thread, each with all of its threads. The
// largest comes first.
pub spec fn are_groups(shown: [Row], groups: Groups, chosen: Set<ThreadId>) -> Bool {
  shown.size == groups.keys().count(stack => has_chosen(groups, stack, chosen))
    and (every i in 1..shown.size { shown[i - 1].threads.size >= shown[i].threads.size })
    and (every row in shown {
      row.link is some(:group(stack))
        and groups.has(stack)
        and has_chosen(groups, stack, chosen)
        and row.threads == groups[stack].keys()
        and row.counts(groups[stack].size)
    })
    and every stack, _ in groups {
      if has_chosen(groups, stack, chosen) {
        any row in shown { row.link == :group(stack) }
      }
    }
}

spec fn has_chosen(groups: Groups, stack: Stack, chosen: Set<ThreadId>) -> Bool {
  groups.get(stack) is some(members) and any id in members { chosen.has(id) }
}

// A cause concerns a thread if it holds that thread up, or is that thread.
pub fn cause_list(report: Report, chosen: Set<ThreadId>) -> List<Row> {
  claim are_causes(
    result,
    report.findings.filter(finding => chains.is_end(report.dump(), finding.cause, chosen.keys())),
  )

  claim if every id, _ in report.dump().threads { chosen.has(id) } {
    are_causes(result, report.findings)
  }

  starts = chosen.keys()
  findings = chains.follow(report.locks, starts).ends(report.locks, report.findings, starts)
  findings.map(finding => Row {
    ..rows.cause_row(report, finding.cause),
    label: "{finding.waiting}",
  })
}

pub fn thread_list(report: Report, chosen: Set<ThreadId>) -> List<Row> {
  claim are_ranks(result, report.ranks.filter(rank => chosen.has(rank.id)))

  ranks = report.ranks.filter(rank => chosen.has(rank.id))
  ranks.map(rank => Row { ..rows.thread_row(report, rank.id), label: "{rank.waiting}" })
}

pub fn group_list(report: Report, chosen: Set<ThreadId>) -> List<Row> {
  claim are_groups(result, report.groups, chosen)
  claim every id, thread in report.dump().threads {
    if chosen.has(id) { rows.has_link(result, :group(thread.stack())) }
  }

  // Each chosen thread's own stack is that of a group to list.
  prove every id, thread in report.dump().threads {
    if chosen.has(id) { has_chosen(report.groups, thread.stack(), chosen) }
  }

  stacks = report.groups.keys().filter(stack => report.groups[stack].any(id => chosen.has(id)))
  ordered = stacks.sorted_by(stack => -report.groups[stack].size)
  prove every stack, _ in report.groups {
    if has_chosen(report.groups, stack, chosen) { ordered.has(stack) }
  }

  ordered.map(stack => Row {
    label: "{report.groups[stack].size}",
    subject: rows.stack_summary(stack),
    link: :group(stack),
    threads: report.groups[stack].keys(),
  })
}

// There's a row for each of these lines, in order, with its number and its text. It opens nothing.
pub spec fn are_unread(shown: [Row], lines: [Unread]) -> Bool {
  shown.size == lines.size and every at, line in lines {
    shown[at].counts(line.number) and shown[at].subject == line.text and shown[at].link is none
  }
}

pub fn unread_list(report: Report) -> List<Row> {
  claim are_unread(result, report.unread_lines())

  report.unread_lines().map(line => Row { label: "{line.number}", subject: line.text })
}
