// Reads a file, which is either a dump in the program's own format or a kernel's log.
import ./logs
import ./messages
import ./names_spec { is_clean_dump }
import ./parse
import ./report { Report }
import ./sections

// Returns a report for each dump in the file, and none if it has no threads.
pub fn reports_in(name: Str, contents: [u8]) -> List<Report> {
  claim if succeeds {
    every report in result { is_clean_dump(report.dump()) }
  }

  // No line makes a log be refused.
  claim if any line in messages.read_lines(contents) {
    line.message is :task(_) | :heading(_, _, _)
  } {
    succeeds
  }

  // The program's own format refuses a task line or a lock heading, so what it accepts is no log.
  dump = parse.read_dump(contents) catch bad {
    reports = reports_in_log(name, contents)
    if reports.is_empty() { fail bad }
    return reports
  }

  if dump.threads.is_empty() { [] } else { [Report(name, dump)] }
}

fn reports_in_log(name: Str, contents: [u8]) -> List<Report> {
  claim every report in result { is_clean_dump(report.dump()) }

  // Each of its dumps is shown as it was read, with the unread lines of the whole file.
  spec gathered = sections.gather(messages.read_lines(contents))
  spec dumps = logs.dumps_of(gathered.0)
  claim result.size == dumps.size and every at, report in result {
    identical(report.dump(), dumps[at].dump) and report.unread_lines() == gathered.1
  }

  (found, unread) = sections.gather(messages.read_lines(contents))
  shared_unread = Frozen.of(unread)
  logs.dumps_of(found).map(logged => Report("{name}:{logged.number}", logged.dump, shared_unread))
}
