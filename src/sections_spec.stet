// Which lines of a log are used, and for what, in the terms of README.md. Only claims use this.
// Positions count from 0, and each term is about the lines before `end`.
import ./dump { Call, Lock }
import ./messages { Line, Task }
import ./sections { Section, Unread }

spec fn is_head(line: Line) -> Bool { line.message is :task(_) | :heading(_, _, _) }

// Returns the position of the last task line or lock heading, or -1 if there's none.
spec fn last_head(lines: [Line], end: Int) -> Int {
  claim -1 <= result < lines.size and result < max(end, 0)

  line = lines.get(end - 1) else return -1
  if is_head(line) { end - 1 } else { last_head(lines, end - 1) }
}

// Counts the `Call trace:` lines since then.
spec fn count_traces(lines: [Line], end: Int) -> Int {
  claim result >= 0

  line = lines.get(end - 1) else return 0
  if is_head(line) { return 0 }
  count_traces(lines, end - 1) + if line.message == :call_trace { 1 } else { 0 }
}

// Returns the number of the lock whose turn it is, even if the heading announced fewer.
spec fn next_turn(lines: [Line], end: Int) -> Int {
  claim result >= 0

  line = lines.get(end - 1) else return 0
  if is_head(line) { return 0 }
  turn = next_turn(lines, end - 1)
  if line.message is :lock(number, _) and number == turn { turn + 1 } else { turn }
}

pub spec fn follows_show(lines: [Line], end: Int) -> Bool {
  line = lines.get(end - 1) else return false
  not is_head(line) and (line.message == :show or follows_show(lines, end - 1))
}

spec fn is_drop(lines: [Line], at: Int) -> Bool { lines.get(at)?.message == :dropped }

// Messages were dropped since the last task line or lock heading.
pub spec fn follows_drop(lines: [Line], end: Int) -> Bool {
  claim if not result and end <= lines.size {
    every at in last_head(lines, end) + 1..end { not is_drop(lines, at) }
  }

  line = lines.get(end - 1) else return false
  not is_head(line) and (line.message == :dropped or follows_drop(lines, end - 1))
}

pub spec fn is_used(lines: [Line], at: Int) -> Bool {
  line = lines.get(at) else return false
  head = if follows_drop(lines, at) { none } else { lines.get(last_head(lines, at))?.message }
  match line.message {
    :task(_) | :heading(_, _, _) | :show => true
    :call_trace => head is some(:task(_)) and count_traces(lines, at) == 0
    :call(_) => head is some(:task(_)) and count_traces(lines, at) == 1
    :lock(turn, _) =>
      head is some(:heading(_, _, count)) and turn == next_turn(lines, at) and turn < count
    :blank | :dropped | :other => false
  }
}

spec fn is_unread(lines: [Line], at: Int) -> Bool {
  lines.get(at) is some(line) and line.message != :blank and not is_used(lines, at)
}

// They're just the lines that are neither blank nor used, in order, with their numbers and text.
pub spec fn are_unread(unread: [Unread], lines: [Line], end: Int) -> Bool {
  unread.map(line => line.number - 1) == range_list(0, end).filter(at => is_unread(lines, at))
    and every listed in unread {
      lines.get(listed.number - 1) is some(line) and listed.text == line.text.utf8_lossy()
    }
}

// There's a section for each task line and lock heading, in order, with just the calls or the locks
// that are used under it.
pub spec fn are_sections(found: [Section], lines: [Line], end: Int) -> Bool {
  found.map(section => section.number - 1)
      == range_list(0, end).filter(at => lines.get(at) is some(line) and is_head(line))
    and every section in found { section.number <= end and is_section(section, lines, end) }
}

spec fn is_section(section: Section, lines: [Line], end: Int) -> Bool {
  head = section.number - 1
  line = lines.get(head) else return false
  section.follows_show == follows_show(lines, head) and match section.body {
    :stack(trace) => line.message
        == :task(Task { id: section.id, name: section.name, is_asleep: trace.is_asleep })
      and trace.calls == calls_under(lines, head, end)
    :locks(listing) => line.message == :heading(section.id, section.name, listing.count)
      and listing.locks == locks_under(lines, head, end)
  }
}

spec fn is_used_under(lines: [Line], head: Int, at: Int) -> Bool {
  is_used(lines, at) and last_head(lines, at) == head
}

spec fn calls_under(lines: [Line], head: Int, end: Int) -> List<Call> {
  claim if end <= head + 1 { result.size == 0 }

  line = lines.get(end - 1) else return []
  before = calls_under(lines, head, end - 1)
  if line.message is :call(call) and is_used_under(lines, head, end - 1) {
    before + [call]
  } else {
    before
  }
}

spec fn locks_under(lines: [Line], head: Int, end: Int) -> List<Lock> {
  claim if end <= head + 1 { result.size == 0 }

  line = lines.get(end - 1) else return []
  before = locks_under(lines, head, end - 1)
  if line.message is :lock(_, lock) and is_used_under(lines, head, end - 1) {
    before + [lock]
  } else {
    before
  }
}

// If messages were dropped after a section began, it's just as it would be if the log ended there.
pub spec fn span_no_drop(found: [Section], lines: [Line], end: Int) -> Bool {
  every section in found {
    every at in section.number..end {
      if is_drop(lines, at) { is_section(section, lines, at) }
    }
  }
}

// The last section is the one that the next line would join. Until a drop, it knows how far it has
// got.
pub spec fn is_current(found: [Section], lines: [Line], end: Int) -> Bool {
  last = found.last() else return last_head(lines, end) == -1
  last.number - 1 == last_head(lines, end)
    and (every at in 0..found.size - 1 { found[at].number < last.number })
    and (follows_drop(lines, end) or match last.body {
      :stack(trace) => trace.seen == count_traces(lines, end)
      :locks(listing) => listing.locks.size == min(next_turn(lines, end), listing.count)
    })
}
