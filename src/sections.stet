// Gathers a log's lines under their task lines and lock headings, and lists those that are left.
import ./dump { Call, Lock, ThreadId }
import ./messages { Line, Message, Task }
import ./names_spec { is_clean_line, is_clean_section }
import ./sections_spec

// A task line or a lock heading, with what's under it. Lines are numbered from 1.
pub data Section {
  number: Int,
  id: ThreadId,
  name: Text,
  follows_show: Bool,  // There's a `sysrq: Show` line between the last section's start and this.
  body: Body,
}

pub type Body = stack(Trace) | locks(Listing)

// `is_asleep` is what the task line says. `seen` counts the `Call trace:` lines so far. The first
// begins the stack, and the second ends it.
pub data Trace { is_asleep: Bool, seen: Int = 0, calls: List<Call> = [] }

// `count` is how many locks the heading announced, which may be more than could be read.
pub data Listing { count: Int, locks: List<Lock> = [] } where locks.size <= count

pub data Unread { number: Int, text: Text }

pub fn gather(lines: [Line]) -> (List<Section>, List<Unread>) {
  // Each line that isn't blank is either used or listed, and never both. What's used is kept.
  claim sections_spec.are_unread(result.1, lines, lines.size)
  claim sections_spec.are_sections(result.0, lines, lines.size)

  spec starts_clean = every line in lines { is_clean_line(line) }
  claim if starts_clean {
    every section in result.0 { is_clean_section(section) }
  }

  // The harm: a thread gets a call or a lock from beyond lost lines, which may be another thread's.
  claim sections_spec.span_no_drop(result.0, lines, lines.size)

  // `is_open` says whether lines can still join the last section.
  var sections = List<Section>(), unread = List<Unread>(), follows_show = false, is_open = false
  for at, line in lines {
    invariant sections_spec.are_unread(unread, lines, at)
    invariant sections_spec.are_sections(sections, lines, at)
    invariant sections_spec.span_no_drop(sections, lines, at)
    invariant follows_show == sections_spec.follows_show(lines, at)
    invariant is_open == (sections.size > 0 and not sections_spec.follows_drop(lines, at))
    invariant sections_spec.is_current(sections, lines, at)
    invariant if starts_clean {
      every section in sections { is_clean_section(section) }
    }

    number = at + 1
    match line.message {
      :blank => {}
      :show => follows_show = true
      :task(Task { id, name, is_asleep }) => {
        sections.push(Section { number, id, name, follows_show, body: :stack(Trace { is_asleep }) })
        (follows_show, is_open) = (false, true)
      }
      :heading(id, name, count) => {
        sections.push(Section { number, id, name, follows_show, body: :locks(Listing { count }) })
        (follows_show, is_open) = (false, true)
      }
      :call_trace | :call(_) | :lock(_, _) | :dropped | :other => {
        if line.message == :dropped { is_open = false }
        is_used = is_open and sections[sections.size - 1].body.add(line.message)
        prove is_used == sections_spec.is_used(lines, at)
        if not is_used { unread.push(Unread { number, text: line.text.utf8_lossy() }) }
      }
    }
  }

  (sections, unread)
}

// Returns whether the line was used.
fn Body.add(edit self, message: Message) -> Bool {
  match edit self {
    :stack(trace) => trace.add(message)
    :locks(listing) => listing.add(message)
  }
}

fn Trace.add(edit self, message: Message) -> Bool {
  match message {
    :call_trace => @seen += 1
    :call(call) => if @seen == 1 { @calls.push(call) }
    else => return false
  }

  @seen == 1
}

fn Listing.add(edit self, message: Message) -> Bool {
  :lock(turn, lock) = message else return false
  if turn != @locks.size or turn >= @count { return false }
  @locks.push(lock)
  true
}
