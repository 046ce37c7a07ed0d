// The rule that no lock, function or offset begins or ends with an unseen character, for each form
// that they take while a file is read. Only claims use this, and it shares no code with the
// readers.
import unicode
import ./dump { Call, Dump, Thread }
import ./messages { Line }
import ./sections { Section }

pub spec fn is_clean(name: Str) -> Bool {
  chars = name.char_list()
  chars.size == 0 or (is_visible(chars[0]) and is_visible(chars[chars.size - 1]))
}

spec fn is_visible(c: Char) -> Bool { not c.is_space() and not unicode.is_default_ignorable(c) }

pub spec fn is_clean_call(call: Call) -> Bool { is_clean(call.function) and is_clean(call.offset) }

pub spec fn is_clean_line(line: Line) -> Bool {
  match line.message {
    :call(call) => is_clean_call(call)
    :lock(_, lock) => is_clean(lock)
    else => true
  }
}

pub spec fn is_clean_section(section: Section) -> Bool {
  match section.body {
    :stack(trace) => every call in trace.calls { is_clean_call(call) }
    :locks(listing) => every lock in listing.locks { is_clean(lock) }
  }
}

pub spec fn is_clean_thread(thread: Thread) -> Bool {
  (every call in thread.calls { is_clean_call(call) })
    and (every lock in thread.holds { is_clean(lock) })
    and (every lock in thread.wants { is_clean(lock) })
    and if thread.unsure is some(lock) { is_clean(lock) }
}

pub spec fn is_clean_dump(dump: Dump) -> Bool {
  every _, thread in dump.threads { is_clean_thread(thread) }
}
