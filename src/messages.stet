// Says what each line of the kernel's log would mean by itself. Whether it's used depends on the
// lines before it.
import ./dump { Call, Lock, ThreadId }
import ./names_spec { is_clean_line }
import ./reading

pub type Message =
  | blank
  | task(Task)
  | call_trace
  | call(Call)
  | heading(ThreadId, Text, Int)  // with the number of locks that it announces
  | lock(Int, Lock)               // with its number in the list
  | show                          // starts with `sysrq: Show`
  | dropped                       // starts with `** N printk messages dropped **`
  | other

// `is_asleep` says whether its state is S or I.
pub data Task { id: ThreadId, name: Text, is_asleep: Bool }

// `text` is what follows the prefix.
pub data Line { text: [u8], message: Message }

const digits = ascii_set("0123456789")
const hex_digits = ascii_set("0123456789abcdefABCDEF")

pub fn read_lines(contents: [u8]) -> List<Line> {
  // No line is lost, and only one with nothing after its prefix is skipped.
  claim result.size == reading.lines_of(contents).size
  claim every line in result { (line.message == :blank) == (line.text.size == 0) }
  claim every line in result { is_clean_line(line) }

  reading.without_byte_order_mark(contents).split('\n').map(line => read_line(line))
}

fn read_line(line: [u8]) -> Line {
  claim (result.message == :blank) == (result.text.size == 0)
  claim is_clean_line(result)

  text = without_prefix(line).trim()
  if text.is_empty() { return Line { text, message: :blank } }

  // Lines were lost here, even if the rest of this one can't be read.
  if announces_drop(text) { return Line { text, message: :dropped } }

  // What follows a carriage return may be a line of its own.
  Line { text, message: if line.trim().has('\r') { :other } else { read_message(text) } }
}

fn without_prefix(line: [u8]) -> [u8] {
  var rest = line.trim_start_chars("\r")
  if rest.strip_prefix("<") is some(opened)
      and opened.cut('>') is (level, some(after))
      and is_run_of(level, digits) {
    rest = after
  }

  while rest.trim_start().starts_with("[") and rest.cut(']').1 is some(after) { rest = after }
  rest.trim_start()
}

fn announces_drop(text: [u8]) -> Bool {
  text.strip_prefix("** ") is some(rest)
    and rest.cut_bytes(" printk messages dropped **") is (count, some(_))
    and is_run_of(count, digits)
}

fn read_message(text: [u8]) -> Message {
  if (read_task(text) else read_heading(text)) is some(message) { return message }
  if text.utf8() is none { return :other }
  if text == "Call trace:" or text == "Call Trace:" { return :call_trace }
  if text.starts_with("sysrq: Show") { return :show }
  read_lock(text) else read_call(text) else :other
}

// Reads `task:NAME state:STATE … pid:NUMBER …`. A thread chooses its own name, which could imitate
// the fields, so they're found from the end.
fn read_task(text: [u8]) -> Message? {
  rest = try text.strip_prefix("task:")
  (name, some(_)) = rest.cut_last_bytes(" pid:").0.cut_last_bytes(" state:") else return none
  fields = rest[name.size..]
  if fields.utf8() is none { return none }
  padded = try fields.cut_bytes(" pid:").1
  id = try read_id(reading.first_word(padded.trim_start()).0)
  (state, _) = reading.first_word((try fields.strip_prefix(" state:")).trim_start())
  :task(Task { id, name: name.trim().utf8_lossy(), is_asleep: state == "S" or state == "I" })
}

// Reads `N locks held by NAME/NUMBER:`.
fn read_heading(text: [u8]) -> Message? {
  count = text.span(digits)
  owner = try (text.strip_prefix("1 lock held by ")
    else text[count.size..].strip_prefix(" locks held by "))
  (name, some(number)) = (try owner.strip_suffix(":")).cut_last('/') else return none
  :heading(try read_id(number), name.trim().utf8_lossy(), try text[..count.size].parse_digits(10))
}

fn read_id(number: [u8]) -> ThreadId? { ThreadId.of(try number.parse_digits(10)) }

// Reads `#K: ADDRESS (CLASS){…`.
fn read_lock(text: [u8]) -> Message? {
  (number, some(located)) = (try text.strip_prefix("#")).cut_bytes(": ") else return none
  (address, some(named)) = located.cut_bytes(" (") else return none
  (class, some(_)) = named.cut_bytes(`){`) else return none
  if not is_run_of(address, hex_digits) { return none }

  // Lockdep can print one lock as `A#54` for one thread and as `A#41/1` for another.
  spelling = concat([without_number(without_number(class, '/'), '#'), "@", address])
  lock = reading.read_name(spelling) catch _ { return none }
  :lock(try number.parse_digits(10), lock)
}

// Takes the sign and its digits off the end, if they're there.
fn without_number(class: [u8], sign: u8) -> [u8] {
  (before, after) = class.cut_last(sign)
  if after is some(number) and is_run_of(number, digits) { before } else { class }
}

// Reads `FUNCTION+0xHEX/0xHEX …`, which is split just as it would be after `at`.
fn read_call(text: [u8]) -> Message? {
  offset = try reading.first_word(text).0.cut_last_bytes("+0x").1
  (position, some(size)) = offset.cut_bytes("/0x") else return none
  if not is_run_of(position, hex_digits) or not is_run_of(size, hex_digits) { return none }

  call = reading.read_call(reading.read_name(text)) catch _ { return none }
  :call(call)
}

fn is_run_of(bytes: [u8], set: AsciiSet) -> Bool {
  not bytes.is_empty() and bytes.all(byte => set.has(byte))
}
