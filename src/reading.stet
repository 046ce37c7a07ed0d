// What the parser and the reader of logs share: where a file's text starts, a line's first word,
// and the names of locks and calls. Each reader decides what a bad name does to its line or file.
import ./dump { Call }
import ./names_spec { is_clean, is_clean_call }
import ./unseen

pub type BadName = missing | not_utf8 | unseen_edge

const blank = ascii_set(" \t")

pub fn without_byte_order_mark(contents: [u8]) -> [u8] {
  contents.strip_prefix("\u{feff}") else contents
}

pub fn first_word(line: [u8]) -> ([u8], [u8]) {
  claim result.0 == first_word_of(line) and result.1 == rest_of(line)

  end = line.find_in(blank) else line.size
  (line[..end], line[end..].trim())
}

// Bad bytes aren't replaced here, since that could give two different locks the same name.
pub fn read_name(bytes: [u8]) -> Str {
  if bytes.is_empty() { fail BadName.missing }
  name = bytes.utf8() else fail BadName.not_utf8
  check_edges(name)
  name
}

pub fn read_call(frame: Str) -> Call {
  claim if succeeds { result.function + result.offset == frame }
  claim if succeeds and is_clean(frame) { is_clean_call(result) }

  (function, _) = frame.cut_text("+0x")
  if function.is_empty() { fail BadName.missing }
  check_edges(function)  // The offset starts with a plus, and ends where the frame does.
  Call { function, offset: frame[function.size..] }
}

// A name with an unseen edge looks just like one that it doesn't match.
fn check_edges(name: Str) {
  claim succeeds == is_clean(name)

  if unseen.is_at_edge_of(name) { fail BadName.unseen_edge }
}

// The claims are stated in the terms below, which share no code with the above.

pub spec fn lines_of(contents: [u8]) -> List<List<u8>> {
  (contents.strip_prefix([0xef, 0xbb, 0xbf]) else contents).parts('\n').map(line => line.trim())
}

pub spec fn first_word_of(line: [u8]) -> [u8] {
  line[..line.find_where(byte => byte == ' ' or byte == '\t') else line.size]
}

pub spec fn rest_of(line: [u8]) -> [u8] { line[first_word_of(line).size..].trim() }
