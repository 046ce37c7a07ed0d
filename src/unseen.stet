// The characters that can't be seen. A filter ignores them at its ends, and a dump's names can't
// have them there.
import unicode

pub fn trim(text: Str) -> Str { unicode.trim_where(text, is_unseen) }

pub fn is_at_edge_of(text: Str) -> Bool {
  (first_char(text) is some(first) and is_unseen(first))
    or (last_char(text) is some(last) and is_unseen(last))
}

fn is_unseen(c: Char) -> Bool { c.is_space() or unicode.is_default_ignorable(c) }

fn first_char(text: Str) -> Char? {
  claim result == text.char_list().first()

  var rest = text
  rest.next_char()
}

fn last_char(text: Str) -> Char? {
  claim result == text.char_list().last()

  var rest = text
  last = try rest.next_back()
  proof utf8_chars_cut(text, rest.size)
  last
}
