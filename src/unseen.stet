// The characters that can't be seen. A filter ignores them at its ends, and a dump's names can't
// have them there.
import unicode

pub fn trim(text: Str) -> Str { unicode.trim_where(text, is_unseen) }

pub fn is_at_edge_of(text: Str) -> Bool {
  var forward = text, backward = text
  (forward.next_char() is some(first) and is_unseen(first))
    or (backward.next_back() is some(last) and is_unseen(last))
}

fn is_unseen(c: Char) -> Bool { c.is_space() or unicode.is_default_ignorable(c) }
