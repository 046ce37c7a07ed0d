// The claims take the text to look for from the code. These tests say what it has to be.
import unicode
import ./parse

fn threads_kept(function: Str, dump: Str) -> List<ThreadId> {
  freeze = Freeze([Report("dump", parse.read_dump(dump))])
  Filter { function }.select(freeze, freeze.reports[0]).keys()
}

test "no character that can't be seen changes a filter, at either end or by itself" {
  dump = "thread 1\nat mutex_lock\nthread 2\nat poll\nthread 3"
  for code in 0..=0x10ffff {
    c = Char.of(u32(code)) else continue
    if not ("{c}".is_blank() or unicode.is_default_ignorable(c)) { continue }
    for typed in ["{c}mutex", "mutex{c}", "{c} {c}mutex{c} {c}"] {
      expect threads_kept(typed, dump) == [1]
    }

    expect threads_kept("{c}", dump) == [1, 2, 3] and not Filter { function: "{c}" }.is_on()
  }
}

test "a letter matches in either case, in any script" {
  dump = "thread 1\nat Écran_ΟΔΟΣ_ждать\nthread 2\nat ecran"
  expect threads_kept(each("écran", "ÉCRAN", "οδος", "ЖДАТЬ"), dump) == [1]
}
