// The claims take the text to look for from the code. These tests say what it has to be.
import unicode
import ./shorthand { loaded }

fn threads_kept(function: Str, dump: Str) -> List<ThreadId> {
  freeze = loaded([dump])
  Filter { function }.select_including_idle(freeze, freeze.reports[0]).keys()
}

test "no character that can't be seen changes a filter, at either end or by itself" {
  dump = "thread 1; at mutex_lock; thread 2; at poll; thread 3"
  for code in 0..=0x10ffff {
    c = Char.of(u32(code)) else continue
    if not ("{c}".is_blank() or unicode.is_default_ignorable(c)) { continue }
    for typed in ["{c}mutex", "mutex{c}", "{c} {c}mutex{c} {c}"] {
      expect threads_kept(typed, dump) == [1]
    }

    expect threads_kept("{c}", dump) == [1, 2, 3] and not Filter { function: "{c}" }.is_on()
  }
}

test "a letter matches in either case, in any script" {
  dump = "thread 1; at Écran_ΟΔΟΣ_ждать; thread 2; at ecran"
  expect threads_kept(each("écran", "ÉCRAN", "οδος", "ЖДАТЬ"), dump) == [1]
}
