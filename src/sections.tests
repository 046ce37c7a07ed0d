import ./shorthand

// Returns the functions or the locks of each section, and the numbers of the unread lines.
fn outline(log: Str) -> (List<Text>, List<Int>) {
  (sections, unread) = gather(messages.read_lines(shorthand.expand(log)))
  bodies = sections.map(section => match section.body {
    :stack(trace) => trace.calls.map(call => call.function).join(" ")
    :locks(listing) => listing.locks.join(" ")
  })

  (bodies, unread.map(line => line.number))
}

test "a stack runs from the first trace's heading to the second, past other messages" {
  expect outline("T(7); C(a); CT; C(f); hello; L(0,a0,A); ; C(g); CT; C(h); CT; C(i)")
    == (["f g"], [2, 5, 6, 9, 10, 11, 12])
}

test "nothing is used before the first task line or lock heading" {
  expect outline("CT; C(f); L(0,a0,A); T(7)") == ([""], [1, 2, 3])
}

test "a task line or a lock heading ends a stack" {
  expect outline("T(7); CT; C(f); T(9); C(g)") == (["f", ""], [5])
  expect outline("T(7); CT; C(f); H(1,7); C(g)") == (["f", ""], [5])
}

test "a task with no trace of its own doesn't get a later one" {
  expect outline("T(7); T(9); CT; C(f)") == (["", "f"], [])
  expect outline("T(7); H(1,7); CT; C(f)") == (["", ""], [3, 4])
}

test "locks are taken only in turn, and only as many as were announced" {
  expect outline("H(2,7); L(1,b0,B); L(0,a0,A); L(0,c0,C); CT; L(1,d0,D); L(2,e0,E)")
    == (["A@a0 D@d0"], [2, 4, 5, 7])
  expect outline("H(0,7); L(0,a0,A)") == ([""], [2])
}

test "a task line or a lock heading ends a list of locks" {
  expect outline("H(2,7); L(0,a0,A); {each("T(9)", "H(2,9)")}; L(1,b0,B)") == (["A@a0", ""], [4])
}

test "SysRq's line is used, and ends neither a stack nor a list of locks" {
  expect outline("T(7); CT; sysrq: Show Regs; C(f); H(1,7); sysrq: Show Memory; L(0,a0,A)")
    == (["f", "A@a0"], [])
}

test "dropped messages end a stack or a list of locks, until the next task line or lock heading" {
  expect outline("T(7); CT; C(f); DROP; sysrq: Show Regs; CT; C(g); T(9); CT; C(h)")
    == (["f", "h"], [4, 6, 7])
  expect outline("DROP; H(2,7); DROP; L(0,a0,A); DROP; H(1,9); L(0,b0,B)")
    == (["", "B@b0"], [1, 3, 4, 5])
}

test "an unread line keeps its text after the prefix" {
  log = concat(["\n<4>[ 1.0][ T455]  healthd:  l=57 \r\n", [0xff]])
  expect gather(messages.read_lines(log)).1
    == [Unread { number: 2, text: "healthd:  l=57" }, Unread { number: 3, text: "\u{fffd}" }]
}
