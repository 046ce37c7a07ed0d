# Reviews

## 2027-01-09, at 16d7f40
**No bug found.** Each wrong answer below follows a rule that a ticket or README.md gives, so it's
for the owner to decide.

### What I tried
I read the code and ran the built program in a real terminal. Every log was a sample or made up.
- Keys: `i` with `/`, `m`, Esc and `]` at 80 columns, a pasted filter, screens from 1×1 to 300×100,
  a row taller than the screen, Ctrl-Z and Ctrl-C.
- Text: names that imitate a task line's fields, cut UTF-8, control characters, the largest numbers,
  CR CR LF and LF CR endings, runs of zero bytes, a log joined to itself, and a lock heading inside
  a dump in the program's own format.
- Files: a link, a copy, pipes, a folder, an empty file, one cut short, and one emptied while shown.
- Size: 167 MB with 50 dumps of 4,000 threads, 20,000 small dumps, 1,000 files, two million unread
  lines, and 2,000 waiters behind 2,000 readers. Each loaded in 1.2 s or less, and the slowest key
  took 0.6 s.

### For the owner to decide
The likeliest to hurt come first. Logs are in the tickets' shorthand, which src/shorthand.tests
explains.

1. **A dump with no list of locks makes the stuck threads "moved".** SysRq-w prints no locks, and
   SysRq-t does. With `sysrq: Show Blocked State; T(7); CT; C(__mutex_lock); T(9); CT; C(i2c_xfer);
   sysrq: Show State`, then the same two tasks, then `H(1,7); L(0,a0,A); H(1,9); L(0,a0,A)`, both
   are "moved", 7 "now wants A@a0", and `m` finds none that stayed put. Should locks be compared
   only between dumps that list some?
2. **The same report twice makes its threads "stayed".** `k.log` with a copy of it, or joined to
   itself, says that 231 stayed, though it was seen only once. Two captures of one `dmesg` buffer
   would do this. Only the same file named twice is refused. Should a repeat be pointed out?
3. **A later message's calls join the last task's stack.** Lockdep prints its chains with no
   `Call trace:` line. In `T(9); CT; C(i2c_xfer); WARNING: possible circular locking dependency
   detected; -> #1 (B){+.+.}-{3:3}:; C(__mutex_lock); C(foo); H(1,9); L(0,a0,A)`, 9 gets all three
   calls, and so waits for an unknown holder of the lock that it holds. A second CPU's trace does
   the reverse: `T(7); CT; C(f); CT; C(g); C(__mutex_lock)` leaves 7 with just `f`, and it's then
   blamed for the lock that it wants.
4. **A guess at a last lock looks like a fact.** `T(7); CT; C(__flush_work); H(1,7); L(0,a0,A)` is
   blamed if another thread wants A. `T(7); CT; C(tcp_shutdown_write); H(2,7); L(0,a0,A);
   L(1,a0,A)`, a read lock taken twice, is a deadlock. SPEC.md allows neither on a guess, and
   nothing on the screen says that it's one.
5. **Missing locks look like no waits.** `T(7); CT; C(__mutex_lock); T(9); CT; C(i2c_xfer); H(2,7);
   L(0,b0,B)`, cut there, says "No thread is recorded as waiting for a lock" and "Every line of this
   file was read", though its heading announced another lock. With `(____ptrval____)` addresses the
   first screen says the same, and only the count of unread lines differs.
6. **A dump can begin in the wrong place.** If each hung task's locks follow its stack, as in `T(7);
   CT; C(__mutex_lock); H(1,7); L(0,a0,A); T(9); CT; C(i2c); H(1,9); L(0,a0,A)`, the holder is
   unknown, though the log has it. Tasks from before a reboot are joined to locks from after it, and
   one is blamed. A number that another program reuses, with the same stack, "stayed".
7. **A line that's all in brackets is dropped, and isn't listed as unread.** Lockdep's
   `[ 1.0] [ BUG: Invalid wait context ]` is all prefix, so it counts as blank. NOTES.md says that
   no line is skipped in silence. An unread line also loses its tag, so `[drm:foo] *ERROR* x` is
   listed as `*ERROR* x`.
8. **A thread in `S` is idle even if it holds everyone up** (question 1 in NOTES.md). With `T(7,S);
   CT; C(__mutex_lock); T(9,S); CT; C(i2c_xfer); H(1,7); L(0,a0,A); H(1,9); L(0,a0,A)`, 9 is the
   cause, while the list of threads says "Every thread in this dump is idle."
9. **A log can't be piped in.** `cat k.log | tmp/main /dev/stdin` exits with 1 and "can't use the
   terminal: the path or the operation is invalid". Nothing promises it, and `<(cat k.log)` works.
