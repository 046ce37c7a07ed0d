# Reviews

## 2027-01-09, at 16d7f40
**No bug found.** Each wrong answer below follows a rule that a ticket or README.md gives, so it's
for the owner to decide.

### What I tried
I read the code and ran the built program in a real terminal. Every log was a sample or made up.
- Keys: `i` with `/`, `m`, Esc and `]` at 80 columns, a pasted filter, screens from 1×1 to 300×100,
  a row taller than the screen, Ctrl-Z and Ctrl-C.
- Text: names that imitate a task line's fields, cut UTF-8, control characters, the largest numbers,
  CR CR LF and LF CR endings, runs of zero bytes, a log joined to itself, and a lock heading inside
  a dump in the program's own format.
- Files: a link, a copy, pipes, a folder, an empty file, one cut short, and one emptied while shown.
- Size: 167 MB with 50 dumps of 4,000 threads, 20,000 small dumps, 1,000 files, two million unread
  lines, and 2,000 waiters behind 2,000 readers. Each loaded in 1.2 s or less, and the slowest key
  took 0.6 s.

### For the owner to decide
The likeliest to hurt come first. Logs are in the tickets' shorthand, which src/shorthand.tests
explains.

1. **A dump with no list of locks makes the stuck threads "moved".** SysRq-w prints no locks, and
   SysRq-t does. With `sysrq: Show Blocked State; T(7); CT; C(__mutex_lock); T(9); CT; C(i2c_xfer);
   sysrq: Show State`, then the same two tasks, then `H(1,7); L(0,a0,A); H(1,9); L(0,a0,A)`, both
   are "moved", 7 "now wants A@a0", and `m` finds none that stayed put. Should locks be compared
   only between dumps that list some?
2. **The same report twice makes its threads "stayed".** `k.log` with a copy of it, or joined to
   itself, says that 231 stayed, though it was seen only once. Two captures of one `dmesg` buffer
   would do this. Only the same file named twice is refused. Should a repeat be pointed out?
3. **A later message's calls join the last task's stack.** Lockdep prints its chains with no
   `Call trace:` line. In `T(9); CT; C(i2c_xfer); WARNING: possible circular locking dependency
   detected; -> #1 (B){+.+.}-{3:3}:; C(__mutex_lock); C(foo); H(1,9); L(0,a0,A)`, 9 gets all three
   calls, and so waits for an unknown holder of the lock that it holds. A second CPU's trace does
   the reverse: `T(7); CT; C(f); CT; C(g); C(__mutex_lock)` leaves 7 with just `f`, and it's then
   blamed for the lock that it wants.
4. **A guess at a last lock looks like a fact.** `T(7); CT; C(__flush_work); H(1,7); L(0,a0,A)` is
   blamed if another thread wants A. `T(7); CT; C(tcp_shutdown_write); H(2,7); L(0,a0,A);
   L(1,a0,A)`, a read lock taken twice, is a deadlock. SPEC.md allows neither on a guess, and
   nothing on the screen says that it's one.
5. **Missing locks look like no waits.** `T(7); CT; C(__mutex_lock); T(9); CT; C(i2c_xfer); H(2,7);
   L(0,b0,B)`, cut there, says "No thread is recorded as waiting for a lock" and "Every line of this
   file was read", though its heading announced another lock. With `(____ptrval____)` addresses the
   first screen says the same, and only the count of unread lines differs.
6. **A dump can begin in the wrong place.** If each hung task's locks follow its stack, as in `T(7);
   CT; C(__mutex_lock); H(1,7); L(0,a0,A); T(9); CT; C(i2c); H(1,9); L(0,a0,A)`, the holder is
   unknown, though the log has it. Tasks from before a reboot are joined to locks from after it, and
   one is blamed. A number that another program reuses, with the same stack, "stayed".
7. **A line that's all in brackets is dropped, and isn't listed as unread.** Lockdep's
   `[ 1.0] [ BUG: Invalid wait context ]` is all prefix, so it counts as blank. NOTES.md says that
   no line is skipped in silence. An unread line also loses its tag, so `[drm:foo] *ERROR* x` is
   listed as `*ERROR* x`.
8. **A thread in `S` is idle even if it holds everyone up** (question 1 in NOTES.md). With `T(7,S);
   CT; C(__mutex_lock); T(9,S); CT; C(i2c_xfer); H(1,7); L(0,a0,A); H(1,9); L(0,a0,A)`, 9 is the
   cause, while the list of threads says "Every thread in this dump is idle."
9. **A log can't be piped in.** `cat k.log | tmp/main /dev/stdin` exits with 1 and "can't use the
   terminal: the path or the operation is invalid". Nothing promises it, and `<(cat k.log)` works.

## 2027-01-09, at 55bc819
**No bug found.** This looked where the review above didn't. Each wrong answer below follows a rule
that a ticket, README.md or NOTES.md gives, or one that none of them settles.

### What I tried
I read the code and the earlier tickets, and ran the built program in a real terminal. Every log was
a sample or made up, and what I say a kernel prints is from memory.
- Moving around: 5,326 random steps on 90 generated logs, with the arrows, `/`, `m`, `i`, `]`, `[`,
  Esc, opening a row and coming back in another dump, and resizing. After each, the list of threads
  or groups on the screen matched a model of my own, in its rows, counts, marks and selection.
- Logs that mix reports: SysRq-t beside a lockdep warning, SysRq-d or hung tasks, one task printed
  twice, dropped messages, a split task line, and the prefixes of seven ways to capture a log.
- Files and terminals: a hard link, named pipes, file names with escapes or bad UTF-8, UTF-16,
  bidirectional controls in a name, typing ahead, `NO_COLOR`, `TERM=dumb` and a closed terminal.
- Size: one unread line of 20 MB, a deadlock of 2,000 threads, 2,000 deadlocks on one lock, and
  10,000 dumps with 30,000 threads in all. The slowest load took 2.4 s, and the slowest key 1.5 s.

### For the owner to decide
These are numbered on from the list above, and the likeliest to hurt come first. `R` stands for one
SysRq-t report: `sysrq: Show State; T(7); CT; C(__mutex_lock); T(9); CT; C(i2c_xfer); H(1,7);
L(0,a0,A); H(1,9); L(0,a0,A)`. In `R; R`, the cause is 9, and both threads "stayed".

10. **One unrelated report keeps every thread from having "stayed".** With a warning from boot, as
    in `WARNING: suspicious RCU usage; H(1,1); L(0,c0,C); R; R`, the program opens on that warning
    and says "No thread is recorded as waiting for a lock". In the real dumps 7 and 9 are "unclear",
    and `m` finds none that stayed put. A SysRq-d after `R; R` has the same effect on the marks. No
    key leaves a dump out, so she has to edit the log. Should two stacks that agree be enough?
11. **A holder that's printed twice hides all the waits.** Recent kernels print a mutex's likely
    owner after each task that's hung on it. `T(7); CT; C(__mutex_lock); T(9); CT; C(i2c_xfer);
    T(8); CT; C(__mutex_lock); T(9); CT; C(i2c_xfer); H(1,7); L(0,a0,A); H(1,8); L(0,a0,A); H(1,9);
    L(0,a0,A)` is one report, in which 9 holds up two threads. It's read as two dumps, both say that
    no thread is waiting, and 9 "moved".
12. **One lock under two class names has an unknown holder.** Lockdep can give a nested class its
    own `#N`. `T(7); CT; C(down_read); T(9); CT; C(f); H(1,7); L(0,a0,s_umount#54); H(1,9);
    L(0,a0,s_umount#41/1)` says "no recorded holder of s_umount#54@a0", and the lock's page doesn't
    mention 9, which holds that address. Should a log's locks be matched by address alone?
13. **A thread that's unsure of its last lock is listed as a cause like any other.** `T(7); CT;
    C(__mutex_lock); H(2,7); L(0,a0,A); L(1,b0,B); H(2,9); L(0,b0,B); L(1,a0,A)` can only be a
    deadlock if A is a mutex, since 7 holds it. The cause is 9, whose page starts "waits for no
    recorded lock". Should the list of causes say that the chain may go on?
14. **Lines are joined across a gap that the log announces.** A slow console drops messages. In
    `T(7); CT; C(__mutex_lock); H(2,7); L(0,a0,A); ** 3 printk messages dropped **; L(1,a0,A)`, the
    last line may be another thread's, but 7 is shown as a deadlock. Stacks are joined in the same
    way. The only sign is one more unread line. Should that line end a stack or a list of locks?
15. **Lockdep's own report of a deadlock shows none.** `WARNING: possible recursive locking
    detected; t7/7 is trying to acquire lock:; a0 (A){+.+.}-{3:3}, at: f+0x1/0x2; H(1,7); L(0,a0,A);
    stack backtrace:; CT; C(__mutex_lock)` says that no thread is waiting, since only the list of
    locks is read. README.md says that lockdep output can be loaded as it comes.
16. **A log with another prefix is refused, in words that don't say why.** With the prefixes of
    `logcat -b kernel`, `journalctl -k`, `dmesg -x`, coloured `dmesg` or `/dev/kmsg`, `k.log` gets
    "expected a line that starts with thread, at, holds, wants or #". That of `dmesg -T` works.
17. **Smaller things.**
    - The preview stops with no sign that there's more. At 80×24, a stack of ten calls looks like
      one of six.
    - A call that's copied from a thread's page with its offset, as `geni_i2c_xfer+0x34`, matches
      nothing as a filter.
    - Two CPUs' idle tasks, `swapper/1` and `swapper/2`, both have the number 0. So one report of
      them is two dumps of a thread that "stayed".
    - If a log that starts with a byte-order mark is joined to the end of another, its first line is
      unread. NOTES.md says that the mark is ignored, which holds only at the start of a file.
