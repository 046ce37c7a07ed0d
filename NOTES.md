# Notes

## Open questions about the spec
- **Which format do the dumps come in?** The spec names none, and there was no real dump to go by.
  The program reads a small text format of its own, so a phone's output has to be converted. A
  converter has to take care with lockdep, which lists a lock that a thread is still waiting for
  among those that it holds. Copied as it stands, that records a false holder, and so a
  deadlock of one.
- **Can a dump be cut short?** It's taken to be whole, since the format has nothing to mark its end.
  If a capture stops just before a thread's `wants` line, that thread is shown as the cause. A
  closing `end` line would catch that, but every dump would then need one.
- **What is "the same stack"?** For groups, it's taken to be the same functions in the same order,
  whatever the offsets. To have stayed put, a thread has to have the same offsets too.
- **Has a thread moved if only its name changed?** It's taken that it has, since the number may have
  been reused. So a kworker whose name shows its latest job is "moved" even with the same stack.
- **Can a lock have several holders?** It's taken that it can, as a read lock does, and that a
  waiter waits for all of them. A thread that wants several locks waits for all of those too.

## Rules that must always hold
1. I'm told of a deadlock only when the recorded waits form a closed loop, and every thread that's
   on such a loop is shown in one.
2. Every thread belongs to exactly one group, with all the threads that have its stack and no others.
3. A lock with no recorded holder ends the chain as unknown. Nobody is blamed for it on a guess.
4. A thread's rank counts each other thread that waits behind it, directly or not, exactly once.
5. A thread is said to have stayed put only if every dump shows it in the same place.
6. A filter only hides rows. It never changes a count, or keeps me from stepping to a holder.
7. No line of a dump is skipped in silence. If one can't be read, I'm told which.

## Other rules
- A thread that wants a lock that it holds is a deadlock of one. It isn't counted as behind itself.
- Where loops share threads, not all are listed. Each thread that's on one, in the order of their
  numbers, adds its shortest loop unless an earlier loop has shown it.
- A deadlock's count includes its own threads. A thread that several causes hold up counts for each.
- Threads that tie are in the order of their numbers, and groups in the order of the dump. Causes
  that tie have deadlocks first, then threads, then unknown locks.
- Threads with no recorded stack form one group.
- A one-line summary of a stack leaves out the scheduler's frames at its top. Groups don't.
- A thread is matched across dumps by its number. Another name, call, offset or lock means that it
  moved. A dump that lacks it, or has no stack for it, isn't compared, and unless two others differ
  it's then marked "unclear". A group or a deadlock whose threads have different marks is "mixed".
- A filter keeps a group if one of its threads matches, and a cause if it is or holds up a thread
  that matches. Changing the filter goes back to the list. Spaces and other unseen characters at
  either end of a filter are ignored, so one that has nothing else hides nothing.
- A dump is refused if it has no threads, has one thread number twice, has a carriage return in the
  middle of a line, or has a line that isn't UTF-8, apart from a comment or a thread's name. So is a
  file that's named twice. The exit code is then 1. It's 2 for a wrong command line, and 130 after
  Ctrl-C.
