# Notes

## Open questions about the spec
There are none.

## Rules that must always hold
1. I'm told of a deadlock only when the recorded waits form a closed loop, and every thread that's
   on such a loop is shown in one.
2. Every thread belongs to exactly one group, with all the threads that have its stack and no others.
3. A lock with no recorded holder ends the chain as unknown. Nobody is blamed for it on a guess.
4. A thread's rank counts each other thread that waits behind it, directly or not, exactly once.
5. A thread is said to have stayed put only if every dump shows it in the same place.
6. A filter only hides rows. It never changes a count, or keeps me from stepping to a holder.
7. No line of a dump is skipped in silence. If one can't be read, I'm told which.
8. A thread is marked "moved" exactly when its history shows at least one change, and each change
   that's shown is a true difference between those two dumps.
9. Renaming threads never changes a mark.
10. No accepted dump has a lock, a function or an offset with an unseen character at either end.

## Other rules
- A lock can have several holders, as a read lock does, and a waiter waits for all of them. A thread
  that wants several locks waits for all of those too.
- A thread that wants a lock that it holds is a deadlock of one. It isn't counted as behind itself.
- Where loops share threads, not all are listed. Each thread that's on one, in the order of their
  numbers, adds its shortest loop unless an earlier loop has shown it.
- A deadlock's count includes its own threads. A thread that several causes hold up counts for each.
- Threads that tie are in the order of their numbers, and groups in the order of the dump. Causes
  that tie have deadlocks first, then threads, then unknown locks.
- Groups go by functions alone, whatever the offsets. Threads with no recorded stack form one group.
- A one-line summary of a stack leaves out the scheduler's frames at its top. Groups don't.
- A thread is matched across dumps by its number. Another call, offset or lock means that it moved.
  Another name doesn't, and each dump shows the name that it recorded. Nor does another order of its
  `holds` and `wants` lines.
- A dump that lacks a thread, or has no stack for it, isn't compared, and unless two others differ
  it's then marked "unclear". A group or a deadlock whose threads have different marks is "mixed".
- In a thread's history, each dump that has a stack for it is compared with the nearest earlier one
  that has. Under its "in dump N" row come `call K was X` and `call K is now Y`, for just the first
  call that differs in function or offset. The innermost is call 1, the scheduler's frames count,
  and a missing call is `(no call)`. Then come every `no longer holds L`, `now holds L`,
  `no longer wants L` and `now wants L`, in that order, and each kind in byte order of the names.
- Those rows open nothing. They're the same under any filter, and in any dump that has the thread.
  In one that lacks it, its page says only that.
- A filter keeps a group if one of its threads matches, and a cause if it is or holds up a thread
  that matches. Changing the filter goes back to the list. Spaces and other unseen characters at
  either end of a filter are ignored, so one that has nothing else hides nothing.
- A dump is refused if it has no threads, has one thread number twice, has a carriage return in the
  middle of a line, or has a line that isn't UTF-8, apart from a comment or a thread's name. So is a
  file that's named twice. The exit code is then 1. It's 2 for a wrong command line, and 130 after
  Ctrl-C.
- A dump is also refused, with its file and line and exit code 1, if a lock's name, a function's
  name or an offset begins or ends with an unseen character. Those are the ones that a filter
  ignores: Unicode's white space and its default ignorables. Spaces, tabs and form feeds around a
  line and after its keyword are no part of a name. The inside of a name or an offset, threads'
  names and comments aren't checked for them.
