# Notes

## Open questions about the spec
None.

## Rules that must always hold
1. I'm told of a deadlock only when the recorded waits form a closed loop, and every thread that's
   on such a loop is shown in one.
2. Every thread belongs to exactly one group, with all the threads that have its stack and no others.
3. A lock with no recorded holder ends the chain as unknown. Nobody is blamed for it on a guess.
4. A thread's rank counts each other thread that waits behind it, directly or not, exactly once.
5. A thread is said to have stayed put only if at least two dumps have stacks, and each of those
   shows it in the same place. Adding a dump that has no stacks never changes whether a thread
   stayed or moved.
6. A filter only hides rows. It never changes a count, or keeps me from stepping to a holder.
7. No line of a dump is skipped in silence. If one can't be read, I'm told which.
8. A thread is marked "moved" exactly when its history shows at least one change, and each change
   that's shown is a true difference between the two dumps that were compared. A dump that has no
   locks never shows a change of locks.
9. Renaming threads never changes a mark.
10. No accepted dump has a lock, a function or an offset with an unseen character at either end.
11. Every line of a log that isn't blank is either used or listed as unread, and never both.
12. Wanting a lock, or being unsure of it, never makes a thread its holder.
13. A log gives the same groups, counts, causes and marks as its threads would in the program's own
    format.
14. A thread is taken for idle only if its own task line says so, in the dump that I'm looking at.
    One that waits there, or is waited for, is never left out as idle.
15. With the idle threads brought back, every list has just the rows that it would have if no thread
    were idle.
16. No stack or list of locks has lines from both sides of an announced drop of messages.

## Other rules
- A lock can have several holders, as a read lock does, and a waiter waits for all of them. A thread
  that wants several locks waits for all of those too.
- A thread that wants a lock that it holds is a deadlock of one. It isn't counted as behind itself.
- Where loops share threads, not all are listed. Each thread that's on one, in the order of their
  numbers, adds its shortest loop unless an earlier loop has shown it.
- A deadlock's count includes its own threads. A thread that several causes hold up counts for each.
- Threads that tie are in the order of their numbers, and groups in the order of the dump. Causes
  that tie have deadlocks first, then threads, then unknown locks.
- Groups go by functions alone, whatever the offsets. Threads with no recorded stack form one group.
- A one-line summary of a stack leaves out the scheduler's frames at its top. Groups don't.
- A thread is matched across dumps by its number. Another call or offset means that it moved, and so
  does another lock if both dumps have locks. Another name doesn't, and each dump shows the name
  that it recorded. Nor does another order of its `holds` and `wants` lines.
- A dump has locks if any of its threads holds or wants one, even a thread with no stack. An unsure
  lock doesn't count.
- A dump that lacks a thread, or has no stack for it, isn't compared. A thread that neither stayed
  nor moved is "unclear", and a group or a deadlock whose threads have different marks is "mixed".
- In a thread's history, only a dump that has a stack for it shows changes. Under its "in dump N"
  row come `call K was X` and `call K is now Y`, for just the first call that differs in function or
  offset. The innermost is call 1, the scheduler's frames count, and a missing call is `(no call)`.
  Then come every `no longer holds L`, `now holds L`, `no longer wants L` and `now wants L`, in that
  order, and each kind in byte order of the names.
- Those rows open nothing. They're the same under any filter, and in any dump that has the thread.
  In one that lacks it, its page says only that.
- A filter keeps a group if one of its threads matches and isn't left out as idle, and a cause if it
  is or holds up a thread that matches. Changing the filter goes back to the list. Spaces and other
  unseen characters at either end of a filter are ignored, so one that has nothing else hides
  nothing.
- A dump in the program's own format is refused if it has no threads, has one thread number twice,
  has a carriage return in the middle of a line, or has a line that isn't UTF-8, apart from a
  comment or a thread's name. So is any file that's named twice. The exit code is then 1. It's 2 for
  a wrong command line, and 130 after Ctrl-C.
- Such a dump is also refused, with its file and line and exit code 1, if a lock's name, a
  function's name or an offset begins or ends with an unseen character. Those are the ones that a
  filter ignores: Unicode's white space and its default ignorables. Spaces, tabs and form feeds
  around a line and after its keyword are no part of a name. The inside of a name or an offset,
  threads' names and comments aren't checked for them.
- No line makes a log be refused. One that would be, for its UTF-8, a carriage return or an unseen
  edge, is unread and has no other effect. So is one with a number that's too large for 63 bits.
- A notice of dropped messages is the exception: it counts whatever else is on its line, and however
  large its number. Nothing after it on that line is read, even a task line.
- A file whose only task lines and lock headings are unread like that isn't a log, and is refused.
- In a log's prefix, tabs count as spaces, a group ends at its first `]`, and bad UTF-8 is ignored.
  A carriage return there still makes the line unread. A byte-order mark, and white space at the end
  of a line, are ignored.
- A task's name runs to the last ` state:` that has a ` pid:` after it, and a heading's to its last
  `/`. If a thread has both, it gets the task line's name. A lock's class ends at the first `){`.
- A `Call trace:` line has nothing else on it. Only a task's first is used. A later one ends the
  stack and is unread. A task with no calls under it has no stack. A lock heading ends the search
  for a task's `Call trace:`, as the next task line does.
- A line that starts `sysrq: Show` ends neither a stack nor a list of locks.
- If a list of locks stops before number N−1, all that were read are held, and none is wanted.
- A thread's page has an unsure lock after those that it holds, and the lock's page ends with such
  threads. A lock that's only unsure has a page too, on which its holder is unknown.
- The list of unread lines is that of the current dump's whole file, and is empty for a file in the
  program's own format. Its rows open nothing, no filter hides them, and a long one wraps.
- With a log loaded and `m` on, the words for the filters get a line of their own if they don't fit
  beside the four tabs. They always do while the count of idle threads is there.
- A task's state is the word after the `state:` that ends its name, even if spaces come between.
  Only `S` and `I` can be idle, so `s` and `SI` can't. Another state doesn't mean that a thread
  moved.
- Only the lists of threads and of groups leave out the idle threads. The causes, the other pages
  and every count and mark include them. A group that has any other thread keeps its row, with its
  whole size.
- `N idle left out` is on every page, and counts all of the dump's idle threads under any filter.
  With no filter, a list that they leave empty says that every thread is idle.
- If `i` is offered, the line of keys says that Esc will "clear" a filter, and not "show all".
