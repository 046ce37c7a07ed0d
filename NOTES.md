# Notes

## Open questions about the spec
None.

## Rules that must always hold
1. I'm told of a deadlock only when the recorded waits form a closed loop, and every thread that's
   on such a loop is shown in one.
2. Every thread belongs to exactly one group, with all the threads that have its stack and no
   others.
3. A lock with no recorded holder ends the chain as unknown, and nobody is blamed for it on a guess.
   Wanting a lock, or being unsure of it, never makes a thread its holder.
4. A thread's rank counts each other thread that waits behind it, directly or not, exactly once.
5. A thread is said to have stayed put only if at least two dumps have stacks, and each of those
   shows it in the same place.
6. A thread is marked "moved" exactly when its history shows at least one change, and each change
   that's shown is a true difference between the two dumps that were compared. A dump that has no
   locks never shows a change of locks.
7. Renaming threads never changes a mark, and adding a dump that has no stacks never changes whether
   a thread stayed or moved.
8. A filter only hides rows. It never changes a count, or keeps me from stepping to a holder.
9. A thread is taken for idle only if its own task line says so, in the dump that I'm looking at.
   One that waits there, or is waited for, is never left out as idle. With the idle threads brought
   back, every list has just the rows that it would have if no thread were idle.
10. Every line of a file, apart from blank lines and the own format's comments, is either used or
    pointed out to me, and never both. A dump is refused at such a line, and a log lists it as
    unread. A log's line that's all in brackets counts as blank, so it's neither used nor listed.
11. No accepted dump has a lock, a function or an offset with an unseen character at either end.
12. A log gives the same groups, counts, causes and marks as its threads would in the program's own
    format.
13. No stack or list of locks has lines from both sides of an announced drop of messages.

## Other rules

### Waits, causes and groups
- A lock can have several holders, as a read lock does, and a waiter waits for all of them. A thread
  that wants several locks waits for all of those too.
- A thread that wants a lock that it holds is a deadlock of one.
- Where loops share threads, not all are listed. Each thread that's on one, in the order of their
  numbers, adds its shortest loop unless an earlier loop has shown it.
- A thread that several causes hold up counts for each.
- Threads that tie are in the order of their numbers, and groups in the order of the dump. Causes
  that tie have deadlocks first, then threads, then unknown locks in byte order of their names.
- Groups go by functions alone, whatever the offsets. Threads with no recorded stack form one group.
- A one-line summary of a stack leaves out the scheduler's frames at its top. Groups don't, so two
  groups can have the same summary.
- A thread's page has an unsure lock after those that it holds. A lock that's only unsure has a page
  too, on which its holder is unknown.

### Several dumps
- Each dump shows the name that it recorded for a thread. Another state, or another order of its
  `holds` and `wants` lines, doesn't mean that the thread moved.
- In a thread's history, only a dump that has a stack for it shows changes. Under its "in dump N"
  row come `call K was X` and `call K is now Y`, for the first call that differs in function or
  offset. The innermost is call 1, the scheduler's frames count, and a missing call is `(no call)`.
  Then come every `no longer holds L`, `now holds L`, `no longer wants L` and `now wants L`, in that
  order, and each kind in byte order of the names. Those rows open nothing.
- In a dump that lacks a thread, its page says only that.

### Filters and the heading
- A filter keeps a cause if it is or holds up a thread that matches. Changing the filter goes back
  to the list.
- Unseen characters at either end of a filter are ignored, so one that has nothing else hides
  nothing. They're Unicode's white space and its default ignorables.
- The words for the filters get a line of their own while the count of idle threads is there. With
  a log loaded and `m` on, they also do if they don't fit beside the four tabs.
- `N idle left out` is on every page, and counts all of the dump's idle threads under any filter.
  With no filter, a list that they leave empty says that every thread is idle.
- If `i` is offered, the line of keys says that Esc will "clear" a filter, and not "show all".

### Refused files
- A dump in the program's own format is refused if it has no threads, has one thread number twice,
  has a carriage return in the middle of a line, or has a line that isn't UTF-8, apart from a
  comment or a thread's name. So is any file that's named twice.
- The unseen characters that can't be at a name's edge are those that a filter ignores. Spaces, tabs
  and form feeds around a line and after its keyword are no part of a name.
- A log's line that has one of those faults of UTF-8, a carriage return or an unseen edge is unread,
  and has no other effect. So is one with a number that's too large for 63 bits. A file whose only
  task lines and lock headings are unread like that isn't a log, and is refused.
- A notice of dropped messages counts whatever else is on its line, and however large its number.
  Nothing after it on that line is read, even a task line.
- The exit code is 1 for a refused file, 2 for a wrong command line, and 130 after Ctrl-C.

### Reading a log
- A byte-order mark is ignored only at the start of a file, in either format.
- In a line's prefix, tabs count as spaces, a group ends at its first `]`, and bad UTF-8 is ignored.
  A carriage return there still makes the line unread. White space at the end of a line is ignored.
- A task's name runs to the last ` state:` that has a ` pid:` after it, and a heading's to its last
  `/`. If a thread has both, it gets the task line's name. A lock's class ends at the first `){`.
- A task's state is the word after the `state:` that ends its name, even if spaces come between. It
  has to be just `S` or `I` to be idle, so `s` and `SI` aren't.
- A `Call trace:` line has nothing else on it, and any after a task's first is unread. A task with
  no calls under it has no stack. The next task line or lock heading ends the search for one.
- A line that starts `sysrq: Show` ends neither a stack nor a list of locks.
- If a list of locks stops before number N−1, all that were read are held, and none is wanted.
- The list of unread lines is empty for a file in the program's own format. Its rows open nothing,
  and a long one wraps.
