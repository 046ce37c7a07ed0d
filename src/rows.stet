// The rows that pages are made of, and the words in them.
import ./causes { Cause }
import ./changes { Change }
import ./dump { Call, Lock, Stack, ThreadId }
import ./report { Report }

pub type Page =
  | causes
  | threads
  | groups
  | unread
  | thread(ThreadId)
  | lock(Lock)
  | group(Stack)
  | deadlock(ThreadId)  // the loop that starts at this thread

pub type Tone = plain | deadlock | holder | unknown

// `label` goes in the margin, and is a count or a heading. `link` is the page that the row opens,
// and `threads` are those that it stands for.
pub data Row {
  label: Text = "",
  subject: Text,
  detail: Text = "",
  tone: Tone = :plain,
  link: Page? = none,
  threads: List<ThreadId> = [],
}

pub fn thread_title(report: Report, id: ThreadId) -> Text { "{id} {report.thread(id).name}".trim() }

// Nearly every stack begins in the scheduler, which says nothing about why the thread is there.
pub fn stack_summary(stack: Stack) -> Text {
  if stack.is_empty() { return "(no stack recorded)" }
  start = stack.find_where(function => not is_scheduler(function)) else 0
  stack[start..].join(" ← ")
}

fn is_scheduler(function: Str) -> Bool {
  function is "__switch_to" | "__schedule" | "schedule" | "schedule_preempt_disabled"
    | "schedule_timeout" | "io_schedule"
}

// What a row stands for, whatever its words are.

pub spec fn Row.is_thread(self, id: ThreadId) -> Bool { @link == :thread(id) and @threads == [id] }

pub spec fn Row.is_cause(self, cause: Cause) -> Bool {
  match cause {
    :deadlock(chain) =>
      @tone == :deadlock and @threads == chain and chain.size > 0 and @link == :deadlock(chain[0])
    :holder(id) => @tone == :holder and @is_thread(id)
    :unknown(lock) => @tone == :unknown and @threads.size == 0 and @link == :lock(lock)
  }
}

pub spec fn Row.counts(self, count: Int) -> Bool { @label.bytes == signed_decimal(count) }

pub spec fn has_link(shown: [Row], page: Page) -> Bool {
  any row in shown { row.link == page }
}

pub fn thread_row(report: Report, id: ThreadId) -> Row {
  claim result.is_thread(id) and result.tone == :plain

  Row {
    subject: thread_title(report, id),
    detail: activity(report, id),
    link: :thread(id),
    threads: [id],
  }
}

// Says who the thread waits for, or where it is if it wants no lock.
pub fn activity(report: Report, id: ThreadId) -> Text {
  thread = report.thread(id)
  if thread.wants.is_empty() { return stack_summary(thread.stack()) }
  thread.wants.map(lock => describe_wait(report, lock)).join("; ")
}

fn describe_wait(report: Report, lock: Lock) -> Text {
  match report.locks.holders_of(lock).keys() {
    [] => "waits for an unknown holder of {lock}"
    [holder] => "waits for {thread_title(report, holder)}"
    holders => "waits for {holders.size} holders of {lock}"
  }
}

pub fn cause_row(report: Report, cause: Cause) -> Row {
  claim result.is_cause(cause)

  match cause {
    :deadlock(chain) => Row {
      subject: "Deadlock",
      detail: "{chain.map(id => thread_title(report, id)).join(" → ")} → {chain[0]}",
      tone: :deadlock,
      link: :deadlock(chain[0]),
      threads: chain,
    }
    :holder(id) => Row { ..thread_row(report, id), tone: :holder }
    :unknown(lock) => Row {
      subject: "Unknown",
      detail: "no recorded holder of {lock}",
      tone: :unknown,
      link: :lock(lock),
    }
  }
}

// It's indented, since it belongs to the dump's row above it.
pub fn change_row(change: Change) -> Row { Row { subject: "  {describe_change(change)}" } }

fn describe_change(change: Change) -> Text {
  match change {
    :call_was(number, call) => "call {number} was {describe_call(call)}"
    :call_is_now(number, call) => "call {number} is now {describe_call(call)}"
    :no_longer_holds(lock) => "no longer holds {lock}"
    :now_holds(lock) => "now holds {lock}"
    :no_longer_wants(lock) => "no longer wants {lock}"
    :now_wants(lock) => "now wants {lock}"
  }
}

fn describe_call(call: Call?) -> Text { call?.as_written() else "(no call)" }
