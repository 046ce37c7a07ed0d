// All that's worked out about one dump, once, when it's loaded.
import ./causes { Finding }
import ./dump { Dump, Thread, ThreadId }
import ./groups { Groups }
import ./locks { Locks }
import ./ranking { Rank }
import ./sections { Unread }

pub type Report {
  pub readonly name: Text,
  pub readonly locks: Locks,
  pub readonly groups: Groups,
  pub readonly ranks: List<Rank>,
  pub readonly findings: List<Finding>,
  pub readonly idle: Set<ThreadId>,
  pub readonly has_stacks: Bool,  // It's stored since comparing dumps asks again for every thread.

  // If the dump is from a log, the unread lines of that whole file, which its other dumps share.
  pub readonly unread: Frozen<List<Unread>>?,
}
  // What's stored is the whole of what was proved about the dump.
  claim groups.are_right(@groups, @dump())
  claim @ranks == ranking.rank_threads(@locks)
  claim every id, _ in @dump().threads {
    any rank in @ranks { rank.id == id }
  }

  claim causes.are_right(@findings, @dump())
  claim causes.have_right_counts(@findings, @locks)
  claim every id: ThreadId { @idle.has(id) == @dump().is_idle(id) }
  claim @has_stacks == @dump().has_stacks()

pub fn Report.new(name: Str, take dump: Dump, take unread: Frozen<List<Unread>>? = none) -> Report {
  claim identical(result.dump(), dump) and result.name == name and result.unread == unread

  locks = Locks(dump)
  Report {
    name,
    groups: groups.group_by_stack(locks.dump),
    ranks: ranking.rank_threads(locks),
    findings: causes.rank_causes(locks),
    idle: locks.idle_threads(),
    has_stacks: locks.dump.threads.any((_, thread) => not thread.calls.is_empty()),
    locks,
    unread,
  }
}

pub fn Report.dump(self) -> read Dump { @locks.dump }

pub fn Report.has_thread(self, id: ThreadId) -> Bool { @dump().threads.has(id) }

pub fn Report.thread(self, id: ThreadId) -> read Thread { @dump().threads[id] }

pub fn Report.unread_lines(self) -> [Unread] {
  if @unread is some(lines) { lines.value } else { [] }
}
