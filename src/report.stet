// All that's worked out about one dump, once, when it's loaded.
import ./causes { Finding }
import ./dump { Dump, Thread, ThreadId }
import ./groups { Groups }
import ./locks { Locks }
import ./ranking { Rank }

pub type Report {
  pub readonly name: Text,
  pub readonly locks: Locks,
  pub readonly groups: Groups,
  pub readonly ranks: List<Rank>,
  pub readonly findings: List<Finding>,
}
  // What's stored is the whole of what was proved about the dump.
  claim groups.are_right(@groups, @locks.dump)
  claim @ranks == ranking.rank_threads(@locks)
  claim causes.are_right(@findings, @locks.dump)
  claim causes.have_right_counts(@findings, @locks)

pub fn Report.new(name: Str, take dump: Dump) -> Report {
  claim identical(result.locks.dump, dump) and result.name == name

  locks = Locks(dump)
  Report {
    name,
    groups: groups.group_by_stack(locks.dump),
    ranks: ranking.rank_threads(locks),
    findings: causes.rank_causes(locks),
    locks,
  }
}

pub fn Report.has_thread(self, id: ThreadId) -> Bool { @locks.dump.threads.has(id) }

pub fn Report.thread(self, id: ThreadId) -> read Thread { @locks.dump.threads[id] }
