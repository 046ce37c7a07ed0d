// All the dumps of one freeze, in the order that the user named them.
import ./dump { ThreadId }
import ./motion { Motion }
import ./report { Report }

pub type Freeze { pub readonly reports: List<Report>, motions: Map<ThreadId, Motion> }
  where reports.size > 0

pub fn Freeze.new(take reports: List<Report>) -> Freeze {
  require reports.size > 0

  ids = Set.of(reports.flat_map(report => report.locks.dump.threads.keys())).keys()
  motions = Map.of(ids, id => (id, motion.motion_of(reports, id)))
  Freeze { reports, motions }
}

pub fn Freeze.has_several_dumps(self) -> Bool { @reports.size > 1 }

// The thread has to be in at least one of the dumps.
pub fn Freeze.motion(self, id: ThreadId) -> Motion { @motions[id] }

// Returns a word for how these threads moved, which is empty if there's nothing to compare.
pub fn Freeze.mark(self, ids: [ThreadId]) -> Str {
  if ids.is_empty() or not @has_several_dumps() { return "" }
  first = @motion(ids[0])
  if ids.all(id => @motion(id) == first) { first.mark } else { "mixed" }
}
