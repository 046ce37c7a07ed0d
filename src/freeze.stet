// All the dumps of one freeze, in the order that the user named them.
import ./report { Report }

pub type Freeze { pub readonly reports: List<Report> } where reports.size > 0

pub fn Freeze.new(take reports: List<Report>) -> Freeze {
  require reports.size > 0

  Freeze { reports }
}

pub fn Freeze.has_several_dumps(self) -> Bool { @reports.size > 1 }
