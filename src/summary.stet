// The short form of a report.
import json { Json }
import ./competition { Code }
import ./report { Report }

// Every entry's summary has the same rows, so that they can be set side by side.
pub data Summary {
  code: Code,
  passed: Bool,
  admissible: Bool,
  fault_count: Int,
  total_area: Int,
  longest_walk: Int?,
  requirements: List<SummaryRow>,
}

pub data SummaryRow { name: Text, is_met: Bool, count: Int, area: Int }
pub data Comparison { reports: List<Summary>, next: Text? }
pub Comparison is Json

pub fn Summary.of(code: Code, report: Report) -> Summary {
  Summary {
    code,
    passed: report.passed,
    admissible: report.admissible,
    fault_count: report.faults.size,
    total_area: report.total_area,
    longest_walk: report.longest_walk,
    requirements: report.requirements.map(tally => SummaryRow {
      name: tally.name,
      is_met: tally.is_met,
      count: tally.rooms.size,
      area: tally.area,
    }),
  }
}
