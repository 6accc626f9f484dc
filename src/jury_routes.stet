// What the jurors and the organizer do after closing.
import json { Json }
import server/http { Request, SignedIn }
import server/verbs { Verbs }
import ./competition { Code }
import ./competition_routes { Paging }
import ./report { Report }
import ./state { Exhibit, database }

pub fn add_routes(edit router: http.Router<Text>) {
  router.read("GET /competitions/:id/reports", compare)
  router.read("GET /competitions/:id/reports/:code", study)
}

// Every entry's summary has the same rows, so that they can be set side by side.
data Summary {
  code: Code,
  passed: Bool,
  fault_count: Int,
  total_area: Int,
  longest_walk: Int?,
  requirements: List<SummaryRow>,
}

data SummaryRow { name: Text, is_met: Bool, count: Int, area: Int }
data Comparison is Json { reports: List<Summary>, next: Text? }

fn Summary.of(code: Code, report: Report) -> Summary {
  Summary {
    code,
    passed: report.passed,
    fault_count: report.faults.size,
    total_area: report.total_area,
    longest_walk: report.longest_walk,
    requirements: report.requirements.map(tally => SummaryRow {
      name: tally.name,
      is_met: tally.is_met,
      count: tally.rooms.size,
      area: tally.area,
    }),
  }
}

fn compare(caller: SignedIn<Text>, request: Request, id: Str, paging: Paging) -> Comparison {
  database.read(request, state => {
    reports = state.reports_for(caller, id)
    page = reports.page(paging.from, paging.limit, ((_, code), report) => Summary.of(code, report))
    Comparison { reports: page.items, next: page.next }
  })
}

fn study(caller: SignedIn<Text>, request: Request, id: Str, code: Code) -> Exhibit {
  database.read(request, state => state.exhibit(caller, id, code))
}
