// What the jurors and the organizer do after closing.
import json { Json }
import server/http { Request, Response, SignedIn }
import server/verbs { Verbs }
import ./competition { Code }
import ./competition_routes { Paging }
import ./report { Report }
import ./state { Exhibit, Progress, State, database }

pub fn add_routes(edit router: http.Router<Text>) {
  router.read("GET /competitions/:id/reports", compare)
  router.read("GET /competitions/:id/reports/:code", study)
  router.read("GET /competitions/:id/jury", show_progress)
  router.write("PUT /competitions/:id/rounds/:round/ballot", vote)
  router.write("POST /competitions/:id/rounds/:round/close", close_round)
  router.write("POST /competitions/:id/signatures", sign)
}

// Every entry's summary has the same rows, so that they can be set side by side.
pub data Summary {
  code: Code,
  passed: Bool,
  fault_count: Int,
  total_area: Int,
  longest_walk: Int?,
  requirements: List<SummaryRow>,
}

pub data SummaryRow { name: Text, is_met: Bool, count: Int, area: Int }
pub data Comparison is Json { reports: List<Summary>, next: Text? }

fn Summary.of(code: Code, report: Report) -> Summary {
  Summary {
    code,
    passed: report.passed,
    fault_count: report.faults.size,
    total_area: report.total_area,
    longest_walk: report.longest_walk,
    requirements: report.requirements.map(tally => SummaryRow {
      name: tally.name,
      is_met: tally.is_met,
      count: tally.rooms.size,
      area: tally.area,
    }),
  }
}

fn compare(caller: SignedIn<Text>, request: Request, id: Str, paging: Paging) -> Comparison {
  database.read(request, state => comparison(state, caller, id, paging))
}

pub fn comparison(state: State, caller: SignedIn<Text>, id: Str, paging: Paging) -> Comparison {
  reports = state.reports_for(caller, id)
  page = reports.page(paging.from, paging.limit, ((_, code), report) => Summary.of(code, report))
  Comparison { reports: page.items, next: page.next }
}

fn study(caller: SignedIn<Text>, request: Request, id: Str, code: Code) -> Exhibit {
  database.read(request, state => state.exhibit(caller, id, code))
}

fn show_progress(caller: SignedIn<Text>, request: Request, id: Str) -> Progress {
  database.read(request, state => state.progress(caller, id))
}

data SentBallot is Json { against: List<Code> }

fn vote(
  caller: SignedIn<Text>,
  request: Request,
  id: Str,
  round: Int,
  ballot: SentBallot,
) -> Response {
  database.write(request, caller, (state, tx) => {
    state.vote(tx, id, round, ballot.against)
    http.empty(204)
  })
}

fn close_round(caller: SignedIn<Text>, request: Request, id: Str, round: Int) -> Response {
  database.write(request, caller, (state, tx) => {
    state.close_round(tx, id, round)
    http.empty(204)
  })
}

fn sign(caller: SignedIn<Text>, request: Request, id: Str) -> Response {
  database.write(request, caller, (state, tx) => {
    state.sign(tx, id)
    http.empty(204)
  })
}
