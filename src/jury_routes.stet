// What the jurors and the organizer do after closing.
import json { Json }
import server/http { Request, Response, SignedIn }
import server/saved_state
import server/verbs { Verbs }
import ./competition { Code }
import ./competition_routes { Paging }
import ./state { Exhibit, Progress, State, database, write_each_time }
import ./summary { Comparison }

pub fn add_routes(edit router: http.Router<Text>) {
  router.read("GET /competitions/:id/reports", compare)
  router.read("GET /competitions/:id/reports/:code", study)
  router.read("GET /competitions/:id/jury", show_progress)
  router.write("PUT /competitions/:id/admission/ballot", vote_on_admission)
  router.write("POST /competitions/:id/admission/close", close_admission)
  router.write("PUT /competitions/:id/rounds/:round/ballot", vote)
  router.write("POST /competitions/:id/rounds/:round/close", close_round)
  router.write("POST /competitions/:id/signatures", sign)
}

fn compare(caller: SignedIn<Text>, request: Request, id: Str, paging: Paging) -> Comparison {
  database.read(request, state => state.comparison(caller, id, paging))
}

fn study(caller: SignedIn<Text>, request: Request, id: Str, code: Code) -> Exhibit {
  database.read(request, state => state.exhibit(caller, id, code))
}

fn show_progress(caller: SignedIn<Text>, request: Request, id: Str) -> Progress {
  database.read(request, state => state.progress(caller, id))
}

// memory.stet keeps room for these changes. If accounts and their sessions have used that up, the
// store still has a little for those that are short.
fn deliberate(request: Request, caller: SignedIn<Text>, act: saved_state.Edit<State>) -> Response {
  write_each_time(request, caller, (state, tx) => {
    tx.allow_when_full()
    act(edit state, edit tx)
    http.empty(204)
  })
}

// Whatever is wrong with an admission ballot's list, its `field` has to be `admit`. As a
// List<Code>, a number that can't be a code would get `admit[0]`. A round's ballot makes no such
// promise, and does get `against[0]`, so it needs no type like this.
type SentCodes = List<Int>
  where it.all(number => Code.of(number) is not none), "must list only codes"

data SentAdmission is Json { admit: SentCodes }

fn vote_on_admission(
  caller: SignedIn<Text>,
  request: Request,
  id: Str,
  ballot: SentAdmission,
) -> Response {
  deliberate(
    request,
    caller,
    (state, tx) => state.vote_on_admission(tx, id, ballot.admit.map(number => Code(number))),
  )
}

fn close_admission(caller: SignedIn<Text>, request: Request, id: Str) -> Response {
  deliberate(request, caller, (state, tx) => state.close_admission(tx, id))
}

data SentBallot is Json { against: List<Code> }

fn vote(
  caller: SignedIn<Text>,
  request: Request,
  id: Str,
  round: Int,
  ballot: SentBallot,
) -> Response {
  deliberate(request, caller, (state, tx) => state.vote(tx, id, round, ballot.against))
}

fn close_round(caller: SignedIn<Text>, request: Request, id: Str, round: Int) -> Response {
  deliberate(request, caller, (state, tx) => state.close_round(tx, id, round))
}

fn sign(caller: SignedIn<Text>, request: Request, id: Str) -> Response {
  deliberate(request, caller, (state, tx) => state.sign(tx, id))
}
