// What an architect does. No path here has a code in it, so the log can't pair one with a member.
import error
import json { Json }
import server/http { Request, Response, SignedIn }
import server/verbs { Verbs }
import ./brief { Brief, own_names }
import ./competition { Code, Name }
import ./memory
import ./plan { Plan }
import ./report { Report }
import ./rosters
import ./state { OwnEntry, database, write_each_time }

pub fn add_routes(edit router: http.Router<Text>) {
  router.with(http.Options { max_body: 1 << 20 }, group => {
    // allow(mass-assignment): every field of a plan is the architect's to set.
    group.write("POST /competitions/:id/trial", try_plan)

    // allow(mass-assignment): the same goes here.
    group.write("PUT /competitions/:id/entry", submit)
  })

  router.read("GET /competitions/:id/entry", show)
  router.write("DELETE /competitions/:id/entry", withdraw)
}

// Shows the report that a plan would get. It saves nothing, but is added as a write: the tests of
// secrecy try every word in every field of a read, which for a plan is more than a test can hold.
fn try_plan(_: SignedIn<Text>, request: Request, id: Str, plan: Plan) -> Report {
  brief = database.state().competition(id).brief
  check_names(brief, plan, path: "")
  request.compute(() => report.measure(brief, plan))
}

data Submission is Json { author: Name, plan: Plan }
data Receipt is Json { code: Code }

fn submit(caller: SignedIn<Text>, request: Request, id: Str, entry: Submission) -> Response {
  memory.with_usage(usage => write_each_time(request, caller, (state, tx) => {
    rosters.check_may_enter(tx)
    check_names(state.competition(id).brief, entry.plan, path: "plan.")
    code = state.submit(tx, id, entry.author, entry.plan)
    memory.check_not_full(usage)  // This comes last, so that any other refusal is given first.
    http.json_of(200, Receipt { code })
  }))
}

fn show(caller: SignedIn<Text>, request: Request, id: Str) -> OwnEntry {
  database.read(request, state => state.own_entry(caller, id))
}

fn withdraw(caller: SignedIn<Text>, request: Request, id: Str) -> Response {
  write_each_time(request, caller, (state, tx) => {
    state.withdraw(tx, id)
    http.empty(204)
  })
}

// Besides catching a slip, this keeps an architect from signing a plan in a room's label.
fn check_names(brief: Brief, plan: Plan, path: Str) {
  known = own_names(brief.rooms)
  for at, room in plan.rooms {
    if room.requirement is some(name) and not known.has(name) {
      fail error.with_field(
        error.bad_request("isn't in the brief"),
        "{path}rooms[{at}].requirement",
      )
    }
  }
}
