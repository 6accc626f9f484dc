// What an architect does before closing.
import error
import server/http { Request, SignedIn }
import server/verbs { Verbs }
import ./brief { Brief }
import ./plan { Plan }
import ./report { Report }
import ./state { database }

pub fn add_routes(edit router: http.Router<Text>) {
  router.with(http.Options { max_body: 1 << 20 }, group => {
    group.read("POST /competitions/:id/trial", try_plan)
  })
}

// Shows the report that a plan would get, and saves nothing.
fn try_plan(_: SignedIn<Text>, request: Request, id: Str, plan: Plan) -> Report {
  brief = database.state().competition(id).brief
  check_names(brief, plan)
  request.compute(() => report.measure(brief, plan))
}

// Besides catching a slip, this keeps an architect from signing a plan in a room's label.
fn check_names(brief: Brief, plan: Plan) {
  for at, room in plan.rooms {
    if room.requirement is some(name) and not brief.rooms.any(wanted => wanted.name == name) {
      fail error.with_field(error.bad_request("isn't in the brief"), "rooms[{at}].requirement")
    }
  }
}
