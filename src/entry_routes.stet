// What an architect does before closing.
import server/http { Request, SignedIn }
import server/verbs { Verbs }
import ./plan { Plan }
import ./report { Report }
import ./state { database }

pub fn add_routes(edit router: http.Router<Text>) {
  router.with(http.Options { max_body: 1 << 20 }, group => {
    group.read("POST /competitions/:id/trial", try_plan)
  })
}

// Shows the report that a plan would get, and saves nothing.
fn try_plan(_: SignedIn<Text>, request: Request, id: Str, plan: Plan) -> Report {
  _ = database.state().competition(id)
  request.compute(() => report.measure(plan))
}
