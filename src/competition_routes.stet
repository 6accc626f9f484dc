// Announcing a competition, and reading its terms.
import json { Json }
import server/http { Created, Reply, Request, Response, SignedIn }
import server/verbs { Verbs }
import ./competition { Competition, Name }
import ./state { database }

pub fn add_routes(edit router: http.Router<Text>) { router.write("POST /competitions", announce) }

data Announcement is Json { title: Name, closes_at: Moment }
data Announced is Json { id: Text }

fn announce(caller: SignedIn<Text>, request: Request, new: Announcement) -> Response {
  database.write(request, caller, (state, tx) => {
    competition = Competition {
      organizer_id: tx.user_id,
      title: new.title,
      closes_at: new.closes_at,
    }

    Created(Announced { id: state.announce(edit tx, competition) }).respond()
  })
}
