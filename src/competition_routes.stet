// Announcing a competition, and reading its terms and its results, which any member may see.
import error
import json { Json }
import server/http { Created, Reply, Request, Response, SignedIn }
import server/saved_state { Tx }
import server/verbs { Verbs }
import ./brief { Brief }
import ./competition { Competition, Name, Person, RoundSeconds, max_jurors }
import ./memory
import ./rosters
import ./stage { Phase }
import ./state { Results, State, acting_member, database }

pub fn add_routes(edit router: http.Router<Text>) {
  router.with(
    http.Options { max_body: 1 << 20 },
    group => group.write("POST /competitions", announce),
  )
  router.read("GET /competitions", list)
  router.read("GET /competitions/:id", show)
  router.read("GET /competitions/:id/results", show_results)
}

type JurorNames = List<Name> where 1 <= it.size <= max_jurors, "must list 1 to 25 members"

data Announcement is Json {
  title: Name,
  closes_at: Moment,
  jurors: JurorNames,
  brief: Brief,
  round_seconds: RoundSeconds = 86_400,
}

data Announced is Json { id: Text }

fn announce(caller: SignedIn<Text>, request: Request, new: Announcement) -> Response {
  memory.with_usage(usage => database.write(request, caller, (state, tx) => {
    rosters.check_may_announce(tx)
    competition = Competition {
      organizer: acting_member(tx),
      title: new.title,
      closes_at: new.closes_at,
      jurors: find_jurors(tx, new.jurors),
      brief: new.brief,
      round_seconds: new.round_seconds,
    }

    id = state.announce(edit tx, competition)
    memory.check_not_full(usage)
    Created(Announced { id }).respond()
  }))
}

fn find_jurors(tx: Tx, names: [Name]) -> List<Person> {
  claim if succeeds {
    result.all(one => result.count(other => other.id == one.id) == 1)
  }

  var jurors = List<Person>()
  for at, name in names {
    field = "jurors[{at}]"
    member = error.check_field(
      field,
      tx.members.by_name(name),
      "must be a member's name, and not an email address",
    )
    juror = Person { id: member.id, name: member.name }
    if jurors.any(listed => listed.id == juror.id) {
      fail error.with_field(error.bad_request("is listed twice"), field)
    }

    jurors.push(juror)
  }

  jurors
}

type PageSize = Int where 1 <= it <= 100
pub data Paging is http.Query { from: Text = "", limit: PageSize = 50 }

pub data Listed is Json { id: Text, title: Text, organizer: Text, closes_at: Moment, stage: Phase }
pub data Listing is Json { competitions: List<Listed>, next: Text? }

fn list(_: SignedIn<Text>, request: Request, paging: Paging) -> Listing {
  database.read(request, state => listing(state, paging))
}

pub fn listing(state: State, paging: Paging) -> Listing {
  // The stages are looked up after the walk, where the proofs of secrecy can follow them.
  page = state.competitions.all().page(paging.from, paging.limit, (id, competition) => {
    (id, competition.title, competition.organizer.name, competition.closes_at)
  })

  competitions = page.items.map(((id, title, organizer, closes_at)) => Listed {
    id,
    title,
    organizer,
    closes_at,
    stage: state.phase(id),
  })

  Listing { competitions, next: page.next }
}

pub data Terms is Json {
  id: Text,
  title: Text,
  organizer: Text,
  closes_at: Moment,
  stage: Phase,
  jurors: List<Text>,
  round_seconds: Int,
  brief: Brief,
}

fn show(_: SignedIn<Text>, request: Request, id: Str) -> Terms {
  database.read(request, state => terms(state, id))
}

pub fn terms(state: State, id: Str) -> Terms {
  competition = state.competition(id)
  Terms {
    id,
    title: competition.title,
    organizer: competition.organizer.name,
    closes_at: competition.closes_at,
    stage: state.phase(id),
    jurors: competition.jurors.map(juror => juror.name),
    round_seconds: competition.round_seconds,
    brief: competition.brief,
  }
}

fn show_results(_: SignedIn<Text>, request: Request, id: Str) -> Results {
  claim if succeeds {
    any State.results(_, asked) returned found { asked == id and found == result }
  }

  database.read(request, state => state.results(id))
}
