// Fills the built server's memory, which a scene can't, and takes sitting juries to their results.
import exec
import settings
import system { Setting }
import tasks
import web
import ./support/contest {
  admit, announce, announcement_of, enter, entry_of, example_brief, example_plan, sign, stage_of,
  vote_in_round_1, wait_for_stage,
}
import ./support/server { call, get, join, log_in, start, status_of, stop_cleanly }
import /src/brief { Brief, Requirement }
import /src/plan { Door, Plan, Room, Stair }

data People { town: web.Client, jurors: List<web.Client>, architects: List<web.Client> }

// The log is left out, since it has thousands of refusals.
fn start_with(memory: Setting) -> exec.Child {
  start([exec.EnvVar { name: "STET_MEMORY", value: memory }], log: :discard)
}

// The example brief, with every requirement waivable.
fn waiving_brief() -> Brief {
  brief = example_brief()
  Brief { ..brief, rooms: brief.rooms.map(it => Requirement { ..it, waivable: true }) }
}

fn juror_names(count: Int) -> List<Text> { List.filled_by(count, i => "juror{i}") }

fn People.announce(self, closes_at: Moment, juror_count: Int = 3) -> Text {
  announce(@town, announcement_of(waiving_brief(), closes_at, juror_names(juror_count)))
}

// A competition whose jury will begin at the stage `first`.
data Jury { id: Text, first: Text, juror_count: Int, codes: List<Int> }

fn People.seat(self, closes_at: Moment, first: Str, juror_count: Int, entry_count: Int) -> Jury {
  id = @announce(closes_at, juror_count)
  var plan = example_plan()
  if first == "admission" { plan.rooms[5].width = 799 }
  codes =
    tasks.map_index(entry_count, 8, i => enter(@architects[i], id, entry_of("Studio {i}", plan)))
  Jury { id, first, juror_count, codes }
}

// A bare majority admits every entry, eliminates all but Studio 0's, and signs.
fn People.decide(self, jury: Jury) {
  (id, majority) = (jury.id, @jurors[..jury.juror_count / 2 + 1])
  if jury.first == "admission" {
    for juror in majority { admit(juror, id, jury.codes) }
    _ = call(@town, "POST", "/competitions/{id}/admission/close")
  }

  if jury.first != "signing" {
    for juror in majority { vote_in_round_1(juror, id, jury.codes[1..]) }
    _ = call(@town, "POST", "/competitions/{id}/rounds/1/close")
  }

  for juror in majority { sign(juror, id) }
}

fn People.check_results(self, jury: Jury) {
  results = get(@town, "/competitions/{jury.id}/results")
  if results.at("ranking").items().count() != jury.codes.size { panic("an entry has no place") }
  for outcome in results.at("ranking").items() {
    i = jury.codes.find(outcome.at("code").int()) else panic("a code isn't an entry's")
    is_right = outcome.at("author").text() == "Studio {i}"
      and outcome.at("place").int() == (if i == 0 { 1 } else { 2 })
      and outcome.at("admitted").bool() == (jury.first == "admission")
    if not is_right { panic("the results aren't the jury's") }
  }
}

// It has as many rooms, doors and stairs as a plan may, and a fault in each.
fn bulky_entry() -> Text {
  room = Room { floor: -1, x: 0, y: 0, width: 1, depth: 1, requirement: "classroom" }
  entry_of("x", Plan {
    rooms: List.filled(1_000, room),
    doors: List.filled(2_000, Door { floor: 0, x: 0, y: 0 }),
    stairs: List.filled(200, Stair { floor: 0, x: 0, y: 0 }),
  })
}

// Every architect enters at once, in one competition after another. Those then close, so that their
// reports want memory too. Returns their ids, once an entry in another is refused for memory.
fn People.fill_with_entries(self) -> List<Text> {
  (entry, closes_at) = (bulky_entry(), Clock.now() + 8s)
  (ids, other) = (List.filled_by(4, _ => @announce(closes_at)), @announce(closes_at + 1h))

  // The server may be too busy for some of them the first time.
  for id in ids + ids {
    _ = tasks.map(@architects, it => status_of(it, "PUT", "/competitions/{id}/entry", entry))
  }

  _ = tasks.sleep(closes_at + 2s - Clock.now())
  while status_of(@architects[0], "PUT", "/competitions/{other}/entry", entry) != 507 {
    if Clock.now() > closes_at + 60s { panic("the memory didn't fill") }
    _ = tasks.sleep(200ms)
  }

  ids
}

fn People.fill_with_announcements(self) {
  rooms = List.filled_by(200, i => Requirement {
    name: "kind {i}",
    min_area: 1,
    also_called: List.filled_by(10, j => "kind {i}, name {j}".pad_end(64, '.')).map(it => it),
  })

  // The small ones take what room the large ones leave.
  for brief in [Brief { ..waiving_brief(), rooms }, waiving_brief()] {
    terms = announcement_of(brief, Clock.now() + 1h, juror_names(1))
    while @architects.all(it => status_of(it, "POST", "/competitions", terms) != 507) {}
  }
}

// One small jury for each stage, and one of the largest size, whose ballots are long.
fn People.seat_juries(self, closes_at: Moment) -> List<Jury> {
  [("admission", 3, 3), ("voting", 3, 3), ("signing", 3, 1), ("admission", 25, 300)].map(
    ((first, juror_count, entry_count)) => @seat(closes_at, first, juror_count, entry_count)
  )
}

fn main() {
  url = settings.url("URL") else panic("URL isn't set")
  var server = start_with(memory: "64M")
  people = People {
    town: join(url, "town"),
    jurors: juror_names(25).map(name => join(url, name)),
    architects: tasks.map_index(300, 4, i => join(url, "architect{i}")),
  }

  closes_at = Clock.now() + 8s
  (earlier, later) = (people.seat_juries(closes_at), people.seat_juries(closes_at))
  juries = earlier + later
  for jury in juries {
    wait_for_stage(people.town, jury.id, jury.first, closes_at + 60s)
  }

  people.fill_with_announcements()
  _ = log_in(url, "juror0")
  for jury in earlier { people.decide(jury) }

  _ = exec.stop(server, :kill, 0s)
  server = start_with(memory: "192M")
  entered = people.fill_with_entries()
  if entered.all(id => stage_of(people.town, id) != "measuring") {
    panic("there was room to measure every entry")
  }

  for jury in later { people.decide(jury) }
  for jury in juries { people.check_results(jury) }

  // With more memory, the measuring finishes. None of those entries passes.
  _ = exec.stop(server, :kill, 0s)
  server = start_with(memory: "1G")
  for jury in juries { people.check_results(jury) }
  for id in entered {
    wait_for_stage(people.town, id, "signing", Clock.now() + 120s)
  }

  stop_cleanly(server)
}
