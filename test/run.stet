// Takes the largest brief and the costliest plans through the built server, from announcement to
// results, on a real socket and real files. It starts in an empty folder, with the program's path
// in PROGRAM, a free port in PORT, and its address in URL.
import exec
import json
import settings
import web
import ./support/contest {
  admit, announce, announcement_of, enter, entry_of, sign, vote_in_round_1, wait_for_stage,
}
import ./support/server { call, get, join, start, status_of, stop_cleanly }
import /src/brief { Brief, Requirement }
import /src/plan { Door, Plan, Room, Stair }

// ## The briefs and the plans

fn kind(number: Int) -> Text { "kind {number % 200}".pad_end(64, '.') }

fn other_name(number: Int, which: Int) -> Text {
  "kind {number % 200}, name {which}".pad_start(64, '.')
}

// In a row of rooms whose kinds go in order, each has the neighbor that it needs.
fn largest_brief() -> Brief {
  rooms = List.filled_by(200, i => {
    next_to = List.filled(10, kind(if i % 2 == 0 { i + 1 } else { i - 1 }))
    Requirement {
      name: kind(i),
      count: 5,
      min_area: 1,
      min_daylight: 1,
      next_to: next_to.map(it => it),
      also_called: List.filled_by(10, j => other_name(i, j)).map(it => it),
    }
  })

  Brief { rooms, max_walk: 1_000_000, stair_length: 800, daylight_clearance: 1_000_000 }
}

// Each room of that row is then too small and too dark, and lacks ten kinds of neighbor.
fn strictest_brief() -> Brief {
  brief = largest_brief()
  rooms = List.filled_by(200, i => Requirement {
    ..brief.rooms[i],
    min_area: 1_000_000,
    min_daylight: 1_000_000,
    next_to: List.filled_by(10, j => kind(i + 2 + j)).map(it => it),
    waivable: true,
  })

  Brief { ..brief, rooms }
}

// 1,000 rooms in a staggered row, so that the site has as many cells as it can. This one passes.
fn long_row() -> Plan {
  rooms = List.filled_by(1_000, i => Room {
    floor: 0,
    x: i * 100,
    y: i,
    width: 100,
    depth: 5_000,
    requirement: kind(i),
  })

  inner = List.filled_by(999, i => Door { floor: 0, x: (999 - i) * 100, y: 2_000 })
  Plan { rooms, doors: inner + [Door { floor: 0, x: 0, y: 2_000, kind: :entrance }] }
}

fn long_row_by_other_names() -> Plan {
  row = long_row()
  rooms =
    List.filled_by(1_000, i => Room { ..row.rooms[i], requirement: other_name(i, 5 + i / 200) })
  Plan { ..row, rooms }
}

// One hall that has every door and stair, each on lines of its own, beside scattered rooms.
fn many_doors() -> Plan {
  halls = [0, 1].map(floor => Room { floor, x: -9_000, y: -9_000, width: 8_000, depth: 8_000 })
  scattered = List.filled_by(998, i => Room {
    floor: 0,
    x: i * 20,
    y: i * 20,
    width: 10,
    depth: 10,
    requirement: kind(i),
  })

  south =
    List.filled_by(1_000, i => Door { floor: 0, x: -8_999 + i * 7, y: -9_000, kind: :entrance })
  west = List.filled_by(1_000, i => Door { floor: 0, x: -9_000, y: -8_999 + i * 7, kind: :exit })
  stairs = List.filled_by(200, i => Stair { floor: 0, x: -8_998 + i * 7, y: -8_998 + i * 7 })
  Plan { rooms: halls + scattered, doors: south + west, stairs }
}

fn heap_of_rooms() -> Plan {
  Plan {
    ..many_doors(),
    rooms: List.filled_by(1_000, i => Room {
      floor: 0,
      x: i,
      y: i,
      width: 1_000_000,
      depth: 1_000_000,
      requirement: kind(i),
    }),
  }
}

// ## The checks

// The town is every competition's organizer, and its whole jury.
data People { town: web.Client, architects: List<web.Client> }

// A competition, with its entries' plans and codes in the order of their architects.
data Contest { id: Text, closes_at: Moment, plans: List<Plan>, codes: List<Int> }

fn People.open(self, brief: Brief, closes_at: Moment, plans: List<Plan>) -> Contest {
  id = announce(@town, announcement_of(brief, closes_at))
  codes =
    List.filled_by(plans.size, i => enter(@architects[i], id, entry_of("Studio {i}", plans[i])))
  Contest { id, closes_at, plans, codes }
}

// With both lists set but empty, nobody may announce or enter.
fn People.check_empty_lists(self, contest: Contest) {
  announcement = announcement_of(largest_brief(), contest.closes_at)
  if status_of(@town, "POST", "/competitions", announcement) != 403 {
    panic("an announcement wasn't refused")
  }

  entry = entry_of("Studio 0", contest.plans[0])
  if status_of(@architects[0], "PUT", "/competitions/{contest.id}/entry", entry) != 403 {
    panic("an entry wasn't refused")
  }
}

// The first two plans differ only in the names that their rooms use.
fn People.check_reports_match_trials(self, contest: Contest) {
  Contest { id, closes_at, plans, codes } = contest
  trials = plans.map(
    plan => call(@town, "POST", "/competitions/{id}/trial", json.encode(plan)).root().json()
  )
  if trials[0] != trials[1] { panic("other names changed a report") }

  wait_for_stage(@town, id, "voting", closes_at + 60s)
  for i, code in codes {
    report = get(@town, "/competitions/{id}/reports/{code}").at("report").json()
    if report != trials[i] { panic("a report differs from its trial") }
  }
}

// Only the first two entries passed.
fn People.check_second_entry_can_win(self, contest: Contest) {
  vote_in_round_1(@town, contest.id, contest.codes[..1])
  sign(@town, contest.id)
  results = get(@architects[0], "/competitions/{contest.id}/results")
  if results.at("ranking").item(0).at("author").text() != "Studio 1" {
    panic("the wrong entry won")
  }
}

// The one entry has as many faults as the jury could be asked to waive.
fn People.check_longest_report_is_admitted(self, contest: Contest) {
  Contest { id, closes_at, codes, .. } = contest
  wait_for_stage(@town, id, "admission", closes_at + 60s)
  report = get(@town, "/competitions/{id}/reports/{codes[0]}")
  if report.at("report").at("faults").items().count() != 12_000 { panic("a fault is missing") }

  admit(@town, id, codes)
  sign(@town, id)
  if not get(@town, "/competitions/{id}/results").at("ranking").item(0).at("admitted").bool() {
    panic("the entry wasn't admitted")
  }
}

fn main() {
  url = settings.url("URL") else panic("URL isn't set")
  var server = start()
  plans = [long_row(), long_row_by_other_names(), many_doors(), heap_of_rooms()]
  people = People {
    town: join(url, "town"),
    architects: List.filled_by(plans.size, i => join(url, "architect{i}")),
  }

  // Both close together, so that the script waits only once.
  closes_at = Clock.now() + 15s
  costly = people.open(largest_brief(), closes_at, plans)
  strict = people.open(strictest_brief(), closes_at, [long_row_by_other_names()])

  // The checks below also show that the entries were really on the disk, and that competitions go
  // on as usual under empty lists.
  _ = exec.stop(server, :kill, 0s)
  server = start([
    exec.EnvVar { name: "ORGANIZERS", value: "" },
    exec.EnvVar { name: "ENTRANTS", value: "" },
  ])

  people.check_empty_lists(strict)
  people.check_reports_match_trials(costly)
  people.check_second_entry_can_win(costly)
  people.check_longest_report_is_admitted(strict)
  stop_cleanly(server)
}
