// Takes the largest brief and the costliest plans through the built server, from announcement to
// results, on a real socket and real files. It starts in an empty folder, with the program's path
// in PROGRAM, a free port in PORT, and its address in URL.
import exec
import json
import settings
import web
import ./support/contest {
  admit, announce, announcement_of, enter, entry_of, sign, vote_in_round_1, wait_for_stage,
}
import ./support/server { call, get, join, start, status_of, stop_cleanly }
import /src/brief { Brief, Requirement }
import /src/plan { Door, Plan, Room, Stair }

fn kind(number: Int) -> Text { "kind {number % 200}".pad_end(64, '.') }

fn other_name(number: Int, which: Int) -> Text {
  "kind {number % 200}, name {which}".pad_start(64, '.')
}

// In a row of rooms whose kinds go in order, each has the neighbor that it needs.
fn largest_brief() -> Brief {
  rooms = List.filled_by(200, i => {
    next_to = List.filled(10, kind(if i % 2 == 0 { i + 1 } else { i - 1 }))
    Requirement {
      name: kind(i),
      count: 5,
      min_area: 1,
      min_daylight: 1,
      next_to: next_to.map(it => it),
      also_called: List.filled_by(10, j => other_name(i, j)).map(it => it),
    }
  })

  Brief { rooms, max_walk: 1_000_000, stair_length: 800, daylight_clearance: 1_000_000 }
}

// Each room of that row is then too small and too dark, and lacks ten kinds of neighbor.
fn strictest_brief() -> Brief {
  brief = largest_brief()
  rooms = List.filled_by(200, i => Requirement {
    ..brief.rooms[i],
    min_area: 1_000_000,
    min_daylight: 1_000_000,
    next_to: List.filled_by(10, j => kind(i + 2 + j)).map(it => it),
    waivable: true,
  })

  Brief { ..brief, rooms }
}

// 1,000 rooms in a staggered row, so that the site has as many cells as it can. This one passes.
fn long_row() -> Plan {
  rooms = List.filled_by(1_000, i => Room {
    floor: 0,
    x: i * 100,
    y: i,
    width: 100,
    depth: 5_000,
    requirement: kind(i),
  })

  inner = List.filled_by(999, i => Door { floor: 0, x: (999 - i) * 100, y: 2_000 })
  Plan { rooms, doors: inner + [Door { floor: 0, x: 0, y: 2_000, kind: :entrance }] }
}

fn long_row_by_other_names() -> Plan {
  row = long_row()
  rooms =
    List.filled_by(1_000, i => Room { ..row.rooms[i], requirement: other_name(i, 5 + i / 200) })
  Plan { ..row, rooms }
}

// One hall that has every door and stair, each on lines of its own, beside scattered rooms.
fn many_doors() -> Plan {
  halls = [0, 1].map(floor => Room { floor, x: -9_000, y: -9_000, width: 8_000, depth: 8_000 })
  scattered = List.filled_by(998, i => Room {
    floor: 0,
    x: i * 20,
    y: i * 20,
    width: 10,
    depth: 10,
    requirement: kind(i),
  })

  south =
    List.filled_by(1_000, i => Door { floor: 0, x: -8_999 + i * 7, y: -9_000, kind: :entrance })
  west = List.filled_by(1_000, i => Door { floor: 0, x: -9_000, y: -8_999 + i * 7, kind: :exit })
  stairs = List.filled_by(200, i => Stair { floor: 0, x: -8_998 + i * 7, y: -8_998 + i * 7 })
  Plan { rooms: halls + scattered, doors: south + west, stairs }
}

fn heap_of_rooms() -> Plan {
  Plan {
    ..many_doors(),
    rooms: List.filled_by(1_000, i => Room {
      floor: 0,
      x: i,
      y: i,
      width: 1_000_000,
      depth: 1_000_000,
      requirement: kind(i),
    }),
  }
}

// The competition's one entry has as many faults as the jury could be asked to waive.
fn admit_longest_report(town: web.Client, id: Str, code: Int) {
  faults = get(town, "/competitions/{id}/reports/{code}").at("report").at("faults").items().count()
  if faults != 12_000 { panic("a fault is missing") }

  admit(town, id, [code])
  sign(town, id)
  if not get(town, "/competitions/{id}/results").at("ranking").item(0).at("admitted").bool() {
    panic("the entry wasn't admitted")
  }
}

fn main() {
  url = settings.url("URL") else panic("URL isn't set")
  var server = start()
  town = join(url, "town")
  plans = [long_row(), long_row_by_other_names(), many_doors(), heap_of_rooms()]
  architects = List.filled_by(plans.size, i => join(url, "architect{i}"))

  closes_at = Clock.now() + 15s
  announcement = announcement_of(largest_brief(), closes_at)
  id = announce(town, announcement)
  codes =
    List.filled_by(plans.size, i => enter(architects[i], id, entry_of("Studio {i}", plans[i])))

  strict_id = announce(town, announcement_of(strictest_brief(), closes_at))
  miss = entry_of("Studio 0", plans[1])
  miss_code = enter(architects[0], strict_id, miss)

  // The entries are really on the disk.
  _ = exec.stop(server, :kill, 0s)
  server = start([
    exec.EnvVar { name: "ORGANIZERS", value: "" },
    exec.EnvVar { name: "ENTRANTS", value: "" },
  ])

  // With those set but empty, nobody may announce or enter, and the rest goes on as usual.
  if status_of(town, "POST", "/competitions", announcement) != 403 {
    panic("an announcement wasn't refused")
  }

  if status_of(architects[0], "PUT", "/competitions/{strict_id}/entry", miss) != 403 {
    panic("an entry wasn't refused")
  }

  trials = plans.map(
    plan => call(town, "POST", "/competitions/{id}/trial", json.encode(plan)).root().json()
  )
  if trials[0] != trials[1] { panic("other names changed a report") }
  wait_for_stage(town, id, "voting", closes_at + 60s)
  for i, code in codes {
    report = get(town, "/competitions/{id}/reports/{code}").at("report").json()
    if report != trials[i] { panic("a report differs from its trial") }
  }

  vote_in_round_1(town, id, codes[..1])
  sign(town, id)
  results = get(architects[0], "/competitions/{id}/results")
  if results.at("ranking").item(0).at("author").text() != "Studio 1" {
    panic("the wrong entry won")
  }

  wait_for_stage(town, strict_id, "admission", closes_at + 60s)
  admit_longest_report(town, strict_id, miss_code)

  stop_cleanly(server)
}
