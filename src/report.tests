import ./samples { lettered_plan, room, school_brief, waiving_brief }

test "rooms may touch, or lie above one another, but not overlap" {
  first = room(0, 0, 500, 400)
  for (second, overlaps) in [
    (room(500, 0, 500, 400), false),
    (room(500, 400, 10, 10), false),
    (room(0, 0, 500, 400, floor: 1), false),
    (room(499, 399, 10, 10), true),
    (room(100, 100, 10, 10), true),    // inside the first
    (room(100, -100, 10, 900), true),  // across it, with no corner inside
    (first, true),
  ] {
    report = measure(school_brief(), Plan { rooms: [first, second] })
    expect report.faults.has(:overlap(RoomPair { room: 1, other_room: 0 })) == overlaps
  }
}

test "areas are exact, even for the largest plan" {
  report = measure(school_brief(), Plan { rooms: List.filled(1_000, room(0, 0, 999_999, 999_999)) })
  expect report.rooms[0].area == 999_998_000_001 and report.total_area == 999_998_000_001_000
}

test "the school passes, but not if its stair or a door is misplaced" {
  var school = samples.school_plan()
  expect measure(school_brief(), school).faults == []

  school.stairs[0].y = 1_000
  school.doors[1].y = 600
  report = measure(school_brief(), school)
  expect not report.passed and report.longest_walk is none
  expect report.faults == [
    :misplaced_door(AtDoor { door: 1 }),
    :misplaced_stair(AtStair { stair: 0 }),
    :unreachable(AtRoom { room: 1 }),
    :unreachable(AtRoom { room: 3 }),
    :unreachable(AtRoom { room: 4 }),
    :unreachable(AtRoom { room: 5 }),
  ]
}

fn faults_after(change: fn(edit Plan)) -> List<Fault> {
  var plan = samples.school_plan()
  change(edit plan)
  measure(school_brief(), plan).faults
}

test "each requirement is reported with its own rooms" {
  var plan = samples.school_plan()
  plan.rooms[5].requirement = none
  report = measure(school_brief(), plan)
  expect report.faults
    == [:too_few_rooms(CountMiss { requirement: "classroom", limit: 2, actual: 1 })]
  expect report.requirements == [
    Tally { name: "classroom", is_met: false, rooms: [4], area: 560_000 },
    Tally { name: "hall", is_met: true, rooms: [1], area: 700_000 },
    Tally { name: "kitchen", is_met: true, rooms: [2], area: 420_000 },
  ]
}

test "an area may equal a limit, but not pass it by a square centimeter" {
  for (min_area, max_area, faults) in [
    (700_000, 700_000, List<Fault>()),
    (700_001, 800_000, [:too_small(RoomMiss { room: 1, limit: 700_001, actual: 700_000 })]),
    (600_000, 699_999, [:too_large(RoomMiss { room: 1, limit: 699_999, actual: 700_000 })]),
  ] {
    brief = Brief { ..school_brief(), rooms: [Requirement { name: "hall", min_area, max_area }] }
    expect measure(brief, samples.school_plan()).faults == faults
  }
}

test "a neighbor has to share a stretch of wall, on the same floor" {
  lonely: Fault = :missing_neighbor(MissingNeighbor { room: 2, neighbor: "hall" })
  for (x, y, floor, is_neighbor) in [
    (1_000, -699, 0, true),
    (0, -700, 0, true),
    (1_000, -700, 0, false),
    (1_001, 0, 0, false),
    (1_000, 0, 1, false),
  ] {
    kitchen = room(x, y, 600, 700, floor, requirement: "kitchen")
    expect faults_after(plan => plan.rooms[2] = kitchen).has(lonely) != is_neighbor
  }
}

test "a room has one fault for each kind of neighbor that it lacks, however often that's listed" {
  var brief = school_brief()
  brief.rooms[2] = Requirement {
    ..brief.rooms[2],
    next_to: ["classroom", "hall", "kitchen", "classroom"],
  }

  expect measure(brief, samples.school_plan()).faults == [
    :missing_neighbor(MissingNeighbor { room: 2, neighbor: "classroom" }),
    :missing_neighbor(MissingNeighbor { room: 2, neighbor: "kitchen" }),
  ]
}

test "a room isn't its own neighbor" {
  paired = Requirement { name: "hall", min_area: 1, next_to: ["hall"] }
  expect not measure(Brief { ..school_brief(), rooms: [paired] }, samples.school_plan()).passed
}

test "a room needs as much daylight wall as its requirement says" {
  dark: List<Fault> = [:too_dark(RoomMiss { room: 1, limit: 1_701, actual: 1_700 })]
  for (min_daylight, faults) in [(1_700, List<Fault>()), (1_701, dark)] {
    hall = Requirement { name: "hall", min_area: 1, min_daylight }
    report = measure(Brief { ..school_brief(), rooms: [hall] }, samples.school_plan())
    expect report.rooms[1].daylight == 1_700 and report.faults == faults
  }
}

test "a walk may be as long as the limit, and no longer" {
  expect measure(Brief { ..school_brief(), max_walk: 3_200 }, samples.school_plan()).passed
  report = measure(Brief { ..school_brief(), max_walk: 3_199 }, samples.school_plan())
  expect report.longest_walk == 3_200
  expect report.faults == [
    :too_far_from_exit(RoomMiss { room: 4, limit: 3_199, actual: 3_200 }),
    :too_far_from_exit(RoomMiss { room: 5, limit: 3_199, actual: 3_200 }),
  ]
}

const all_three = "classroom hall kitchen"

test "a missing neighbor belongs to the room that lacks it, and not to the neighbor" {
  no_hall: Fault = :too_few_rooms(CountMiss { requirement: "hall", limit: 1, actual: 0 })
  lonely: Fault = :missing_neighbor(MissingNeighbor { room: 2, neighbor: "hall" })
  strict = measure(waiving_brief(), lettered_plan('L'))
  expect strict.faults == [no_hall, lonely] and not strict.admissible

  var brief = waiving_brief(all_three)
  brief.rooms[2] = Requirement { ..brief.rooms[2], next_to: ["hall", "classroom"] }
  lenient = measure(brief, lettered_plan('L'))
  expect lenient.admissible
    and lenient.faults
      == [no_hall, lonely, :missing_neighbor(MissingNeighbor { room: 2, neighbor: "classroom" })]
}

test "no brief waives an unreachable room, an overlap or a long walk" {
  brief = waiving_brief(all_three)
  narrow: Fault = :too_small(RoomMiss { room: 5, limit: 560_000, actual: 559_300 })
  var shut = lettered_plan('N'), wide = lettered_plan('N')
  _ = shut.doors.pop()
  wide.rooms[4].width = 801
  far = [4, 5].map(at => Fault.too_far_from_exit(RoomMiss {
    room: at,
    limit: 3_199,
    actual: 3_200,
  }))

  cases: List<(Report, List<Fault>)> = [
    (measure(brief, shut), [:unreachable(AtRoom { room: 5 })]),
    (measure(brief, wide), [:overlap(RoomPair { room: 5, other_room: 4 })]),
    (measure(Brief { ..brief, max_walk: 3_199 }, lettered_plan('N')), far),
  ]
  for (report, faults) in cases {
    expect report.faults == faults + [narrow] and not report.admissible
  }
}

// Each of these gives the school one kind of fault, or more.
type Flaw = small | missing | no_hall | large | dark | overlap | door | stair | shut | far
type Flaws = List<Flaw> where it.size <= 3

fn add_flaw(edit brief: Brief, edit plan: Plan, flaw: Flaw) {
  match flaw {
    :small => plan.rooms[2] = lettered_plan('K').rooms[2]
    :missing => plan.rooms[5].requirement = none
    :no_hall => plan.rooms[1].requirement = none
    :large => plan.rooms[1] = Room { ..plan.rooms[1], y: -200, depth: 900 }
    :dark => brief.rooms[0] = Requirement { ..brief.rooms[0], min_daylight: 5_000 }
    :overlap => plan.rooms[4].width = 801
    :door => plan.doors.push(samples.door(5, 5))
    :stair => plan.stairs.push(plan.Stair { floor: 1, x: 5, y: 5 })
    :shut => plan.doors[3] = plan.doors[4]
    :far => brief = Brief { ..brief, max_walk: 3_199 }
  }
}

// The requirement that a fault belongs to, if any.
fn owner(fault: Fault, plan: Plan) -> Text? {
  match fault {
    :too_few_rooms(it) => it.requirement
    :too_small(it) | :too_large(it) | :too_dark(it) => plan.rooms[it.room].requirement
    :missing_neighbor(it) => plan.rooms[it.room].requirement
    else => none
  }
}

test "a plan is admissible if it fails, and each fault belongs to a waivable requirement" (
  flaws: Flaws,
) {
  waived = each("", "classroom", "hall", "kitchen", "classroom hall", "hall kitchen", all_three)
  var brief = waiving_brief(waived), plan = samples.school_plan()
  for flaw in flaws { add_flaw(edit brief, edit plan, flaw) }
  report = measure(brief, plan)
  expect report.admissible
    == (not report.passed
      and report.faults.all(fault => owner(fault, plan) is some(name) and waived.words().has(name)))

  // Nothing else in the report depends on what's waivable.
  strict = Brief { ..brief, rooms: brief.rooms.map(it => Requirement { ..it, waivable: false }) }
  expect measure(strict, plan) == Report { ..report, admissible: false }
}

// Each room takes the name that its pick points to, among those of its own requirement.
test "a flawed plan gets the same report by any names as it does in a brief with no other names" (
  flaws: Flaws,
  picks: [u8; 6],
) {
  var plain = waiving_brief(each("", "classroom", all_three)), plan = samples.school_plan()
  for flaw in flaws { add_flaw(edit plain, edit plan, flaw) }

  var brief = copy plain, renamed = copy plan
  for at, wanted in plain.rooms {
    names: brief.OtherNames = ["{wanted.name} 2", wanted.name, "room {at}", "room {at}"]
    brief.rooms[at] = Requirement { ..wanted, also_called: names }
    for i, drawn in plan.rooms {
      if drawn.is_for(wanted.name) { renamed.rooms[i].requirement = names[picks[i] % 4] }
    }
  }

  expect measure(brief, renamed) == measure(plain, plan)
}
