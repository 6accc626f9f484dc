import ./samples { room }

test "rooms may touch, or lie above one another, but not overlap" {
  first = room(0, 0, 500, 400)
  for (second, overlaps) in [
    (room(500, 0, 500, 400), false),
    (room(500, 400, 10, 10), false),
    (room(0, 0, 500, 400, floor: 1), false),
    (room(499, 399, 10, 10), true),
    (room(100, 100, 10, 10), true),    // inside the first
    (room(100, -100, 10, 900), true),  // across it, with no corner inside
    (first, true),
  ] {
    report = measure(Plan { rooms: [first, second] })
    expect report.faults.has(:overlap(RoomPair { room: 1, other_room: 0 })) == overlaps
  }
}

test "areas are exact, even for the largest plan" {
  report = measure(Plan { rooms: List.filled(1_000, room(0, 0, 999_999, 999_999)) })
  expect report.rooms[0].area == 999_998_000_001 and report.total_area == 999_998_000_001_000
}

test "the school passes, but not if its stair or a door is misplaced" {
  var school = samples.school_plan()
  expect measure(school).faults == []

  school.stairs[0].y = 1_000
  school.doors[1].y = 600
  report = measure(school)
  expect not report.passed
  expect report.faults == [
    :misplaced_door(AtDoor { door: 1 }),
    :misplaced_stair(AtStair { stair: 0 }),
    :unreachable(AtRoom { room: 1 }),
    :unreachable(AtRoom { room: 3 }),
    :unreachable(AtRoom { room: 4 }),
    :unreachable(AtRoom { room: 5 }),
  ]
}
