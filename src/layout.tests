import ./samples { door, room }

// Two rooms side by side, with a third above the first.
fn house(doors: [Door], stairs: [Stair] = []) -> Plan {
  rooms = [room(0, 0, 400, 300), room(400, 100, 400, 300), room(0, 0, 400, 300, floor: 1)]
  Plan { rooms: copy rooms, doors: copy doors, stairs: copy stairs }
}

fn reached(plan: Plan) -> List<Bool> { Layout.of(plan).reached_rooms(plan) }

test "rooms are reached through doors and stairs, from an entrance" {
  (inner, stair) = (door(400, 200), Stair { floor: 0, x: 50, y: 50 })
  entrance = door(800, 200, :entrance)
  expect reached(house([inner, entrance], [stair])) == [true, true, true]
  expect reached(house([inner, entrance])) == [true, true, false]
  expect reached(house([entrance], [stair])) == [false, true, false]
  expect reached(house([inner, door(800, 200, :exit)], [stair])) == [false, false, false]
}

test "a misplaced door leads nowhere" {
  misplaced = each(
    door(200, 100),             // in the middle of a room
    door(400, 50),              // an inner door in an outside wall
    door(400, 100),             // at one room's corner
    door(400, 200, floor: 1),   // where only the floor below has two rooms
    door(400, 200, :entrance),  // between two rooms
    door(400, 100, :entrance),  // where another room's corner meets the wall
    door(0, 0, :entrance),
    door(900, 900, :exit),
    door(0, 100, :exit, floor: 1),  // into thin air
  )

  expect Layout.of(house([misplaced])) == Layout { misplaced_doors: [0] }
}

test "a stair has to stand inside a room on both of its floors" {
  misplaced = each(
    Stair { floor: 0, x: 500, y: 200 },
    Stair { floor: 0, x: 400, y: 200 },
    Stair { floor: 1, x: 50, y: 50 },
    Stair { floor: -1, x: 50, y: 50 },
  )

  expect Layout.of(house([], [misplaced])) == Layout { misplaced_stairs: [0] }
}

test "the end of a row of 1,000 rooms is reached, with the doors listed from the far end" {
  rooms = List.filled_by(1_000, i => room(i * 100, 0, 100, 100))
  doors = List.filled_by(999, i => door((999 - i) * 100, 50)) + [door(0, 50, :entrance)]
  expect reached(Plan { rooms, doors }).all(is_reached => is_reached)
}

test "an entrance from a closed courtyard is misplaced" {
  plan = Plan {
    rooms: [
      room(0, 0, 300, 100),
      room(0, 100, 100, 100),
      room(200, 100, 100, 100),
      room(0, 200, 300, 100),
    ],
    doors: [door(150, 100, :entrance), door(150, 300, :entrance)],
  }

  expect Layout.of(plan).misplaced_doors == [0] and reached(plan) == [false, false, false, true]
}
