import ./samples { SmallRoom, room }

// The daylight of a room of 400 by 300, which has 1,400 of wall, with a clearance of 200.
fn daylight_beside(others: [Room]) -> Int {
  wall_lengths([room(0, 0, 400, 300)] + copy others, 200)[0]
}

test "a wall loses just the stretches that have a room close in front" {
  expect daylight_beside([]) == 1_400
  expect daylight_beside([room(400, 100, 100, 500)]) == 1_200
  expect daylight_beside([room(599, 0, 100, 300)]) == 1_100
  expect daylight_beside([room(600, 0, 100, 300)]) == 1_400
  expect daylight_beside([room(0, -50, 100, 50), room(50, -150, 100, 50)]) == 1_250
}

test "a roof takes the daylight, but a small overhang or a lower floor doesn't" {
  expect daylight_beside([room(0, 0, 600, 300, floor: 2)]) == 1_100
  expect daylight_beside([room(0, 0, 599, 300, floor: 1)]) == 1_400
  expect daylight_beside([room(400, 0, 600, 300, floor: -1)]) == 1_400
}

test "a basement has no daylight" {
  expect wall_lengths([room(0, 0, 400, 300, floor: -1)], 200) == [0]
}

// Looks out from each centimeter of wall in turn.
fn plain_daylight(lit: Room, rooms: [Room], clearance: Int) -> Int {
  var views = List<(Int, Int, Int, Int)>()
  for x in lit.x..lit.x + lit.width {
    views.extend([(x, lit.y, 0, -1), (x, lit.y + lit.depth - 1, 0, 1)])
  }

  for y in lit.y..lit.y + lit.depth {
    views.extend([(lit.x, y, -1, 0), (lit.x + lit.width - 1, y, 1, 0)])
  }

  views.count(((x, y, dx, dy)) => {
    for distance in 1..=clearance {
      for other in rooms {
        is_in_the_way =
          other.floor == lit.floor or (other.floor > lit.floor and distance == clearance)
        if is_in_the_way and samples.has_square(other, x + dx * distance, y + dy * distance) {
          return false
        }
      }
    }

    lit.floor >= 0
  })
}

type Clearance = Int where 1 <= it <= 4

test "daylight matches a plain count" (drawn: List<SmallRoom>, clearance: Clearance) {
  rooms = drawn.map(small => small.room())
  expect wall_lengths(rooms, clearance) == rooms.map(lit => plain_daylight(lit, rooms, clearance))
}
