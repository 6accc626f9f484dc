import ./samples { door, room }

// Four wings that meet only at their corners, around a courtyard from (100, 100) to (200, 200).
fn wings() -> List<Room> {
  [
    room(100, 0, 100, 100),
    room(0, 100, 100, 100),
    room(200, 100, 100, 100),
    room(100, 200, 100, 100),
  ]
}

test "a closed courtyard isn't outdoors" {
  outdoors = Outdoors.around(wings())
  expect not outdoors.is_at(each(door(150, 100), door(100, 150), door(200, 150), door(150, 200)))
  expect outdoors.is_at(each(door(150, 0), door(0, 150), door(300, 150), door(150, 300)))
}

test "a courtyard is outdoors if there's a way out of it, even under an upper floor" {
  var rooms = wings()
  rooms[3].floor = 1
  expect Outdoors.around(rooms).is_at(door(100, 150))
}
