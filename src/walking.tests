import ./plan { Plan, Stair }
import ./samples { door, room }

fn walks(plan: Plan) -> List<Int?> { longest_walks(plan.rooms, Layout.of(plan), 800) }

test "a walk goes from the farthest corner, through doors and down stairs" {
  expect walks(samples.school_plan()) == [1_700, 1_800, 2_400, 2_500, 3_200, 3_200]
}

test "a corridor with an exit at each end is worst in the middle" {
  doors = [door(0, 100, :entrance), door(3_001, 100, :exit)]
  expect walks(Plan { rooms: [room(0, 0, 3_001, 200)], doors: copy doors }) == [1_601]
}

test "a room with no way out has no walk" {
  expect walks(Plan { rooms: [room(0, 0, 100, 100)] }) == [none]
}

type Offset = Int where 0 <= it <= 6
type Side = Int where 2 <= it <= 6
type Wall = south | north | west | east

// Four rooms of one size on each of two floors, with doors and stairs wherever they're drawn.
data Building { width: Side, depth: Side, doors: List<DrawnDoor>, stairs: List<(Offset, Offset)> }
data DrawnDoor { room: Offset, wall: Wall, offset: Offset }

fn Building.plan(self) -> Plan {
  rooms = List.filled_by(8, i => room(i % 2 * @width, i / 2 % 2 * @depth, @width, @depth, i / 4))
  doors = @doors.first_items(100).map(drawn => {
    owner = rooms[drawn.room]
    along_x = owner.x + 1 + drawn.offset % (@width - 1)
    along_y = owner.y + 1 + drawn.offset % (@depth - 1)
    (x, y) = match drawn.wall {
      :south => (along_x, Int(owner.y))
      :north => (along_x, owner.north())
      :west => (Int(owner.x), along_y)
      :east => (owner.east(), along_y)
    }

    is_inner = 0 < x < 2 * @width and 0 < y < 2 * @depth
    door(x, y, if is_inner { :inner } else { :entrance }, owner.floor)
  })

  Plan { rooms, doors, stairs: @stairs.first_items(100).map(((x, y)) => Stair { floor: 0, x, y }) }
}

// Floods the building a quarter of a centimeter at a time, which passes every room's worst spot. A
// stair is as long as one centimeter.
fn plain_walks(plan: Plan) -> List<Int?> {
  layout = Layout.of(plan)
  var worst = List<Int?>.filled(plan.rooms.size, none), seen = Set<(Int, Int, Int)>()
  var due = List.filled(5, List<(Int, Int, Int)>()), steps = 0
  for exit in layout.exits { due[0].push((exit.room, 4 * exit.x, 4 * exit.y)) }
  while due.any(spots => not spots.is_empty()) {
    while due[0].pop() is some((at, x, y)) {
      here = plan.rooms[at]
      is_inside = 4 * here.x <= x <= 4 * here.east() and 4 * here.y <= y <= 4 * here.north()
      if not is_inside or seen.has((at, x, y)) { continue }
      seen.add((at, x, y))
      worst[at] = steps.ceil_div(4)
      due[1].extend([(at, x - 1, y), (at, x + 1, y), (at, x, y - 1), (at, x, y + 1)])
      for passage in layout.passages {
        if (4 * passage.x, 4 * passage.y) == (x, y) and (passage.from == at or passage.to == at) {
          due[if passage.is_stair { 4 } else { 0 }].push((passage.from + passage.to - at, x, y))
        }
      }
    }

    _ = due.remove(0)
    due.push([])
    steps += 1
  }

  worst
}

test "walks match a plain flood of the building" (building: Building) {
  plan = building.plan()
  layout = Layout.of(plan)
  expected = plain_walks(plan)
  expect longest_walks(plan.rooms, layout, 1) == expected

  // Every outer door here is an entrance, so the rooms that can be left can be reached too.
  expect layout.reached_rooms(plan) == expected.map(walk => walk is not none)
}
