// The check of a plan, and the report that it makes.
import json { Json }
import ./layout { Layout, can_be_reached }
import ./plan { Plan, Room }

pub data AtRoom { room: Size }
pub data AtDoor { door: Size }
pub data AtStair { stair: Size }
pub data RoomPair { room: Size, other_room: Size }

// A reason that a plan doesn't pass.
pub type Fault =
  | overlap(RoomPair)
  | misplaced_door(AtDoor)
  | misplaced_stair(AtStair)
  | unreachable(AtRoom)

pub Fault is Json { tag = :member("kind") }

pub data RoomMeasures { area: Int }

// `rooms` is in the plan's order.
pub data Report { passed: Bool, faults: List<Fault>, total_area: Int, rooms: List<RoomMeasures> }
pub Report is Json

// Whether the square centimeter to the north-east of (x, y) is part of the room.
spec fn covers(room: Room, floor: Int, x: Int, y: Int) -> Bool {
  room.floor == floor and room.x <= x < room.x + room.width and room.y <= y < room.y + room.depth
}

spec fn share_ground(a: Room, b: Room) -> Bool {
  any x: Int {
    any y: Int { covers(a, a.floor, x, y) and covers(b, a.floor, x, y) }
  }
}

spec fn are_apart(rooms: [Room]) -> Bool {
  every i in 0..rooms.size {
    every j in 0..i { not share_ground(rooms[i], rooms[j]) }
  }
}

pub fn measure(plan: Plan) -> Report {
  claim if result.passed { are_apart(plan.rooms) }
  claim if result.passed {
    every at in 0..plan.rooms.size { can_be_reached(plan, at) }
  }

  claim result.total_area == plan.rooms.sum(room => room.width * room.depth)
  claim result.rooms.size == plan.rooms.size
  claim every at, room in plan.rooms { result.rooms[at].area == room.width * room.depth }

  layout = Layout.of(plan)
  faults = overlap_faults(plan.rooms) + access_faults(plan, layout)
  Report {
    passed: faults.is_empty(),
    faults,
    total_area: plan.rooms.sum(room => room.area()),
    rooms: plan.rooms.map(room => RoomMeasures { area: room.area() }),
  }
}

// Each room is reported with just the first that it overlaps, since there could be half a million
// pairs.
fn overlap_faults(rooms: [Room]) -> List<Fault> {
  claim if result.is_empty() { are_apart(rooms) }

  var faults = List<Fault>()
  for at, room in rooms {
    if rooms[..at].find_where(earlier => room.overlaps(earlier)) is some(other_room) {
      faults.push(:overlap(RoomPair { room: at, other_room }))
    }
  }

  faults
}

fn access_faults(plan: Plan, layout: Layout) -> List<Fault> {
  proved require layout.is_drawn_in(plan)
  claim if result.is_empty() {
    every at in 0..plan.rooms.size { can_be_reached(plan, at) }
  }

  var faults = List<Fault>()
  for door in layout.misplaced_doors { faults.push(:misplaced_door(AtDoor { door })) }
  for stair in layout.misplaced_stairs { faults.push(:misplaced_stair(AtStair { stair })) }
  for room, is_reached in layout.reached_rooms(plan) {
    if not is_reached { faults.push(:unreachable(AtRoom { room })) }
  }

  faults
}
