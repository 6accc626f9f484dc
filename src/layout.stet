// Works out which rooms a plan's doors and stairs lead between.
import ./outdoors { Outdoors, is_outdoors }
import ./plan { Door, Plan, Room, Stair }

// A door or a stair between two rooms, which can be walked either way.
pub data Passage { x: Int, y: Int, from: Size, to: Size, is_stair: Bool }

// A door to the outside. Every entrance is an exit too.
pub data Exit { x: Int, y: Int, room: Size, is_entrance: Bool }

// A door or a stair that's misplaced leads nowhere, and is listed by its position in the plan.
pub data Layout {
  passages: List<Passage> = [],
  exits: List<Exit> = [],
  misplaced_doors: List<Size> = [],
  misplaced_stairs: List<Size> = [],
}

// ## What it means to reach a room, in terms of the drawing alone

spec fn is_in_wall(door: Door, room: Room) -> Bool {
  (x, y) = (door.x - room.x, door.y - room.y)
  in_side_wall = (x == 0 or x == room.width) and 0 < y < room.depth
  in_end_wall = (y == 0 or y == room.depth) and 0 < x < room.width
  door.floor == room.floor and (in_side_wall or in_end_wall)
}

spec fn stands_in(stair: Stair, room: Room) -> Bool {
  0 < stair.x - room.x < room.width and 0 < stair.y - room.y < room.depth
}

spec fn leads_up(stair: Stair, lower: Room, upper: Room) -> Bool {
  lower.floor == stair.floor
    and upper.floor == stair.floor + 1
    and stands_in(stair, lower)
    and stands_in(stair, upper)
}

spec fn are_joined(plan: Plan, a: Int, b: Int) -> Bool {
  first = plan.rooms.get(a) else return false
  second = plan.rooms.get(b) else return false
  plan.doors.any(
    door => door.kind == :inner and is_in_wall(door, first) and is_in_wall(door, second)
  ) or plan.stairs.any(stair => leads_up(stair, first, second) or leads_up(stair, second, first))
}

// These are the square centimeters on each side of a door, whichever way its wall runs.
spec fn leads_outside(door: Door, rooms: [Room]) -> Bool {
  door.floor == 0
    and (is_outdoors(rooms, door.x, door.y) or is_outdoors(rooms, door.x - 1, door.y - 1))
}

spec fn has_entrance(plan: Plan, at: Int) -> Bool {
  room = plan.rooms.get(at) else return false
  plan.doors.any(
    door => door.kind == :entrance and is_in_wall(door, room) and leads_outside(door, plan.rooms)
  )
}

// Whether someone can come in from outdoors, and be in the room after that many doors and stairs.
spec fn has_route(plan: Plan, at: Int, steps: Int) -> Bool {
  decreases steps

  if steps <= 0 { return has_entrance(plan, at) }
  any previous in 0..plan.rooms.size {
    are_joined(plan, previous, at) and has_route(plan, previous, steps - 1)
  }
}

pub spec fn can_be_reached(plan: Plan, at: Int) -> Bool {
  any steps: Int { has_route(plan, at, steps) }
}

pub spec fn Layout.is_drawn_in(self, plan: Plan) -> Bool {
  @passages.all(it => are_joined(plan, it.from, it.to) and are_joined(plan, it.to, it.from))
    and @exits.all(exit => not exit.is_entrance or has_entrance(plan, exit.room))
}

// ## Reading the drawing

pub fn Layout.of(plan: Plan) -> Layout {
  claim result.is_drawn_in(plan)

  outdoors = Outdoors.around(plan.rooms)
  var layout = Layout {}
  for at, door in plan.doors {
    if inner_door(plan, door) is some(passage) {
      layout.passages.push(passage)
    } else if outer_door(plan, outdoors, door) is some(exit) {
      layout.exits.push(exit)
    } else {
      layout.misplaced_doors.push(at)
    }
  }

  for at, stair in plan.stairs {
    if flight(plan, stair) is some(passage) {
      layout.passages.push(passage)
    } else {
      layout.misplaced_stairs.push(at)
    }
  }

  layout
}

fn inner_door(plan: Plan, door: Door) -> Passage? {
  if door.kind != :inner { return none }
  from = try plan.rooms.find_where(room => room.has_in_wall(door))
  to = try plan.rooms.find_last_where(room => room.has_in_wall(door))
  if from == to { return none }
  Passage { x: door.x, y: door.y, from, to, is_stair: false }
}

fn outer_door(plan: Plan, outdoors: Outdoors, door: Door) -> Exit? {
  if door.kind == :inner or door.floor != 0 or not outdoors.is_at(door) { return none }
  if plan.rooms.count(room => room.touches(door)) != 1 { return none }
  room = try plan.rooms.find_where(it => it.has_in_wall(door))
  Exit { x: door.x, y: door.y, room, is_entrance: door.kind == :entrance }
}

fn flight(plan: Plan, stair: Stair) -> Passage? {
  from = try plan.rooms.find_where(room => room.surrounds(stair.floor, stair.x, stair.y))
  to = try plan.rooms.find_where(room => room.surrounds(stair.floor + 1, stair.x, stair.y))
  Passage { x: stair.x, y: stair.y, from, to, is_stair: true }
}

// Returns whether each room can be reached from an entrance. An emergency exit isn't a way in.
pub fn Layout.reached_rooms(self, plan: Plan) -> List<Bool> {
  proved require @is_drawn_in(plan)
  claim result.size == plan.rooms.size
  claim every at, is_reached in result {
    if is_reached { can_be_reached(plan, at) }
  }

  // The number of doors and stairs on the route that has been found to each room.
  var steps = List<Int?>.filled(plan.rooms.size, none)
  for exit in @exits {
    if exit.is_entrance { steps[exit.room] = 0 }
  }

  var has_spread = true
  while has_spread {
    invariant are_routes(plan, steps)

    has_spread = false
    for passage in @passages {
      (from, to) = if steps[passage.to] is none {
        (passage.from, passage.to)
      } else {
        (passage.to, passage.from)
      }

      if steps[from] is some(count) and steps[to] is none {
        steps[to] = count + 1
        has_spread = true
      }
    }
  }

  steps.map(count => count is not none)
}

spec fn are_routes(plan: Plan, steps: [Int?]) -> Bool {
  steps.size == plan.rooms.size and every at, found in steps {
    if found is some(count) { count >= 0 and has_route(plan, at, count) }
  }
}
