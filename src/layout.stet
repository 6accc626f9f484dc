// Works out which rooms a plan's doors and stairs lead between.
part proofs/layout

import ./outdoors { Outdoors, is_outdoors, outdoors_ignores_labels }
import ./plan { Door, Plan, Room, Stair, are_apart, is_same_drawing }

// A door or a stair between two rooms, which can be walked either way.
pub data Passage { x: Int, y: Int, from: Size, to: Size, is_stair: Bool }

// A door to the outside. Every entrance is an exit too.
pub data Exit { x: Int, y: Int, room: Size, is_entrance: Bool }

// A door or a stair that's misplaced leads nowhere, and is listed by its position in the plan.
pub data Layout {
  passages: List<Passage> = [],
  exits: List<Exit> = [],
  misplaced_doors: List<Size> = [],
  misplaced_stairs: List<Size> = [],
}

// ## What it means to reach a room, in terms of the drawing alone

spec fn is_in_wall(door: Door, room: Room) -> Bool {
  (x, y) = (door.x - room.x, door.y - room.y)
  in_side_wall = (x == 0 or x == room.width) and 0 < y < room.depth
  in_end_wall = (y == 0 or y == room.depth) and 0 < x < room.width
  door.floor == room.floor and (in_side_wall or in_end_wall)
}

spec fn stands_in(stair: Stair, room: Room) -> Bool {
  0 < stair.x - room.x < room.width and 0 < stair.y - room.y < room.depth
}

spec fn leads_up(stair: Stair, lower: Room, upper: Room) -> Bool {
  lower.floor == stair.floor
    and upper.floor == stair.floor + 1
    and stands_in(stair, lower)
    and stands_in(stair, upper)
}

spec fn are_joined(plan: Plan, a: Int, b: Int) -> Bool {
  first = plan.rooms.get(a) else return false
  second = plan.rooms.get(b) else return false
  plan.doors.any(
    door => door.kind == :inner and is_in_wall(door, first) and is_in_wall(door, second)
  ) or plan.stairs.any(stair => leads_up(stair, first, second) or leads_up(stair, second, first))
}

// These are the square centimeters on each side of a door, whichever way its wall runs.
spec fn leads_outside(door: Door, rooms: [Room]) -> Bool {
  door.floor == 0
    and (is_outdoors(rooms, door.x, door.y) or is_outdoors(rooms, door.x - 1, door.y - 1))
}

spec fn has_entrance(plan: Plan, at: Int) -> Bool {
  room = plan.rooms.get(at) else return false
  plan.doors.any(
    door => door.kind == :entrance and is_in_wall(door, room) and leads_outside(door, plan.rooms)
  )
}

// Whether someone can come in from outdoors, and be in the room after that many doors and stairs.
spec fn has_route(plan: Plan, at: Int, steps: Int) -> Bool {
  decreases steps

  if steps <= 0 { return has_entrance(plan, at) }
  any previous in 0..plan.rooms.size {
    are_joined(plan, previous, at) and has_route(plan, previous, steps - 1)
  }
}

pub spec fn can_be_reached(plan: Plan, at: Int) -> Bool {
  any steps: Int { has_route(plan, at, steps) }
}

// An inner door is in the walls of two rooms. Any other is in the wall of one, and touches no
// other.
spec fn is_door_placed(door: Door, rooms: [Room]) -> Bool {
  if door.kind == :inner {
    return any j in 0..rooms.size {
      any i in 0..j { is_in_wall(door, rooms[i]) and is_in_wall(door, rooms[j]) }
    }
  }

  leads_outside(door, rooms)
    and rooms.any(room => is_in_wall(door, room))
    and rooms.count(room => is_within(door, room)) == 1
}

spec fn is_within(door: Door, room: Room) -> Bool {
  door.floor == room.floor
    and 0 <= door.x - room.x <= room.width
    and 0 <= door.y - room.y <= room.depth
}

spec fn is_stair_placed(stair: Stair, rooms: [Room]) -> Bool {
  rooms.any(lower => rooms.any(upper => leads_up(stair, lower, upper)))
}

pub spec fn are_openings_placed(plan: Plan) -> Bool {
  plan.doors.all(door => is_door_placed(door, plan.rooms))
    and plan.stairs.all(stair => is_stair_placed(stair, plan.rooms))
}

// ## Reading the drawing

pub fn Layout.of(plan: Plan) -> Layout {
  claim result.is_drawn_in(plan)
  claim result.has_all_of(plan)

  outdoors = Outdoors.around(plan.rooms)
  var layout = Layout {}
  for at, door in plan.doors {
    invariant layout.misplaced_doors.is_empty()
      == plan.doors[..at].all(it => is_door_placed(it, plan.rooms))
    invariant every it in plan.doors[..at] {
      if inner_door(plan, it) is some(passage) { layout.passages.has(passage) }
    }

    invariant every it in plan.doors[..at] {
      if outer_door(plan, outdoors, it) is some(exit) { layout.exits.has(exit) }
    }

    if inner_door(plan, door) is some(passage) {
      layout.passages.push(passage)
    } else if outer_door(plan, outdoors, door) is some(exit) {
      layout.exits.push(exit)
    } else {
      layout.misplaced_doors.push(at)
    }
  }

  for at, stair in plan.stairs {
    invariant layout.misplaced_stairs.is_empty()
      == plan.stairs[..at].all(it => is_stair_placed(it, plan.rooms))

    if flight(plan, stair) is some(passage) {
      layout.passages.push(passage)
    } else {
      layout.misplaced_stairs.push(at)
    }
  }

  layout
}

fn inner_door(plan: Plan, door: Door) -> Passage? {
  claim (result is not none) == (door.kind == :inner and is_door_placed(door, plan.rooms))
  claim if result is some(passage) and are_apart(plan.rooms) {
    every at, room in plan.rooms {
      is_in_wall(door, room) == (at == passage.from or at == passage.to)
    }
  }

  if door.kind != :inner { return none }
  from = try plan.rooms.find_where(room => room.has_in_wall(door))
  to = try plan.rooms.find_last_where(room => room.has_in_wall(door))
  if from == to { return none }
  proof no_two_overlap(plan.rooms)
  Passage { x: door.x, y: door.y, from, to, is_stair: false }
}

fn outer_door(plan: Plan, outdoors: Outdoors, door: Door) -> Exit? {
  claim if outdoors.is_map_of(plan.rooms) {
    (result is not none) == (door.kind != :inner and is_door_placed(door, plan.rooms))
  }

  claim if result is some(exit) {
    exit.is_entrance == (door.kind == :entrance)
      and every at, room in plan.rooms { is_in_wall(door, room) == (at == exit.room) }
  }

  if door.kind == :inner or door.floor != 0 or not outdoors.is_at(door) { return none }
  if plan.rooms.count(room => room.touches(door)) != 1 { return none }
  room = try plan.rooms.find_where(it => it.has_in_wall(door))
  Exit { x: door.x, y: door.y, room, is_entrance: door.kind == :entrance }
}

fn flight(plan: Plan, stair: Stair) -> Passage? {
  claim (result is not none) == is_stair_placed(stair, plan.rooms)
  claim if result is some(passage) and are_apart(plan.rooms) {
    every a, lower in plan.rooms {
      every b, upper in plan.rooms {
        leads_up(stair, lower, upper) == (a == passage.from and b == passage.to)
      }
    }
  }

  from = try plan.rooms.find_where(room => room.surrounds(stair.floor, stair.x, stair.y))
  to = try plan.rooms.find_where(room => room.surrounds(stair.floor + 1, stair.x, stair.y))
  proof no_two_overlap(plan.rooms)
  Passage { x: stair.x, y: stair.y, from, to, is_stair: true }
}

// Returns whether each room can be reached from an entrance. An emergency exit isn't a way in.
pub fn Layout.reached_rooms(self, plan: Plan) -> List<Bool> {
  proved require @is_drawn_in(plan)
  claim result.size == plan.rooms.size
  claim every at, is_reached in result {
    if is_reached { can_be_reached(plan, at) }
  }

  claim if @has_every_way(plan) {
    every at, is_reached in result { is_reached or not can_be_reached(plan, at) }
  }

  // The number of doors and stairs on the route that has been found to each room.
  var steps = List<Int?>.filled(plan.rooms.size, none)
  for done, exit in @exits {
    invariant every it in @exits[..done] { not it.is_entrance or steps[it.room] is not none }

    if exit.is_entrance { steps[exit.room] = 0 }
  }

  var has_spread = true
  while has_spread {
    invariant are_routes(plan, steps)
    invariant has_spread or are_level(@passages, steps)

    has_spread = false
    for done, passage in @passages {
      invariant has_spread or are_level(@passages[..done], steps)

      (from, to) = if steps[passage.to] is none {
        (passage.from, passage.to)
      } else {
        (passage.to, passage.from)
      }

      if steps[from] is some(count) and steps[to] is none {
        steps[to] = count + 1
        has_spread = true
      }
    }
  }

  prove every at in 0..plan.rooms.size {
    every count: Int {
      if @has_every_way(plan) and has_route(plan, at, count) { steps[at] is not none }
    }
  } by {
    finds_every_route(self, plan, steps, at, count)
  }

  steps.map(count => count is not none)
}
