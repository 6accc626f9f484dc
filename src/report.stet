// The check of a plan, and the report that it makes.
import json { Json }
import ./brief { Brief, Requirement }
import ./daylight
import ./layout { Layout, access_ignores_labels, are_openings_placed, can_be_reached }
import ./plan { Plan, Room, are_apart, is_same_drawing, share_wall }
import ./walking

pub data AtRoom { room: Size }
pub data AtDoor { door: Size }
pub data AtStair { stair: Size }
pub data RoomPair { room: Size, other_room: Size }
pub data MissingNeighbor { room: Size, neighbor: Text }

// `limit` is the brief's figure, and `actual` the plan's. They're none only in a report that was
// saved without them.
pub data RoomMiss { room: Size, limit: Int? = none, actual: Int? = none }
pub data CountMiss { requirement: Text, limit: Int? = none, actual: Int? = none }

// A reason that a plan doesn't pass.
pub type Fault =
  | overlap(RoomPair)
  | misplaced_door(AtDoor)
  | misplaced_stair(AtStair)
  | unreachable(AtRoom)
  | too_far_from_exit(RoomMiss)
  | too_few_rooms(CountMiss)
  | too_small(RoomMiss)
  | too_large(RoomMiss)
  | too_dark(RoomMiss)
  | missing_neighbor(MissingNeighbor)

pub Fault is Json { tag = :member("kind") }

// `walk` is none if the room has no way out.
pub data RoomMeasures { area: Int, daylight: Int, walk: Int? }

// The rooms that were counted toward one requirement, and their total area.
pub data Tally { name: Text, is_met: Bool, rooms: List<Size>, area: Int }

// `requirements` is in the brief's order, and `rooms` in the plan's.
pub data Report {
  passed: Bool,
  // It didn't pass, but all of its faults are ones that the jury may waive.
  admissible: Bool = false,
  faults: List<Fault>,
  total_area: Int,
  longest_walk: Int?,  // This is none if any room has no way out.
  requirements: List<Tally>,
  rooms: List<RoomMeasures>,
}

pub Report is Json

spec fn is_labeled(room: Room, name: Str) -> Bool { room.requirement is some(own) and own == name }

// Whether the tally has this name, just the rooms that give it, once each, and their area.
spec fn Tally.is_exact(self, rooms: [Room], name: Str) -> Bool {
  @name == name
    and @rooms == range_list(0, rooms.size).filter(at => is_labeled(rooms[at], name))
    and @area == rooms.sum(room => if is_labeled(room, name) { room.width * room.depth } else { 0 })
}

spec fn suits(wanted: Requirement, room: Room, daylight: Int, rooms: [Room]) -> Bool {
  area = room.width * room.depth
  wanted.min_area <= area
    and (wanted.max_area is not some(most) or area <= most)
    and (wanted.min_daylight is not some(least) or daylight >= least)
    and has_neighbors(wanted, room, rooms)
}

spec fn has_neighbors(wanted: Requirement, room: Room, rooms: [Room]) -> Bool {
  every name in wanted.next_to {
    any other in rooms { is_labeled(other, name) and share_wall(room, other) }
  }
}

// `lit` has the length of each room's daylight walls.
spec fn is_met(wanted: Requirement, rooms: [Room], lit: [Int]) -> Bool {
  opaque

  rooms.count(room => is_labeled(room, wanted.name)) >= wanted.count and every at, room in rooms {
    if is_labeled(room, wanted.name) { suits(wanted, room, lit.get(at) else 0, rooms) }
  }
}

spec fn is_accessible(plan: Plan) -> Bool {
  are_openings_placed(plan) and every at in 0..plan.rooms.size { can_be_reached(plan, at) }
}

// A plan passes if nothing is wrong with it, and only then. It's admissible if it misses some
// waivable requirements, and nothing else is wrong with it. Daylight and walks are judged by the
// report's own figures, which are only tested.
spec fn Report.has_true_verdict(self, brief: Brief, plan: Plan) -> Bool {
  is_sound = are_apart(plan.rooms)
    and is_accessible(plan)
    and @rooms.all(room => (room.walk else 0) <= brief.max_walk)
  @requirements.size == brief.rooms.size
    and @passed == (is_sound and @requirements.all(it => it.is_met))
    and @admissible
      == (not @passed
        and is_sound
        and every at, wanted in brief.rooms { wanted.waivable or @requirements[at].is_met })
}

spec fn Report.has_exact_areas(self, rooms: [Room]) -> Bool {
  @total_area == rooms.sum(room => room.width * room.depth)
    and @rooms.size == rooms.size
    and every at, room in rooms { @rooms[at].area == room.width * room.depth }
}

pub fn measure(brief: Brief, plan: Plan) -> Report {
  claim if result.passed or result.admissible { are_apart(plan.rooms) }
  claim if result.passed or result.admissible {
    every at in 0..plan.rooms.size { can_be_reached(plan, at) }
  }

  claim result.has_true_verdict(brief, plan)
  claim result.has_exact_areas(plan.rooms)
  claim every at, wanted in brief.rooms {
    result.requirements[at].is_met
      == is_met(wanted, plan.with_own_names(brief).rooms, result.rooms.map(room => room.daylight))
  }

  // A tally is under its requirement's own name, and has the rooms that give any of its names.
  claim every at, wanted in brief.rooms {
    result.requirements[at].name == wanted.name
      and result.requirements[at].rooms
        == range_list(0, plan.rooms.size).filter(i => plan.rooms[i].is_meant_as(wanted))
      and result.requirements[at].area == plan.rooms.sum(room => if room.is_meant_as(wanted) {
        room.width * room.depth
      } else {
        0
      })
  }

  // No room is counted toward two requirements.
  claim every i, one in result.requirements {
    every j, other in result.requirements {
      if i != j {
        every room in one.rooms { not other.rooms.has(room) }
      }
    }
  }

  claim result == measure_by_own_names(brief, plan.with_own_names(brief))

  named = plan.with_own_names(brief)
  proof access_ignores_labels(named, plan)
  prove are_apart(named.rooms) == are_apart(plan.rooms)
  prove every wanted in brief.rooms {
    range_list(0, named.rooms.size).filter(i => is_labeled(named.rooms[i], wanted.name))
      == range_list(0, plan.rooms.size).filter(i => plan.rooms[i].is_meant_as(wanted))
  }

  prove every wanted in brief.rooms {
    named.rooms.sum(room => if is_labeled(room, wanted.name) { room.width * room.depth } else { 0 })
      == plan.rooms.sum(room => if room.is_meant_as(wanted) { room.width * room.depth } else { 0 })
  }

  measure_by_own_names(brief, named)
}

// A plan gets the same report whichever of a requirement's names its rooms use.
pub proof fn names_make_no_difference(brief: Brief, a: Plan, b: Plan) {
  require is_same_drawing(a, b)
  require every at in 0..a.rooms.size {
    a.rooms[at].requirement == b.rooms[at].requirement
      or brief.rooms.any(it => a.rooms[at].is_meant_as(it) and b.rooms[at].is_meant_as(it))
  }

  claim if measure(brief, a) returns one {
    if measure(brief, b) returns other { one == other }
  }

  prove a.with_own_names(brief) == b.with_own_names(brief)
}

// This and the functions below know nothing of other names.
fn measure_by_own_names(brief: Brief, plan: Plan) -> Report {
  claim result.has_true_verdict(brief, plan)
  claim result.has_exact_areas(plan.rooms)
  claim every at, wanted in brief.rooms {
    result.requirements[at].is_met
      == is_met(wanted, plan.rooms, result.rooms.map(room => room.daylight))
  }

  claim every at, wanted in brief.rooms {
    result.requirements[at].is_exact(plan.rooms, wanted.name)
  }

  layout = Layout.of(plan)
  lit = daylight.wall_lengths(plan.rooms, brief.daylight_clearance)
  walks = walking.longest_walks(plan.rooms, layout, brief.stair_length)
  shortfalls = brief.rooms.map(wanted => requirement_faults(wanted, plan.rooms, lit))
  never_waived =
    overlap_faults(plan.rooms) + access_faults(plan, layout) + walk_faults(walks, brief.max_walk)
  faults = never_waived + shortfalls.flat_map(it => it)
  prove shortfalls.flat_map(it => it).is_empty() == shortfalls.all(it => it.is_empty())

  rooms = List.filled_by(plan.rooms.size, at => RoomMeasures {
    area: plan.rooms[at].area(),
    daylight: lit[at],
    walk: walks[at],
  })

  prove rooms.map(room => room.daylight) == lit
  Report {
    passed: faults.is_empty(),
    admissible: not faults.is_empty()
      and never_waived.is_empty()
      and are_waivable(shortfalls, brief),
    faults,
    total_area: plan.rooms.sum(room => room.area()),
    longest_walk: if walks.has(none) { none } else { walks.filter_map(walk => walk).max() },
    requirements: List.filled_by(
      brief.rooms.size,
      at => tally(brief.rooms[at].name, plan.rooms, shortfalls[at].is_empty()),
    ),
    rooms,
  }
}

// `shortfalls` has each requirement's faults, in the brief's order.
fn are_waivable(shortfalls: [List<Fault>], brief: Brief) -> Bool {
  for at, wanted in brief.rooms {
    if not wanted.waivable and not shortfalls[at].is_empty() { return false }
  }

  true
}

// Each room is reported with just the first that it overlaps, since there could be half a million
// pairs.
fn overlap_faults(rooms: [Room]) -> List<Fault> {
  claim result.is_empty() == are_apart(rooms)

  var faults = List<Fault>()
  for at, room in rooms {
    if rooms[..at].find_where(earlier => room.overlaps(earlier)) is some(other_room) {
      faults.push(:overlap(RoomPair { room: at, other_room }))
    }
  }

  faults
}

fn access_faults(plan: Plan, layout: Layout) -> List<Fault> {
  proved require layout.is_drawn_in(plan) and layout.has_all_of(plan)
  claim if are_apart(plan.rooms) { result.is_empty() == is_accessible(plan) }
  claim if result.is_empty() {
    every at in 0..plan.rooms.size { can_be_reached(plan, at) }
  }

  var faults = List<Fault>()
  for door in layout.misplaced_doors { faults.push(:misplaced_door(AtDoor { door })) }
  for stair in layout.misplaced_stairs { faults.push(:misplaced_stair(AtStair { stair })) }
  for room, is_reached in layout.reached_rooms(plan) {
    if not is_reached { faults.push(:unreachable(AtRoom { room })) }
  }

  faults
}

// A room with no way out has no way in either, and is reported as unreachable.
fn walk_faults(walks: [Int?], max_walk: Int) -> List<Fault> {
  claim result.is_empty() == walks.all(walk => walk is not some(distance) or distance <= max_walk)

  var faults = List<Fault>()
  for room, walk in walks {
    if walk is some(distance) and distance > max_walk {
      faults.push(:too_far_from_exit(RoomMiss { room, limit: max_walk, actual: distance }))
    }
  }

  faults
}

fn tally(name: Str, rooms: [Room], is_met: Bool) -> Tally {
  claim result.is_exact(rooms, name) and result.is_met == is_met

  var counted = List<Size>(), area = 0
  for at, room in rooms {
    if room.is_for(name) {
      counted.push(at)
      area += room.area()
    }
  }

  Tally { name, is_met, rooms: counted, area }
}

// Every room that's for the requirement has to meet it, even beyond the count. Otherwise a cupboard
// that was called a hall could stand in as a kitchen's neighbor.
fn requirement_faults(wanted: Requirement, rooms: [Room], lit: [Int]) -> List<Fault> {
  claim result.is_empty() == is_met(wanted, rooms, lit)

  var faults = List<Fault>()
  count = rooms.count(room => room.is_for(wanted.name))
  if count < wanted.count {
    faults.push(:too_few_rooms(CountMiss {
      requirement: wanted.name,
      limit: wanted.count,
      actual: count,
    }))
  }

  for at, room in rooms {
    if not room.is_for(wanted.name) { continue }
    if room.area() < wanted.min_area {
      faults.push(:too_small(RoomMiss { room: at, limit: wanted.min_area, actual: room.area() }))
    }

    if wanted.max_area is some(most) and room.area() > most {
      faults.push(:too_large(RoomMiss { room: at, limit: most, actual: room.area() }))
    }

    if wanted.min_daylight is some(least) and lit[at] < least {
      faults.push(:too_dark(RoomMiss { room: at, limit: least, actual: lit[at] }))
    }

    for neighbor in missing_neighbors(wanted, room, rooms) {
      faults.push(:missing_neighbor(MissingNeighbor { room: at, neighbor }))
    }
  }

  faults
}

// Each kind is listed once, even if `next_to` repeats it.
fn missing_neighbors(wanted: Requirement, room: Room, rooms: [Room]) -> List<Text> {
  claim result.is_empty() == has_neighbors(wanted, room, rooms)

  var missing = List<Text>()
  for name in wanted.next_to {
    if not rooms.any(other => room.adjoins(other) and other.is_for(name)) {
      missing.push_unique(name)
    }
  }

  missing
}
