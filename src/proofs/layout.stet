// How a Layout matches its drawing, and why the search finds just the rooms that can be reached.
part of layout

// Whether the layout has only what's in the drawing.
pub spec fn Layout.is_drawn_in(self, plan: Plan) -> Bool {
  @passages.all(it => are_joined(plan, it.from, it.to) and are_joined(plan, it.to, it.from))
    and @exits.all(exit => not exit.is_entrance or has_entrance(plan, exit.room))
}

// Whether the layout notices a misplaced door or stair, and otherwise has every way through the
// plan. Where rooms overlap, one door may be in three walls, and the layout only joins two of them.
pub spec fn Layout.has_all_of(self, plan: Plan) -> Bool {
  (@misplaced_doors.is_empty() and @misplaced_stairs.is_empty()) == are_openings_placed(plan)
    and if are_openings_placed(plan) and are_apart(plan.rooms) { @has_every_way(plan) }
}

spec fn Layout.has_every_way(self, plan: Plan) -> Bool {
  every a in 0..plan.rooms.size {
    (not has_entrance(plan, a) or has_way_in(@exits, a)) and every b in 0..plan.rooms.size {
      a == b or not are_joined(plan, a, b) or has_passage(@passages, a, b)
    }
  }
}

spec fn has_way_in(exits: [Exit], at: Int) -> Bool {
  exits.any(exit => exit.is_entrance and exit.room == at)
}

spec fn has_passage(passages: [Passage], a: Int, b: Int) -> Bool {
  passages.any(it => (it.from == a and it.to == b) or (it.from == b and it.to == a))
}

spec fn are_routes(plan: Plan, steps: [Int?]) -> Bool {
  steps.size == plan.rooms.size and every at, found in steps {
    if found is some(count) { count >= 0 and has_route(plan, at, count) }
  }
}

// Whether each passage has had both of its rooms reached, or neither.
spec fn are_level(passages: [Passage], steps: [Int?]) -> Bool {
  passages.all(it => (steps.get(it.from) is some(some(_))) == (steps.get(it.to) is some(some(_))))
}

proof fn finds_every_route(layout: Layout, plan: Plan, steps: [Int?], at: Int, count: Int) {
  require steps.size == plan.rooms.size and 0 <= at < steps.size
  require layout.has_every_way(plan) and are_level(layout.passages, steps)
  require every it in layout.exits { not it.is_entrance or steps.get(it.room) is some(some(_)) }
  require has_route(plan, at, count)
  claim steps[at] is not none
  decreases count

  if count > 0 {
    prove every previous in 0..plan.rooms.size {
      if has_route(plan, previous, count - 1) { steps[previous] is not none }
    } by {
      finds_every_route(layout, plan, steps, previous, count - 1)
    }
  }
}

proof fn no_two_overlap(rooms: [Room]) {
  claim if are_apart(rooms) {
    every i, one in rooms {
      every j, other in rooms { i == j or not one.overlaps(other) }
    }
  }
}

// ## Labels make no difference

proof fn outer_door_ignores_labels(a: Plan, b: Plan, door: Door) {
  require is_same_drawing(a, b)
  claim leads_outside(door, a.rooms) == leads_outside(door, b.rooms)

  // These are the squares on each side of the door.
  outdoors_ignores_labels(a.rooms, b.rooms, door.x, door.y)
  outdoors_ignores_labels(a.rooms, b.rooms, door.x - 1, door.y - 1)
}

proof fn route_ignores_labels(a: Plan, b: Plan, at: Int, steps: Int) {
  require is_same_drawing(a, b)
  claim has_route(a, at, steps) == has_route(b, at, steps)
  decreases steps

  if steps <= 0 {
    prove every door in a.doors {
      leads_outside(door, a.rooms) == leads_outside(door, b.rooms)
    } by {
      outer_door_ignores_labels(a, b, door)
    }
  } else {
    prove every previous in 0..a.rooms.size {
      has_route(a, previous, steps - 1) == has_route(b, previous, steps - 1)
        and are_joined(a, previous, at) == are_joined(b, previous, at)
    } by {
      route_ignores_labels(a, b, previous, steps - 1)
    }
  }
}

pub proof fn access_ignores_labels(a: Plan, b: Plan) {
  require is_same_drawing(a, b)
  claim are_openings_placed(a) == are_openings_placed(b)
  claim every at in 0..a.rooms.size { can_be_reached(a, at) == can_be_reached(b, at) }

  prove every door in a.doors {
    is_door_placed(door, a.rooms) == is_door_placed(door, b.rooms)
  } by {
    outer_door_ignores_labels(a, b, door)
  }

  prove every at in 0..a.rooms.size {
    every steps: Int { has_route(a, at, steps) == has_route(b, at, steps) }
  } by {
    route_ignores_labels(a, b, at, steps)
  }
}
