// The organizer's requirements for a building. Lengths are in centimeters, and areas in square
// centimeters, so every measurement is a whole number.
import json { Json }

pub const max_rooms = 1_000

pub type RequirementName = Text where not it.is_blank() and it.size <= 64, "must have 1 to 64 bytes"

pub type Length = Int where 1 <= it <= 1_000_000
pub type Area = Int where 1 <= it <= 1_000_000_000_000
pub type RoomCount = Int where 1 <= it <= max_rooms
pub type Neighbors = List<RequirementName> where it.size <= 10, "must list at most 10 requirements"
pub type OtherNames = List<RequirementName> where it.size <= 10, "must list at most 10 names"

// One kind of room. A plan needs at least `count` of them, and each has to meet the other fields.
pub data Requirement {
  name: RequirementName,
  count: RoomCount = 1,
  min_area: Area,
  max_area: Area? = none,
  min_daylight: Length? = none,  // the length of its walls that face open air
  next_to: Neighbors = [],       // It shares a wall with a room of each of these kinds.
  waivable: Bool = false,        // The jury may admit a plan that misses it.
  also_called: OtherNames = [],  // A room may give one of these in place of `name`.
} where min_area <= (max_area else min_area), "must not have a max_area below its min_area"

pub spec fn Requirement.goes_by(self, name: RequirementName) -> Bool {
  @name == name or @also_called.has(name)
}

spec fn has_every_name(own: Map<Text, RequirementName>, rooms: [Requirement]) -> Bool {
  every wanted in rooms {
    own.has(wanted.name) and every name in wanted.also_called { own.has(name) }
  }
}

// Maps each name that a room may give to the own name of a requirement that goes by it.
pub fn own_names(rooms: [Requirement]) -> Map<Text, RequirementName> {
  claim has_every_name(result, rooms)
  claim every name: RequirementName {
    if result.get(name) is some(found) {
      rooms.any(wanted => wanted.name == found and wanted.goes_by(name))
    }
  }

  var own = Map<Text, RequirementName>()
  for at, wanted in rooms {
    invariant has_every_name(own, rooms[..at])

    for i, name in wanted.also_called {
      invariant every it in wanted.also_called[..i] { own.has(it) }

      own[name] = wanted.name
    }

    own[wanted.name] = wanted.name
  }

  own
}

fn shares_no_name(rooms: [Requirement]) -> Bool {
  claim result == every one in rooms {
    every other in rooms {
      one.name == other.name
        or (not other.goes_by(one.name) and not one.also_called.any(it => other.goes_by(it)))
    }
  }

  own = own_names(rooms)
  rooms.all(wanted => {
    own.get(wanted.name) == wanted.name and wanted.also_called.all(it => own.get(it) == wanted.name)
  })
}

// A room names the requirement that it's for, so two with one name would both count it.
pub type Requirements = List<Requirement>
  where 1 <= it.size <= 200, "must list 1 to 200 requirements",
    every i in 0..it.size {
      every j in 0..i { it[i].name != it[j].name }
    }, "must have different names",
    // The first test shows that the briefs that were saved without other names still pass.
    it.all(wanted => wanted.also_called.is_empty()) or shares_no_name(it),
    "must not share a name in also_called"

pub data Brief {
  rooms: Requirements,
  max_walk: Length,            // from any point of any room to the nearest exit
  stair_length: Length,        // the walk from one floor to the next
  daylight_clearance: Length,  // how much open space a daylight wall has in front of it
}
  where rooms.all(room => room.next_to.all(name => rooms.any(other => other.name == name))),
    "must have a requirement for each name in next_to",
    rooms.sum(room => room.count) <= max_rooms, "must not ask for more than 1,000 rooms"

pub Brief is Json
