// The organizer's requirements for a building. Lengths are in centimeters, and areas in square
// centimeters, so every measurement is a whole number.
import json { Json }

pub const max_rooms = 1_000

pub type RequirementName = Text where not it.is_blank() and it.size <= 64, "must have 1 to 64 bytes"

pub type Length = Int where 1 <= it <= 1_000_000
pub type Area = Int where 1 <= it <= 1_000_000_000_000
pub type RoomCount = Int where 1 <= it <= max_rooms
pub type Neighbors = List<RequirementName> where it.size <= 10, "must list at most 10 requirements"

// One kind of room. A plan needs at least `count` of them, and each has to meet the other fields.
pub data Requirement {
  name: RequirementName,
  count: RoomCount = 1,
  min_area: Area,
  max_area: Area? = none,
  min_daylight: Length? = none,  // the length of its walls that face open air
  next_to: Neighbors = [],       // It shares a wall with a room of each of these kinds.
  waivable: Bool = false,        // The jury may admit a plan that misses it.
} where min_area <= (max_area else min_area), "must not have a max_area below its min_area"

// A room names the requirement that it's for, so two with one name would both count it.
pub type Requirements = List<Requirement>
  where 1 <= it.size <= 200, "must list 1 to 200 requirements",
    every i in 0..it.size {
      every j in 0..i { it[i].name != it[j].name }
    }, "must have different names"

pub data Brief {
  rooms: Requirements,
  max_walk: Length,            // from any point of any room to the nearest exit
  stair_length: Length,        // the walk from one floor to the next
  daylight_clearance: Length,  // how much open space a daylight wall has in front of it
}
  where rooms.all(room => room.next_to.all(name => rooms.any(other => other.name == name))),
    "must have a requirement for each name in next_to",
    rooms.sum(room => room.count) <= max_rooms, "must not ask for more than 1,000 rooms"

pub Brief is Json
