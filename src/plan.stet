// An architect's plan. Lengths are in centimeters, x runs east and y runs north.
//
// Rooms are known by their position in the list. A plan has no text of the architect's own, so it
// can be shown to jurors without giving away a name.
import json { Json }
import ./brief { Length, RequirementName, max_rooms }

pub type Coordinate = Int where -1_000_000 <= it <= 1_000_000

// The ground floor is 0, and basements are below it.
pub type Floor = Int where -20 <= it <= 200

// A rectangle whose south-west corner is at (x, y). Its walls have no thickness.
pub data Room {
  floor: Floor,
  x: Coordinate,
  y: Coordinate,
  width: Length,
  depth: Length,
  requirement: RequirementName? = none,  // A corridor, for instance, may be for none.
}

pub type Rooms = List<Room> where 1 <= it.size <= max_rooms, "must list 1 to 1,000 rooms"

pub data Plan { rooms: Rooms }
pub Plan is Json

pub fn Room.east(self) -> Int { @x + @width }
pub fn Room.north(self) -> Int { @y + @depth }
pub fn Room.area(self) -> Int { @width * @depth }

// Rooms that only touch don't overlap.
pub fn Room.overlaps(self, other: Room) -> Bool {
  @floor == other.floor
    and @x < other.east()
    and other.x < @east()
    and @y < other.north()
    and other.y < @north()
}
