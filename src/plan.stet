// An architect's plan. Lengths are in centimeters, x runs east and y runs north.
//
// Rooms are known by their position in the list. A plan has no text of the architect's own, so it
// can be shown to jurors without giving away a name.
import json { Json }
import ./brief { Brief, Length, Requirement, RequirementName, max_rooms, own_names }

pub type Coordinate = Int where -1_000_000 <= it <= 1_000_000

// The ground floor is 0, and basements are below it.
pub type Floor = Int where -20 <= it <= 200

// A rectangle whose south-west corner is at (x, y). Its walls have no thickness.
pub data Room {
  floor: Floor,
  x: Coordinate,
  y: Coordinate,
  width: Length,
  depth: Length,
  requirement: RequirementName? = none,  // A corridor, for instance, may be for none.
}

// An inner door joins two rooms. The others lead outside, and an exit is only a way out.
pub type DoorKind = inner | entrance | exit

// A point in a wall, and not at a corner.
pub data Door { floor: Floor, x: Coordinate, y: Coordinate, kind: DoorKind = :inner }

// A point inside a room, from which a flight leads up to the same point on the next floor.
pub data Stair { floor: Floor, x: Coordinate, y: Coordinate }

pub type Rooms = List<Room> where 1 <= it.size <= max_rooms, "must list 1 to 1,000 rooms"
pub type Doors = List<Door> where it.size <= 2_000, "must list at most 2,000 doors"
pub type Stairs = List<Stair> where it.size <= 200, "must list at most 200 stairs"

pub data Plan { rooms: Rooms, doors: Doors = [], stairs: Stairs = [] }
pub Plan is Json

// ## What it means for rooms to overlap or to be neighbors

// Whether the square centimeter to the north-east of (x, y) is part of the room.
spec fn covers(room: Room, floor: Int, x: Int, y: Int) -> Bool {
  room.floor == floor and room.x <= x < room.x + room.width and room.y <= y < room.y + room.depth
}

pub spec fn share_ground(a: Room, b: Room) -> Bool {
  any x: Int {
    any y: Int { covers(a, a.floor, x, y) and covers(b, a.floor, x, y) }
  }
}

pub spec fn are_apart(rooms: [Room]) -> Bool {
  every i in 0..rooms.size {
    every j in 0..i { not share_ground(rooms[i], rooms[j]) }
  }
}

// Whether a square centimeter of one room is side by side with a square centimeter of the other.
pub spec fn share_wall(a: Room, b: Room) -> Bool {
  not share_ground(a, b) and any x: Int {
    any y: Int { covers(a, a.floor, x, y) and is_beside(b, a.floor, x, y) }
  }
}

spec fn is_beside(room: Room, floor: Int, x: Int, y: Int) -> Bool {
  covers(room, floor, x - 1, y)
    or covers(room, floor, x + 1, y)
    or covers(room, floor, x, y - 1)
    or covers(room, floor, x, y + 1)
}

// ## Testing rooms

pub fn Room.east(self) -> Int { @x + @width }
pub fn Room.north(self) -> Int { @y + @depth }
pub fn Room.area(self) -> Int { @width * @depth }

// Rooms that only touch don't overlap.
pub fn Room.overlaps(self, other: Room) -> Bool {
  claim result == share_ground(self, other)

  // If the rooms have any square in common, they have this one.
  spec (x, y) = (max(@x, other.x), max(@y, other.y))
  prove covers(self, @floor, x, y) == (x < @east() and y < @north())
  @floor == other.floor
    and @x < other.east()
    and other.x < @east()
    and @y < other.north()
    and other.y < @north()
}

// Whether the point is inside the room, and not on a wall.
pub fn Room.surrounds(self, floor: Int, x: Int, y: Int) -> Bool {
  @floor == floor and @x < x < @east() and @y < y < @north()
}

pub fn Room.touches(self, door: Door) -> Bool {
  @floor == door.floor and @x <= door.x <= @east() and @y <= door.y <= @north()
}

pub fn Room.has_in_wall(self, door: Door) -> Bool {
  // A point that's in line with two walls is a corner.
  @touches(door) and (door.x == @x or door.x == @east()) != (door.y == @y or door.y == @north())
}

// Whether the rooms have a stretch of wall in common. A corner isn't enough.
pub fn Room.adjoins(self, other: Room) -> Bool {
  claim result == share_wall(self, other)

  // This is the room's square that's nearest to the south-west corner of the other.
  spec (x, y) = (min(max(@x, other.x), @east() - 1), min(max(@y, other.y), @north() - 1))
  prove covers(self, @floor, x, y)
  shared_width = min(@east(), other.east()) - max(@x, other.x)
  shared_depth = min(@north(), other.north()) - max(@y, other.y)
  @floor == other.floor
    and ((shared_width == 0 and shared_depth > 0) or (shared_depth == 0 and shared_width > 0))
}

pub fn Room.is_for(self, name: Str) -> Bool { @requirement is some(own) and own == name }

// ## Other names

// Whether the room gives one of the requirement's names.
pub spec fn Room.is_meant_as(self, wanted: Requirement) -> Bool {
  @requirement is some(label) and wanted.goes_by(label)
}

pub spec fn have_same_shapes(a: [Room], b: [Room]) -> Bool {
  a.size == b.size and every at in 0..a.size {
    a[at].floor == b[at].floor
      and a[at].x == b[at].x
      and a[at].y == b[at].y
      and a[at].width == b[at].width
      and a[at].depth == b[at].depth
  }
}

// Whether the plans differ in nothing but their rooms' labels.
pub spec fn is_same_drawing(a: Plan, b: Plan) -> Bool {
  have_same_shapes(a.rooms, b.rooms) and a.doors == b.doors and a.stairs == b.stairs
}

// The same drawing, in which each room gives its requirement's own name.
pub fn Plan.with_own_names(self, brief: Brief) -> Plan {
  claim is_same_drawing(result, self)
  claim every at, room in @rooms {
    every wanted in brief.rooms {
      result.rooms[at].is_for(wanted.name) == room.is_meant_as(wanted)
    }
  }

  claim every at, room in @rooms {
    brief.rooms.any(wanted => room.is_meant_as(wanted)) or result.rooms[at] == room
  }

  // So without other names, `measure` works on just the plan that it was given.
  claim if brief.rooms.all(wanted => wanted.also_called.is_empty()) { result == self }

  own = own_names(brief.rooms)
  rooms = @rooms.map(room => {
    if room.requirement is some(label) and own.get(label) is some(name) {
      Room { ..room, requirement: name }
    } else {
      room
    }
  })

  Plan { ..self, rooms }
}
