// A small school, for the other tests to start from.
import ./brief { Brief, Requirement }
import ./plan { Door, DoorKind, Plan, Room, Stair }

pub fn school_brief() -> Brief {
  classroom = Requirement { name: "classroom", count: 2, min_area: 560_000, min_daylight: 700 }
  hall = Requirement { name: "hall", min_area: 400_000, max_area: 800_000 }
  kitchen = Requirement { name: "kitchen", min_area: 200_000, next_to: ["hall"] }
  Brief {
    rooms: [classroom, hall, kitchen],
    max_walk: 3_500,
    stair_length: 800,
    daylight_clearance: 300,
  }
}

// The same, with these requirements waivable.
pub fn waiving_brief(names: Str = "classroom hall") -> Brief {
  brief = school_brief()
  rooms = brief.rooms.map(it => Requirement { ..it, waivable: names.words().has(it.name) })
  Brief { ..brief, rooms }
}

// The same, with other names for the classroom, which is waivable, and for the hall.
pub fn brief_with_other_names() -> Brief {
  var brief = waiving_brief("classroom")
  brief.rooms[0] = Requirement { ..brief.rooms[0], also_called: ["studio", "salle de classe"] }
  brief.rooms[1] = Requirement { ..brief.rooms[1], also_called: ["gym"] }
  brief
}

pub fn room(
  x: Int,
  y: Int,
  width: Int,
  depth: Int,
  floor: Int = 0,
  requirement: Text? = none,
) -> Room {
  Room { floor, x, y, width, depth, requirement }
}

pub fn door(x: Int, y: Int, kind: DoorKind = :inner, floor: Int = 0) -> Door {
  Door { floor, x, y, kind }
}

// The hall and the kitchen are south of a corridor, and the classrooms are above them.
pub fn school_plan() -> Plan {
  Plan {
    rooms: [
      room(0, 700, 1_600, 200),
      room(0, 0, 1_000, 700, requirement: "hall"),
      room(1_000, 0, 600, 700, requirement: "kitchen"),
      room(0, 700, 1_600, 200, floor: 1),
      room(0, 0, 800, 700, floor: 1, requirement: "classroom"),
      room(800, 0, 800, 700, floor: 1, requirement: "classroom"),
    ],
    doors: [
      door(0, 800, :entrance),
      door(500, 700),
      door(1_300, 700),
      door(400, 700, floor: 1),
      door(1_200, 700, floor: 1),
    ],
    stairs: [Stair { floor: 0, x: 800, y: 800 }],
  }
}

// The same, with the kitchen a centimeter inside the hall.
pub fn overlapping_plan() -> Plan {
  var plan = school_plan()
  plan.rooms[2].x -= 1
  plan
}

// P is the school, and so are A to J. N has a narrow classroom, M is missing one, K has a small
// kitchen, L lacks a hall, and O has an overlap. Q calls its hall a gym, and one classroom a
// studio.
pub fn lettered_plan(letter: u8) -> Plan {
  var plan = school_plan()
  match letter {
    'P' | 'A'..='J' => {}
    'N' => plan.rooms[5].width = 799
    'M' => plan.rooms[5].requirement = none
    'K' => plan.rooms[2] = room(1_000, 400, 600, 300, requirement: "kitchen")
    'L' => plan.rooms[1].requirement = none
    'O' => plan = overlapping_plan()
    'Q' => {
      plan.rooms[1].requirement = "gym"
      plan.rooms[5].requirement = "studio"
    }
    else => panic("no plan has that letter")
  }

  plan
}

// Generated rooms are small and close together, so that they often touch.
pub type Near = Int where -3 <= it <= 6
pub type Short = Int where 1 <= it <= 5
pub type Low = Int where -1 <= it <= 1
pub data SmallRoom { floor: Low, x: Near, y: Near, width: Short, depth: Short }

pub fn SmallRoom.room(self) -> Room { room(@x, @y, @width, @depth, @floor) }

// Whether the room has the square centimeter to the north-east of (x, y), on its own floor.
pub fn has_square(owner: Room, x: Int, y: Int) -> Bool {
  owner.x <= x < owner.x + owner.width and owner.y <= y < owner.y + owner.depth
}
