// A small school, for the other tests to start from.
import ./brief { Brief, Requirement }

pub fn school_brief() -> Brief {
  classroom = Requirement { name: "classroom", count: 2, min_area: 560_000, min_daylight: 700 }
  hall = Requirement { name: "hall", min_area: 400_000, max_area: 800_000 }
  kitchen = Requirement { name: "kitchen", min_area: 200_000, next_to: ["hall"] }
  Brief {
    rooms: [classroom, hall, kitchen],
    max_walk: 3_500,
    stair_length: 800,
    daylight_clearance: 300,
  }
}
