// Tells the ground around a building from a courtyard that its rooms enclose. A door into such a
// courtyard is no way in or out.
import ./plan { Door, Room }

// The lines of the ground floor's walls cut the site into cells. Column 0 is west of every line,
// and row 0 is south of every line.
pub type Outdoors { xs: List<Int>, ys: List<Int>, cells: List<Cell> }

type Cell = unvisited | built | outside

pub fn Outdoors.around(rooms: [Room]) -> Outdoors {
  ground = rooms.filter(room => room.floor == 0)
  xs = Set.of(ground.map(room => Int(room.x)) + ground.map(room => room.east())).keys().sorted()
  ys = Set.of(ground.map(room => Int(room.y)) + ground.map(room => room.north())).keys().sorted()
  var outdoors = Outdoors {
    cells: List.filled((xs.size + 1) * (ys.size + 1), Cell.unvisited),
    xs,
    ys,
  }

  for room in ground { outdoors.build(room) }
  outdoors.flood()
  outdoors
}

// Whether someone who steps out of this door can walk away from the building.
pub fn Outdoors.is_at(self, door: Door) -> Bool {
  // Whichever way the wall runs, one of these two squares is on each side of it.
  [0, 1].any(back => @cells[@index(@column(door.x - back), @row(door.y - back))] == :outside)
}

fn Outdoors.column(self, x: Int) -> Int { @xs.partition_point(line => line <= x) }
fn Outdoors.row(self, y: Int) -> Int { @ys.partition_point(line => line <= y) }
fn Outdoors.index(self, column: Int, row: Int) -> Int { row * (@xs.size + 1) + column }

// Marks just the room's rim, which is enough to stop the flood, and stays quick when many large
// rooms overlap.
fn Outdoors.build(edit self, room: Room) {
  (west, east) = (@column(room.x), @column(room.east() - 1))
  (south, north) = (@row(room.y), @row(room.north() - 1))
  for column in west..=east {
    for row in [south, north] { @cells[@index(column, row)] = :built }
  }

  for row in south..=north {
    for column in [west, east] { @cells[@index(column, row)] = :built }
  }
}

// Spreads from the south-west cell. Nobody can slip between two rooms that meet at a corner.
fn Outdoors.flood(edit self) {
  var frontier = Deque<(Int, Int)>()
  @cells[0] = :outside
  frontier.push_back((0, 0))
  while frontier.pop_front() is some((x, y)) {
    for (column, row) in [(x - 1, y), (x + 1, y), (x, y - 1), (x, y + 1)] {
      if not (0 <= column <= @xs.size and 0 <= row <= @ys.size) { continue }
      edit cell = @cells[@index(column, row)]
      if cell == :unvisited {
        cell = :outside
        frontier.push_back((column, row))
      }
    }
  }
}
