// Tells the ground around a building from a courtyard that its rooms enclose. A door into such a
// courtyard is no way in or out.
part proofs/outdoors

import ./plan { Door, Room, have_same_shapes }

// ## What it means to be outdoors, in terms of the drawing alone
// A square is the square centimeter to the north-east of (x, y).

// The square at (far, far) is south-west of anything that a plan can have.
const far = -1_000_001

// Whether the smallest rectangle around the two squares is all open ground. So nobody can slip
// between two rooms that meet at a corner.
spec fn is_clear(rooms: [Room], x: Int, y: Int, to_x: Int, to_y: Int) -> Bool {
  every room in rooms {
    room.floor != 0
      or max(x, to_x) < room.x
      or max(y, to_y) < room.y
      or min(x, to_x) >= room.x + room.width
      or min(y, to_y) >= room.y + room.depth
  }
}

// Whether someone can get to the square from far away, in that many moves across open ground.
spec fn has_approach(rooms: [Room], x: Int, y: Int, moves: Int) -> Bool {
  decreases moves

  if moves <= 0 { return x == far and y == far }
  any from_x: Int {
    any from_y: Int {
      is_clear(rooms, from_x, from_y, x, y) and has_approach(rooms, from_x, from_y, moves - 1)
    }
  }
}

spec data Moves { count: Int }

pub spec fn is_outdoors(rooms: [Room], x: Int, y: Int) -> Bool {
  opaque

  any moves: Moves { has_approach(rooms, x, y, moves.count) }
}

pub spec fn Outdoors.is_map_of(self, rooms: [Room]) -> Bool {
  every x: Int {
    every y: Int { @shows(x, y) == is_outdoors(rooms, x, y) }
  }
}

// ## Finding the ground that's outdoors

// The lines of the ground floor's walls that run one way. Band 0 comes before the first line.
type Axis { lines: List<Int> }
  claim every line in @lines { far < line }
  claim every j in 0..@lines.size {
    every i in 0..j { @lines[i] < @lines[j] }
  }

fn Axis.of(walls: [Int]) -> Axis {
  proved require walls.all(wall => far < wall)
  claim walls.all(wall => result.lines.has(wall))

  Axis { lines: Set.of(walls).keys().sorted() }
}

fn Axis.band(self, at: Int) -> Int {
  claim result == @band_of(at)

  @lines.partition_point(line => line <= at)
}

// The lines cut the site into cells, each of which is wholly inside a room or wholly outside it.
data Grid { columns: Axis, rows: Axis }

fn Grid.of(rooms: [Room]) -> Grid {
  claim result.fits(rooms)

  ground = rooms.filter(room => room.floor == 0)
  Grid {
    columns: Axis.of(ground.map(room => Int(room.x)) + ground.map(room => room.east())),
    rows: Axis.of(ground.map(room => Int(room.y)) + ground.map(room => room.north())),
  }
}

type Cell = unvisited | built | outside

// `cells` is by row, and then by column.
pub type Outdoors { grid: Grid, cells: List<List<Cell>> }
  claim @cells.size == @grid.rows.lines.size + 1
  claim every row in @cells { row.size == @grid.columns.lines.size + 1 }

pub fn Outdoors.around(rooms: [Room]) -> Outdoors {
  claim result.is_map_of(rooms)

  grid = Grid.of(rooms)
  blank_row = List.filled(grid.columns.lines.size + 1, Cell.unvisited)
  var outdoors = Outdoors { cells: List.filled(grid.rows.lines.size + 1, blank_row), grid }
  for done, room in rooms {
    // A cell is built if it's on the rim of a room so far, and otherwise it's unvisited.
    invariant every c: Int {
      every r: Int {
        if outdoors.grid.has(c, r) {
          outdoors.cell(c, r) == outdoors.grid.before_flood(rooms[..done], c, r)
        }
      }
    }

    if room.floor == 0 { outdoors.build(room) }
  }

  outdoors.flood(proof_only(copy rooms))
  proof flood_finds_the_outdoors(outdoors, rooms)
  outdoors
}

// Whether someone who steps out of this door can walk away from the building.
pub fn Outdoors.is_at(self, door: Door) -> Bool {
  claim result == (@shows(door.x, door.y) or @shows(door.x - 1, door.y - 1))

  // Whichever way the wall runs, one of these two squares is on each side of it.
  @has_square(door.x, door.y) or @has_square(door.x - 1, door.y - 1)
}

fn Outdoors.has_square(self, x: Int, y: Int) -> Bool {
  @cells[@grid.rows.band(y)][@grid.columns.band(x)] == :outside
}

// Marks just the room's rim, which is enough to stop the flood, and stays quick when many large
// rooms overlap.
fn Outdoors.build(edit self, room: Room) {
  proved require room.floor == 0 and @grid.fits([room])
  claim @grid == old @grid
  claim every c: Int {
    every r: Int {
      @cell(c, r) == if @grid.is_on_rim(room, c, r) { :built } else { (old self).cell(c, r) }
    }
  }

  (west, east) = (@grid.columns.band(room.x), @grid.columns.band(room.east() - 1))
  (south, north) = (@grid.rows.band(room.y), @grid.rows.band(room.north() - 1))
  for column in west..east + 1 {
    invariant every c: Int {
      every r: Int {
        is_done = west <= c < column and (r == south or r == north)
        @cell(c, r) == if is_done { :built } else { (old self).cell(c, r) }
      }
    }

    @mark(column, south, :built)
    @mark(column, north, :built)
  }

  spec halfway = self
  for row in south..north + 1 {
    invariant every c: Int {
      every r: Int {
        is_done = south <= r < row and (c == west or c == east)
        @cell(c, r) == if is_done { :built } else { halfway.cell(c, r) }
      }
    }

    @mark(west, row, :built)
    @mark(east, row, :built)
  }
}

fn Outdoors.mark(edit self, column: Int, row: Int, cell: Cell) {
  claim @grid == old @grid
  claim every c: Int {
    every r: Int {
      @cell(c, r) == if c == column and r == row { cell } else { (old self).cell(c, r) }
    }
  }

  @cells[row][column] = cell
}

// Spreads from the south-west cell, and never diagonally.
fn Outdoors.flood(edit self, rooms: ProofOnly<List<Room>>) {
  proved require @grid.fits(rooms)
  proved require every c: Int {
    every r: Int {
      if @grid.has(c, r) { @cell(c, r) == @grid.before_flood(rooms, c, r) }
    }
  }

  claim @grid == old @grid and @is_sound(rooms) and @has_spread([])

  var frontier = Deque<(Int, Int)>()
  @mark(0, 0, :outside)
  frontier.push_back((0, 0))
  while frontier.pop_front() is some((x, y)) {
    invariant @grid == old @grid and @is_sound(rooms) and @has_spread(frontier.items())

    around = [(x - 1, y), (x + 1, y), (x, y - 1), (x, y + 1)]
    for done, (column, row) in around {
      invariant @has_spread([(x, y)] + frontier.items())
      invariant every i in 0..done { @cell(around[i].0, around[i].1) != :unvisited }

      if not (0 <= column <= @grid.columns.lines.size and 0 <= row <= @grid.rows.lines.size) {
        continue
      }

      if @cells[row][column] == :unvisited {
        proof next_cell_is_outdoors(@grid, rooms, x, y, column, row)
        @mark(column, row, :outside)
        frontier.push_back((column, row))
      }
    }
  }
}
