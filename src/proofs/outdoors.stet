// Why a flood of the grid's cells finds just the squares that are outdoors.
part of outdoors

// ## Bands and cells

spec fn Axis.band_of(self, at: Int) -> Int {
  opaque

  claim 0 <= result <= @lines.size
  claim every i, line in @lines { (i < result) == (line <= at) }

  @lines.find_where(line => line > at) else @lines.size
}

// The first place in the band.
spec fn Axis.start(self, band: Int) -> Int { @lines.get(band - 1) else far }

proof fn start_is_in_band(axis: Axis, band: Int) {
  require 0 <= band <= axis.lines.size
  claim axis.band_of(axis.start(band)) == band
}

spec fn Grid.fits(self, rooms: [Room]) -> Bool {
  every room in rooms {
    room.floor != 0
      or (@columns.lines.has(room.x)
        and @columns.lines.has(room.x + room.width)
        and @rows.lines.has(room.y)
        and @rows.lines.has(room.y + room.depth))
  }
}

spec fn Grid.has(self, c: Int, r: Int) -> Bool {
  0 <= c <= @columns.lines.size and 0 <= r <= @rows.lines.size
}

// Whether the room has any of the cells from (c, r) to (to_c, to_r).
spec fn Grid.meets(self, room: Room, c: Int, r: Int, to_c: Int, to_r: Int) -> Bool {
  room.floor == 0
    and @columns.band_of(room.x) <= max(c, to_c)
    and @rows.band_of(room.y) <= max(r, to_r)
    and min(c, to_c) <= @columns.band_of(room.x + room.width - 1)
    and min(r, to_r) <= @rows.band_of(room.y + room.depth - 1)
}

spec fn Grid.is_on_rim(self, room: Room, c: Int, r: Int) -> Bool {
  @meets(room, c, r, c, r)
    and (c == @columns.band_of(room.x)
      or r == @rows.band_of(room.y)
      or c == @columns.band_of(room.x + room.width - 1)
      or r == @rows.band_of(room.y + room.depth - 1))
}

spec fn Grid.before_flood(self, rooms: [Room], c: Int, r: Int) -> Cell {
  if rooms.any(room => @is_on_rim(room, c, r)) { :built } else { :unvisited }
}

// ## Every cell that's flooded is outdoors

proof fn approach_is_outdoors(rooms: [Room], x: Int, y: Int, moves: Moves) {
  require has_approach(rooms, x, y, moves.count)
  claim is_outdoors(rooms, x, y)
}

proof fn one_more_move(rooms: [Room], x: Int, y: Int, to_x: Int, to_y: Int) {
  require far <= x <= Int.max_value() and far <= y <= Int.max_value()
  require is_outdoors(rooms, x, y) and is_clear(rooms, x, y, to_x, to_y)
  claim is_outdoors(rooms, to_x, to_y)

  prove every moves: Moves {
    if has_approach(rooms, x, y, moves.count) { is_outdoors(rooms, to_x, to_y) }
  } by {
    prove has_approach(rooms, x, y, max(moves.count, 0))
    approach_is_outdoors(rooms, to_x, to_y, Moves { count: max(moves.count, 0) + 1 })
  }
}

proof fn outdoors_is_open_ground(rooms: [Room], x: Int, y: Int) {
  require is_outdoors(rooms, x, y)
  claim is_clear(rooms, x, y, x, y)
}

spec fn Grid.starts_outdoors(self, rooms: [Room], c: Int, r: Int) -> Bool {
  is_outdoors(rooms, @columns.start(c), @rows.start(r))
}

// A step from open ground can't get into a room without landing on its rim.
proof fn next_cell_is_outdoors(grid: Grid, rooms: [Room], c: Int, r: Int, to_c: Int, to_r: Int) {
  require grid.fits(rooms) and grid.has(c, r) and grid.has(to_c, to_r)
  require (to_c - c).abs() + (to_r - r).abs() == 1
  require grid.starts_outdoors(rooms, c, r) and grid.before_flood(rooms, to_c, to_r) == :unvisited
  claim grid.starts_outdoors(rooms, to_c, to_r)

  (x, y) = (grid.columns.start(c), grid.rows.start(r))
  (to_x, to_y) = (grid.columns.start(to_c), grid.rows.start(to_r))

  one_more_move(rooms, x, y, to_x, to_y)
}

spec fn Outdoors.cell(self, c: Int, r: Int) -> Cell? { (try @cells.get(r)).get(c) }

pub spec fn Outdoors.shows(self, x: Int, y: Int) -> Bool {
  @cell(@grid.columns.band_of(x), @grid.rows.band_of(y)) == :outside
}

spec fn Outdoors.is_sound(self, rooms: [Room]) -> Bool {
  @cell(0, 0) == :outside and every c: Int {
    every r: Int {
      if @cell(c, r) is some(cell) {
        if cell == :outside {
          @grid.starts_outdoors(rooms, c, r)
        } else {
          cell == @grid.before_flood(rooms, c, r)
        }
      }
    }
  }
}

// ## Every square that's outdoors is flooded

// Whether the flood has gone on from each of its cells, apart from those on the frontier.
spec fn Outdoors.has_spread(self, frontier: [(Int, Int)]) -> Bool {
  frontier.all(it => @cell(it.0, it.1) == :outside) and every c: Int {
    every r: Int {
      if @cell(c, r) == :outside { frontier.has((c, r)) or @is_surrounded(c, r) }
    }
  }
}

spec fn Outdoors.is_surrounded(self, c: Int, r: Int) -> Bool {
  @cell(c - 1, r) != :unvisited
    and @cell(c + 1, r) != :unvisited
    and @cell(c, r - 1) != :unvisited
    and @cell(c, r + 1) != :unvisited
}

proof fn floods_clear_cells(map: Outdoors, rooms: [Room], c: Int, r: Int, to_c: Int, to_r: Int) {
  require map.is_sound(rooms) and map.has_spread([])
  require map.cell(c, r) == :outside and map.grid.has(to_c, to_r)
  require rooms.all(room => not map.grid.meets(room, c, r, to_c, to_r))
  claim map.cell(to_c, to_r) == :outside
  decreases (to_c - c).abs() + (to_r - r).abs()

  if c != to_c or r != to_r {
    next_c = c + (to_c - c).sign()
    next_r = if c == to_c { r + (to_r - r).sign() } else { r }
    prove map.grid.before_flood(rooms, next_c, next_r) == :unvisited
    floods_clear_cells(map, rooms, next_c, next_r, to_c, to_r)
  }
}

proof fn floods_every_approach(map: Outdoors, rooms: [Room], x: Int, y: Int, moves: Int) {
  require map.grid.fits(rooms) and map.is_sound(rooms) and map.has_spread([])
  require has_approach(rooms, x, y, moves)
  claim map.shows(x, y)
  decreases moves

  (columns, rows) = (map.grid.columns, map.grid.rows)
  if moves <= 0 {
    start_is_in_band(columns, 0)
  } else {
    prove every from_x: Int {
      every from_y: Int {
        if is_clear(rooms, from_x, from_y, x, y)
            and has_approach(rooms, from_x, from_y, moves - 1) {
          map.shows(x, y)
        }
      }
    } by {
      floods_every_approach(map, rooms, from_x, from_y, moves - 1)
      (c, r) = (columns.band_of(from_x), rows.band_of(from_y))
      floods_clear_cells(map, rooms, c, r, columns.band_of(x), rows.band_of(y))
    }
  }
}

proof fn flooded_square_is_outdoors(map: Outdoors, rooms: [Room], x: Int, y: Int) {
  require map.grid.fits(rooms) and map.is_sound(rooms) and map.shows(x, y)
  claim is_outdoors(rooms, x, y)

  grid = map.grid
  (c, r) = (grid.columns.band_of(x), grid.rows.band_of(y))
  (start_x, start_y) = (grid.columns.start(c), grid.rows.start(r))
  outdoors_is_open_ground(rooms, start_x, start_y)
  one_more_move(rooms, start_x, start_y, x, y)
}

proof fn flood_finds_the_outdoors(map: Outdoors, rooms: [Room]) {
  require map.grid.fits(rooms) and map.is_sound(rooms) and map.has_spread([])
  claim map.is_map_of(rooms)

  prove every x: Int {
    every y: Int {
      if map.shows(x, y) { is_outdoors(rooms, x, y) }
    }
  } by {
    flooded_square_is_outdoors(map, rooms, x, y)
  }

  prove every x: Int {
    every y: Int {
      every moves: Moves {
        if has_approach(rooms, x, y, moves.count) { map.shows(x, y) }
      }
    }
  } by {
    floods_every_approach(map, rooms, x, y, moves.count)
  }
}

// ## Labels make no difference

proof fn approach_ignores_labels(a: [Room], b: [Room], x: Int, y: Int, moves: Int) {
  require have_same_shapes(a, b)
  claim has_approach(a, x, y, moves) == has_approach(b, x, y, moves)
  decreases moves

  if moves > 0 {
    prove every from_x: Int {
      every from_y: Int {
        has_approach(a, from_x, from_y, moves - 1) == has_approach(b, from_x, from_y, moves - 1)
          and is_clear(a, from_x, from_y, x, y) == is_clear(b, from_x, from_y, x, y)
      }
    } by {
      approach_ignores_labels(a, b, from_x, from_y, moves - 1)
    }
  }
}

pub proof fn outdoors_ignores_labels(a: [Room], b: [Room], x: Int, y: Int) {
  require have_same_shapes(a, b)
  claim is_outdoors(a, x, y) == is_outdoors(b, x, y)

  prove every moves: Moves {
    has_approach(a, x, y, moves.count) == has_approach(b, x, y, moves.count)
  } by {
    approach_ignores_labels(a, b, x, y, moves.count)
  }
}
