// Measures the walk from the worst spot in each room to the nearest exit. People walk parallel to
// the walls, as they would around furniture, so the distances come out exact.
import graph
import ./brief { Length }
import ./layout { Layout }
import ./plan { Room }

// One room's side of a door or a stair. `far_side` is the opening that it leads to, and is none for
// an exit.
data Opening { room: Size, x: Int, y: Int, far_side: Size? = none, length: Int = 0 }

// An opening, and the walk that's left from there.
data WayOut { x: Int, y: Int, distance: Int }

// Returns the longest walk from each room, rounded up, or none if it has no way out.
pub fn longest_walks(rooms: [Room], layout: Layout, stair_length: Length) -> List<Int?> {
  claim result.size == rooms.size

  ways = ways_out(rooms.size, openings(layout, stair_length))
  List.filled_by(rooms.size, at => if ways[at].is_empty() {
    none
  } else {
    some(farthest(rooms[at], ways[at]))
  })
}

fn openings(layout: Layout, stair_length: Length) -> List<Opening> {
  var all = layout.exits.map(exit => Opening { room: exit.room, x: exit.x, y: exit.y })
  for passage in layout.passages {
    (x, y, first) = (passage.x, passage.y, all.size)
    length = if passage.is_stair { Int(stair_length) } else { 0 }
    all.push(Opening { room: passage.from, x, y, far_side: first + 1, length })
    all.push(Opening { room: passage.to, x, y, far_side: first, length })
  }

  all
}

// Searches inward from all of the exits at once, and returns each room's ways out.
fn ways_out(room_count: Size, all: [Opening]) -> List<List<WayOut>> {
  var in_room = List.filled(room_count, List<Size>()), exits = List<graph.Step>()
  for at, opening in all {
    in_room[opening.room].push(at)
    if opening.far_side is none { exits.push(graph.Step { to: at, cost: 0 }) }
  }

  var ways = List.filled(room_count, List<WayOut>()), search = graph.Search.new(all.size)
  search.start(exits)
  while search.next() is some((at, distance)) {
    here = all[at]
    ways[here.room].push(WayOut { x: here.x, y: here.y, distance })
    if here.far_side is some(to) { _ = search.relax(graph.Step { to, cost: u32(here.length) }) }
    for to in in_room[here.room] {
      across = (all[to].x - here.x).abs() + (all[to].y - here.y).abs()
      _ = search.relax(graph.Step { to, cost: u32(across) })
    }
  }

  ways
}

// The worst spot needn't be a corner: in a corridor with an exit at each end, it's in the middle.
//
// Lines through the ways out cut the room into cells, and a walk from inside a cell may as well
// pass one of its corners. So for two opposite corners, no spot is worse than half of the trip from
// one's exit, across the cell, to the other's. The worst spot meets the lower of those two bounds.
fn farthest(room: Room, ways: [WayOut]) -> Int {
  xs = Set.of(ways.map(way => way.x) + [Int(room.x), room.east()]).keys().sorted()
  ys = Set.of(ways.map(way => way.y) + [Int(room.y), room.north()]).keys().sorted()
  walks = walks_from_crossings(xs, ys, ways)

  var longest_trip = 0
  for i in 1..xs.size {
    for j in 1..ys.size {
      rising = walks[i - 1][j - 1] + walks[i][j]
      falling = walks[i - 1][j] + walks[i][j - 1]
      across = xs[i] - xs[i - 1] + ys[j] - ys[j - 1]
      longest_trip = max(longest_trip, min(rising, falling) + across)
    }
  }

  longest_trip.ceil_div(2)
}

// Returns the shortest walk from each (xs[i], ys[j]). Every way out is at one of those points.
fn walks_from_crossings(xs: [Int], ys: [Int], ways: [WayOut]) -> List<List<Int>> {
  // Any one way out gives an upper bound to start from.
  first = ways[0]
  var walks = xs.map(x => ys.map(y => first.distance + (x - first.x).abs() + (y - first.y).abs()))
  for way in ways {
    edit walk = walks[xs.partition_point(x => x < way.x)][ys.partition_point(y => y < way.y)]
    walk = min(walk, way.distance)
  }

  for edit column in walks {
    for j in 1..ys.size {
      column[j] = min(column[j], column[j - 1] + ys[j] - ys[j - 1])
    }

    for j in reverse 1..ys.size {
      column[j - 1] = min(column[j - 1], column[j] + ys[j] - ys[j - 1])
    }
  }

  for i in 1..xs.size {
    for j in 0..ys.size {
      walks[i][j] = min(walks[i][j], walks[i - 1][j] + xs[i] - xs[i - 1])
    }
  }

  for i in reverse 1..xs.size {
    for j in 0..ys.size {
      walks[i - 1][j] = min(walks[i - 1][j], walks[i][j] + xs[i] - xs[i - 1])
    }
  }

  walks
}
