// Measures the walls that could have a window.
//
// A stretch of wall has daylight if no room on its floor comes within the clearance straight in
// front of it, and no room on a higher floor covers the last centimeter of that space. So a narrow
// slit or a roofed court gives no daylight, and a small overhang takes none away.
import ./brief { Length }
import ./plan { Room }

data Span { from: Int, to: Int }

fn Span.meets(self, other: Span) -> Bool { @from < other.to and other.from < @to }

// A room, as seen from two of the opposite walls that are being measured.
data Block { floor: Int, along: Span, across: Span }

// Returns the length of each room's daylight walls.
pub fn wall_lengths(rooms: [Room], clearance: Length) -> List<Int> {
  claim result.size == rooms.size

  blocks = rooms.map(room => Block {
    floor: room.floor,
    along: Span { from: room.x, to: room.east() },
    across: Span { from: room.y, to: room.north() },
  })

  turned = blocks.map(block => Block { ..block, along: block.across, across: block.along })
  south_and_north = opposite_walls(blocks, clearance)
  west_and_east = opposite_walls(turned, clearance)
  List.filled_by(rooms.size, at => south_and_north[at] + west_and_east[at])
}

fn opposite_walls(blocks: [Block], clearance: Length) -> List<Int> {
  in_order = blocks.sorted_by(block => block.along.from)
  blocks.map(block => {
    if block.floor < 0 { return 0 }
    before = Span { from: block.across.from - clearance, to: block.across.from }
    beyond = Span { from: block.across.to, to: block.across.to + clearance }
    lit_length(block, before, Span { ..before, to: before.from + 1 }, in_order)
      + lit_length(block, beyond, Span { ..beyond, from: beyond.to - 1 }, in_order)
  })
}

// Sweeps along one of the block's walls, and adds up the gaps between the blocks that shade it.
fn lit_length(block: Block, space: Span, far_edge: Span, in_order: [Block]) -> Int {
  var lit = 0, swept_to = block.along.from
  for other in in_order {
    if other.floor < block.floor or not other.along.meets(block.along) { continue }
    if other.across.meets(if other.floor == block.floor { space } else { far_edge }) {
      lit += max(other.along.from - swept_to, 0)
      swept_to = max(swept_to, other.along.to)
    }
  }

  lit + max(block.along.to - swept_to, 0)
}
