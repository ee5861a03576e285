// Writes the connections for the usual case, which is a box that's cut into blocks.

import ./grid { Connection, Grid }
import ./orientation { Orientation }
import ./region { Region }

// Blocks are numbered with x changing fastest, and z slowest.
pub data Lattice {
  // The widths of the blocks along x, y and z. [[32, 16], [32], [8]] is two blocks side by side.
  widths: [List<Int>; 3],

  // Whether the last block along each axis is the first one's neighbor.
  wraps: [Bool; 3] = [false; 3],
}

// Connects every face, edge and corner that has a neighbor.
pub fn Lattice.grid(self, depth: Int, fields: Int = 1) -> Grid {
  @turned_grid(depth, fields, _ => Orientation {})
}

// Like `grid`, for blocks that each have their own axes. `orientation_of` is given a block's
// number, and says where that block's axes point in the lattice's.
pub fn Lattice.turned_grid(
  self,
  depth: Int,
  fields: Int,
  orientation_of: fn(Int) -> Orientation,
) -> Grid {
  counts: [Int; 3] = [@widths[0].size, @widths[1].size, @widths[2].size]
  positions = Region { start: [0; 3], end: counts }.cells()
  turns = List.filled_by(positions.size, block => orientation_of(block))

  // A connection works both ways, so it takes only the 13 sides that come after [0, 0, 0].
  sides = Region { start: [-1; 3], end: [2; 3] }.cells()

  var grid = Grid { blocks: [], connections: [], depth, fields }
  for block, position in positions {
    turn = turns[block]
    [x, y, z] = position
    grid.blocks.push(turn.own_size([@widths[0][x], @widths[1][y], @widths[2][z]]))
    for side in sides.last_items(13) {
      neighbor = @block_beside(position, side) else continue
      orientation = turn.own_orientation(turns[neighbor])
      grid.connections.push(Connection {
        block,
        side: turn.own_vector(side),
        neighbor,
        orientation,
      })
    }
  }

  grid
}

// Returns none beyond the end of an axis that doesn't wrap.
fn Lattice.block_beside(self, position: [Int; 3], side: [Int; 3]) -> Int? {
  var block = 0
  for axis in reverse 0..3 {
    (at, count) = (position[axis] + side[axis], @widths[axis].size)
    if not (@wraps[axis] or 0 <= at < count) { return none }
    block = block * count + at.floor_mod(count)
  }

  block
}
