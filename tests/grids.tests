// The grids that several files of tests have in common.

import halo { Connection, Grid }

// Joins each block's side [1, 0, 0] to the next one.
fn row(count: Int, joints: Int) -> Grid {
  Grid {
    blocks: List.filled(count, [4, 4, 4]),
    connections: List.filled_by(joints, block => Connection {
      block,
      side: [1, 0, 0],
      neighbor: (block + 1) % count,
    }),
    depth: 1,
  }
}

pub const ring = row(4, 4)
pub const ring_owners: List<Int> = [0, 0, 1, 1]

// There are four processes, so the last has no blocks.
pub const line = row(5, 4)
pub const line_owners: List<Int> = [1, 0, 0, 0, 2]

// A large block, with two small ones against one face. They cover it if the second starts at 8.
pub fn fork(second_start: Int, fields: Int = 1) -> Grid {
  first = Connection { block: 0, side: [1, 0, 0], neighbor: 1, offset: [0, 0, 0] }
  Grid {
    blocks: [[8, 16, 8], [8, 8, 8], [8, 8, 8]],
    connections: [first, Connection { ..first, neighbor: 2, offset: [0, second_start, 0] }],
    depth: 2,
    fields,
  }
}
