// Grids in which one block has a great many neighbors.

import halo { Connection, Grid, Plan }

// A slab, with `count` x `count` cubes on top of it.
fn slab_under_cubes(count: Int) -> Grid {
  var grid = Grid { blocks: [[8 * count, 8 * count, 8]], connections: [], depth: 2 }
  for y in 0..count {
    for x in 0..count {
      offset = [8 * x, 8 * y, 0]
      grid.connections.push(Connection {
        block: 0,
        side: [0, 0, 1],
        neighbor: grid.blocks.size,
        offset,
      })

      grid.blocks.push([8, 8, 8])
    }
  }

  grid
}

// Comparing each neighbor with every other would take longer than a test is allowed.
test "a block with 65,536 neighbors is planned" {
  expect Plan(slab_under_cubes(256)).messages.size == 2 * 65_536
}
