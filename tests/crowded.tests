// Grids in which one block has a great many neighbors.

import halo { Connection, Grid, Plan }
import ./model { expect_exchange_matches }

// A slab, with `count` x `count` cubes on top of it.
fn slab_under_cubes(count: Int) -> Grid {
  var grid = Grid { blocks: [[8 * count, 8 * count, 8]], connections: [], depth: 2 }
  for y in 0..count {
    for x in 0..count {
      offset = [8 * x, 8 * y, 0]
      grid.connections.push(Connection {
        block: 0,
        side: [0, 0, 1],
        neighbor: grid.blocks.size,
        offset,
      })

      grid.blocks.push([8, 8, 8])
    }
  }

  grid
}

// Comparing each neighbor with every other would take longer than a test is allowed.
test "a block with 65,536 neighbors is planned" {
  expect Plan(slab_under_cubes(256)).messages.size == 2 * 65_536
}

test "a block with 144 neighbors gets the right cells from each" {
  expect_exchange_matches(slab_under_cubes(12))
}

test "one shared cell is found anywhere in a crowd, and its first source is named" {
  var grid = slab_under_cubes(12)
  grid.connections.reverse()
  grid.blocks.push([1, 1, 2])
  for y in 0..96 by 5 {
    for x in 0..96 by 7 {
      grid.connections.push(Connection {
        block: 0,
        side: [0, 0, 1],
        neighbor: 145,
        offset: [x, y, 0],
      })

      first = 143 - (y / 8 * 12 + x / 8)
      expect Plan(grid) fails :two_sources(0, cell, earlier, 144)
        and cell == [x, y, 8]
        and earlier == first
      _ = grid.connections.pop()
    }
  }
}

test "a neighbor that covers a whole crowd is refused over the earliest of them" {
  var grid = slab_under_cubes(12)
  grid.connections.reverse()
  grid.blocks.push(grid.blocks[0])
  grid.connections.push(Connection { block: 0, side: [0, 0, 1], neighbor: 145 })
  expect Plan(grid) fails :two_sources(0, [88, 88, 8], 0, 144)
}

test "one missing neighbor is found in a crowd of 65,536" {
  var grid = slab_under_cubes(256)
  _ = grid.connections.remove(40_000)
  expect Plan(grid) fails :unfilled_side(0, 0, [0, 0, 1], 128)
}
