// Connections with an offset, which may leave part of a side with no source.

import halo { Connection, Grid, Orientation, Plan }
import ./grids { fork }
import ./model { expect_exchange_matches }

const east = Connection { block: 0, side: [1, 0, 0], neighbor: 1, offset: [0, 0, 0] }
const step = Grid { blocks: [[8, 8, 8], [8, 7, 8]], connections: [east], depth: 2 }

// Returns each message's sender, receiver and size.
fn sizes(grid: Grid) -> List<(Int, Int, Int)> {
  Plan(grid).messages.map(message => (message.sender, message.receiver, Int(message.size)))
}

// Marks the connections that have these numbers.
fn marked(take grid: Grid, numbers: [Int]) -> Grid {
  for number in numbers { grid.connections[number].is_partial = true }
  grid
}

test "an offset doesn't hide sides of different sizes" {
  expect Plan(step) fails :unfilled_side(0, 0, [1, 0, 0], 16)
}

test "a gap is reported only if the grid has no other fault" {
  grid = Grid { ..step, connections: [east, Connection { ..east, neighbor: 9 }] }
  expect Plan(grid) fails :unknown_block(1, 9)
}

test "a gap that's marked is accepted, and its cells keep what they had" {
  grid = marked(step, [0])
  expect sizes(grid) == [(0, 1, 128), (1, 0, 112)]
  expect_exchange_matches(grid)

  plan = Plan(grid)
  var blocks = plan.new_blocks(5), buffers = plan.new_buffers(0)
  for edit value in blocks[1] { value = 6 }
  plan.exchange(edit blocks, edit buffers)
  for x in 8..=9 {
    for z in 0..8 {
      expect [6, 7].map(y => blocks[0][plan.layouts[0].index(0, [x, y, z])]) == [6, 5]
    }
  }
}

test "the mark doesn't excuse different sizes without an offset" {
  grid = Grid { ..step, connections: [Connection { ..east, offset: none, is_partial: true }] }
  expect Plan(grid) fails :mismatched_sizes(0, 1, 8, 7)
}

test "a neighbor's gap is given in its own axes, and in cells" {
  turned = Connection { ..east, orientation: Orientation { x: :plus_y, y: :minus_x } }
  grid = Grid { blocks: [[8, 7, 8], [8, 8, 8]], connections: [turned], depth: 2, fields: 3 }
  expect Plan(grid) fails :unfilled_side(0, 1, [0, 1, 0], 16)
}

test "neighbors that fill a face between them need no mark" {
  expect sizes(fork(8)) == [(0, 1, 160), (0, 2, 160), (1, 0, 128), (2, 0, 128)]
  expect_exchange_matches(fork(8))
}

test "a mistyped offset is refused until every connection on that side is marked" {
  grid = fork(9)
  expect Plan(grid) fails :unfilled_side(0, 0, [1, 0, 0], 16)
  expect Plan(marked(grid, [0])) fails :unfilled_side(1, 0, [1, 0, 0], 16)
  expect_exchange_matches(marked(grid, [0, 1]))
}

test "the mark doesn't excuse two sources" {
  numbers: List<Int> = each([], [0], [1], [0, 1])
  expect Plan(marked(fork(6), numbers)) fails :two_sources(0, [8, 6, 0], 0, 1)
}

test "a sheared wrap needs both of its pieces" {
  pieces = [3, -5].map(y => Connection { ..east, neighbor: 0, offset: [0, y, 0] })
  grid = Grid { blocks: [[8, 8, 8]], connections: pieces, depth: 2 }
  expect sizes(grid) == [(0, 0, 384)]
  expect_exchange_matches(grid)
  expect Plan(Grid { ..grid, connections: [pieces[0]] }) fails :unfilled_side(0, 0, [1, 0, 0], 48)
}

test "a connection that names a face may fill the rest of an edge" {
  // Block 2 lies along the lower half of block 0's edge, and block 1 hangs over the upper half.
  edge = Connection { ..east, side: [1, 1, 0], neighbor: 2 }
  face = Connection { ..east, offset: [0, 0, 4], is_partial: true }
  grid = Grid { blocks: [[8, 8, 8], [8, 10, 4], [8, 8, 4]], connections: [edge], depth: 2 }
  expect Plan(grid) fails :unfilled_side(0, 0, [1, 1, 0], 16)
  expect_exchange_matches(Grid { ..grid, connections: [edge, face] })
}

test "a gap in the largest block is counted" {
  long = (1 << 56) / 9 - 2
  grid = Grid { blocks: [[1, long, 1], [1, 1, 1]], connections: [east], depth: 1 }
  expect Plan(grid) fails :unfilled_side(0, 0, [1, 0, 0], cells) and cells == long - 1
}
