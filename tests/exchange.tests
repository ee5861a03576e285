import halo { Connection, Grid, Orientation, Plan }
import ./model { expect_exchange_matches }

const east = Connection { block: 0, side: [1, 0, 0], neighbor: 1 }

const ring = Grid {
  blocks: [[2, 5, 4], [3, 5, 4]],
  connections: [east, Connection { ..east, block: 1, neighbor: 0 }],
  depth: 2,
}

// Two blocks that look the same size to each other, and meet at each of these sides.
fn pair(
  size: [Int; 3],
  sides: [[Int; 3]],
  orientation: Orientation,
  depth: Int,
  fields: Int,
) -> Grid {
  connections = sides.map(side => Connection { block: 0, side, neighbor: 1, orientation })
  Grid { blocks: [size, orientation.own_size(size)], connections, depth, fields }
}

fn all_sides() -> List<[Int; 3]> {
  model.all_cells([1, 1, 1], 1).filter(side => side != [0, 0, 0])
}

test "each of the 26 sides, alone, in each of the 48 orientations" {
  orientation = each(Orientation.all())
  for side in all_sides() {
    expect_exchange_matches(pair([2, 3, 4], [side], orientation, 2, 1))
  }
}

test "blocks that meet twice still send each other one message" {
  expect Plan(ring).messages.map(message => (message.sender, Int(message.parts.size)))
    == [(0, 2), (1, 2)]
  expect_exchange_matches(ring)
}

test "a block wraps around onto itself" {
  expect_exchange_matches(Grid { ..ring, connections: [Connection { ..east, neighbor: 0 }] })
}

test "a grid may have no connections, or no blocks" {
  expect_exchange_matches(Grid { ..ring, connections: [] })
  expect_exchange_matches(Grid { blocks: [], connections: [], depth: 1 })
}

test "an exchange refuses lists that don't fit the plan" {
  plan = Plan(ring)
  var blocks = plan.new_blocks(0), buffers = plan.new_buffers(7)
  expect plan.exchange(edit blocks[..1], edit buffers) fails :block_count(2, 1)
  expect plan.exchange(edit blocks, edit buffers[..1]) fails :buffer_count(2, 1)

  buffers[1].push(7)
  expect plan.exchange(edit blocks, edit buffers) fails :buffer_size(1, 0, 80, 81)

  blocks[1].clear()
  expect plan.exchange(edit blocks, edit buffers) fails :block_size(1, 504, 0)
}

test "a face of one cell may be folded onto itself with a quarter turn" {
  fold = Connection {
    ..east,
    neighbor: 0,
    orientation: Orientation { x: :minus_x, y: :plus_z, z: :minus_y },
  }

  expect_exchange_matches(Grid { blocks: [[1, 1, 1]], connections: [fold], depth: 1 })
}
