import halo { Connection, Grid, Lattice, Orientation, Plan }
import random
import ./grids
import ./model { expect_exchange_matches }

const east = Connection { block: 0, side: [1, 0, 0], neighbor: 1 }

const ring = Grid {
  blocks: [[2, 5, 4], [3, 5, 4]],
  connections: [east, Connection { ..east, block: 1, neighbor: 0 }],
  depth: 2,
}

fn all_sides() -> List<[Int; 3]> {
  model.all_cells([1, 1, 1], 1).filter(side => side != [0, 0, 0])
}

test "each of the 26 sides, alone, in each of the 48 orientations" {
  orientation = each(Orientation.all())
  blocks: List<[Int; 3]> = [[2, 3, 4], orientation.own_size([2, 3, 4])]
  for side in all_sides() {
    expect_exchange_matches(Grid {
      blocks,
      connections: [Connection { ..east, side, orientation }],
      depth: 2,
    })
  }
}

test "blocks that meet twice still send each other one message" {
  expect Plan(ring).messages.map(message => (message.sender, Int(message.parts.size)))
    == [(0, 2), (1, 2)]
  expect_exchange_matches(ring)
}

const ring_plan = Plan(ring)

test "a plan may be a constant" {
  var blocks = ring_plan.layouts.map(layout => List.filled_by(layout.value_count(), at => Int(at)))
  var expected = copy blocks, buffers = ring_plan.new_buffers(0)
  ring_plan.exchange(edit blocks, edit buffers)
  Plan(ring).exchange(edit expected, edit buffers)
  expect blocks == expected
}

test "a block wraps around onto itself" {
  expect_exchange_matches(Grid { ..ring, connections: [Connection { ..east, neighbor: 0 }] })
}

test "a grid may have no connections, or no blocks" {
  expect_exchange_matches(Grid { ..ring, connections: [] })
  expect_exchange_matches(Grid { blocks: [], connections: [], depth: 1 })
}

test "an exchange refuses lists that don't fit the plan" {
  plan = Plan(ring)
  var blocks = plan.new_blocks(0), buffers = plan.new_buffers(7)
  expect plan.exchange(edit blocks[..1], edit buffers) fails :block_count(2, 1)
  expect plan.exchange(edit blocks, edit buffers[..1]) fails :buffer_count(2, 1)

  buffers[1].push(7)
  expect plan.exchange(edit blocks, edit buffers) fails :buffer_size(1, 0, 80, 81)

  blocks[1].clear()
  expect plan.exchange(edit blocks, edit buffers) fails :block_size(1, 504, 0)
}

test "an exchange names the first list that doesn't fit, and counts the lists before that" {
  plan = Plan(Grid { ..grids.ring, fields: 3 })
  var blocks = plan.new_blocks(0), buffers = plan.new_buffers(0)
  _ = buffers[0].pop()
  expect plan.exchange(edit blocks, edit buffers) fails error
    and "{error}" == "the message from block 0 to block 1 needs 48 values, but has 47"

  _ = blocks[3].pop()
  expect plan.exchange(edit blocks, edit buffers) fails error
    and "{error}" == "block 3 needs 648 values, but has 647"

  _ = buffers.pop()
  expect plan.exchange(edit blocks, edit buffers) fails error
    and "{error}" == "the plan needs 8 buffers, but was given 7"

  _ = blocks.pop()
  expect plan.exchange(edit blocks, edit buffers) fails error
    and "{error}" == "the plan needs 4 blocks, but was given 3"
}

test "a face of one cell may be folded onto itself with a quarter turn" {
  fold = Connection {
    ..east,
    neighbor: 0,
    orientation: Orientation { x: :minus_x, y: :plus_z, z: :minus_y },
  }

  expect_exchange_matches(Grid { blocks: [[1, 1, 1]], connections: [fold], depth: 1 })
}

test "messages may be carried one at a time, in any order" (seed: u64) {
  turns = Orientation.all()
  lattice = Lattice { widths: [[3, 5], [4, 3], [5]], wraps: [true; 3] }
  var rng = random.new(seed)
  plan = Plan(lattice.turned_grid(3, 2, _ => turns[rng.below(turns.size)]))
  var expected = plan.layouts.map(layout => List.filled_by(layout.value_count(), _ => rng.next()))
  var blocks = copy expected, buffers = plan.new_buffers(u64(0)), messages = copy plan.messages
  plan.exchange(edit expected, edit buffers)

  rng.shuffle(edit messages)
  for message in messages {
    var buffer = List.filled(message.size, u64(0))
    message.pack(blocks[message.sender], edit buffer)
    message.unpack(buffer, edit blocks[message.receiver])
  }

  expect blocks == expected
}
