// Two processes may list the same connections in different orders, or from different ends.

import halo { Connection, Grid, Plan }

const east = Connection { block: 0, side: [1, 0, 0], neighbor: 1 }
const west = Connection { ..east, side: [-1, 0, 0] }

fn plan_of(block_count: Int, connections: [Connection]) -> Plan {
  Plan(Grid { blocks: List.filled(block_count, [4, 4, 4]), connections, depth: 1 })
}

test "a ring's borders aren't swapped by a plan that lists it in another way" {
  east_of_1 = Connection { ..east, block: 1, neighbor: 0 }
  west_of_1 = Connection { ..west, block: 1, neighbor: 0 }
  packer = plan_of(2, [east, west])
  unpacker = plan_of(2, each([west, east], [east_of_1, west_of_1], [west_of_1, east_of_1]))

  layout = packer.layouts[0]
  var blocks = packer.new_blocks(0), buffers = packer.new_buffers(0)
  blocks[0][layout.index(0, [0, 0, 0])] = 10
  blocks[0][layout.index(0, [3, 0, 0])] = 13
  packer.messages[0].pack(blocks[0], edit buffers[0])
  unpacker.messages[0].unpack(buffers[0], edit blocks[1])
  expect [-1, 4].map(x => blocks[1][layout.index(0, [x, 0, 0])]) == [13, 10]
}

// Returns the message of a block that wraps onto itself, in which every value is different.
fn packed(wrap: Connection) -> List<Int> {
  plan = plan_of(1, [Connection { ..wrap, neighbor: 0 }])
  var buffer = List.filled(plan.messages[0].size, -1)
  plan.messages[0].pack(List.filled_by(plan.layouts[0].value_count(), at => Int(at)), edit buffer)
  buffer
}

test "a wrap packs the same values from either end" {
  expect packed(east).size == 32
  expect packed(east) == packed(west)
}
