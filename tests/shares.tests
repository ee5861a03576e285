// What a share has, and when one is refused.

import bytes
import halo { Connection, Grid, Lattice, PlanError, Share, ShareError }
import ./grids { fork, line, line_owners, ring, ring_owners }

// These list the other process and the size of each bundle.
fn sends(share: Share) -> List<(Int, Int)> {
  expect share.sends.all(bundle => bundle.sender == share.process)
  expect share.new_outbox(0).bundles == share.sends.map(bundle => List.filled(bundle.size, 0))
  share.sends.map(bundle => (bundle.receiver, Int(bundle.size)))
}

fn receives(share: Share) -> List<(Int, Int)> {
  expect share.receives.all(bundle => bundle.receiver == share.process)
  expect share.new_inbox(0) == share.receives.map(bundle => List.filled(bundle.size, 0))
  share.receives.map(bundle => (bundle.sender, Int(bundle.size)))
}

test "a share has its own blocks, under the grid's numbers" {
  share = Share(line, 4, line_owners, 0)
  expect share.blocks == [1, 2, 3]
  expect [-1, 0, 1, 3, 4, 5].map(block => share.place_of(block)) == [none, none, 0, 2, none, none]
  expect share.new_blocks(7) == List.filled(3, List.filled(216, 7))
}

test "a share has its own blocks' layouts" {
  share = Share(fork(8, fields: 3), 2, [1, 0, 1], 1)
  expect share.layouts.map(layout => layout.size) == [[8, 16, 8], [8, 8, 8]]
  expect share.new_blocks(0).map(block => Int(block.size)) == [3 * 12 * 20 * 12, 3 * 12 * 12 * 12]
}

test "a share may have no blocks" {
  share = Share(line, each(4, Int.max_value()), line_owners, 3)
  expect share.blocks == [] and share.layouts.is_empty() and share.new_blocks(0) == []
  expect sends(share) == [] and receives(share) == []
  expect Share(Grid { blocks: [], connections: [], depth: 1 }, 1, [], 0).blocks == []
}

test "all that one process has for another goes in one bundle" {
  process = each(0, 1)
  share = Share(ring, 2, ring_owners, process)
  expect sends(share) == [(1 - process, 32)] and receives(share) == [(1 - process, 32)]
}

test "bundles are in order of the other process, and not of their blocks" {
  share = Share(line, 4, each(line_owners, line_owners.reversed()), 0)
  expect sends(share) == [(1, 16), (2, 16)] and receives(share) == [(1, 16), (2, 16)]
}

test "a process may send more than it receives" {
  share = Share(fork(8, fields: 3), 3, [0, 1, 1], 0)
  expect sends(share) == [(1, 960)] and receives(share) == [(1, 768)]
}

test "a process sends itself no bundle" {
  share = Share(ring, 1, [0, 0, 0, 0], 0)
  expect sends(share) == [] and receives(share) == []
}

// The share has one block of a wrapped box, and each of the others has its own process.
fn memory_of_one_block(count: Int) -> Int {
  widths = List.filled(count, 4)
  grid = Lattice { widths: [widths, widths, widths], wraps: [true; 3] }.grid(1)
  owners = List.filled_by(grid.blocks.size, block => Int(block))
  bytes.memory_size(Share(grid, owners.size, owners, 0)) else panic("it's only numbers and lists")
}

test "a share keeps just one number for a block that isn't its own or a neighbor" {
  // The estimate rounds a list's size up, so this has room for less than two numbers.
  expect memory_of_one_block(6) - memory_of_one_block(3) < 16 * (6 * 6 * 6 - 3 * 3 * 3)
}

test "a share is refused if no list could hold a bundle" {
  // Each pair of blocks sends a ninth of the largest list each way.
  long = (1 << 56) / 9 - 2
  var grid = Grid { blocks: List.filled(20, [long, 1, 1]), connections: [], depth: 1 }
  for block in 0..10 {
    grid.connections.push(Connection { block, side: [0, 1, 0], neighbor: block + 10 })
  }

  owners = List.filled_by(20, block => block / 10)
  expect Share(grid, 2, owners, each(0, 1)) fails ShareError.too_many_values(0, 1)
  expect Share(grid, 1, List.filled(20, 0), 0) fails ShareError.too_many_values(0, 0)

  _ = grid.connections.pop()
  expect Share(grid, 2, owners, 0).sends.map(bundle => Int(bundle.size)) == [9 * long]
}

test "every process refuses a faulty grid, before it looks at the owners" {
  owners = each<List<Int>>([0, 1, 1], [0, 1])
  expect Share(fork(9, fields: 3), each(3, 0), owners, each(0..4)) fails PlanError.unfilled_side(
    0,
    0,
    [1, 0, 0],
    16,
  )
}

test "the first fault in the sharing is the one that's reported" {
  process = each(0, 2)
  expect Share(ring, 0, ring_owners, process) fails ShareError.no_processes(0)
  expect Share(ring, -1, [0, 2, 1], process) fails ShareError.no_processes(-1)
  expect Share(ring, 2, [0, 0, 1], process) fails ShareError.owner_count(4, 3)
  expect Share(ring, 2, [0, 2, 1, 1, 1], process) fails ShareError.owner_count(4, 5)
  expect Share(ring, 2, [0, 2, -1, 1], process) fails ShareError.unknown_owner(1, 2)
  expect Share(ring, 2, [0, 1, -1, 2], process) fails ShareError.unknown_owner(2, -1)
  expect Share(ring, 2, ring_owners, 2) fails ShareError.unknown_process(2)
  expect Share(ring, 2, ring_owners, -1) fails ShareError.unknown_process(-1)
}

test "a fault in the sharing is put into words" {
  expect "{ShareError.no_processes(0)}" == "there must be at least 1 process, and not 0"
  expect "{ShareError.owner_count(4, 3)}" == "the grid needs 4 owners, but was given 3"
  expect "{ShareError.unknown_owner(1, 2)}" == "block 1 belongs to process 2, which doesn't exist"
  expect "{ShareError.unknown_process(2)}" == "the share is for process 2, which doesn't exist"
  expect "{ShareError.too_many_values(0, 1)}"
    == "process 0 has more values for process 1 than a list can hold"
}
