// What a share has, and when one is refused.

import halo { Grid, PlanError, Share, ShareError }
import ./grids { fork, line, line_owners, ring, ring_owners }

test "a share has its own blocks, under the grid's numbers" {
  share = Share(line, 4, line_owners, 0)
  expect share.blocks == [1, 2, 3]
  expect [-1, 0, 1, 3, 4, 5].map(block => share.place_of(block)) == [none, none, 0, 2, none, none]
  expect share.new_blocks(7) == List.filled(3, List.filled(216, 7))
}

test "a share has its own blocks' layouts" {
  share = Share(fork(8), 2, [1, 0, 1], 1)
  expect share.layouts.map(layout => layout.size) == [[8, 16, 8], [8, 8, 8]]
  expect share.new_blocks(0).map(block => Int(block.size)) == [3 * 12 * 20 * 12, 3 * 12 * 12 * 12]
}

test "a share may have no blocks" {
  share = Share(line, each(4, Int.max_value()), line_owners, 3)
  expect share.blocks == [] and share.layouts.is_empty() and share.new_blocks(0) == []
  expect Share(Grid { blocks: [], connections: [], depth: 1 }, 1, [], 0).blocks == []
}

test "every process refuses a faulty grid, before it looks at the owners" {
  owners = each<List<Int>>([0, 1, 1], [0, 1])
  expect Share(fork(9), each(3, 0), owners, each(0..4)) fails PlanError.unfilled_side(
    0,
    0,
    [1, 0, 0],
    16,
  )
}

test "the first fault in the sharing is the one that's reported" {
  process = each(0, 2)
  expect Share(ring, 0, ring_owners, process) fails ShareError.no_processes(0)
  expect Share(ring, -1, [0, 2, 1], process) fails ShareError.no_processes(-1)
  expect Share(ring, 2, [0, 0, 1], process) fails ShareError.owner_count(4, 3)
  expect Share(ring, 2, [0, 2, 1, 1, 1], process) fails ShareError.owner_count(4, 5)
  expect Share(ring, 2, [0, 2, -1, 1], process) fails ShareError.unknown_owner(1, 2)
  expect Share(ring, 2, [0, 1, -1, 2], process) fails ShareError.unknown_owner(2, -1)
  expect Share(ring, 2, ring_owners, 2) fails ShareError.unknown_process(2)
  expect Share(ring, 2, ring_owners, -1) fails ShareError.unknown_process(-1)
}

test "a fault in the sharing is put into words" {
  expect "{ShareError.no_processes(0)}" == "there must be at least 1 process, and not 0"
  expect "{ShareError.owner_count(4, 3)}" == "the grid needs 4 owners, but was given 3"
  expect "{ShareError.unknown_owner(1, 2)}" == "block 1 belongs to process 2, which doesn't exist"
  expect "{ShareError.unknown_process(2)}" == "the share is for process 2, which doesn't exist"
}
