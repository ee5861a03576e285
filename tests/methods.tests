// Every method gives the same values, so only these tests would notice a slow choice.

import halo { Connection, Grid, Method, Orientation, Plan }

// Returns how a turned neighbor packs this side of a block, and how the block unpacks it.
fn methods(
  side: [Int; 3],
  depth: Int,
  orientation: Orientation = Orientation {},
) -> (Method, Method) {
  connection = Connection { block: 0, side, neighbor: 1, orientation }
  plan = Plan(Grid { blocks: [[9; 3], [9; 3]], connections: [connection], depth })
  part = plan.messages[1].parts[0]
  (part.pack_method(), part.unpack_method())
}

const mirrored = Orientation { x: :minus_x }

expect methods([0, 1, 0], 2) == (:rows, :rows)
expect methods([0, 1, -1], 1) == (:rows, :rows)
expect methods([1, 0, 0], 4) == (:rows, :rows)
expect methods([0, 0, 1], 2, mirrored) == (:rows, :reversed_rows)
expect methods([1, 1, 1], 2) == (:cells, :cells)

expect methods([1, 0, 0], each(1..=3)) == (:strips, :strips)
expect methods(each([1, 1, 0], [-1, 0, 1]), each(1..=3)) == (:strips, :strips)
expect methods([1, 0, 0], 3, mirrored) == (:strips, :reversed_strips)
expect methods([1, 0, 0], 2, Orientation { y: :minus_z, z: :plus_y }) == (:strips, :strips)

const quarter_turn = Orientation { x: :plus_y, y: :minus_x }

expect methods([0, 0, 1], each(1..=4), quarter_turn) == (:rows, :transposed)
expect methods([1, 0, 0], each(2, 3), quarter_turn) == (:rows, :transposed)
expect methods([0, 1, 0], each(2, 3), quarter_turn) == (:strips, :transposed)

// A face that's one cell deep is flat, so this turn leaves it nothing to transpose.
expect methods([1, 0, 0], 1, quarter_turn) == (:rows, :strips)
