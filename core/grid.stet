// How a caller describes a grid, and why a description may be refused.

import ./orientation { Axis, Orientation }
import ./region { Cell }

pub data Grid {
  // Each block's interior size, along its own x, y and z. A block's number is its position here.
  blocks: List<[Int; 3]>,
  connections: List<Connection>,

  // How many cells deep every block's border is.
  depth: Int,

  // How many values each cell has.
  fields: Int = 1,
}

// Joins two blocks, so that each fills the other's border. List it once, from either end. To wrap
// around, connect the last block to the first, or a block to itself.
pub data Connection {
  block: Int,

  // Where the neighbor lies, as -1, 0 or 1 along each of the block's axes. [1, 0, 0] is a face,
  // [1, -1, 0] an edge and [1, -1, 1] a corner.
  side: [Int; 3],
  neighbor: Int,

  // Where the neighbor's axes point, in the block's. That also decides which of its sides is met.
  orientation: Orientation = Orientation {},

  // Without an offset, the two sides must be the same size. With one, they may differ: the
  // neighbor's low end is this many cells past the block's, along the block's axes, and each fills
  // all of the other's border that it covers. It must be 0 wherever `side` isn't.
  offset: [Int; 3]? = none,

  // Every border cell of the two sides that it joins has to be filled, by this connection or by
  // others. Set this where a gap is meant, as at a step in a duct. It changes nothing else.
  is_partial: Bool = false,
}

// Blocks and connections are numbered by their positions in the Grid.
pub type PlanError =
  | invalid_depth
  | invalid_fields
  | invalid_block(block: Int)
  | unknown_block(connection: Int, block: Int)
  | invalid_side(connection: Int)
  | invalid_offset(connection: Int, axis: Axis)
  | too_thin(connection: Int, block: Int)
  | mismatched_sizes(connection: Int, axis: Axis, block_cells: Int, neighbor_cells: Int)
  | two_sources(block: Int, cell: Cell, first_connection: Int, second_connection: Int)
  // `side` is in that block's own axes, and `cells` is how many of its cells have no source.
  | unfilled_side(connection: Int, block: Int, side: [Int; 3], cells: Int)

const axis_names: List<Text> = ["x", "y", "z"]

pub PlanError is Shown {
  fn text(self) -> Text {
    match self {
      :invalid_depth => "the border must be at least 1 cell deep"
      :invalid_fields => "there must be at least 1 field"
      :invalid_block(block) => "block {block} has no cells, or more values than a list can hold"
      :unknown_block(connection, block) =>
        "connection {connection} names block {block}, which doesn't exist"
      :invalid_side(connection) =>
        "connection {connection} needs a side of -1s, 0s and 1s that aren't all 0"
      :invalid_offset(connection, axis) => "connection {connection} has an offset in {axis_names[axis]} that moves the neighbor off its side"
      :too_thin(connection, block) =>
        "connection {connection} needs more layers of cells than block {block} has"
      :mismatched_sizes(connection, axis, block_cells, neighbor_cells) => "connection {connection} joins {block_cells} cells along {axis_names[axis]} to the neighbor's {neighbor_cells}"
      :two_sources(block, cell, first, second) =>
        "connections {first} and {second} both fill cell {cell} of block {block}"
      :unfilled_side(connection, block, side, cells) => "connection {connection} leaves {cells.with_noun("cell", "cells")} unfilled on side {side} of block {block}, and isn't marked as partial"
    }
  }
}
