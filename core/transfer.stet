// Checks a grid, and works out which interior cells go to which border cells.

import ./grid { Connection, Grid, PlanError }
import ./layout { Layout }
import ./orientation { Axis }
import ./region { Cell, Placement, Region }

// One direction of a connection: a region of the sender, and the region of the receiver that
// mirrors it. Each is in its own block's coordinates.
pub type Transfer {
  pub readonly connection: Int,
  pub readonly sender: Int,
  pub readonly receiver: Int,
  pub readonly sender_layout: Layout,
  pub readonly receiver_layout: Layout,

  // Where the sender lies, as the receiver sees it.
  pub readonly placement: Placement,
  pub readonly source: Region,
  pub readonly target: Region,
}
  // Only interior cells are sent, and only border cells are filled.
  claim every cell: Cell {
    if @source.has(cell) { @sender_layout.interior().has(cell) }
  }
  claim every cell: Cell {
    if @target.has(cell) { @receiver_layout.is_border(cell) }
  }

// Returns each block's layout.
pub fn lay_out(grid: Grid) -> List<Layout> {
  claim if succeeds {
    result.size == grid.blocks.size
      and every block, layout in result { layout.size == grid.blocks[block] }
  }

  if grid.depth < 1 { fail PlanError.invalid_depth }
  if grid.fields < 1 { fail PlanError.invalid_fields }

  var layouts = List<Layout>()
  for block, size in grid.blocks {
    layout = Layout.checked(size, grid.depth, grid.fields) else fail PlanError.invalid_block(block)
    layouts.push(layout)
  }

  layouts
}

// Returns the two directions of the connection that has this number.
pub fn resolve(number: Int, connection: Connection, layouts: [Layout]) -> List<Transfer> {
  (block, neighbor) = (connection.block, connection.neighbor)
  near = layouts.get(block) else fail PlanError.unknown_block(number, block)
  far = layouts.get(neighbor) else fail PlanError.unknown_block(number, neighbor)

  there = place(number, connection, near, far)
  inward = Transfer(number, neighbor, block, far, near, there)
  outward = Transfer(number, block, neighbor, near, far, there.inverse(near.interior()))

  // A side that's folded onto itself, such as a mirror wall, is its own way back.
  if block == neighbor and pairs_same_cells(inward, outward) { [inward] } else { [inward, outward] }
}

// An axis that's one cell long has no direction to speak of, so two orientations may differ there.
fn pairs_same_cells(a: Transfer, b: Transfer) -> Bool {
  a.source == b.source and a.target == b.target and every axis, cells in a.source.size() {
    cells == 1 or a.placement.orientation.direction(axis) == b.placement.orientation.direction(axis)
  }
}

fn Transfer.new(
  connection: Int,
  sender: Int,
  receiver: Int,
  sender_layout: Layout,
  receiver_layout: Layout,
  placement: Placement,
) -> Transfer {
  proved require placement.fits_beside(receiver_layout.size, sender_layout.size)

  target = receiver_layout.bounds().overlap(placement.extent)
  source = placement.to_neighbor(target)
  Transfer {
    connection,
    sender,
    receiver,
    sender_layout,
    receiver_layout,
    placement,
    source,
    target,
  }
}

// Puts the neighbor (far) against the block (near).
fn place(number: Int, connection: Connection, near: Layout, far: Layout) -> Placement {
  claim if succeeds { result.fits_beside(near.size, far.size) }
  claim if succeeds { not has_mismatch(connection, near.size, far.size) }

  side = connection.side
  if side == [0, 0, 0] or side.any(step => step is not -1..=1) {
    fail PlanError.invalid_side(number)
  }

  size = connection.orientation.inverse().own_size(far.size)
  x = start_along(0, number, connection, near, size[0])
  y = start_along(1, number, connection, near, size[1])
  z = start_along(2, number, connection, near, size[2])
  extent = Region { start: [x, y, z], end: [x + size[0], y + size[1], z + size[2]] }
  Placement { extent, orientation: connection.orientation }
}

// Returns where the neighbor starts along one of the block's axes.
fn start_along(
  axis: Axis,
  number: Int,
  connection: Connection,
  near: Layout,
  neighbor_cells: Int,
) -> Int fails PlanError {
  block_cells = near.size[axis]
  if connection.side[axis] != 0 {
    if connection.offset is some(offset) and offset[axis] != 0 {
      fail :invalid_offset(number, axis)
    }

    if block_cells < near.depth { fail :too_thin(number, connection.block) }
    if neighbor_cells < near.depth { fail :too_thin(number, connection.neighbor) }
    return if connection.side[axis] > 0 { block_cells } else { -neighbor_cells }
  }

  if connection.offset is some(offset) {
    reaches_border = -neighbor_cells - near.depth < offset[axis] < block_cells + near.depth
    if not reaches_border { fail :invalid_offset(number, axis) }
    return offset[axis]
  }

  if block_cells != neighbor_cells {
    fail :mismatched_sizes(number, axis, block_cells, neighbor_cells)
  }

  0
}

// Whether a connection without an offset joins two sides of different sizes.
pub spec fn has_mismatch(
  connection: Connection,
  block_size: [Int; 3],
  neighbor_size: [Int; 3],
) -> Bool {
  connection.offset is none and any own_axis in 0..3 {
    axis = connection.orientation.direction(own_axis).axis
    connection.side[axis] == 0 and block_size[axis] != neighbor_size[own_axis]
  }
}
