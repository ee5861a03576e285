// Checks a grid, and works out which interior cells go to which border cells.

part proofs/transfer

import ./grid { Connection, Grid, PlanError }
import ./layout { Layout }
import ./meaning { Joint, Link, can_add, has_valid_blocks, joint_in }
import ./orientation { Axis }
import ./region { Cell, Placement, Region }

// One direction of a connection: a region of the sender, and the region of the receiver that
// mirrors it. Each is in its own block's coordinates.
pub type Transfer {
  pub readonly connection: Int,
  pub readonly sender: Int,
  pub readonly receiver: Int,
  pub readonly sender_layout: Layout,
  pub readonly receiver_layout: Layout,

  // Where the sender lies, as the receiver sees it.
  pub readonly placement: Placement,
  pub readonly source: Region,
  pub readonly target: Region,
}
  // Only interior cells are sent, and only border cells are filled.
  claim every cell: Cell {
    if @source.has(cell) { @sender_layout.interior().has(cell) }
  }
  claim every cell: Cell {
    if @target.has(cell) { @receiver_layout.is_border(cell) }
  }
  claim @is_whole()

// Whether the two regions are the same cells, are in their blocks and have the same fields.
pub spec fn Transfer.is_whole(self) -> Bool {
  opaque
  @placement.matches(@target, @source)
    and @source.is_inside(@sender_layout.interior())
    and @target.is_inside(@receiver_layout.bounds())
    and @sender_layout.fields == @receiver_layout.fields
}

pub spec fn Transfer.carries(self, link: Link) -> Bool {
  opaque
  link.receiver == @receiver
    and @target.has(link.target)
    and link.sender == @sender
    and @placement.mirror(link.target) == link.source
}

// The link that fills one of the target's cells.
pub spec fn Transfer.link_to(self, cell: Cell) -> Link {
  opaque

  require @target.has(cell)
  claim @carries(result) and @source.has(result.source)
  claim result.receiver == @receiver and result.target == cell

  source = @placement.mirror(cell)
  Link {
    receiver: @receiver,
    target: cell,
    sender: @sender,
    source: [source[0], source[1], source[2]],
  }
}

// Whether it carries all of one direction of the connection that it names, and nothing else.
pub spec fn Transfer.is_direction_in(self, grid: Grid) -> Bool {
  opaque
  joint_in(grid, @connection) is some(joint)
    and ((every link: Link { @carries(link) == joint.links_inward(link) })
      or every link: Link { @carries(link) == joint.links_outward(link) })
}

// Whether it runs between two of these blocks.
pub spec fn Transfer.is_among(self, layouts: [Layout]) -> Bool {
  layouts.get(@sender) == @sender_layout and layouts.get(@receiver) == @receiver_layout
}

pub spec fn are_layouts_of(grid: Grid, layouts: [Layout]) -> Bool {
  layouts.size == grid.blocks.size and every block, layout in layouts {
    layout.size == grid.blocks[block]
      and layout.depth == grid.depth
      and layout.fields == grid.fields
  }
}

pub spec fn are_alike(layouts: [Layout]) -> Bool {
  every layout in layouts {
    layout.depth == layouts[0].depth and layout.fields == layouts[0].fields
  }
}

// Returns each block's layout.
pub fn lay_out(grid: Grid) -> List<Layout> {
  claim succeeds == has_valid_blocks(grid)
  claim if succeeds { are_layouts_of(grid, result) }
  claim never panics

  if grid.depth < 1 { fail PlanError.invalid_depth }
  if grid.fields < 1 { fail PlanError.invalid_fields }

  var layouts = List<Layout>()
  for block, size in grid.blocks {
    layout = Layout.checked(size, grid.depth, grid.fields) else fail PlanError.invalid_block(block)
    layouts.push(layout)
  }

  layouts
}

// Returns the two directions of the connection that has this number, or fails for its fault.
internal fn resolve(number: Int, connection: Connection, layouts: [Layout]) -> List<Transfer> {
  proved require are_alike(layouts)
  claim succeeds
    == (layouts.get(connection.block) is some(ours)
      and layouts.get(connection.neighbor) is some(theirs)
      and joint_of(connection, ours, theirs).fits())
  claim if succeeds {
    are_directions_of(
      joint_of(connection, layouts[connection.block], layouts[connection.neighbor]),
      result,
    ) and every transfer in result { transfer.connection == number and transfer.is_among(layouts) }
  }

  claim never panics

  (block, neighbor) = (connection.block, connection.neighbor)
  near = layouts.get(block) else fail PlanError.unknown_block(number, block)
  far = layouts.get(neighbor) else fail PlanError.unknown_block(number, neighbor)

  there = locate_neighbor(number, connection, near, far)
  inward = Transfer(number, neighbor, block, far, near, there)
  outward = Transfer(number, block, neighbor, near, far, locate_block(there, near, far))
  spec joint = joint_of(connection, near, far)
  prove every link: Link { inward.carries(link) == joint.links_inward(link) }
  prove every link: Link { outward.carries(link) == joint.links_outward(link) }
  prove if joint.is_fold() { block == neighbor } by {
    prove outward.carries(inward.link_to(inward.target.start))
  }

  // A side that's folded onto itself, such as a mirror wall, is its own way back.
  if block == neighbor and pairs_same_cells(inward, outward) { [inward] } else { [inward, outward] }
}

// Returns the same, for a connection that has already been checked.
internal fn directions_of(grid: Grid, number: Int, layouts: [Layout]) -> List<Transfer> {
  proved require are_layouts_of(grid, layouts), can_add(grid, number)
  claim joint_in(grid, number) is some(joint) and are_directions_of(joint, result)
  claim every transfer in result { transfer.connection == number and transfer.is_among(layouts) }
  claim never panics

  resolve(number, grid.connections[number], layouts) catch _ { panic("the grid was checked") }
}

spec fn joint_of(connection: Connection, near: Layout, far: Layout) -> Joint {
  Joint { connection, near: near.size, far: far.size, depth: near.depth }
}

// Whether the first transfer carries the joint's inward links, and the last its outward ones.
pub spec fn are_directions_of(joint: Joint, transfers: [Transfer]) -> Bool {
  transfers.size == (if joint.is_fold() { 1 } else { 2 }) and every link: Link {
    transfers[0].carries(link) == joint.links_inward(link)
      and transfers[transfers.size - 1].carries(link) == joint.links_outward(link)
  }
}

// An axis that's one cell long has no direction to speak of, so two orientations may differ there.
fn pairs_same_cells(a: Transfer, b: Transfer) -> Bool {
  proved require a.sender == b.sender and a.receiver == b.receiver
  claim result == carry_same_links(a, b)
  claim never panics

  proof same_links_mean_same_shape(a, b)
  a.source == b.source and a.target == b.target and every axis, cells in a.source.size() {
    cells == 1 or a.placement.orientation.direction(axis) == b.placement.orientation.direction(axis)
  }
}

fn Transfer.new(
  connection: Int,
  sender: Int,
  receiver: Int,
  sender_layout: Layout,
  receiver_layout: Layout,
  placement: Placement,
) -> Transfer {
  proved require placement.fits_beside(receiver_layout.size, sender_layout.size)
  proved require reaches(placement, receiver_layout), sender_layout.fields == receiver_layout.fields
  claim result.connection == connection and result.sender == sender and result.receiver == receiver
  claim result.sender_layout == sender_layout and result.receiver_layout == receiver_layout
  claim every link: Link {
    result.carries(link)
      == (link.receiver == receiver
        and receiver_layout.is_border(link.target)
        and link.sender == sender
        and sender_layout.interior().has(link.source)
        and mirrors(placement, link.target, link.source))
  }

  claim never panics

  target = receiver_layout.bounds().overlap(placement.extent)
  source = placement.to_neighbor(target)
  Transfer {
    connection,
    sender,
    receiver,
    sender_layout,
    receiver_layout,
    placement,
    source,
    target,
  }
}

// Whether a neighbor that lies here has a cell within the block's border.
spec fn reaches(placement: Placement, block: Layout) -> Bool {
  every axis in 0..3 {
    placement.extent.length(axis) >= 1
      and placement.extent.end[axis] > -block.depth
      and placement.extent.start[axis] < block.size[axis] + block.depth
  }
}

spec fn mirrors(placement: Placement, ours: Cell, theirs: Cell) -> Bool {
  opaque
  placement.mirror(ours) == theirs
}

// Takes where the neighbor (far) lies beside the block (near), and returns where the block lies
// beside the neighbor.
fn locate_block(there: Placement, near: Layout, far: Layout) -> Placement {
  proved require there.fits_beside(near.size, far.size),
    reaches(there, near),
    near.depth == far.depth
  claim result.fits_beside(far.size, near.size), reaches(result, far)
  claim every ours: Cell {
    every theirs: Cell {
      mirrors(result, theirs, ours) == mirrors(there, ours, theirs)
    }
  }

  claim never panics

  there.inverse(near.interior())
}

// Puts the neighbor (far) against the block (near).
fn locate_neighbor(number: Int, connection: Connection, near: Layout, far: Layout) -> Placement {
  spec joint = joint_of(connection, near, far)
  claim succeeds == joint.fits()
  claim if succeeds {
    result.fits_beside(near.size, far.size) and reaches(result, near)
  }

  claim if succeeds {
    every ours: Cell {
      every theirs: Cell {
        mirrors(result, ours, theirs) == joint.is_same_cell(ours, theirs)
      }
    }
  }

  claim never panics
  claim if succeeds { not has_mismatch(connection, near.size, far.size) }

  side = connection.side
  if side == [0, 0, 0] or side.any(step => step is not -1..=1) {
    fail PlanError.invalid_side(number)
  }

  size = connection.orientation.inverse().own_size(far.size)
  x = start_along(0, number, connection, near, size[0])
  y = start_along(1, number, connection, near, size[1])
  z = start_along(2, number, connection, near, size[2])
  extent = Region { start: [x, y, z], end: [x + size[0], y + size[1], z + size[2]] }
  Placement { extent, orientation: connection.orientation }
}

// Returns where the neighbor starts along one of the block's axes.
fn start_along(
  axis: Axis,
  number: Int,
  connection: Connection,
  near: Layout,
  neighbor_cells: Int,
) -> Int fails PlanError {
  block_cells = near.size[axis]
  if connection.side[axis] != 0 {
    if connection.offset is some(offset) and offset[axis] != 0 {
      fail :invalid_offset(number, axis)
    }

    if block_cells < near.depth { fail :too_thin(number, connection.block) }
    if neighbor_cells < near.depth { fail :too_thin(number, connection.neighbor) }
    return if connection.side[axis] > 0 { block_cells } else { -neighbor_cells }
  }

  if connection.offset is some(offset) {
    reaches_border = -neighbor_cells - near.depth < offset[axis] < block_cells + near.depth
    if not reaches_border { fail :invalid_offset(number, axis) }
    return offset[axis]
  }

  if block_cells != neighbor_cells {
    fail :mismatched_sizes(number, axis, block_cells, neighbor_cells)
  }

  0
}

// Whether a connection without an offset joins two sides of different sizes.
pub spec fn has_mismatch(
  connection: Connection,
  block_size: [Int; 3],
  neighbor_size: [Int; 3],
) -> Bool {
  connection.offset is none and any own_axis in 0..3 {
    axis = connection.orientation.direction(own_axis).axis
    connection.side[axis] == 0 and block_size[axis] != neighbor_size[own_axis]
  }
}
