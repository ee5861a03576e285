// What a grid means: which cell mirrors which, and which grids are valid. The plan's claims are
// stated in these words. They mustn't call the code that plans, or they'd share its mistakes.

import ./grid { Connection, Grid }
import ./layout { is_valid_block }
import ./orientation { Axis }
import ./region { Cell }

// A border cell of the receiver, and the interior cell of the sender that it mirrors.
pub data Link { receiver: Int, target: Cell, sender: Int, source: Cell }

pub spec fn Link.fills_same_cell(self, other: Link) -> Bool {
  @receiver == other.receiver and @target == other.target
}

// Whether a cell is in a block of this size, or at most `margin` cells outside it.
pub spec fn is_within(cell: Cell, size: [Int; 3], margin: Int) -> Bool {
  every axis in 0..3 { -margin <= cell[axis] < size[axis] + margin }
}

spec fn is_border(cell: Cell, size: [Int; 3], depth: Int) -> Bool {
  is_within(cell, size, depth) and not is_within(cell, size, 0)
}

// Whether a cell is on one face, edge or corner of such a block's border.
pub spec fn is_on_side(cell: Cell, size: [Int; 3], depth: Int, side: [Int]) -> Bool {
  is_within(cell, size, depth)
    and side == [side_of(cell[0], size[0]), side_of(cell[1], size[1]), side_of(cell[2], size[2])]
}

// A connection, with the sizes of its block (near) and its neighbor (far).
pub data Joint { connection: Connection, near: [Int; 3], far: [Int; 3], depth: Int }

// The neighbor's size along one of the block's axes.
pub spec fn Joint.far_cells(self, axis: Axis) -> Int {
  turn = @connection.orientation
  if turn.x.axis == axis { @far[0] } else if turn.y.axis == axis { @far[1] } else { @far[2] }
}

// Where the neighbor's low end is along one of the block's axes.
pub spec fn Joint.far_start(self, axis: Axis) -> Int {
  if @connection.side[axis] > 0 { return @near[axis] }
  if @connection.side[axis] < 0 { return -@far_cells(axis) }
  if @connection.offset is some(offset) { offset[axis] } else { 0 }
}

// The neighbor's side that faces the block, in the neighbor's own axes.
pub spec fn Joint.far_side(self) -> [Int] { [@far_step(0), @far_step(1), @far_step(2)] }

spec fn Joint.far_step(self, own_axis: Axis) -> Int {
  direction = @connection.orientation.direction(own_axis)
  step = @connection.side[direction.axis]
  if direction.is_backward { step } else { -step }
}

// Whether the block's name for a cell and the neighbor's name for one mean the same cell.
pub spec fn Joint.is_same_cell(self, ours: Cell, theirs: Cell) -> Bool {
  every own_axis in 0..3 {
    direction = @connection.orientation.direction(own_axis)
    distance = if direction.is_backward {
      @far[own_axis] - 1 - theirs[own_axis]
    } else {
      theirs[own_axis]
    }

    ours[direction.axis] == @far_start(direction.axis) + distance
  }
}

// Whether this is a link from the neighbor to the block.
pub spec fn Joint.links_inward(self, link: Link) -> Bool {
  opaque
  link.receiver == @connection.block
    and is_border(link.target, @near, @depth)
    and link.sender == @connection.neighbor
    and is_within(link.source, @far, 0)
    and @is_same_cell(link.target, link.source)
}

// Whether this is a link from the block to the neighbor.
pub spec fn Joint.links_outward(self, link: Link) -> Bool {
  opaque
  link.receiver == @connection.neighbor
    and is_border(link.target, @far, @depth)
    and link.sender == @connection.block
    and is_within(link.source, @near, 0)
    and @is_same_cell(link.source, link.target)
}

pub spec fn Joint.links(self, link: Link) -> Bool { @links_inward(link) or @links_outward(link) }

// Whether the two blocks can be put together in this way.
pub spec fn Joint.fits(self) -> Bool {
  opaque
  @connection.side != [0, 0, 0] and every axis in 0..3 { @fits_along(axis) }
}

pub spec fn Joint.fits_along(self, axis: Axis) -> Bool {
  (near, far) = (@near[axis], @far_cells(axis))
  match (@connection.side[axis], @connection.offset) {
    (0, none) => near == far
    (0, some(offset)) => offset[axis] + far > -@depth and offset[axis] < near + @depth
    (-1 | 1, none) => min(near, far) >= @depth
    (-1 | 1, some(offset)) => min(near, far) >= @depth and offset[axis] == 0
    else => false
  }
}

// Whether both directions are the same copy, as at a mirror wall.
pub spec fn Joint.is_fold(self) -> Bool {
  opaque
  every link: Link { @links_inward(link) == @links_outward(link) }
}

// Whether its two directions fill some cell twice.
pub spec fn Joint.overlaps_itself(self) -> Bool {
  opaque
  any one: Link {
    any other: Link {
      @links_inward(one) and @links_outward(other) and one.fills_same_cell(other)
    }
  }
}

// Returns none if there's no such connection, or it names a block that doesn't exist.
pub spec fn joint_in(grid: Grid, number: Int) -> Joint? {
  connection = try grid.connections.get(number)
  (near, far) = (try grid.blocks.get(connection.block), try grid.blocks.get(connection.neighbor))
  Joint { connection, near, far, depth: grid.depth }
}

// Whether the connection that has this number makes the link.
pub spec fn makes_link(grid: Grid, number: Int, link: Link) -> Bool {
  opaque
  joint_in(grid, number) is some(joint) and joint.links(link)
}

// Whether any connection makes the link.
pub spec fn has_link(grid: Grid, link: Link) -> Bool {
  opaque
  any number in 0..grid.connections.size { makes_link(grid, number, link) }
}

// Whether any connection fills this cell of this block.
pub spec fn is_connected(grid: Grid, block: Int, cell: Cell) -> Bool {
  any link: Link {
    has_link(grid, link) and link.receiver == block and link.target == cell
  }
}

// Whether every cell on this side of this block is filled, by one connection or by several.
pub spec fn is_side_filled(grid: Grid, block: Int, side: [Int]) -> Bool {
  opaque
  grid.blocks.get(block) is some(size) and every cell: Cell {
    if is_on_side(cell, size, grid.depth, side) { is_connected(grid, block, cell) }
  }
}

// Whether both of the sides that a connection joins are wholly filled.
pub spec fn has_full_sides(grid: Grid, number: Int) -> Bool {
  joint_in(grid, number) is some(joint)
    and is_side_filled(grid, joint.connection.block, joint.connection.side)
    and is_side_filled(grid, joint.connection.neighbor, joint.far_side())
}

// An offset lets the sizes differ, but a gap needs the caller's mark.
pub spec fn has_allowed_sides(grid: Grid, number: Int) -> Bool {
  opaque
  grid.connections.get(number) is some(connection)
    and (connection.offset is none or connection.is_partial or has_full_sides(grid, number))
}

pub spec fn is_valid(grid: Grid) -> Bool {
  has_valid_blocks(grid) and every number in 0..grid.connections.size {
    can_add(grid, number) and has_allowed_sides(grid, number)
  }
}

pub spec fn has_valid_blocks(grid: Grid) -> Bool {
  grid.depth >= 1
    and grid.fields >= 1
    and every size in grid.blocks { is_valid_block(size, grid.depth, grid.fields) }
}

// Whether a connection fits its blocks, and gives no border cell a second source.
pub spec fn can_add(grid: Grid, number: Int) -> Bool {
  opaque
  joint_in(grid, number) is some(joint)
    and joint.fits()
    and (joint.is_fold() or not joint.overlaps_itself())
    and every earlier in 0..number { not fill_same_cell(grid, earlier, number) }
}

pub spec fn fill_same_cell(grid: Grid, first: Int, second: Int) -> Bool {
  opaque
  any one: Link {
    any other: Link {
      makes_link(grid, first, one)
        and makes_link(grid, second, other)
        and one.fills_same_cell(other)
    }
  }
}

pub spec fn has_two_sources(grid: Grid) -> Bool {
  opaque
  any one: Link {
    any other: Link {
      has_link(grid, one) and has_link(grid, other) and one.fills_same_cell(other) and one != other
    }
  }
}

// Whether two grids differ only in how their connections are listed.
pub spec fn is_relisting(a: Grid, b: Grid) -> Bool {
  a.blocks == b.blocks
    and a.depth == b.depth
    and a.fields == b.fields
    and (every number in 0..a.connections.size { is_listed_in(b, a, number) })
    and every number in 0..b.connections.size { is_listed_in(a, b, number) }
}

// Whether a grid has one of another grid's connections, under any number and from either end.
pub spec fn is_listed_in(grid: Grid, other: Grid, number: Int) -> Bool {
  opaque
  joint_in(other, number) is some(joint) and any again in 0..grid.connections.size {
    joint_in(grid, again) is some(listed) and listed.is_same_joint(joint)
  }
}

// Whether two joints have the same two directions, whichever they call inward.
pub spec fn Joint.is_same_joint(self, other: Joint) -> Bool {
  opaque
  (every link: Link {
    @links_inward(link) == other.links_inward(link)
      and @links_outward(link) == other.links_outward(link)
  })
    or every link: Link {
      @links_inward(link) == other.links_outward(link)
        and @links_outward(link) == other.links_inward(link)
    }
}

// Whether this is the other joint, written down from its neighbor's end.
spec fn Joint.is_other_end_of(self, other: Joint) -> Bool {
  (ours, theirs) = (@connection, other.connection)
  (ours.block, @near, ours.neighbor, @far) == (theirs.neighbor, other.far, theirs.block, other.near)
    and @depth == other.depth
    and ours.side == other.far_side()
    and every own_axis in 0..3 {
      direction = theirs.orientation.direction(own_axis)
      (axis, back) = (direction.axis, ours.orientation.direction(direction.axis))
      theirs_starts = other.far_start(axis)
      ours_starts = if direction.is_backward {
        theirs_starts + @near[own_axis] - @far[axis]
      } else {
        -theirs_starts
      }

      back.axis == own_axis
        and back.is_backward == direction.is_backward
        and (ours.side[own_axis] != 0 or @far_start(own_axis) == ours_starts)
    }
}

// A connection that's listed from its other end is the same connection.
pub proof fn either_end_will_do(joint: Joint, other: Joint) {
  require joint.is_other_end_of(other)
  claim joint.is_same_joint(other) and other.is_same_joint(joint)

  prove every ours: Cell {
    every theirs: Cell {
      joint.is_same_cell(ours, theirs) == other.is_same_cell(theirs, ours)
    }
  }
}

// The exception for folds doesn't let a cell have two different sources.
pub proof fn valid_grids_have_one_source(grid: Grid) {
  claim not (is_valid(grid) and has_two_sources(grid))

  prove every number in 0..grid.connections.size {
    every one: Link {
      every other: Link {
        if can_add(grid, number)
            and makes_link(grid, number, one)
            and makes_link(grid, number, other)
            and one.fills_same_cell(other) {
          one == other
        }
      }
    }
  }
}

// A connection without an offset leaves no cell of its side stale, and fills no other side.
pub proof fn whole_sides_are_filled(joint: Joint, cell: Cell) {
  require joint.fits(), joint.connection.offset is none, is_border(cell, joint.near, joint.depth)
  require joint.near.all(cells => cells >= 1)

  spec is_on_side = every axis in 0..3 {
    joint.connection.side[axis] == side_of(cell[axis], joint.near[axis])
  }

  claim is_on_side == any link: Link { joint.links_inward(link) and link.target == cell }

  if is_on_side {
    Connection { block, neighbor, .. } = joint.connection
    source: Cell = [joint.far_name(cell, 0), joint.far_name(cell, 1), joint.far_name(cell, 2)]
    prove joint.links_inward(Link { receiver: block, target: cell, sender: neighbor, source })
  }
}

// The same goes for the side of the neighbor that faces the block.
pub proof fn facing_sides_are_filled(joint: Joint, cell: Cell) {
  require joint.fits(), joint.connection.offset is none, is_border(cell, joint.far, joint.depth)
  require joint.far.all(cells => cells >= 1)

  spec is_on_side = every own_axis in 0..3 {
    direction = joint.connection.orientation.direction(own_axis)
    step = joint.connection.side[direction.axis]
    (if direction.is_backward { step } else { -step })
      == side_of(cell[own_axis], joint.far[own_axis])
  }

  claim is_on_side == any link: Link { joint.links_outward(link) and link.target == cell }

  if is_on_side {
    Connection { block, neighbor, .. } = joint.connection
    source: Cell = [joint.near_name(cell, 0), joint.near_name(cell, 1), joint.near_name(cell, 2)]
    prove joint.links_outward(Link { receiver: neighbor, target: cell, sender: block, source })
  }
}

// So only a connection with an offset has to be checked for gaps.
pub proof fn unmarked_sides_are_filled(grid: Grid, number: Int) {
  require is_valid(grid), 0 <= number < grid.connections.size
  claim grid.connections[number].is_partial or has_full_sides(grid, number)

  if joint_in(grid, number) is some(joint) and joint.connection.offset is none {
    Connection { block, neighbor, side, .. } = joint.connection
    prove joint.fits()
    prove every link: Link {
      if joint.links(link) { makes_link(grid, number, link) and has_link(grid, link) }
    }

    prove every cell: Cell {
      if is_on_side(cell, joint.near, grid.depth, side) { is_connected(grid, block, cell) }
    } by {
      whole_sides_are_filled(joint, cell)
    }

    prove every cell: Cell {
      if is_on_side(cell, joint.far, grid.depth, joint.far_side()) {
        is_connected(grid, neighbor, cell)
      }
    } by {
      facing_sides_are_filled(joint, cell)
    }
  }
}

// No connection is accepted and then ignored, however far its offset moves the neighbor.
pub proof fn every_joint_links_something(joint: Joint) {
  require joint.fits(),
    joint.depth >= 1,
    every axis in 0..3 { min(joint.near[axis], joint.far[axis]) >= 1 }
  claim any link: Link { joint.links_inward(link) }

  Connection { block, neighbor, .. } = joint.connection
  low = -joint.depth
  cell: Cell = [
    max(joint.far_start(0), low),
    max(joint.far_start(1), low),
    max(joint.far_start(2), low),
  ]
  source: Cell = [joint.far_name(cell, 0), joint.far_name(cell, 1), joint.far_name(cell, 2)]
  prove joint.links_inward(Link { receiver: block, target: cell, sender: neighbor, source })
}

spec fn side_of(at: Int, cells: Int) -> Int {
  if at < 0 { -1 } else if at < cells { 0 } else { 1 }
}

// Where one of the block's cells is along one of the neighbor's axes.
spec fn Joint.far_name(self, cell: Cell, own_axis: Axis) -> Int {
  direction = @connection.orientation.direction(own_axis)
  distance = cell[direction.axis] - @far_start(direction.axis)
  if direction.is_backward { @far[own_axis] - 1 - distance } else { distance }
}

// Where one of the neighbor's cells is along one of the block's axes.
spec fn Joint.near_name(self, cell: Cell, axis: Axis) -> Int {
  turn = @connection.orientation
  own_axis: Axis = if turn.x.axis == axis { 0 } else if turn.y.axis == axis { 1 } else { 2 }
  at = cell[own_axis]
  @far_start(axis) + if turn.direction(own_axis).is_backward { @far[own_axis] - 1 - at } else { at }
}
