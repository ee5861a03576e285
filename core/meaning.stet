// What a grid means: which cell mirrors which, and which grids are valid. The plan's claims are
// stated in these words. They mustn't call the code that plans, or they'd share its mistakes.

import ./grid { Connection }
import ./orientation { Axis }
import ./region { Cell }

// A border cell of the receiver, and the interior cell of the sender that it mirrors.
pub data Link { receiver: Int, target: Cell, sender: Int, source: Cell }

pub spec fn Link.fills_same_cell(self, other: Link) -> Bool {
  @receiver == other.receiver and @target == other.target
}

// Whether a cell is in a block of this size, or at most `margin` cells outside it.
pub spec fn is_within(cell: Cell, size: [Int; 3], margin: Int) -> Bool {
  every axis in 0..3 { -margin <= cell[axis] < size[axis] + margin }
}

spec fn is_border(cell: Cell, size: [Int; 3], depth: Int) -> Bool {
  is_within(cell, size, depth) and not is_within(cell, size, 0)
}

// A connection, with the sizes of its block (near) and its neighbor (far).
pub data Joint { connection: Connection, near: [Int; 3], far: [Int; 3], depth: Int }

// The neighbor's size along one of the block's axes.
pub spec fn Joint.far_cells(self, axis: Axis) -> Int {
  turn = @connection.orientation
  if turn.x.axis == axis { @far[0] } else if turn.y.axis == axis { @far[1] } else { @far[2] }
}

// Where the neighbor's low end is along one of the block's axes.
pub spec fn Joint.far_start(self, axis: Axis) -> Int {
  if @connection.side[axis] > 0 { return @near[axis] }
  if @connection.side[axis] < 0 { return -@far_cells(axis) }
  if @connection.offset is some(offset) { offset[axis] } else { 0 }
}

// Whether the block's name for a cell and the neighbor's name for one mean the same place.
pub spec fn Joint.is_same_place(self, ours: Cell, theirs: Cell) -> Bool {
  every own_axis in 0..3 {
    direction = @connection.orientation.direction(own_axis)
    distance = if direction.is_backward {
      @far[own_axis] - 1 - theirs[own_axis]
    } else {
      theirs[own_axis]
    }

    ours[direction.axis] == @far_start(direction.axis) + distance
  }
}

// Whether this is a link from the neighbor to the block.
pub spec fn Joint.links_inward(self, link: Link) -> Bool {
  opaque
  link.receiver == @connection.block
    and is_border(link.target, @near, @depth)
    and link.sender == @connection.neighbor
    and is_within(link.source, @far, 0)
    and @is_same_place(link.target, link.source)
}

// Whether this is a link from the block to the neighbor.
pub spec fn Joint.links_outward(self, link: Link) -> Bool {
  opaque
  link.receiver == @connection.neighbor
    and is_border(link.target, @far, @depth)
    and link.sender == @connection.block
    and is_within(link.source, @near, 0)
    and @is_same_place(link.source, link.target)
}

pub spec fn Joint.links(self, link: Link) -> Bool { @links_inward(link) or @links_outward(link) }

// Whether the two blocks can be put together in this way.
pub spec fn Joint.fits(self) -> Bool {
  opaque
  @connection.side != [0, 0, 0] and every axis in 0..3 { @fits_along(axis) }
}

pub spec fn Joint.fits_along(self, axis: Axis) -> Bool {
  (near, far) = (@near[axis], @far_cells(axis))
  match (@connection.side[axis], @connection.offset) {
    (0, none) => near == far
    (0, some(offset)) => offset[axis] + far > -@depth and offset[axis] < near + @depth
    (-1 | 1, none) => min(near, far) >= @depth
    (-1 | 1, some(offset)) => min(near, far) >= @depth and offset[axis] == 0
    else => false
  }
}

// Whether both directions are the same copy, as at a mirror wall.
pub spec fn Joint.is_fold(self) -> Bool {
  opaque
  every link: Link { @links_inward(link) == @links_outward(link) }
}
