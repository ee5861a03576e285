// The order of the values in a message.

part proofs/pairing, proofs/goals, proofs/numbering

import ./choice { Choice }
import ./layout { Layout, counts_fit, fields_are_alike, max_values, position_is_in_list }
import ./orientation { Axis, Direction, Orientation }
import ./proofs/copying { Source, from_block, from_message }
import ./region { Cell, Placement, Region }

// Pairs each cell of a region with its position in a message. It's all in the block's own axes, so
// the code that copies doesn't have to know about orientations.
pub type Pairing {
  pub readonly size: [Int; 3],
  pub readonly fields: Int,

  // In the block's list: the region's lowest cell, and the steps to the next cell and field.
  pub readonly block_start: Size,
  pub readonly block_steps: [Int; 3],
  pub readonly field_step: Size,

  // The steps in the message, counted in cells. One is negative along an axis that's reversed.
  pub readonly message_steps: [Int; 3],
}
  claim @is_in_a_block() and @is_dense()

// Pairs the sender's cells. A message has them along the sender's own axes, with x changing
// fastest.
internal fn Pairing.sending(layout: Layout, source: Region) -> Pairing {
  proved require source.is_inside(layout.bounds())
  claim result.covers(layout, source) and result.is_outgoing()
  claim never panics

  proof region_is_small(layout, source)
  size = source.size()

  // An edge along z has z before y, so that it's a few long strips and not many tiny ones.
  runs_along_z = size[0] <= layout.depth and size[1] <= layout.depth
  steps = if runs_along_z {
    [1, size[0] * size[2], size[0]]
  } else {
    [1, size[0], size[0] * size[1]]
  }

  Pairing(layout, source, steps)
}

// Pairs the receiver's cells with the message of a sender that's turned in this way.
internal fn Pairing.receiving(
  layout: Layout,
  target: Region,
  orientation: Orientation,
  sent: Pairing,
) -> Pairing {
  proved require target.is_inside(layout.bounds()), sent.fields == layout.fields
  proved require every axis in 0..3 {
    sent.size[axis] == target.length(orientation.direction(axis).axis)
  }

  claim result.covers(layout, target) and result.receives(sent, orientation)
  claim never panics

  proof steps_are_small(sent)
  var steps = [0; 3]
  for sender_axis, step in sent.message_steps {
    direction = orientation.direction(sender_axis)
    steps[direction.axis] = if direction.is_backward { -step } else { step }
  }

  Pairing(layout, target, steps)
}

fn Pairing.new(layout: Layout, region: Region, message_steps: [Int; 3]) -> Pairing {
  proved require region.is_inside(layout.bounds())
  proved require are_dense([region.length(0), region.length(1), region.length(2)], message_steps)
  claim result.covers(layout, region) and result.message_steps == message_steps
  claim never panics

  proof region_is_small(layout, region)
  Pairing {
    size: region.size(),
    fields: layout.fields,
    block_start: layout.index(0, region.start),
    block_steps: layout.strides(),
    field_step: layout.field_stride(),
    message_steps,
  }
}

// Pairs just the chosen fields, as if the block had no others. The first of them is its field 0.
pub spec fn Pairing.narrowed(self, choice: Choice) -> Pairing {
  require choice.is_within(@fields)

  Pairing { ..self, fields: choice.count, block_start: @block_start + choice.first * @field_step }
}

pub fn Pairing.cell_count(self) -> Size {
  claim result == @cells()
  claim never panics

  @size[0] * @size[1] * @size[2]
}

// Fields are interleaved in groups of this many. With six fields, a message has the first four of
// every cell, and then the last two of every cell. So a few fixed shuffles serve any count.
pub const group_size = 4

// How far a cell is from a region's lowest one.
pub spec data Offset { x: Int, y: Int, z: Int }

pub spec fn Offset.along(self, axis: Axis) -> Int {
  if axis == 0 { @x } else if axis == 1 { @y } else { @z }
}

pub spec fn Offset.plus(self, other: Offset) -> Offset {
  Offset { x: @x + other.x, y: @y + other.y, z: @z + other.z }
}

pub spec fn Offset.minus(self, other: Offset) -> Offset {
  Offset { x: @x - other.x, y: @y - other.y, z: @z - other.z }
}

pub spec fn Offset.times(self, steps: [Int; 3]) -> Int {
  @x * steps[0] + @y * steps[1] + @z * steps[2]
}

// One field of one cell.
pub spec data Value { field: Int, cell: Offset }

pub spec fn value_in(region: Region, field: Int, cell: Cell) -> Value {
  start = region.start
  Value {
    field,
    cell: Offset { x: cell[0] - start[0], y: cell[1] - start[1], z: cell[2] - start[2] },
  }
}

pub spec fn Pairing.has(self, value: Value) -> Bool {
  0 <= value.field < @fields and @has_cell(value.cell)
}

pub spec fn Pairing.has_cell(self, cell: Offset) -> Bool {
  0 <= cell.x < @size[0] and 0 <= cell.y < @size[1] and 0 <= cell.z < @size[2]
}

// Where a value is in the block's list.
pub spec fn Pairing.in_block(self, value: Value) -> Int {
  opaque
  @block_start + value.field * @field_step + value.cell.times(@block_steps)
}

// Where a value is in the message.
pub spec fn Pairing.in_message(self, value: Value) -> Int {
  opaque
  first = value.field - value.field % group_size
  first * @cells()
    + @cell_number(value.cell) * min(group_size, @fields - first)
    + value.field % group_size
}

// Whether `to` has all that the plain copy would put in it.
pub spec fn Pairing.agrees<T: Exact>(self, source: Source<T>, to: [T]) -> Bool {
  opaque
  every value: Value {
    if @has(value) { @agrees_at(value, source, to) }
  }
}

pub spec fn Pairing.agrees_at<T: Exact>(self, value: Value, source: Source<T>, to: [T]) -> Bool {
  opaque
  source.agrees(to, @in_block(value), @in_message(value))
}

// Whether this position in the block's list is one of the region's.
pub spec fn Pairing.owns(self, at: Int) -> Bool {
  opaque
  any value: Value { @has(value) and @in_block(value) == at }
}

// How many cells come before this one in the message.
pub spec fn Pairing.cell_number(self, cell: Offset) -> Int {
  opaque
  cell.times(@message_steps) + @reversed_reach(@last_cell())
}

// How far the message runs backward from a cell to the one at this offset from it.
pub spec fn Pairing.reversed_reach(self, offset: Offset) -> Int {
  offset.x * max(-@message_steps[0], 0)
    + offset.y * max(-@message_steps[1], 0)
    + offset.z * max(-@message_steps[2], 0)
}

pub spec fn Pairing.last_cell(self) -> Offset {
  Offset { x: @size[0] - 1, y: @size[1] - 1, z: @size[2] - 1 }
}

pub spec fn Pairing.cells(self) -> Int {
  opaque
  @size[0] * @size[1] * @size[2]
}

pub spec fn Pairing.message_size(self) -> Int {
  opaque
  @fields * @cells()
}

// The position just after the region's last value in the block's list.
pub spec fn Pairing.block_end(self) -> Int {
  opaque
  @in_block(Value { field: @fields - 1, cell: @last_cell() }) + 1
}

// Whether it's a pairing of this region of such a block.
pub spec fn Pairing.covers(self, layout: Layout, region: Region) -> Bool {
  opaque
  region.is_inside(layout.bounds())
    and @size == [region.length(0), region.length(1), region.length(2)]
    and @fields == layout.fields
    and @block_start == layout.position(0, region.start)
    and @block_steps == [1, layout.width(0), layout.width(0) * layout.width(1)]
    and @field_step == layout.width(0) * layout.width(1) * layout.width(2)
}

// Whether the message is in one of the two orders that a sender uses.
pub spec fn Pairing.is_outgoing(self) -> Bool {
  opaque
  @message_steps == [1, @size[0], @size[0] * @size[1]]
    or @message_steps == [1, @size[0] * @size[2], @size[0]]
}

pub spec fn Pairing.receives(self, sent: Pairing, orientation: Orientation) -> Bool {
  opaque
  @fields == sent.fields and every axis in 0..3 {
    (direction, step) = (orientation.direction(axis), sent.message_steps[axis])
    @size[direction.axis] == sent.size[axis]
      and @message_steps[direction.axis] == (if direction.is_backward { -step } else { step })
  }
}

// Whether each row, plane and field ends before the next one starts, in a list that could exist.
pub spec fn Pairing.is_in_a_block(self) -> Bool {
  opaque
  @size.all(cells => cells >= 1)
    and @fields >= 1
    and @block_steps[0] == 1
    and @size[0] <= @block_steps[1]
    and @size[1] * @block_steps[1] <= @block_steps[2]
    and @size[2] * @block_steps[2] <= @field_step
    and @fields * @field_step <= max_values
    and @block_end() <= max_values
}

pub spec fn Pairing.is_dense(self) -> Bool { are_dense(@size, @message_steps) }

// Whether the steps number the cells with no gaps, for some order of the axes.
spec fn are_dense(size: [Int], steps: [Int; 3]) -> Bool {
  opaque

  require size.size == 3

  any fast in 0..3 {
    any slow in 0..3 {
      fast != slow
        and max(steps[fast], -steps[fast]) == 1
        and max(steps[3 - fast - slow], -steps[3 - fast - slow]) == size[fast]
        and max(steps[slow], -steps[slow]) == size[fast] * size[3 - fast - slow]
    }
  }
}
