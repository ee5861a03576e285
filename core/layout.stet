// Where each of a block's values is stored.

part proofs/layout

import ./orientation { Axis }
import ./region { Cell, Region }

// The largest `Size`.
pub const max_values = 1 << 56

// A block is one flat list. Each field is a whole array of its own, border included, in which x
// changes fastest and z slowest.
pub type Layout { pub readonly size: [Int; 3], pub readonly depth: Int, pub readonly fields: Int }
  claim @size.all(cells => cells >= 1) and @depth >= 1 and @fields >= 1
  claim every axis in 0..3 { @size[axis] + 2 * @depth <= max_values }
  claim values_in(@size, @depth, @fields) <= max_values

pub spec fn is_valid_block(size: [Int; 3], depth: Int, fields: Int) -> Bool {
  size.all(cells => cells >= 1)
    and depth >= 1
    and fields >= 1
    and values_in(size, depth, fields) <= max_values
}

// How many values a block has, border and all.
pub spec fn values_in(size: [Int; 3], depth: Int, fields: Int) -> Int {
  opaque
  fields * (size[0] + 2 * depth) * (size[1] + 2 * depth) * (size[2] + 2 * depth)
}

// Returns none if a number is less than 1, or if no list could hold the block.
internal fn Layout.checked(size: [Int; 3], depth: Int, fields: Int) -> Layout? {
  claim (result is not none) == is_valid_block(size, depth, fields)
  claim if result is some(layout) {
    layout.size == size and layout.depth == depth and layout.fields == fields
  }

  if size.any(cells => cells < 1) or depth < 1 or fields < 1 { return none }

  spec (x, y, z) = (size[0] + 2 * depth, size[1] + 2 * depth, size[2] + 2 * depth)
  prove max(x, max(y, z)) <= fields * x * y * z
  prove fields * x <= fields * x * y <= fields * x * y * z

  var values = fields
  for cells in size {
    width = try cells.checked_add(try depth.checked_mul(2))
    values = try Size.of(try values.checked_mul(width))
  }

  Layout { size, depth, fields }
}

// The cells that the block owns.
pub fn Layout.interior(self) -> Region { Region { start: [0; 3], end: @size } }

// The interior and the border around it.
pub fn Layout.bounds(self) -> Region {
  Region { start: [-@depth; 3], end: [@size[0] + @depth, @size[1] + @depth, @size[2] + @depth] }
}

// The border's cells on one face, edge or corner.
internal fn Layout.side(self, side: [Int; 3]) -> Region {
  claim result.is_inside(@bounds())
  claim never panics

  (x, y, z) = (@span(0, side[0]), @span(1, side[1]), @span(2, side[2]))
  Region { start: [x.0, y.0, z.0], end: [x.1, y.1, z.1] }
}

// Returns where the cells before the interior, in it or after it start and end along one axis.
fn Layout.span(self, axis: Axis, step: Int) -> (Int, Int) {
  cells = @size[axis]
  if step < 0 { (-@depth, 0) } else if step == 0 { (0, cells) } else { (cells, cells + @depth) }
}

pub spec fn Layout.is_border(self, cell: Cell) -> Bool {
  is_outside = any axis in 0..3 { cell[axis] < 0 or cell[axis] >= @size[axis] }
  is_outside and every axis in 0..3 { -@depth <= cell[axis] < @size[axis] + @depth }
}

// How far apart two values are if they're one cell apart in x, in y or in z.
pub fn Layout.strides(self) -> [Int; 3] {
  claim result[0] == 1 and result[1] == @width(0) and result[2] == @width(0) * @width(1)
  claim never panics

  proof counts_fit(self)
  widths = @bounds().size()
  [1, widths[0], widths[0] * widths[1]]
}

// How far apart one cell's fields are.
pub fn Layout.field_stride(self) -> Size {
  claim result == @width(0) * @width(1) * @width(2)
  claim never panics

  proof counts_fit(self)
  @bounds().cell_count()
}

// How long the block's list is.
pub fn Layout.value_count(self) -> Size {
  claim result == @list_size()
  claim never panics

  proof counts_fit(self)
  @fields * @field_stride()
}

// Returns where a value is in the block's list. The cell may be in the border.
pub fn Layout.index(self, field: Int, cell: Cell) -> Size {
  require 0 <= field < @fields, @bounds().has(cell)
  claim result == @position(field, cell) and result < @list_size()
  claim never panics

  proof position_is_in_list(self, field, cell)
  widths = @bounds().size()
  plane = field * widths[2] + (cell[2] + @depth)
  row = plane * widths[1] + (cell[1] + @depth)
  row * widths[0] + (cell[0] + @depth)
}

internal spec fn Layout.width(self, axis: Axis) -> Int { @size[axis] + 2 * @depth }
internal spec fn Layout.field_size(self) -> Int { @width(0) * @width(1) * @width(2) }
internal spec fn Layout.list_size(self) -> Int { values_in(@size, @depth, @fields) }

internal spec fn Layout.has(self, field: Int, cell: Cell) -> Bool {
  0 <= field < @fields and @bounds().has(cell)
}

// What `index` returns.
internal spec fn Layout.position(self, field: Int, cell: Cell) -> Int {
  opaque
  plane = field * @width(2) + cell[2] + @depth
  row = plane * @width(1) + cell[1] + @depth
  row * @width(0) + cell[0] + @depth
}

// No two values share a position in the list.
pub proof fn positions_differ(
  layout: Layout,
  field: Int,
  cell: Cell,
  other_field: Int,
  other: Cell,
) {
  require layout.has(field, cell), layout.has(other_field, other)
  claim if layout.position(field, cell) == layout.position(other_field, other) {
    field == other_field and cell == other
  }

  position_splits(layout, field, cell)
  position_splits(layout, other_field, other)
}
