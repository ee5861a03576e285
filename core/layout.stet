// Where each of a block's values is stored.

import ./region { Cell, Region }

// A block is one flat list. Each field is a whole array of its own, border included, in which x
// changes fastest and z slowest.
pub type Layout { pub readonly size: [Int; 3], pub readonly depth: Int, pub readonly fields: Int }
  claim @size.all(cells => cells >= 1) and @depth >= 1 and @fields >= 1

// Returns none if a number is less than 1, or if no list could hold the block.
internal fn Layout.checked(size: [Int; 3], depth: Int, fields: Int) -> Layout? {
  claim if result is some(layout) {
    layout.size == size and layout.depth == depth and layout.fields == fields
  }

  if size.any(cells => cells < 1) or depth < 1 or fields < 1 { return none }

  var values = fields
  for cells in size {
    width = try cells.checked_add(try depth.checked_mul(2))
    values = try Size.of(try values.checked_mul(width))
  }

  Layout { size, depth, fields }
}

// The cells that the block owns.
pub fn Layout.interior(self) -> Region { Region { start: [0; 3], end: @size } }

// The interior and the border around it.
pub fn Layout.bounds(self) -> Region {
  Region { start: [-@depth; 3], end: [@size[0] + @depth, @size[1] + @depth, @size[2] + @depth] }
}

pub spec fn Layout.is_border(self, cell: Cell) -> Bool {
  is_outside = any axis in 0..3 { cell[axis] < 0 or cell[axis] >= @size[axis] }
  is_outside and every axis in 0..3 { -@depth <= cell[axis] < @size[axis] + @depth }
}

// How far apart two values are if they're one cell apart in x, in y or in z.
pub fn Layout.strides(self) -> [Int; 3] {
  widths = @bounds().size()
  [1, widths[0], widths[0] * widths[1]]
}

// How far apart one cell's fields are.
pub fn Layout.field_stride(self) -> Size { @bounds().cell_count() }

// How long the block's list is.
pub fn Layout.value_count(self) -> Size { @fields * @field_stride() }

// Returns where a value is in the block's list. The cell may be in the border.
pub fn Layout.index(self, field: Int, cell: Cell) -> Size {
  require 0 <= field < @fields, @bounds().has(cell)

  var index = field * @field_stride()
  for axis, stride in @strides() { index += (cell[axis] + @depth) * stride }
  index
}
