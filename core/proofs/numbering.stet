// A message's order numbers a region's cells from 0, with no gaps and no repeats.

part of pairing

// The cell that has this number.
pub spec fn Pairing.cell_at(self, number: Int) -> Offset {
  opaque
  Offset { x: @digit(number, 0), y: @digit(number, 1), z: @digit(number, 2) }
}

spec fn Pairing.digit(self, number: Int, axis: Axis) -> Int {
  @forward(axis, number / max(@stride(axis), 1) % max(@size[axis], 1))
}

spec fn Pairing.stride(self, axis: Axis) -> Int { max(@message_steps[axis], -@message_steps[axis]) }

// Counts along an axis from the end that comes first in the message.
spec fn Pairing.forward(self, axis: Axis, at: Int) -> Int {
  if @message_steps[axis] < 0 { @size[axis] - 1 - at } else { at }
}

spec fn Pairing.has_order(self, fast: Int, middle: Int, slow: Int) -> Bool {
  0 <= fast < 3
    and 0 <= middle < 3
    and 0 <= slow < 3
    and fast != slow
    and middle == 3 - fast - slow
    and @stride(fast) == 1
    and @stride(middle) == @size[fast]
    and @stride(slow) == @size[fast] * @size[middle]
}

pub proof fn number_has_a_cell(pairing: Pairing, number: Int) {
  require 0 <= number < pairing.cells()

  spec cell = pairing.cell_at(number)
  claim pairing.has_cell(cell) and pairing.cell_number(cell) == number

  steps_are_small(pairing)
  prove every fast in 0..3 {
    every slow in 0..3 {
      if pairing.has_order(fast, 3 - fast - slow, slow) { pairing.cell_number(cell) == number }
    }
  } by {
    middle = 3 - fast - slow
    number_in_order(pairing, cell, fast, middle, slow)
    digits_add_up(number, pairing.size[fast], pairing.size[middle], pairing.size[slow])
  }
}

pub proof fn cell_has_its_number(pairing: Pairing, cell: Offset) {
  require pairing.has_cell(cell)
  claim pairing.cell_at(pairing.cell_number(cell)) == cell

  steps_are_small(pairing)
  prove every fast in 0..3 {
    every slow in 0..3 {
      if pairing.has_order(fast, 3 - fast - slow, slow) {
        every axis in 0..3 {
          pairing.digit(pairing.cell_number(cell), axis) == cell.along(axis)
        }
      }
    }
  } by {
    digits_in_order(pairing, cell, fast, 3 - fast - slow, slow)
  }
}

proof fn digits_in_order(pairing: Pairing, cell: Offset, fast: Axis, middle: Axis, slow: Axis) {
  require pairing.has_order(fast, middle, slow), pairing.has_cell(cell)

  spec number = pairing.cell_number(cell)
  claim pairing.digit(number, fast) == cell.along(fast)
  claim pairing.digit(number, middle) == cell.along(middle)
  claim pairing.digit(number, slow) == cell.along(slow)

  number_in_order(pairing, cell, fast, middle, slow)
  digits_come_back(
    pairing.forward(fast, cell.along(fast)),
    pairing.forward(middle, cell.along(middle)),
    pairing.forward(slow, cell.along(slow)),
    pairing.size[fast],
    pairing.size[middle],
    pairing.size[slow],
  )
}

proof fn number_in_order(pairing: Pairing, cell: Offset, fast: Axis, middle: Axis, slow: Axis) {
  require pairing.has_order(fast, middle, slow)

  spec size = pairing.size
  claim pairing.cells() == size[fast] * size[middle] * size[slow]
  claim pairing.cell_number(cell)
    == pairing.forward(fast, cell.along(fast))
      + pairing.forward(middle, cell.along(middle)) * size[fast]
      + pairing.forward(slow, cell.along(slow)) * (size[fast] * size[middle])

  cell_number_by_axes(pairing, cell)

  // Each axis adds its own digit, times its stride.
  axis_adds_strides(pairing, cell, fast)
  axis_adds_strides(pairing, cell, middle)
  axis_adds_strides(pairing, cell, slow)
}

proof fn axis_adds_strides(pairing: Pairing, cell: Offset, axis: Axis) {
  claim cells_along(pairing, cell, axis)
    == pairing.forward(axis, cell.along(axis)) * pairing.stride(axis)
}

proof fn digits_add_up(number: Int, a: Int, b: Int, c: Int) {
  require a >= 1, b >= 1, c >= 1, 0 <= number < a * b * c
  claim number == number % a + number / a % b * a + number / (a * b) % c * (a * b)
}

proof fn digits_come_back(x: Int, y: Int, z: Int, a: Int, b: Int, c: Int) {
  require 0 <= x < a, 0 <= y < b, 0 <= z < c

  spec number = x + y * a + z * (a * b)
  claim number % a == x, number / a % b == y, number / (a * b) % c == z
}

// Whether the list says where each of the cells is in the block's first field, by its number.
pub spec fn Pairing.has_positions(self, positions: [u16]) -> Bool {
  opaque
  positions.size == @cells()
    and every number, position in positions { position == @position_of(@cell_at(number)) }
}

pub spec fn Pairing.position_of(self, cell: Offset) -> Int { @in_block(Value { field: 0, cell }) }

pub proof fn cell_has_its_position(pairing: Pairing, cell: Offset, positions: [u16]) {
  require pairing.has_cell(cell), pairing.has_positions(positions)

  spec number = pairing.cell_number(cell)
  claim 0 <= number < positions.size and positions[number] == pairing.position_of(cell)

  cell_is_in_lists(pairing, cell)
  cell_has_its_number(pairing, cell)
}

pub proof fn one_field_is_by_cells(pairing: Pairing, field: Int, cell: Offset) {
  require 0 <= field < pairing.fields

  spec (narrowed, value) =
    (pairing.narrowed(Choice { first: field, count: 1 }), Value { field: 0, cell })
  claim narrowed.in_message(value) == pairing.cell_number(cell)
  claim if field == 0 { narrowed.in_block(value) == pairing.position_of(cell) }
}

// Whether it has the positions of the cells that come before this one in the block.
pub spec fn Pairing.has_positions_before(self, next: Offset, positions: [u16]) -> Bool {
  every number, position in positions {
    cell = @cell_at(number)
    if (cell.z, cell.y, cell.x) < (next.z, next.y, next.x) { position == @position_of(cell) }
  }
}

pub proof fn cells_are_numbered(pairing: Pairing) {
  claim every number in 0..pairing.cells() {
    pairing.has_cell(pairing.cell_at(number))
      and pairing.cell_number(pairing.cell_at(number)) == number
  } by {
    number_has_a_cell(pairing, number)
  }
}

// Whether all of its cells' positions are among the block's first `count`.
pub spec fn Pairing.fits_in_first(self, count: Int) -> Bool {
  opaque
  every cell: Offset {
    if @has_cell(cell) { @position_of(cell) < count }
  }
}

pub proof fn positions_are_in_a_field(
  pairing: Pairing,
  layout: Layout,
  region: Region,
  count: Int,
) {
  require pairing.covers(layout, region), layout.field_size() <= count
  claim pairing.fits_in_first(count)

  prove every offset: Offset {
    if pairing.has_cell(offset) { pairing.position_of(offset) < count }
  } by {
    cell: Cell = [
      region.start[0] + offset.x,
      region.start[1] + offset.y,
      region.start[2] + offset.z,
    ]
    value_is_at_position(pairing, Choice { first: 0, count: 1 }, layout, region, 0, cell)
    fields_are_alike(layout, 0, cell)
  }
}
