part of pairing

proof fn region_is_small(layout: Layout, region: Region) {
  require region.is_inside(layout.bounds())

  spec (x, y, z) = (region.length(0), region.length(1), region.length(2))
  spec row = layout.width(0)
  spec plane = row * layout.width(1)
  spec field = plane * layout.width(2)
  claim x * y <= max_values, x * z <= max_values
  claim y * row <= plane, z * plane <= field, layout.fields * field <= max_values
  spec end = layout.position(0, region.start)
    + (layout.fields - 1) * field
    + (z - 1) * plane
    + (y - 1) * row
    + x
  claim end <= layout.list_size() <= max_values
  claim if region.is_inside(layout.interior()) { end < layout.list_size() }

  counts_fit(layout)
  product_grows(x, z, plane, layout.width(2))

  // The region ends no later than its last row does.
  position_is_in_list(layout, layout.fields - 1, [
    layout.size[0] + layout.depth - 1,
    region.end[1] - 1,
    region.end[2] - 1,
  ])
}

// An interior region has at least a border cell after it.
pub proof fn ends_in_list(pairing: Pairing, layout: Layout, region: Region) {
  require pairing.covers(layout, region)
  claim pairing.block_end() <= layout.list_size()
  claim if region.is_inside(layout.interior()) { pairing.block_end() < layout.list_size() }

  region_is_small(layout, region)
}

pub proof fn steps_are_small(pairing: Pairing) {
  spec (size, steps) = (pairing.size, pairing.message_steps)
  claim 1 <= size[0] * size[1] <= pairing.cells() <= pairing.message_size() <= max_values
  claim 1 <= pairing.fields <= max_values and pairing.block_steps[0] == 1
  claim every axis in 0..3 {
    1 <= size[axis] <= pairing.cells()
      and 1 <= max(steps[axis], -steps[axis]) <= pairing.cells()
      and 1 <= pairing.block_steps[axis] <= pairing.field_step
  }

  mul_monotonic(size[0], pairing.block_steps[1], size[1])
  mul_monotonic(size[0] * size[1], pairing.block_steps[2], size[2])
  mul_monotonic(pairing.cells(), pairing.field_step, pairing.fields)
  prove size[2] <= size[2] * size[0] <= pairing.cells()
}

pub proof fn narrowing_keeps_cells(pairing: Pairing, choice: Choice) {
  require choice.is_within(pairing.fields)

  spec narrowed = pairing.narrowed(choice)
  claim narrowed.cells() == pairing.cells(), narrowed.is_outgoing() == pairing.is_outgoing()
  claim narrowed.message_size() == choice.count * pairing.cells()
  claim narrowed.block_end() <= pairing.block_end()
}

pub proof fn value_is_at_position(
  pairing: Pairing,
  choice: Choice,
  layout: Layout,
  region: Region,
  field: Int,
  cell: Cell,
) {
  require pairing.covers(layout, region), choice.is_within(pairing.fields)
  require choice.has(field), region.has(cell)

  spec (narrowed, value) = (pairing.narrowed(choice), value_in(region, field - choice.first, cell))
  claim narrowed.has(value), layout.has(field, cell)
  claim narrowed.in_block(value) == layout.position(field, cell)
}

// A cell and the one that it mirrors have the same position in the message.
pub proof fn mirrored_cells_meet(
  sent: Pairing,
  source: Region,
  received: Pairing,
  target: Region,
  placement: Placement,
  field: Int,
  from: Cell,
  to: Cell,
) {
  require received.receives(sent, placement.orientation),
    placement.matches(target, source),
    placement.mirror(to) == from
  require every axis in 0..3 { sent.size[axis] == source.length(axis) }

  spec (theirs, ours) = (value_in(source, field, from), value_in(target, field, to))
  claim received.in_message(ours) == sent.in_message(theirs)

  same_cells_arrive(sent, received, placement.orientation)
  prove every axis in 0..3 {
    cells_along(sent, theirs.cell, axis)
      == cells_along(received, ours.cell, placement.orientation.direction(axis).axis)
  } by {
    axes_agree(sent, theirs.cell, axis, received, ours.cell, placement.orientation.direction(axis))
  }

  prove received.cell_number(ours.cell) == sent.cell_number(theirs.cell) by {
    cell_number_by_axes(received, ours.cell)
  }
}

pub proof fn same_cells_arrive(sent: Pairing, received: Pairing, orientation: Orientation) {
  require received.receives(sent, orientation)
  claim received.cells() == sent.cells(), received.message_size() == sent.message_size()
}

// What one axis adds to a cell's number.
spec fn cells_along(pairing: Pairing, cell: Offset, axis: Axis) -> Int {
  opaque
  step = pairing.message_steps[axis]
  cell.along(axis) * step + (pairing.size[axis] - 1) * max(-step, 0)
}

proof fn cell_number_by_axes(pairing: Pairing, cell: Offset) {
  claim pairing.cell_number(cell)
    == cells_along(pairing, cell, 0) + cells_along(pairing, cell, 1) + cells_along(pairing, cell, 2)
}

proof fn axes_agree(
  sent: Pairing,
  theirs: Offset,
  axis: Axis,
  received: Pairing,
  ours: Offset,
  direction: Direction,
) {
  spec (size, step, at) = (sent.size[axis], sent.message_steps[axis], theirs.along(axis))

  require received.size[direction.axis] == size
  require received.message_steps[direction.axis]
    == (if direction.is_backward { -step } else { step })
  require ours.along(direction.axis) == (if direction.is_backward { size - 1 - at } else { at })

  claim cells_along(sent, theirs, axis) == cells_along(received, ours, direction.axis)
}

pub proof fn cell_is_in_lists(pairing: Pairing, cell: Offset) {
  require pairing.has_cell(cell)

  spec last = pairing.last_cell()
  claim 0 <= pairing.cell_number(cell) < pairing.cells()
  claim 0 <= pairing.reversed_reach(cell) < pairing.cells() <= max_values
  claim 0 <= cell.times(pairing.block_steps) <= last.times(pairing.block_steps) < pairing.field_step

  steps_are_small(pairing)
  steps_reach_last_cell(pairing)
  axis_is_in_lists(pairing, cell, 0)
  axis_is_in_lists(pairing, cell, 1)
  axis_is_in_lists(pairing, cell, 2)
}

// How far apart an axis's two ends are in the message.
spec fn reach_along(pairing: Pairing, axis: Axis) -> Int {
  opaque
  (pairing.size[axis] - 1) * max(pairing.message_steps[axis], -pairing.message_steps[axis])
}

proof fn steps_reach_last_cell(pairing: Pairing) {
  claim reach_along(pairing, 0) + reach_along(pairing, 1) + reach_along(pairing, 2)
    == pairing.cells() - 1
}

proof fn axis_is_in_lists(pairing: Pairing, cell: Offset, axis: Axis) {
  spec (at, last) = (cell.along(axis), pairing.size[axis] - 1)
  spec (step, block_step) = (pairing.message_steps[axis], pairing.block_steps[axis])

  require 0 <= at <= last, block_step >= 0

  claim 0 <= cells_along(pairing, cell, axis) <= reach_along(pairing, axis)
  claim 0 <= at * max(-step, 0) <= reach_along(pairing, axis)
  claim 0 <= at * block_step <= last * block_step
}

pub proof fn move_is_small(pairing: Pairing, axis: Axis, cells: Int) {
  require 0 <= cells < pairing.size[axis]
  claim 0 <= cells * pairing.block_steps[axis] <= max_values
  claim -max_values <= cells * pairing.message_steps[axis] <= max_values

  cell_is_in_lists(pairing, Offset { x: 0, y: 0, z: 0 })
  if axis == 0 { cell_is_in_lists(pairing, Offset { x: cells, y: 0, z: 0 }) }
  if axis == 1 { cell_is_in_lists(pairing, Offset { x: 0, y: cells, z: 0 }) }
  if axis == 2 { cell_is_in_lists(pairing, Offset { x: 0, y: 0, z: cells }) }
}

// A patch or a tile starts at a corner, and the last of them starts at `last`.
pub proof fn piece_starts_in_message(pairing: Pairing, corner: Offset, last: Offset) {
  require pairing.has_cell(last), every axis in 0..3 { 0 <= corner.along(axis) <= last.along(axis) }
  claim 0 <= pairing.reversed_reach(last) + corner.times(pairing.message_steps) < pairing.cells()

  // That's the number of a cell, which is further along each reversed axis.
  (steps, end) = (pairing.message_steps, pairing.last_cell())
  further = Offset {
    x: if steps[0] < 0 { end.x - last.x } else { 0 },
    y: if steps[1] < 0 { end.y - last.y } else { 0 },
    z: if steps[2] < 0 { end.z - last.z } else { 0 },
  }

  cell_is_in_lists(pairing, corner.plus(further))
}

pub proof fn value_is_in_lists(pairing: Pairing, value: Value) {
  require pairing.has(value)
  claim 0 <= pairing.in_block(value) < pairing.block_end() <= max_values
  claim 0 <= pairing.in_message(value) < pairing.message_size()

  cell_is_in_lists(pairing, value.cell)
}
