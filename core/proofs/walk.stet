part of walk

// The cell that's in this row and column of a tile.
spec fn Tile.offset(self, row: Int, x: Int) -> Offset {
  Offset { x, y: if @across == 1 { row } else { 0 }, z: if @across == 2 { row } else { 0 } }
}

spec fn last_patch(spans: [Span; 3]) -> Offset {
  Offset { x: spans[0].last_patch, y: spans[1].last_patch, z: spans[2].last_patch }
}

// How many of a patch's cells come before its first tile's start, along each axis that's reversed.
spec fn cells_before(tile: Tile, spans: [Span; 3]) -> Offset {
  Offset {
    x: spans[0].last_tile() + tile.columns_before(),
    y: spans[1].last_tile(),
    z: spans[2].last_tile(),
  }
}

spec fn is_first_patch(start: Position, pairing: Pairing, spans: [Span; 3]) -> Bool {
  opaque
  start.block == pairing.block_start and start.message == pairing.reversed_reach(last_patch(spans))
}

spec fn is_first_tile(start: Position, pairing: Pairing, tile: Tile, spans: [Span; 3]) -> Bool {
  opaque
  start.block == (tile.height - 1) * max(-tile.row_step(pairing), 0)
    and start.message == pairing.reversed_reach(cells_before(tile, spans))
}

proof fn tile_fits(tile: Tile, pairing: Pairing) {
  require tile.suits(pairing)
  claim every axis in 0..3 { 1 <= tile.size()[axis] <= min(2 * lanes, pairing.size[axis]) }
  claim 1 <= tile.height <= lanes, tile.across != 0, 1 <= pairing.fields <= max_values
  claim pairing.block_steps[tile.across] >= 1
}

pub proof fn has_its_pairings_size(walk: Walk) {
  claim walk.fields == walk.pairing.fields, walk.cell_count == walk.pairing.cells()
}

proof fn first_field_is_in_list(walk: Walk, choice: Choice) {
  require choice.is_within(walk.pairing.fields)

  spec skipped = choice.first * walk.tile_steps.field
  claim 0 <= skipped, walk.first_patch.block + skipped <= max_values, choice.count <= max_values

  value_is_in_lists(walk.pairing, Value { field: choice.first, cell: Offset { x: 0, y: 0, z: 0 } })
}

proof fn cell_has_a_position(walk: Walk, cell: Offset) {
  require walk.pairing.has_cell(cell)

  spec (pairing, number) = (walk.pairing, walk.pairing.cell_number(cell))
  spec (steps, block_steps) = (pairing.message_steps, pairing.block_steps)
  claim 0 <= number < pairing.cells() <= max_values, pairing.cell_at(number) == cell
  claim number == pairing.reversed_reach(pairing.last_cell()) + cell.times(steps)
  claim pairing.position_of(cell)
    == walk.first_patch.block + cell.x + cell.y * block_steps[1] + cell.z * block_steps[2]
  claim 0 <= cell.y * block_steps[1] <= max_values, 0 <= cell.z * block_steps[2] <= max_values
  claim -max_values <= cell.x * steps[0] <= max_values
  claim -max_values <= cell.y * steps[1] <= max_values
  claim -max_values <= cell.z * steps[2] <= max_values

  steps_are_small(pairing)
  cell_is_in_lists(pairing, cell)
  cell_has_its_number(pairing, cell)
  move_is_small(pairing, 0, cell.x)
  move_is_small(pairing, 1, cell.y)
  move_is_small(pairing, 2, cell.z)
}

pub proof fn has_its_layouts_stride(walk: Walk, layout: Layout, region: Region) {
  require walk.pairing.covers(layout, region)
  claim walk.tile_steps.field == layout.field_size()
}
