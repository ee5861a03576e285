// Copying every tile of every patch is the same as copying every value of the pairing.

part of walk

pub spec fn Walk.tile_map(self, fields: Int) -> TileMap {
  if @method is :transposed | :cells {
    TileMap.by_columns(fields, @width, @height, @tile_steps, @spans[0].message_step)
  } else {
    TileMap.by_rows(
      fields,
      @width,
      @height,
      @tile_steps,
      @method is :reversed_rows | :reversed_strips,
    )
  }
}

pub proof fn has_a_kernel(walk: Walk, fields: Int) {
  spec (width, height, column) = (walk.width, walk.height, walk.spans[0].message_step)
  claim if 1 <= fields <= walk.fields { -max_values <= column * fields <= max_values }
  claim if walk.pairing.is_outgoing() { walk.method is :rows | :strips | :cells and column == 1 }
  claim match walk.method {
    :cells => 1 <= width <= 3 and height == 1
    :rows | :reversed_rows => width is 4 | 8 and height == 1
    :strips => 1 <= width <= 3 and height == lanes
    :reversed_strips => 2 <= width <= 3 and height == lanes
    :transposed => min(width, height) >= 2 and max(width, height) == lanes
  }

  steps_are_small(walk.pairing)
  product_grows(fields, max(column, -column), walk.fields, walk.pairing.cells())
}

// One patch's group of fields, which one call of a kernel copies.
pub spec data Group { walk: Walk, tiles: List<Position>, patch: Int, start: Position, field: Int }

pub spec fn Group.is_valid(self) -> Bool {
  @walk.has_tiles(@tiles)
    and @patch >= 0
    and @walk.is_patch(@patch, @start)
    and 0 <= @field < @walk.fields
    and @field % group_size == 0
}

pub spec fn Group.fields(self) -> Int { min(group_size, @walk.fields - @field) }
pub spec fn Group.map(self) -> TileMap { @walk.tile_map(@fields()) }

// Where its kernel's view of the block starts, or its view of the message.
pub spec fn Group.start_in(self, is_block: Bool) -> Int {
  if is_block {
    @field * @walk.tile_steps.field + @start.block
  } else {
    @field * @walk.cell_count + @start.message * @fields()
  }
}

pub spec fn Group.is_in_lists<T: Exact>(self, source: Source<T>, to: [T]) -> Bool {
  0 <= @start_in(source.is_block) <= source.values.size
    and 0 <= @start_in(not source.is_block) <= to.size
}

pub spec fn Group.view<T: Exact>(self, source: Source<T>) -> Source<T> {
  require 0 <= @start_in(source.is_block) <= source.values.size

  Source { ..source, values: source.values[@start_in(source.is_block)..] }
}

pub spec fn Group.agrees<T: Exact>(self, source: Source<T>, to: [T]) -> Bool {
  @is_in_lists(source, to)
    and @map().all_agree(@tiles, @view(source), to[@start_in(not source.is_block)..])
}

// Whether the earlier patches have been copied, and the earlier fields of this one.
pub spec fn Walk.is_done_before<T: Exact>(
  self,
  patch: Int,
  field: Int,
  source: Source<T>,
  to: [T],
) -> Bool {
  opaque
  every value: Value {
    if @pairing.has(value) and @is_before(value, patch, field) {
      @pairing.agrees_at(value, source, to)
    }
  }
}

spec fn Walk.is_before(self, value: Value, patch: Int, field: Int) -> Bool {
  own_patch = @patches().piece_with(value.cell)
  own_patch < patch or (own_patch == patch and value.field < field)
}

pub proof fn patches_add_up<T: Exact>(walk: Walk, patch: Int, source: Source<T>, to: [T]) {
  claim walk.is_done_before(0, 0, source, to)
  claim if walk.is_done_before(patch, walk.fields, source, to) {
    walk.is_done_before(patch + 1, 0, source, to)
  }

  claim if walk.is_done_before(walk.patches().count(), 0, source, to) {
    walk.pairing.agrees(source, to)
  }

  prove every value: Value {
    if walk.pairing.has(value) {
      0 <= walk.patches().piece_with(value.cell) < walk.patches().count()
    }
  } by {
    covers_are_valid(walk)
    cover.cell_is_covered(walk.patches(), value.cell)
  }
}

// No tile reaches outside the region.
pub proof fn group_is_inside<T: Exact>(group: Group, source: Source<T>, goal: [T]) {
  require group.is_valid(), group.walk.pairing.agrees(source, goal)
  claim group.agrees(source, goal)

  group_starts_in_lists(group, source, goal)
  (view, rest) = (group.view(source), goal[group.start_in(not source.is_block)..])
  prove every number, tile in group.tiles { group.map().agrees(tile, view, rest) } by {
    prove every spot: Spot {
      if group.map().has(spot) { group.map().agrees_at(tile, spot, view, rest) }
    } by {
      spot_agrees_as_value(group, number, spot, source, goal)
    }
  }
}

// The tiles leave no value of the group out.
pub proof fn one_more_group<T: Exact>(
  group: Group,
  source: Source<T>,
  before: [T],
  after: [T],
  goal: [T],
) {
  spec (walk, patch, end) = (group.walk, group.patch, group.field + group.fields())

  require group.is_valid(),
    group.agrees(source, after),
    walk.is_done_before(patch, group.field, source, before)
  require walk.pairing.agrees(source, goal), nears(before, after, goal)

  claim walk.is_done_before(patch, end, source, after)

  prove every value: Value {
    if walk.pairing.has(value) and walk.is_before(value, patch, end) {
      walk.pairing.agrees_at(value, source, after)
    }
  } by {
    if walk.is_before(value, patch, group.field) {
      prove walk.pairing.agrees_at(value, source, before)
        and walk.pairing.agrees_at(value, source, goal)
    } else {
      value_has_spot(group, value)
      spot_agrees_as_value(group, group.tile_with(value), group.spot_of(value), source, after)
    }
  }
}

// Turns a kernel's number for a row into the tile's own, or back.
spec fn Walk.own_row(self, y: Int) -> Int {
  if @pairing.message_steps[@tile.across] < 0 { @height - 1 - y } else { y }
}

spec fn Group.value_at(self, number: Int, spot: Spot) -> Value {
  corner = @walk.patches().corner(@patch).plus(@walk.tiles().corner(number))
  Value {
    field: @field + spot.field,
    cell: corner.plus(@walk.tile.offset(@walk.own_row(spot.y), spot.x)),
  }
}

spec fn Group.in_patch(self, value: Value) -> Offset {
  value.cell.minus(@walk.patches().corner(@patch))
}

spec fn Group.tile_with(self, value: Value) -> Int { @walk.tiles().piece_with(@in_patch(value)) }

spec fn Group.spot_of(self, value: Value) -> Spot {
  cell = @in_patch(value).minus(@walk.tiles().corner(@tile_with(value)))
  Spot { field: value.field - @field, y: @walk.own_row(cell.along(@walk.tile.across)), x: cell.x }
}

proof fn value_has_spot(group: Group, value: Value) {
  spec (walk, number, spot) = (group.walk, group.tile_with(value), group.spot_of(value))

  require group.is_valid(),
    walk.pairing.has(value),
    walk.patches().piece_with(value.cell) == group.patch
  require 0 <= value.field - group.field < group.fields()

  claim 0 <= number < group.tiles.size, group.map().has(spot), group.value_at(number, spot) == value

  spans_cover_axes(walk)
  covers_are_valid(walk)
  tile_fits(walk.tile, walk.pairing)
  cover.cell_is_covered(walk.patches(), value.cell)
  cover.cell_is_covered(walk.tiles(), group.in_patch(value))
}

proof fn spot_agrees_as_value<T: Exact>(
  group: Group,
  number: Int,
  spot: Spot,
  source: Source<T>,
  to: [T],
) {
  spec (pairing, value) = (group.walk.pairing, group.value_at(number, spot))

  require group.is_valid(),
    0 <= number < group.tiles.size,
    group.map().has(spot),
    group.is_in_lists(source, to)

  claim pairing.has(value)
  claim pairing.agrees_at(value, source, to) == group.map().agrees_at(
    group.tiles[number],
    spot,
    group.view(source),
    to[group.start_in(not source.is_block)..],
  )

  spot_is_in_region(group, number, spot)
  spot_is_in_block(group, number, spot)
  spot_is_in_message(group, number, spot)
  spot_is_past_start(group, number, spot)
}

proof fn spot_is_past_start(group: Group, number: Int, spot: Spot) {
  require group.is_valid(), 0 <= number < group.tiles.size, group.map().has(spot)
  claim group.map().in_block(group.tiles[number], spot) >= 0
  claim group.map().in_message(group.tiles[number], spot) >= 0

  (walk, pairing) = (group.walk, group.walk.pairing)
  cell = group.in_patch(group.value_at(number, spot))
  last = pairing.last_cell().minus(last_patch(walk.spans))
  prove every axis in 0..3 { 0 <= cell.along(axis) <= last.along(axis) } by {
    spans_cover_axes(walk)
    covers_are_valid(walk)
    cover.piece_is_inside(walk.tiles(), number)
  }

  prove group.map().in_block(group.tiles[number], spot) >= 0 by {
    spot_is_in_block(group, number, spot)
    cell_is_in_lists(pairing, cell)
  }

  prove group.map().cell_number(group.tiles[number], spot) >= 0 by {
    spot_is_in_message(group, number, spot)
    cell_number_in_patch(group, group.value_at(number, spot))
    piece_starts_in_message(pairing, cell, last)
  }
}

proof fn spot_is_in_region(group: Group, number: Int, spot: Spot) {
  require group.is_valid(), 0 <= number, group.map().has(spot)
  claim group.walk.pairing.has(group.value_at(number, spot))

  spans_cover_axes(group.walk)
}

proof fn spot_is_in_block(group: Group, number: Int, spot: Spot) {
  require group.is_valid(), 0 <= number < group.tiles.size
  claim group.walk.pairing.in_block(group.value_at(number, spot))
    == group.start_in(true) + group.map().in_block(group.tiles[number], spot)

  (walk, pairing) = (group.walk, group.walk.pairing)
  tile_fits(walk.tile, pairing)
  prove pairing.block_steps[0] == 1
  prove walk.first_patch.block == pairing.block_start
    and walk.tile_steps.field == pairing.field_step
  prove group.tiles[number].block == walk.tile_in_block(number)
  prove walk.first_tile.block + spot.y * walk.tile_steps.row
    == walk.own_row(spot.y) * pairing.block_steps[walk.tile.across]

  (patch, tile) = (walk.patches().corner(group.patch), walk.tiles().corner(number))
  in_tile = walk.tile.offset(walk.own_row(spot.y), spot.x)
  prove group.start.block == pairing.block_start + patch.times(pairing.block_steps)
  prove walk.tile_in_block(number) == walk.first_tile.block + tile.times(pairing.block_steps)
  prove in_tile.times(pairing.block_steps)
    == walk.own_row(spot.y) * pairing.block_steps[walk.tile.across] + spot.x
  prove group.map().steps == walk.tile_steps
  offsets_add_in_block(pairing, group.field, spot.field, patch, tile, in_tile)
}

proof fn offsets_add_in_block(
  pairing: Pairing,
  first: Int,
  field: Int,
  a: Offset,
  b: Offset,
  c: Offset,
) {
  spec steps = pairing.block_steps
  claim pairing.in_block(Value { field: first + field, cell: a.plus(b).plus(c) })
    == pairing.block_start
      + first * pairing.field_step
      + field * pairing.field_step
      + a.times(steps)
      + b.times(steps)
      + c.times(steps)
}

proof fn spot_is_in_message(group: Group, number: Int, spot: Spot) {
  spec (pairing, value) = (group.walk.pairing, group.value_at(number, spot))

  require group.is_valid(), 0 <= number < group.tiles.size, group.map().has(spot)

  claim pairing.in_message(value)
    == group.start_in(false) + group.map().in_message(group.tiles[number], spot)
  claim pairing.cell_number(value.cell)
    == group.start.message + group.map().cell_number(group.tiles[number], spot)

  prove pairing.cell_number(value.cell)
      == group.start.message + group.map().cell_number(group.tiles[number], spot) by {
    first_tile_is_in_order(group.walk, group.fields(), spot)
    prove group.tiles[number].message == group.walk.tile_in_message(number)
  }

  prove value.field % group_size == spot.field
  prove group.walk.fields == pairing.fields and group.walk.cell_count == pairing.cells()
}

proof fn cell_number_in_patch(group: Group, value: Value) {
  spec pairing = group.walk.pairing
  spec last = pairing.last_cell().minus(last_patch(group.walk.spans))

  require group.walk.is_patch(group.patch, group.start)

  claim pairing.cell_number(value.cell)
    == group.start.message
      + pairing.reversed_reach(last)
      + group.in_patch(value).times(pairing.message_steps)
}

proof fn first_tile_is_in_order(walk: Walk, fields: Int, spot: Spot) {
  require walk.tile_map(fields).has(spot)
  claim walk.pairing.cell_number(walk.tile.offset(walk.own_row(spot.y), spot.x))
    == walk.first_patch.message + walk.tile_map(fields).cell_number(walk.first_tile, spot)

  (pairing, tile) = (walk.pairing, walk.tile)
  spans_cover_axes(walk)
  prove walk.first_patch.message
      + walk.first_tile.message
      + pairing.reversed_reach(tile.offset(tile.height - 1, tile.width - 1 - tile.columns_before()))
    == pairing.reversed_reach(pairing.last_cell())
}

proof fn group_starts_in_lists<T: Exact>(group: Group, source: Source<T>, goal: [T]) {
  require group.is_valid(), group.walk.pairing.agrees(source, goal)
  claim group.is_in_lists(source, goal)

  first = Spot { field: 0, y: 0, x: 0 }
  spot_is_in_region(group, 0, first)
  spot_is_in_block(group, 0, first)
  spot_is_in_message(group, 0, first)
  prove group.walk.pairing.agrees_at(group.value_at(0, first), source, goal)
}
