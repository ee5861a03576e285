// Where a walk's patches and tiles start.

part of walk

spec fn Span.patches(self) -> Cuts {
  count = @last_patch.ceil_div(max(@patch_cells, 1)) + 1
  Cuts { count, length: @patch_cells, last: @last_patch }
}

spec fn Span.tiles(self) -> Cuts {
  Cuts { count: @patch_tiles, length: @tile_cells, last: @last_tile() }
}

pub spec fn Walk.patches(self) -> Cover {
  Cover { x: @spans[0].patches(), y: @spans[1].patches(), z: @spans[2].patches() }
}

spec fn Walk.tiles(self) -> Cover {
  Cover { x: @spans[0].tiles(), y: @spans[1].tiles(), z: @spans[2].tiles() }
}

pub spec fn Walk.is_patch(self, number: Int, start: Position) -> Bool {
  opaque
  corner = @patches().corner(number)
  start.block == @first_patch.block + corner.times(@pairing.block_steps)
    and start.message == @first_patch.message + corner.times(@pairing.message_steps)
}

spec fn Walk.tile_in_block(self, number: Int) -> Int {
  opaque
  @first_tile.block + @tiles().corner(number).times(@pairing.block_steps)
}

spec fn Walk.tile_in_message(self, number: Int) -> Int {
  opaque
  @first_tile.message + @tiles().corner(number).times(@pairing.message_steps)
}

// Whether the first `count` of these are the walk's first tiles.
spec fn Walk.starts_with(self, tiles: [Position], count: Int) -> Bool {
  every number, tile in tiles {
    if number < count {
      tile.block == @tile_in_block(number) and tile.message == @tile_in_message(number)
    }
  }
}

pub spec fn Walk.has_tiles(self, tiles: [Position]) -> Bool {
  opaque
  tiles.size == @tiles().count() and @starts_with(tiles, tiles.size)
}

// Whether each tile up to `end` is this many cells past the one that's `distance` before it.
spec fn Walk.repeats(self, span: Span, cells: Int, distance: Int, end: Int) -> Bool {
  opaque
  0 <= cells * span.block_step <= max_values
    and -max_values <= cells * span.message_step <= max_values
    and every number in distance..end { @is_past(number, number - distance, span, cells) }
}

spec fn Walk.is_past(self, number: Int, earlier: Int, span: Span, cells: Int) -> Bool {
  (block, message) = (@tile_in_block(number), @tile_in_message(number))
  0 <= block <= max_values
    and block == @tile_in_block(earlier) + cells * span.block_step
    and 0 <= message <= max_values
    and message == @tile_in_message(earlier) + cells * span.message_step
}

proof fn covers_are_valid(walk: Walk) {
  spec (patches, tiles) = (walk.patches(), walk.tiles())
  claim patches.is_valid(), 1 <= patches.count_over(2) <= patches.count() <= max_values
  claim tiles.is_valid(),
    1 <= tiles.count_over(1) <= tiles.count_over(2) <= tiles.count(),
    tiles.count() == walk.patch_tiles

  size = walk.pairing.size
  spans_cover_axes(walk)
  steps_are_small(walk.pairing)
  product_grows(patches.x.count, patches.y.count, size[0], size[1])
  product_grows(patches.count_over(2), patches.z.count, size[0] * size[1], size[2])
}

proof fn spans_cover_axes(walk: Walk) {
  claim every axis in 0..3 {
    walk.spans[axis].covers(walk.pairing, axis, walk.tile.size()[axis])
  }
}

proof fn patch_is_in_lists(walk: Walk, number: Int) {
  require number >= 0

  spec (pairing, corner) = (walk.pairing, walk.patches().corner(number))
  claim walk.is_patch(0, walk.first_patch)
  claim 0 <= walk.first_patch.block + corner.times(pairing.block_steps) <= max_values
  claim 0
    <= walk.first_patch.message + corner.times(pairing.message_steps)
    < pairing.cells()
    <= max_values
  claim every axis, span in walk.spans {
    span.block_step == pairing.block_steps[axis]
      and span.message_step == pairing.message_steps[axis]
      and 0 <= corner.along(axis) * span.block_step
      and -max_values <= corner.along(axis) * span.message_step <= max_values
  }

  spans_cover_axes(walk)
  covers_are_valid(walk)
  cover.piece_is_inside(walk.patches(), number)
  cell_is_in_lists(pairing, corner)
  value_is_in_lists(pairing, Value { field: 0, cell: corner })
  piece_starts_in_message(pairing, corner, last_patch(walk.spans))
  move_is_small(pairing, 0, corner.x)
  move_is_small(pairing, 1, corner.y)
  move_is_small(pairing, 2, corner.z)
}

proof fn tile_is_in_lists(walk: Walk, number: Int) {
  require number >= 0
  claim 0 <= walk.tile_in_block(number) <= max_values,
    0 <= walk.tile_in_message(number) <= max_values
  claim walk.tile_in_block(0) == walk.first_tile.block,
    walk.tile_in_message(0) == walk.first_tile.message

  (pairing, tile, corner) = (walk.pairing, walk.tile, walk.tiles().corner(number))
  spans_cover_axes(walk)
  covers_are_valid(walk)
  tile_fits(tile, pairing)
  cover.piece_is_inside(walk.tiles(), number)
  cell_is_in_lists(pairing, corner)
  cell_is_in_lists(pairing, corner.plus(tile.offset(tile.height - 1, 0)))
  piece_starts_in_message(pairing, corner, cells_before(tile, walk.spans))
}

proof fn tiles_repeat(walk: Walk, axis: Axis) {
  spec (span, listed) = (walk.spans[axis], walk.tiles().count_over(axis))
  spec last = listed * (span.patch_tiles - 1)
  claim 1 <= listed,
    span.patch_tiles >= 1,
    walk.tiles().count_over(axis + 1) == last + listed,
    last + listed <= walk.patch_tiles
  claim if span.patch_tiles > 1 {
    listed <= last
      and walk.repeats(span, span.tile_cells, listed, last)
      and walk.repeats(span, span.last_tile(), last, last + listed)
  }

  spans_cover_axes(walk)
  if span.patch_tiles > 1 {
    move_is_small(walk.pairing, axis, span.tile_cells)
    move_is_small(walk.pairing, axis, span.last_tile())
    prove every number in listed..last {
      walk.is_past(number, number - listed, span, span.tile_cells)
    } by {
      middle_tile_repeats(walk, axis, number)
    }

    prove every number in last..last + listed {
      walk.is_past(number, number - last, span, span.last_tile())
    } by {
      tile_repeats(walk, axis, span.patch_tiles - 1, number - last)
    }
  }
}

proof fn middle_tile_repeats(walk: Walk, axis: Axis, number: Int) {
  spec (span, listed) = (walk.spans[axis], walk.tiles().count_over(axis))

  require 1 <= listed <= number < listed * (span.patch_tiles - 1), span.has_right_tiles()

  claim walk.is_past(number, number - listed, span, span.tile_cells)

  repeat = number / listed
  mul_monotonic(repeat, span.patch_tiles - 2, span.tile_cells)
  tile_repeats(walk, axis, repeat, number % listed)
  tile_repeats(walk, axis, repeat - 1, number % listed)
}

proof fn tile_repeats(walk: Walk, axis: Axis, repeat: Int, first: Int) {
  spec (span, listed) = (walk.spans[axis], walk.tiles().count_over(axis))

  require 0 <= repeat < span.patch_tiles, 0 <= first < listed

  claim walk.is_past(repeat * listed + first, first, span, span.tiles().start(repeat))

  spans_cover_axes(walk)
  tile_is_in_lists(walk, repeat * listed + first)
  cover.pieces_repeat(walk.tiles(), axis, repeat, first, walk.pairing.block_steps)
  cover.pieces_repeat(walk.tiles(), axis, repeat, first, walk.pairing.message_steps)
}
