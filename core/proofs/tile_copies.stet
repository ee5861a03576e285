// How rows add up to a tile, and tiles to a patch. The kernels are proved once for each shape and
// type, so whatever can be said of all shapes is said here.

part of tile_map

pub spec fn holds<T: Exact>(list: [T], at: Int, value: T) -> Bool {
  0 <= at < list.size and identical(list[at], value)
}

// One call of a kernel, which finds the list that it writes as `start`.
pub spec data Job<T: Exact> {
  map: TileMap,
  tiles: List<Position>,
  source: Source<T>,
  start: List<T>,
  goal: List<T>,
}

// Whether the first `count` tiles have been copied, and all of them are as the goal has them.
pub spec fn Job.has_copied(self, count: Int, now: [T]) -> Bool {
  opaque
  nears(@start, now, @goal)
    and @map.all_agree(@tiles, @source, @goal)
    and every number, tile in @tiles {
      if number < count { @map.agrees(tile, @source, now) }
    }
}

pub proof fn one_more_tile<T: Exact>(job: Job<T>, number: Int, before: [T], after: [T]) {
  spec (map, tiles, source) = (job.map, job.tiles, job.source)

  require 0 <= number < tiles.size, job.has_copied(number, before)
  require nears(before, after, job.goal), map.agrees(tiles[number], source, after)

  claim job.has_copied(number + 1, after)

  prove every earlier in 0..number { map.agrees(tiles[earlier], source, after) }
}

// These corners are all that `check_tile` and `check_run` look at.
pub proof fn tile_is_in_lists<T: Exact>(
  map: TileMap,
  tile: Position,
  source: Source<T>,
  goal: [T],
) {
  require map.fields >= 1, map.width >= 1, map.height >= 1, map.agrees(tile, source, goal)

  spec last = Spot { field: map.fields - 1, y: map.height - 1, x: map.width - 1 }
  spec block_end = if source.is_block { source.values.size - 1 } else { goal.size }
  spec message_end = if source.is_block { goal.size } else { source.values.size }
  claim 0 <= map.in_block(tile, Spot { ..last, field: 0, x: 0 })
  claim max(map.in_block(tile, Spot { ..last, y: 0 }), map.in_block(tile, last)) < block_end
  claim 0 <= map.in_message(tile, Spot { ..last, field: 0, y: 0 })
  claim max(map.in_message(tile, Spot { ..last, x: 0 }), map.in_message(tile, last)) < message_end
}

// Whether the first `count` rows have been unpacked since the block was `start`. Each field's rows
// come after the previous field's.
pub spec fn TileMap.has_rows<T: Exact>(
  self,
  tile: Position,
  count: Int,
  message: [T],
  start: [T],
  now: [T],
  goal: [T],
) -> Bool {
  opaque
  nears(start, now, goal) and every spot: Spot {
    if @has(spot) and spot.field * @height + spot.y < count {
      @agrees_at(tile, spot, from_message(message), now)
    }
  }
}

pub proof fn rows_add_up<T: Exact>(
  map: TileMap,
  tile: Position,
  message: [T],
  start: [T],
  now: [T],
  goal: [T],
) {
  require start.size == goal.size
  claim map.has_rows(tile, 0, message, start, start, goal)
  claim if map.has_rows(tile, map.fields * map.height, message, start, now, goal) {
    nears(start, now, goal) and map.agrees(tile, from_message(message), now)
  }
}

pub proof fn one_more_row<T: Exact>(
  map: TileMap,
  tile: Position,
  field: Int,
  y: Int,
  message: [T],
  start: [T],
  before: [T],
  after: [T],
  goal: [T],
) {
  spec (source, row) = (from_message(message), field * map.height + y)
  spec first = map.in_block(tile, Spot { field, y, x: 0 })

  require 0 <= field < map.fields, 0 <= y < map.height, map.agrees(tile, source, goal)
  require map.has_rows(tile, row, message, start, before, goal), after.size == before.size
  require every at, value in after {
    if first <= at < first + map.width {
      holds(message, map.in_message(tile, Spot { field, y, x: at - first }), value)
    } else {
      identical(value, before[at])
    }
  }

  claim map.has_rows(tile, row + 1, message, start, after, goal)

  prove every at in 0..after.size {
    identical(after[at], before[at]) or identical(after[at], goal[at])
  } by {
    if first <= at < first + map.width {
      prove map.agrees_at(tile, Spot { field, y, x: at - first }, source, goal)
    }
  }
}

// Which of a tile's values is at this position in its run of the message.
spec fn TileMap.spot_at(self, at: Int) -> Spot {
  require @fields >= 1, @width >= 1

  Spot { field: at % @fields, y: at / @fields / @width, x: at / @fields % @width }
}

pub proof fn run_is_the_tile<T: Exact>(
  map: TileMap,
  tile: Position,
  block: [T],
  before: [T],
  after: [T],
  goal: [T],
) {
  spec (first, count) = (tile.message * map.fields, map.fields * map.width * map.height)
  spec source = from_block(block)

  require map.is_one_run(), map.agrees(tile, source, goal), before.size == after.size == goal.size
  require every at, value in after {
    if first <= at < first + count {
      holds(block, map.in_block(tile, map.spot_at(at - first)), value)
    } else {
      identical(value, before[at])
    }
  }

  claim nears(before, after, goal), map.agrees(tile, source, after)

  prove every at in 0..after.size {
    identical(after[at], before[at]) or identical(after[at], goal[at])
  } by {
    if first <= at < first + count { position_has_spot(map, tile, at - first) }
  }

  prove every spot: Spot {
    if map.has(spot) { map.agrees_at(tile, spot, source, after) }
  } by {
    spot_has_position(map, tile, spot)
  }
}

spec fn TileMap.is_one_run(self) -> Bool {
  @fields >= 1 and @width >= 1 and self == TileMap.by_rows(@fields, @width, @height, @steps, false)
}

proof fn position_has_spot(map: TileMap, tile: Position, at: Int) {
  require map.is_one_run(), 0 <= at < map.fields * map.width * map.height
  claim map.has(map.spot_at(at)),
    map.in_message(tile, map.spot_at(at)) == tile.message * map.fields + at
}

proof fn spot_has_position(map: TileMap, tile: Position, spot: Spot) {
  spec at = map.in_message(tile, spot) - tile.message * map.fields

  require map.is_one_run(), map.has(spot)

  claim 0 <= at < map.fields * map.width * map.height, map.spot_at(at) == spot

  cell = spot.y * map.width + spot.x
  division_is_unique(at, map.fields, cell, spot.field)
}
