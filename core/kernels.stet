// The vector copies. Each loads a tile of up to four fields, rearranges it in registers and stores
// it. The sizes of a tile are type parameters, so its loops unroll into shuffles.

import ./pairing { group_size }
import ./walk { Position, TileSteps, Walk, lanes }

// The order of a row's cells. These are numbers so that they can be type parameters too.
const forward = 0
const backward = 1

// How many rows the prefetching runs ahead of the copying. It matters most for stores, since a
// processor waits for only a few of those at once.
const lead_rows = 128

// How many F64s are in a cache line. Smaller values are prefetched more often than they need.
const line_values = 8

pub fn pack<T: Plain>(walk: Walk, block: [T], edit message: [T]) {
  each_group(walk, (tiles, fields, block_at, message_at) => {
    from = block[block_at..]
    edit to = message[message_at..]
    match fields {
      1 => pack_group<T, 1>(walk, tiles, from, edit to)
      2 => pack_group<T, 2>(walk, tiles, from, edit to)
      3 => pack_group<T, 3>(walk, tiles, from, edit to)
      else => pack_group<T, group_size>(walk, tiles, from, edit to)
    }
  })
}

pub fn unpack<T: Plain>(walk: Walk, message: [T], edit block: [T]) {
  each_group(walk, (tiles, fields, block_at, message_at) => {
    from = message[message_at..]
    edit to = block[block_at..]
    match fields {
      1 => unpack_group<T, 1>(walk, tiles, from, edit to)
      2 => unpack_group<T, 2>(walk, tiles, from, edit to)
      3 => unpack_group<T, 3>(walk, tiles, from, edit to)
      else => unpack_group<T, group_size>(walk, tiles, from, edit to)
    }
  })
}

// Visits each group of fields in each patch, with its size and where its values start.
inline fn each_group(walk: Walk, visit: fn([Position], Int, Int, Int)) {
  walk.with_tiles(tiles => {
    for patch in 0..walk.patch_count() {
      start = walk.patch_start(patch)
      for field in 0..walk.fields by group_size {
        fields = min(group_size, walk.fields - field)
        message_at = field * walk.cell_count + start.message * fields
        visit(tiles, fields, field * walk.tile_steps.field + start.block, message_at)
      }
    }
  })
}

type Action = prefetch | move

// Visits where each tile's values start, in the block and in the message. A tile is visited once to
// prefetch it, and again a little later to move it.
inline fn each_tile<fields, height>(tiles: [Position], visit: fn(Action, Int, Int)) {
  lead = lead_rows / (fields * height)
  for tile in tiles.first_items(lead) { visit(:prefetch, tile.block, tile.message * fields) }
  for number, tile in tiles {
    if tiles.get(number + lead) is some(later) {
      visit(:prefetch, later.block, later.message * fields)
    }

    visit(:move, tile.block, tile.message * fields)
  }
}

fn pack_group<T: Plain, fields>(walk: Walk, tiles: [Position], block: [T], edit message: [T]) {
  match (walk.method, walk.width) {
    (:rows, 8) => gather<T, fields, 8, 1, 8>(walk, tiles, block, edit message)
    (:rows, _) => gather<T, fields, lanes, 1, lanes>(walk, tiles, block, edit message)
    (:strips, 1) => gather<T, fields, 1, lanes, 1>(walk, tiles, block, edit message)
    (:strips, 2) => gather<T, fields, 2, lanes, 2>(walk, tiles, block, edit message)
    (:strips, 3) => gather<T, fields, 3, lanes, lanes>(walk, tiles, block, edit message)
    (:cells, 1) => gather<T, fields, 1, 1, 1>(walk, tiles, block, edit message)
    (:cells, 2) => gather<T, fields, 2, 1, 2>(walk, tiles, block, edit message)
    (:cells, 3) => gather<T, fields, 3, 1, lanes>(walk, tiles, block, edit message)
    else => panic("no kernel packs this tile")
  }
}

fn unpack_group<T: Plain, fields>(walk: Walk, tiles: [Position], message: [T], edit block: [T]) {
  match (walk.method, walk.width) {
    (:rows, 8) => scatter<T, fields, 8, 1, forward>(walk, tiles, message, edit block)
    (:rows, _) => scatter<T, fields, lanes, 1, forward>(walk, tiles, message, edit block)
    (:strips, 1) => scatter<T, fields, 1, lanes, forward>(walk, tiles, message, edit block)
    (:strips, 2) => scatter<T, fields, 2, lanes, forward>(walk, tiles, message, edit block)
    (:strips, 3) => scatter<T, fields, 3, lanes, forward>(walk, tiles, message, edit block)
    (:reversed_rows, 8) => scatter<T, fields, 8, 1, backward>(walk, tiles, message, edit block)
    (:reversed_rows, _) => scatter<T, fields, lanes, 1, backward>(walk, tiles, message, edit block)
    (:reversed_strips, 2) =>
      scatter<T, fields, 2, lanes, backward>(walk, tiles, message, edit block)
    (:reversed_strips, 3) =>
      scatter<T, fields, 3, lanes, backward>(walk, tiles, message, edit block)
    (:transposed, 2) => transpose<T, fields, 2, lanes>(walk, tiles, message, edit block)
    (:transposed, 3) => transpose<T, fields, 3, lanes>(walk, tiles, message, edit block)
    (:transposed, _) if walk.height == 2 =>
      transpose<T, fields, lanes, 2>(walk, tiles, message, edit block)
    (:transposed, _) if walk.height == 3 =>
      transpose<T, fields, lanes, 3>(walk, tiles, message, edit block)
    (:transposed, _) => transpose<T, fields, lanes, lanes>(walk, tiles, message, edit block)
    (:cells, 1) => transpose<T, fields, 1, 1>(walk, tiles, message, edit block)
    (:cells, 2) => transpose<T, fields, 2, 1>(walk, tiles, message, edit block)
    (:cells, 3) => transpose<T, fields, 3, 1>(walk, tiles, message, edit block)
    else => panic("no kernel unpacks this tile")
  }
}

// Joins a tile's rows, and interleaves its fields into one run of the message.
//
// It loads `loaded` cells of each row and keeps `width` of them. A row of three is loaded as one
// whole vector, which is always in the block, since at least a border cell comes after it.
simd fn gather<T: Plain, fields, width, height, loaded>(
  walk: Walk,
  tiles: [Position],
  block: [T],
  edit message: [T],
) {
  steps = walk.tile_steps
  count = fields * width * height
  each_tile<fields, height>(tiles, (action, block_at, message_at) => {
    if action is :prefetch {
      prefetch_tile<T, fields, width, height>(steps, block, block_at)
      return prefetch_run<T, fields * width * height>(message, message_at)
    }

    check_tile<fields, loaded, height>(steps, block_at, block.size)
    check_run(message_at, count, message.size)

    var tile = [[[block[block_at]; loaded]; height]; fields]
    for field in 0..fields {
      for y in 0..height {
        at = block_at + field * steps.field + y * steps.row
        row = block[at..at + loaded]
        for x in 0..loaded { tile[field][y][x] = row[x] }
      }
    }

    edit run = message[message_at..message_at + count]
    for vector in 0..count / lanes {
      for lane in 0..lanes {
        i = vector * lanes + lane
        run[i] = tile[i % fields][i / fields / width][i / fields % width]
      }
    }

    for i in count / lanes * lanes..count {
      run[i] = tile[i % fields][i / fields / width][i / fields % width]
    }
  })
}

// Undoes `gather`, and reverses each row if `order` is `backward`.
simd fn scatter<T: Plain, fields, width, height, order>(
  walk: Walk,
  tiles: [Position],
  message: [T],
  edit block: [T],
) {
  steps = walk.tile_steps
  count = fields * width * height
  each_tile<fields, height>(tiles, (action, block_at, message_at) => {
    if action is :prefetch {
      prefetch_tile<T, fields, width, height>(steps, block, block_at)
      return prefetch_run<T, fields * width * height>(message, message_at)
    }

    check_tile<fields, width, height>(steps, block_at, block.size)
    check_run(message_at, count, message.size)

    run = message[message_at..message_at + count]
    var tile = [[run[0]; lanes]; fields * width * height / lanes]
    for vector in 0..count / lanes {
      for lane in 0..lanes { tile[vector][lane] = run[vector * lanes + lane] }
    }

    for field in 0..fields {
      for y in 0..height {
        at = block_at + field * steps.field + y * steps.row
        edit row = block[at..at + width]
        for x in 0..width {
          i = (y * width + if order == backward { width - 1 - x } else { x }) * fields + field
          row[x] = tile[i / lanes][i % lanes]
        }
      }
    }
  })
}

// Reads one run of the message for each column of a tile, and writes the tile by rows.
simd fn transpose<T: Plain, fields, width, height>(
  walk: Walk,
  tiles: [Position],
  message: [T],
  edit block: [T],
) {
  steps = walk.tile_steps
  runs = column_steps(walk, fields)
  each_tile<fields, height>(tiles, (action, block_at, message_at) => {
    if action is :prefetch {
      prefetch_tile<T, fields, width, height>(steps, block, block_at)
      return prefetch_tile<T, 1, fields * height, width>(runs, message, message_at)
    }

    check_tile<fields, width, height>(steps, block_at, block.size)
    check_tile<1, height * fields, width>(runs, message_at, message.size)

    var columns = [[[message[message_at]; height]; fields]; width]
    for x in 0..width {
      at = message_at + x * runs.row
      run = message[at..at + height * fields]
      for vector in 0..fields {
        for lane in 0..height { columns[x][vector][lane] = run[vector * height + lane] }
      }
    }

    for field in 0..fields {
      for y in 0..height {
        at = block_at + field * steps.field + y * steps.row
        edit row = block[at..at + width]
        i = y * fields + field
        for x in 0..width { row[x] = columns[x][i / height][i % height] }
      }
    }
  })
}

// This is a function so that a build considers its guard once, and not in every kernel.
fn column_steps(walk: Walk, fields: Int) -> TileSteps {
  TileSteps { field: 0, row: walk.spans[0].message_step * fields }
}

inline fn prefetch_tile<T: Plain, fields, width, height>(steps: TileSteps, list: [T], at: Int) {
  for field in 0..fields {
    for y in 0..height {
      prefetch_run<T, width>(list, at + field * steps.field + y * steps.row)
    }
  }
}

inline fn prefetch_run<T: Plain, count>(list: [T], at: Int) {
  for line in 0..(count + line_values - 2) / line_values { list.prefetch(at + line * line_values) }
  list.prefetch(at + count - 1)
}

// One test for a whole tile lets the compiler drop the guard on each of its rows. Only a bug in
// the planning could make these two panic.
inline fn check_tile<fields, width, height>(steps: TileSteps, at: Int, size: Size) {
  reach = (height - 1) * steps.row
  lowest = -min(reach, 0)
  highest = size - width - (fields - 1) * steps.field - max(reach, 0)
  if not lowest <= at <= highest { panic("a tile is outside its list") }
}

inline fn check_run(at: Int, count: Size, size: Size) {
  if not 0 <= at <= size - count { panic("a run is outside its message") }
}
