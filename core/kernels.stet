// The vector copies. Each loads a tile of up to four fields, rearranges it in registers and stores
// it. The sizes of a tile are type parameters, so its loops unroll into shuffles.

import ./pairing { group_size }
import ./proofs/copying { Source, from_block, from_message, nears }
import ./proofs/tile_map {
  Job, Spot, TileMap, holds, one_more_row, one_more_tile, rows_add_up, run_is_the_tile,
  tile_is_in_lists,
}
import ./walk {
  Group, Position, Step, TileSteps, Walk, group_is_inside, has_a_kernel, lanes, one_more_group,
  patches_add_up,
}

// The order of a row's cells. These are numbers so that they can be type parameters too.
const forward = 0
const backward = 1

// Which way a copy goes.
const packing = 0
const unpacking = 1

// How many rows the prefetching runs ahead of the copying. It matters most for stores, since a
// processor waits for only a few of those at once.
const lead_rows = 128

// How many F64s are in a cache line. Smaller values are prefetched more often than they need.
const line_values = 8

// The list that's being written, as the plain copy would leave it. See proofs/copying.stet.
type Goal<T> = ProofOnly<List<T>>

internal fn pack<T: Plain>(walk: Walk, block: [T], edit message: [T]) {
  spec pairing = walk.pairing
  proved require pairing.is_outgoing(), 0 < pairing.block_end() < block.size
  proved require message.size == pairing.message_size()
  claim pairing.agrees(from_block(block), message)
  claim never panics

  copy_region<T, packing>(walk, block, edit message, proof_only(pairing.packed(block)))
}

internal fn unpack<T: Plain>(walk: Walk, message: [T], edit block: [T]) {
  spec pairing = walk.pairing
  proved require pairing.block_end() <= block.size, message.size == pairing.message_size()
  claim pairing.agrees(from_message(message), block)
  claim every at in 0..block.size { pairing.owns(at) or identical(block[at], (old block)[at]) }
  claim never panics

  copy_region<T, unpacking>(walk, message, edit block, proof_only(pairing.unpacked(message, block)))
}

inline fn copy_region<T: Plain, way>(walk: Walk, from: [T], edit to: [T], goal: Goal<T>) {
  walk.with_tiles(tiles => copy_patches<T, way>(walk, tiles, from, edit to, goal))
}

inline fn copy_patches<T: Plain, way>(
  walk: Walk,
  tiles: [Position],
  from: [T],
  edit to: [T],
  goal: Goal<T>,
) {
  spec source = Source { values: from, is_block: way == packing }
  proved require walk.has_tiles(tiles), way == unpacking or walk.pairing.is_outgoing()
  proved require goal.size == to.size, walk.pairing.agrees(source, goal)
  claim nears(old to, to, goal), walk.pairing.agrees(source, to)
  claim never panics

  proof patches_add_up(walk, 0, source, to)
  for patch in 0..walk.patch_count() {
    // No write has strayed, and the earlier patches are done.
    invariant nears(old to, to, goal), walk.is_done_before(patch, 0, source, to)

    start = walk.patch_start(patch)
    var field: Size = 0
    while field < walk.fields {
      // So are this patch's earlier groups of fields.
      invariant field == walk.fields or (field < walk.fields and field % group_size == 0),
        nears(old to, to, goal),
        walk.is_done_before(patch, field, source, to)

      spec (group, before) = (Group { walk, tiles, patch, start, field }, to)
      proof group_is_inside(group, source, goal)
      copy_group<T, way>(walk, tiles, start, field, from, edit to, goal)
      proof one_more_group(group, source, before, to, goal)
      field = min(field + group_size, walk.fields)
    }

    proof patches_add_up(walk, patch, source, to)
  }
}

// Copies one patch's values for the group that begins with this field.
inline fn copy_group<T: Plain, way>(
  walk: Walk,
  tiles: [Position],
  start: Position,
  field: Size,
  from: [T],
  edit to: [T],
  goal: Goal<T>,
) {
  spec source = Source { values: from, is_block: way == packing }
  spec group = Group { walk, tiles, patch: 0, start, field }
  proved require field < walk.fields, way == unpacking or walk.pairing.is_outgoing()
  proved require goal.size == to.size, group.agrees(source, goal)
  claim nears(old to, to, goal), group.agrees(source, to)
  claim never panics

  fields = min(group_size, walk.fields - field)
  block_at = field * walk.tile_steps.field + start.block
  message_at = field * walk.cell_count + start.message * fields
  (from_at, to_at) = if way == packing { (block_at, message_at) } else { (message_at, block_at) }

  input = from[from_at..]
  rest: Goal<T> = proof_only(goal[to_at..])
  edit output = to[to_at..]
  match fields {
    1 => copy_tiles<T, way, 1>(walk, tiles, input, edit output, rest)
    2 => copy_tiles<T, way, 2>(walk, tiles, input, edit output, rest)
    3 => copy_tiles<T, way, 3>(walk, tiles, input, edit output, rest)
    else => copy_tiles<T, way, group_size>(walk, tiles, input, edit output, rest)
  }
}

inline fn copy_tiles<T: Plain, way, fields>(
  walk: Walk,
  tiles: [Position],
  from: [T],
  edit to: [T],
  goal: Goal<T>,
) {
  if way == packing {
    pack_group<T, fields>(walk, tiles, from, edit to, goal)
  } else {
    unpack_group<T, fields>(walk, tiles, from, edit to, goal)
  }
}

type Action = prefetch | move

// Visits each tile once to prefetch it, and again a little later to move it. A visit is also
// told how many tiles have been moved.
inline fn each_tile<fields, height>(tiles: [Position], visit: fn(Action, Position, Int)) {
  lead = lead_rows / (fields * height)
  for tile in tiles.first_items(lead) { visit(:prefetch, tile, 0) }
  for number, tile in tiles {
    if tiles.get(number + lead) is some(later) { visit(:prefetch, later, number) }
    visit(:move, tile, number)
  }
}

fn pack_group<T: Plain, fields>(
  walk: Walk,
  tiles: [Position],
  block: [T],
  edit message: [T],
  goal: Goal<T>,
) {
  spec map = walk.tile_map(fields)
  spec job = Job { map, tiles, source: from_block(block), start: old message, goal }
  proved require walk.pairing.is_outgoing()
  proved require job.has_copied(0, message)
  claim job.has_copied(tiles.size, message)
  claim never panics

  proof has_a_kernel(walk, fields)
  match (walk.method, walk.width) {
    (:rows, 8) => gather<T, fields, 8, 1, 8>(walk, tiles, block, edit message, goal)
    (:rows, _) => gather<T, fields, lanes, 1, lanes>(walk, tiles, block, edit message, goal)
    (:strips, 1) => gather<T, fields, 1, lanes, 1>(walk, tiles, block, edit message, goal)
    (:strips, 2) => gather<T, fields, 2, lanes, 2>(walk, tiles, block, edit message, goal)
    (:strips, 3) => gather<T, fields, 3, lanes, lanes>(walk, tiles, block, edit message, goal)
    (:cells, 1) => gather<T, fields, 1, 1, 1>(walk, tiles, block, edit message, goal)
    (:cells, 2) => gather<T, fields, 2, 1, 2>(walk, tiles, block, edit message, goal)
    (:cells, 3) => gather<T, fields, 3, 1, lanes>(walk, tiles, block, edit message, goal)
    else => panic("no kernel packs this tile")
  }
}

fn unpack_group<T: Plain, fields>(
  walk: Walk,
  tiles: [Position],
  message: [T],
  edit block: [T],
  goal: Goal<T>,
) {
  spec map = walk.tile_map(fields)
  spec job = Job { map, tiles, source: from_message(message), start: old block, goal }
  proved require fields <= walk.fields
  proved require job.has_copied(0, block)
  claim job.has_copied(tiles.size, block)
  claim never panics

  proof has_a_kernel(walk, fields)
  match (walk.method, walk.width) {
    (:rows, 8) => scatter<T, fields, 8, 1, forward>(walk, tiles, message, edit block, goal)
    (:rows, _) => scatter<T, fields, lanes, 1, forward>(walk, tiles, message, edit block, goal)
    (:strips, 1) => scatter<T, fields, 1, lanes, forward>(walk, tiles, message, edit block, goal)
    (:strips, 2) => scatter<T, fields, 2, lanes, forward>(walk, tiles, message, edit block, goal)
    (:strips, 3) => scatter<T, fields, 3, lanes, forward>(walk, tiles, message, edit block, goal)
    (:reversed_rows, 8) =>
      scatter<T, fields, 8, 1, backward>(walk, tiles, message, edit block, goal)
    (:reversed_rows, _) =>
      scatter<T, fields, lanes, 1, backward>(walk, tiles, message, edit block, goal)
    (:reversed_strips, 2) =>
      scatter<T, fields, 2, lanes, backward>(walk, tiles, message, edit block, goal)
    (:reversed_strips, 3) =>
      scatter<T, fields, 3, lanes, backward>(walk, tiles, message, edit block, goal)
    (:transposed, 2) => transpose<T, fields, 2, lanes>(walk, tiles, message, edit block, goal)
    (:transposed, 3) => transpose<T, fields, 3, lanes>(walk, tiles, message, edit block, goal)
    (:transposed, _) if walk.height == 2 =>
      transpose<T, fields, lanes, 2>(walk, tiles, message, edit block, goal)
    (:transposed, _) if walk.height == 3 =>
      transpose<T, fields, lanes, 3>(walk, tiles, message, edit block, goal)
    (:transposed, _) => transpose<T, fields, lanes, lanes>(walk, tiles, message, edit block, goal)
    (:cells, 1) => transpose<T, fields, 1, 1>(walk, tiles, message, edit block, goal)
    (:cells, 2) => transpose<T, fields, 2, 1>(walk, tiles, message, edit block, goal)
    (:cells, 3) => transpose<T, fields, 3, 1>(walk, tiles, message, edit block, goal)
    else => panic("no kernel unpacks this tile")
  }
}

// Joins a tile's rows, and interleaves its fields into one run of the message.
//
// It loads `loaded` cells of each row and keeps `width` of them. A row of three is loaded as one
// whole vector, which is always in the block, since at least a border cell comes after it.
simd fn gather<T: Plain, fields, width, height, loaded>(
  walk: Walk,
  tiles: [Position],
  block: [T],
  edit message: [T],
  goal: Goal<T>,
) {
  spec map = TileMap.by_rows(fields, width, height, walk.tile_steps, false)
  spec job = Job { map, tiles, source: from_block(block), start: old message, goal }
  proved require job.has_copied(0, message)
  claim job.has_copied(tiles.size, message)
  claim never panics

  steps = walk.tile_steps
  each_tile<fields, height>(tiles, (action, tile, moved) => {
    invariant job.has_copied(moved, message)

    if action is :prefetch {
      prefetch_tile<T, fields, width, height>(steps, block, tile.block)
      return prefetch_run<T, fields * width * height>(message, tile.message * fields)
    }

    spec before = message
    gather_tile<T, fields, width, height, loaded>(steps, tile, block, edit message, goal)
    proof one_more_tile(job, moved, before, message)
  })
}

inline fn gather_tile<T: Plain, fields, width, height, loaded>(
  steps: TileSteps,
  start: Position,
  block: [T],
  edit message: [T],
  goal: Goal<T>,
) {
  spec map = TileMap.by_rows(fields, width, height, steps, false)
  spec source = from_block(block)
  proved require goal.size == message.size, map.agrees(start, source, goal)
  claim nears(old message, message, goal), map.agrees(start, source, message)
  claim never panics

  proof tile_is_in_lists(map, start, source, goal)
  (message_at, count) = (start.message * fields, fields * width * height)
  check_tile<fields, loaded, height>(steps, start.block, block.size)
  check_run(message_at, count, message.size)

  var tile = [[[block[start.block]; loaded]; height]; fields]
  for field in 0..fields {
    for y in 0..height {
      at = start.block + field * steps.field + y * steps.row
      row = block[at..at + loaded]
      for x in 0..loaded { tile[field][y][x] = row[x] }
    }
  }

  prove every spot: Spot {
    if map.has(spot) {
      holds(block, map.in_block(start, spot), tile[spot.field][spot.y][spot.x])
    }
  }

  edit run = message[message_at..message_at + count]
  for vector in 0..count / lanes {
    for lane in 0..lanes {
      i = vector * lanes + lane
      run[i] = tile[i % fields][i / fields / width][i / fields % width]
    }
  }

  for i in count / lanes * lanes..count {
    run[i] = tile[i % fields][i / fields / width][i / fields % width]
  }

  prove every i in 0..count {
    identical(run[i], tile[i % fields][i / fields / width][i / fields % width])
  }

  proof run_is_the_tile(map, start, block, old message, message, goal)
}

// Undoes `gather`, and reverses each row if `order` is `backward`.
simd fn scatter<T: Plain, fields, width, height, order>(
  walk: Walk,
  tiles: [Position],
  message: [T],
  edit block: [T],
  goal: Goal<T>,
) {
  spec map = TileMap.by_rows(fields, width, height, walk.tile_steps, order == backward)
  spec job = Job { map, tiles, source: from_message(message), start: old block, goal }
  proved require job.has_copied(0, block)
  claim job.has_copied(tiles.size, block)
  claim never panics

  steps = walk.tile_steps
  each_tile<fields, height>(tiles, (action, tile, moved) => {
    invariant job.has_copied(moved, block)

    if action is :prefetch {
      prefetch_tile<T, fields, width, height>(steps, block, tile.block)
      return prefetch_run<T, fields * width * height>(message, tile.message * fields)
    }

    spec before = block
    scatter_tile<T, fields, width, height, order>(steps, tile, message, edit block, goal)
    proof one_more_tile(job, moved, before, block)
  })
}

inline fn scatter_tile<T: Plain, fields, width, height, order>(
  steps: TileSteps,
  start: Position,
  message: [T],
  edit block: [T],
  goal: Goal<T>,
) {
  spec map = TileMap.by_rows(fields, width, height, steps, order == backward)
  proved require goal.size == block.size, map.agrees(start, from_message(message), goal)
  claim nears(old block, block, goal), map.agrees(start, from_message(message), block)
  claim never panics

  proof tile_is_in_lists(map, start, from_message(message), goal)
  (message_at, count) = (start.message * fields, fields * width * height)
  check_tile<fields, width, height>(steps, start.block, block.size)
  check_run(message_at, count, message.size)

  run = message[message_at..message_at + count]
  var tile = [[run[0]; lanes]; fields * width * height / lanes]
  for vector in 0..count / lanes {
    for lane in 0..lanes { tile[vector][lane] = run[vector * lanes + lane] }
  }

  prove every i in 0..count { identical(tile[i / lanes][i % lanes], run[i]) }
  for field in 0..fields {
    // The earlier fields' rows are in place.
    invariant map.has_rows(start, field * height, message, old block, block, goal)

    for y in 0..height {
      spec before = block
      at = start.block + field * steps.field + y * steps.row
      edit row = block[at..at + width]
      for x in 0..width {
        i = (y * width + if order == backward { width - 1 - x } else { x }) * fields + field
        row[x] = tile[i / lanes][i % lanes]
      }

      proof one_more_row(map, start, field, y, message, old block, before, block, goal)
    }
  }

  proof rows_add_up(map, start, message, old block, block, goal)
}

// Reads one run of the message for each column of a tile, and writes the tile by rows.
simd fn transpose<T: Plain, fields, width, height>(
  walk: Walk,
  tiles: [Position],
  message: [T],
  edit block: [T],
  goal: Goal<T>,
) {
  spec map = TileMap.by_columns(fields, width, height, walk.tile_steps, walk.spans[0].message_step)
  spec job = Job { map, tiles, source: from_message(message), start: old block, goal }
  proved require Step.of(walk.spans[0].message_step * fields) is not none
  proved require job.has_copied(0, block)
  claim job.has_copied(tiles.size, block)
  claim never panics

  steps = walk.tile_steps
  runs = column_steps(walk, fields)
  each_tile<fields, height>(tiles, (action, tile, moved) => {
    invariant job.has_copied(moved, block)

    if action is :prefetch {
      prefetch_tile<T, fields, width, height>(steps, block, tile.block)
      return prefetch_tile<T, 1, fields * height, width>(runs, message, tile.message * fields)
    }

    spec before = block
    transpose_tile<T, fields, width, height>(steps, runs, tile, message, edit block, goal)
    proof one_more_tile(job, moved, before, block)
  })
}

inline fn transpose_tile<T: Plain, fields, width, height>(
  steps: TileSteps,
  runs: TileSteps,
  start: Position,
  message: [T],
  edit block: [T],
  goal: Goal<T>,
) {
  spec map = TileMap.by_columns(fields, width, height, steps, runs.row / fields)
  proved require runs.row % fields == 0
  proved require goal.size == block.size, map.agrees(start, from_message(message), goal)
  claim nears(old block, block, goal), map.agrees(start, from_message(message), block)
  claim never panics

  proof tile_is_in_lists(map, start, from_message(message), goal)
  message_at = start.message * fields
  check_tile<fields, width, height>(steps, start.block, block.size)
  check_tile<1, height * fields, width>(runs, message_at, message.size)

  var columns = [[[message[message_at]; height]; fields]; width]
  for x in 0..width {
    at = message_at + x * runs.row
    run = message[at..at + height * fields]
    for vector in 0..fields {
      for lane in 0..height { columns[x][vector][lane] = run[vector * height + lane] }
    }
  }

  prove every x in 0..width {
    every i in 0..height * fields {
      holds(message, message_at + x * runs.row + i, columns[x][i / height][i % height])
    }
  }

  for field in 0..fields {
    // The earlier fields' rows are in place.
    invariant map.has_rows(start, field * height, message, old block, block, goal)

    for y in 0..height {
      invariant map.has_rows(start, field * height + y, message, old block, block, goal)

      spec before = block
      at = start.block + field * steps.field + y * steps.row
      edit row = block[at..at + width]
      i = y * fields + field
      for x in 0..width { row[x] = columns[x][i / height][i % height] }
      proof one_more_row(map, start, field, y, message, old block, before, block, goal)
    }
  }

  proof rows_add_up(map, start, message, old block, block, goal)
}

// This is a function so that a build considers its guard once, and not in every kernel.
fn column_steps(walk: Walk, fields: Int) -> TileSteps {
  TileSteps { field: 0, row: walk.spans[0].message_step * fields }
}

inline fn prefetch_tile<T: Plain, fields, width, height>(steps: TileSteps, list: [T], at: Int) {
  for field in 0..fields {
    for y in 0..height {
      prefetch_run<T, width>(list, at + field * steps.field + y * steps.row)
    }
  }
}

inline fn prefetch_run<T: Plain, count>(list: [T], at: Int) {
  for line in 0..(count + line_values - 2) / line_values { list.prefetch(at + line * line_values) }
  list.prefetch(at + count - 1)
}

// One test for a whole tile lets a build drop the guard on each of its rows. These two are proved
// never to panic, but a build doesn't use those proofs.
inline fn check_tile<fields, width, height>(steps: TileSteps, at: Int, size: Size) {
  reach = (height - 1) * steps.row
  lowest = -min(reach, 0)
  highest = size - width - (fields - 1) * steps.field - max(reach, 0)
  if not lowest <= at <= highest { panic("a tile is outside its list") }
}

inline fn check_run(at: Int, count: Size, size: Size) {
  if not 0 <= at <= size - count { panic("a run is outside its message") }
}
