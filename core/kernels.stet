// The vector copies. Each loads a tile of up to four fields, rearranges it in registers and stores
// it. The sizes of a tile are type parameters, so its loops unroll into shuffles.

import ./pairing { group_size }
import ./plain
import ./walk { Loop, Walk, lanes }

pub fn pack<T: Plain>(walk: Walk, block: [T], edit message: [T]) {
  if walk.method is :cells { return plain.pack(walk.pairing, block, edit message) }
  for field in 0..walk.pairing.fields by group_size {
    from = block[field * walk.pairing.field_step..]
    edit to = message[field * walk.pairing.cell_count()..]
    match walk.pairing.fields - field {
      1 => pack_group<T, 1>(walk, from, edit to)
      2 => pack_group<T, 2>(walk, from, edit to)
      3 => pack_group<T, 3>(walk, from, edit to)
      else => pack_group<T, group_size>(walk, from, edit to)
    }
  }
}

pub fn unpack<T: Plain>(walk: Walk, message: [T], edit block: [T]) {
  if walk.method is :cells { return plain.unpack(walk.pairing, message, edit block) }
  for field in 0..walk.pairing.fields by group_size {
    from = message[field * walk.pairing.cell_count()..]
    edit to = block[field * walk.pairing.field_step..]
    match walk.pairing.fields - field {
      1 => unpack_group<T, 1>(walk, from, edit to)
      2 => unpack_group<T, 2>(walk, from, edit to)
      3 => unpack_group<T, 3>(walk, from, edit to)
      else => unpack_group<T, group_size>(walk, from, edit to)
    }
  }
}

fn pack_group<T: Plain, fields>(walk: Walk, block: [T], edit message: [T]) {
  gather<T, fields, lanes>(walk, block, edit message)
}

fn unpack_group<T: Plain, fields>(walk: Walk, message: [T], edit block: [T]) {
  match walk.method {
    :rows => scatter<T, fields, lanes, 0>(walk, message, edit block)
    :reversed_rows => scatter<T, fields, lanes, 1>(walk, message, edit block)
    :cells => panic("single cells have no kernel")
  }
}

// Interleaves a tile's fields into one run of the message.
simd fn gather<T: Plain, fields, width>(walk: Walk, block: [T], edit message: [T]) {
  field_step = walk.pairing.field_step
  each_tile(walk, (block_at, message_at) => {
    var tile = [[block[block_at]; width]; fields]
    for field in 0..fields {
      row = block[block_at + field * field_step..][..width]
      for x in 0..width { tile[field][x] = row[x] }
    }

    edit run = message[message_at * fields..][..width * fields]
    for x in 0..width {
      for field in 0..fields { run[x * fields + field] = tile[field][x] }
    }
  })
}

// Undoes `gather`. If `reversed` is 1, it also reverses each row.
simd fn scatter<T: Plain, fields, width, reversed>(walk: Walk, message: [T], edit block: [T]) {
  field_step = walk.pairing.field_step
  each_tile(walk, (block_at, message_at) => {
    run = message[message_at * fields..][..width * fields]
    var tile = [[run[0]; width]; fields]
    for field in 0..fields {
      for x in 0..width { tile[field][x] = run[x * fields + field] }
    }

    for field in 0..fields {
      edit row = block[block_at + field * field_step..][..width]
      for x in 0..width {
        row[x] = tile[field][if reversed == 1 { width - 1 - x } else { x }]
      }
    }
  })
}

// Visits where each tile starts in the block and in the message.
inline fn each_tile(walk: Walk, visit: fn(Int, Int)) {
  [inner, middle, outer] = walk.loops
  outer.each(walk.block_start, walk.message_start, (block_plane, message_plane) => {
    middle.each(block_plane, message_plane, (block_line, message_line) => {
      inner.each(block_line, message_line, visit)
    })
  })
}
