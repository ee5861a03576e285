// The vector copies. Each loads a tile of up to four fields, rearranges it in registers and stores
// it. The sizes of a tile are type parameters, so its loops unroll into shuffles.

import ./pairing { Step, group_size }
import ./plain
import ./walk { Loop, Walk, lanes }

// The order of a row's cells. These are numbers so that they can be type parameters too.
const forward = 0
const backward = 1

pub fn pack<T: Plain>(walk: Walk, block: [T], edit message: [T]) {
  if walk.method is :cells { return plain.pack(walk.pairing, block, edit message) }
  for field in 0..walk.pairing.fields by group_size {
    from = block[field * walk.pairing.field_step..]
    edit to = message[field * walk.pairing.cell_count()..]
    match walk.pairing.fields - field {
      1 => pack_group<T, 1>(walk, from, edit to)
      2 => pack_group<T, 2>(walk, from, edit to)
      3 => pack_group<T, 3>(walk, from, edit to)
      else => pack_group<T, group_size>(walk, from, edit to)
    }
  }
}

pub fn unpack<T: Plain>(walk: Walk, message: [T], edit block: [T]) {
  if walk.method is :cells { return plain.unpack(walk.pairing, message, edit block) }
  for field in 0..walk.pairing.fields by group_size {
    from = message[field * walk.pairing.cell_count()..]
    edit to = block[field * walk.pairing.field_step..]
    match walk.pairing.fields - field {
      1 => unpack_group<T, 1>(walk, from, edit to)
      2 => unpack_group<T, 2>(walk, from, edit to)
      3 => unpack_group<T, 3>(walk, from, edit to)
      else => unpack_group<T, group_size>(walk, from, edit to)
    }
  }
}

fn pack_group<T: Plain, fields>(walk: Walk, block: [T], edit message: [T]) {
  match (walk.method, walk.width) {
    (:rows, _) => gather<T, fields, lanes, 1>(walk, block, edit message)
    (:strips, 1) => gather<T, fields, 1, lanes>(walk, block, edit message)
    (:strips, 2) => gather<T, fields, 2, lanes>(walk, block, edit message)
    (:strips, 3) => gather<T, fields, 3, lanes>(walk, block, edit message)
    else => panic("no kernel packs this tile")
  }
}

fn unpack_group<T: Plain, fields>(walk: Walk, message: [T], edit block: [T]) {
  match (walk.method, walk.width) {
    (:rows, _) => scatter<T, fields, lanes, 1, forward>(walk, message, edit block)
    (:strips, 1) => scatter<T, fields, 1, lanes, forward>(walk, message, edit block)
    (:strips, 2) => scatter<T, fields, 2, lanes, forward>(walk, message, edit block)
    (:strips, 3) => scatter<T, fields, 3, lanes, forward>(walk, message, edit block)
    (:reversed_rows, _) => scatter<T, fields, lanes, 1, backward>(walk, message, edit block)
    (:reversed_strips, 2) => scatter<T, fields, 2, lanes, backward>(walk, message, edit block)
    (:reversed_strips, 3) => scatter<T, fields, 3, lanes, backward>(walk, message, edit block)
    (:transposed, 2) => transpose<T, fields, 2, lanes>(walk, message, edit block)
    (:transposed, _) if walk.height == 2 =>
      transpose<T, fields, lanes, 2>(walk, message, edit block)
    (:transposed, _) => transpose<T, fields, lanes, lanes>(walk, message, edit block)
    else => panic("no kernel unpacks this tile")
  }
}

// Joins a tile's rows, and interleaves its fields into one run of the message.
simd fn gather<T: Plain, fields, width, height>(walk: Walk, block: [T], edit message: [T]) {
  (field_step, row_step) = (walk.pairing.field_step, walk.row_step)
  each_tile(walk, (block_at, message_at) => {
    var tile = [[block[block_at]; width * height]; fields]
    for field in 0..fields {
      for y in 0..height {
        row = run_at(block, block_at + field * field_step + y * row_step, width)
        for x in 0..width { tile[field][y * width + x] = row[x] }
      }
    }

    edit run = run_at(edit message, message_at * fields, width * height * fields)
    for cell in 0..width * height {
      for field in 0..fields { run[cell * fields + field] = tile[field][cell] }
    }
  })
}

// Undoes `gather`, and reverses each row if `order` is `backward`.
simd fn scatter<T: Plain, fields, width, height, order>(walk: Walk, message: [T], edit block: [T]) {
  (field_step, row_step) = (walk.pairing.field_step, walk.row_step)
  each_tile(walk, (block_at, message_at) => {
    run = run_at(message, message_at * fields, width * height * fields)
    var tile = [[run[0]; width * height]; fields]
    for field in 0..fields {
      for cell in 0..width * height { tile[field][cell] = run[cell * fields + field] }
    }

    for field in 0..fields {
      for y in 0..height {
        edit row = run_at(edit block, block_at + field * field_step + y * row_step, width)
        for x in 0..width {
          row[x] = tile[field][y * width + if order == backward { width - 1 - x } else { x }]
        }
      }
    }
  })
}

// Reads one run of the message for each column of a tile, and writes the tile by rows.
simd fn transpose<T: Plain, fields, width, height>(walk: Walk, message: [T], edit block: [T]) {
  (field_step, row_step) = (walk.pairing.field_step, walk.row_step)
  column_step: Step = walk.pairing.message_steps[0]
  each_tile(walk, (block_at, message_at) => {
    var columns = [[[message[0]; height]; fields]; width]
    for x in 0..width {
      run = run_at(message, (message_at + x * column_step) * fields, height * fields)
      for piece in 0..fields {
        for k in 0..height { columns[x][piece][k] = run[piece * height + k] }
      }
    }

    for field in 0..fields {
      for y in 0..height {
        edit row = run_at(edit block, block_at + field * field_step + y * row_step, width)
        for x in 0..width {
          row[x] = columns[x][(y * fields + field) / height][(y * fields + field) % height]
        }
      }
    }
  })
}

// Visits where each tile starts in the block and in the message.
inline fn each_tile(walk: Walk, visit: fn(Size, Size)) {
  [inner, middle, outer] = walk.loops
  outer.each(walk.block_start, walk.message_start, (block_plane, message_plane) => {
    middle.each(block_plane, message_plane, (block_line, message_line) => {
      inner.each(block_line, message_line, visit)
    })
  })
}

fn run_at<T: Plain>(values: [T], at: Int, size: Size) -> edit [T] { values[at..][..size] }
