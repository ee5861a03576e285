// Checks exchanges in the built program, since ordinary tests use neither vector instructions nor
// threads. Every value is judged by where its cell is in the whole box.

import halo { Cell, Choice, Grid, Label, Lattice, Layout, Plan, Share }
import /setup/arrivals { receive_inbox }
import /setup/boxes { even_box, owners_of_cubes, turn_of, wrapped_box }

// A wrapped box of 4 x 4 x 4 blocks, which between them are turned in all 48 ways.
data Case { widths: [Int; 4], depth: Int, fields: Int }

// Returns bits that depend only on the field, and on where the cell is in the box. As floats, some
// of them are NaNs with payloads.
fn bits_at(case: Case, block: Int, size: [Int; 3], field: Int, cell: Cell) -> u64 {
  var number = field
  for own in 0..3 {
    direction = turn_of(block).direction(own)
    start = case.widths[..(block >> (2 * direction.axis)) % 4].sum()
    at = start + if direction.is_backward { size[own] - 1 - cell[own] } else { cell[own] }
    number += at.floor_mod(case.widths.sum()) << (4 + 9 * direction.axis)
  }

  // An odd factor keeps different numbers different, even in their low 32 bits.
  u64(number + 1) *% 0x9e37_79b9_7f4a_7c15
}

fn each_value(layout: Layout, visit: fn(Int, Int, Cell)) {
  cells = layout.bounds().cells()
  for field in 0..layout.fields {
    for at, cell in cells { visit(field * cells.size + at, field, cell) }
  }
}

fn check<T: Plain>(case: Case, from_bits: fn(u64) -> T, to_bits: fn(T) -> u64) {
  plan = Plan(wrapped_box(case.widths).turned_grid(case.depth, case.fields, turn_of))
  var blocks = plan.new_blocks(from_bits(0)), buffers = plan.new_buffers(from_bits(0))
  for block, layout in plan.layouts {
    each_value(layout, (at, field, cell) => {
      if layout.interior().has(cell) {
        blocks[block][at] = from_bits(bits_at(case, block, layout.size, field, cell))
      }
    })
  }

  plan.exchange(edit blocks, edit buffers)
  for block, layout in plan.layouts {
    each_value(layout, (at, field, cell) => {
      expected = from_bits(bits_at(case, block, layout.size, field, cell))
      if to_bits(blocks[block][at]) != to_bits(expected) {
        panic("{case}: field {field} is wrong at {cell} in block {block}")
      }
    })
  }
}

fn check_f64(case: Case) {
  check(case, bits => F64.from_bits(bits), value => value.bits())
}

// Eight runs use one plan at once, each on its own blocks. Half of them carry the messages.
fn check_shared_plan() {
  lattice = Lattice { widths: [[24, 21], [23, 24], [24, 22]], wraps: [true; 3] }
  plan = Plan(lattice.turned_grid(2, 3, turn_of))
  var runs = List.filled(8, plan.new_blocks(u64(0))), next = u64(0)
  for edit blocks in runs {
    for edit block in blocks {
      for edit value in block { (value, next) = (next, next + 1) }
    }
  }

  var expected = copy runs, shared_buffers = plan.new_buffers(u64(0))
  for edit blocks in expected { plan.exchange(edit blocks, edit shared_buffers) }

  runs.parallel_each((number, edit blocks) => {
    var buffers = plan.new_buffers(u64(0))
    if number % 2 == 0 { return plan.exchange(edit blocks, edit buffers) }
    for at, message in plan.messages {
      message.pack(blocks[message.sender], edit buffers[at])
      message.unpack(buffers[at], edit blocks[message.receiver])
    }
  })

  if runs != expected { panic("threads that share a plan got other values") }
}

// Runs a step in every process, and compares their blocks with one exchange of the whole grid. The
// fields that weren't chosen have to stay as they were.
fn check_shares(grid: Grid, processes: Int, owners: [Int], choice: Choice? = none) {
  chosen = choice else Choice { first: 0, count: grid.fields }
  plan = Plan(grid)
  var whole = plan.new_blocks(u64(0)), buffers = plan.new_buffers(u64(0)), next = u64(0)
  for edit block in whole {
    for edit value in block { (value, next) = (next, next + 1) }
  }

  var shares = List.filled_by(processes, process => Share(grid, processes, owners, process))
  var held = shares.map(share => share.blocks.map(block => whole[block]))
  var parcels = List<(Label, List<u64>)>()
  for process, edit share in shares {
    var outbox = share.new_outbox_for(chosen, u64(0))
    labels = share.start(7, edit held[process], edit outbox, choice)
    for number, label in labels { parcels.push((label, outbox.bundles[number])) }
  }

  for (label, values) in reverse parcels {
    shares[label.receiver].receive(label, values, edit held[label.receiver])
  }

  plan.exchange(edit whole, edit buffers)
  next = 0
  for block, edit values in whole {
    stride = plan.layouts[block].field_stride()
    (start, end) = (chosen.first * stride, (chosen.first + chosen.count) * stride)
    for at, edit value in values {
      if not start <= at < end { value = next }
      next += 1
    }
  }

  for process, share in shares {
    share.finish()
    if share.ready() != share.blocks { panic("process {process} has a block that isn't ready") }
    for place, block in share.blocks {
      if held[process][place] != whole[block] { panic("block {block} differs from an exchange's") }
    }
  }
}

// 4,096 blocks on 8 processes, each of which has one corner of the box.
fn check_eight_corners(fields: Int, choice: Choice?, sizes: (Int, Int, Int)) {
  chosen = choice else Choice { first: 0, count: fields }
  (grid, owners) = (even_box(16, 16).grid(3, fields), owners_of_cubes(16, 2))
  var share = Share(grid, 8, owners, 0)
  var blocks = share.new_blocks(u8(0)), outbox = share.new_outbox_for(chosen, u8(0))
  labels = share.start(7, edit blocks, edit outbox, choice)

  sends = List.filled_by(labels.size, at => (labels[at].receiver, Int(outbox.bundles[at].size)))
  (face, edge, corner) = sizes
  if sends != [(1, face), (2, face), (3, edge), (4, face), (5, edge), (6, edge), (7, corner)] {
    panic("process 0 sends {sends}")
  }

  if share.blocks.size != 512 or share.ready().size != 216 {
    panic("{share.ready().size} of {share.blocks.size} blocks are ready")
  }

  receive_inbox(edit share, chosen, share.new_inbox_for(chosen, u8(0)), edit blocks)
  share.finish()
  check_shares(grid, 8, owners, choice)
}

// One process has 13,824 small blocks, and copies the last of five fields.
fn check_small_blocks() {
  (grid, choice) = (even_box(24, 8).grid(1, 5), Choice { first: 4, count: 1 })
  owners = List.filled(grid.blocks.size, 0)
  values = Share(grid, 1, owners, 0).new_outbox_for(choice, u8(0)).scratch.size
  if values != 6_746_112 { panic("a step of one field fills {values} values") }
  check_shares(grid, 1, owners, choice)
}

// Every bundle is large enough for threads, and has messages of many sizes and turns.
fn check_scattered_shares() {
  grid = wrapped_box([24, 21, 9, 40]).turned_grid(3, 5, turn_of)
  for processes in 1..=3 {
    owners = List.filled_by(64, block => block * 7 / 3 % processes)
    check_shares(grid, processes, owners)
    for count in 1..=4 {
      check_shares(grid, processes, owners, Choice { first: 1, count })
    }
  }
}

fn main() {
  check_shared_plan()
  check_eight_corners(3, none, (520_200, 18_360, 648))
  check_eight_corners(5, Choice { first: 4, count: 1 }, (173_400, 6_120, 216))
  check_small_blocks()
  check_scattered_shares()
  for depth in 1..=4 {
    for fields in 1..=5 {
      case = Case { widths: [4, 5, 8, 11], depth, fields }
      check_f64(case)
      check(case, bits => F32.from_bits(u32.wrap(bits)), value => u64(value.bits()))

      // A float's `bits` are the same for every NaN, so only integers show that every bit arrives.
      check(case, bits => bits, value => value)
      check(case, bits => u8(bits >> 56), value => u64(value))
    }
  }

  // Faces that take several patches, which overlap.
  for depth in 1..=3 {
    case = Case { widths: [3, 47, 9, 70], depth, fields: depth }
    check(case, bits => F32.from_bits(u32.wrap(bits)), value => u64(value.bits()))
  }

  // 16 million cells, in 880 MB.
  check_f64(Case { widths: [64, 61, 66, 65], depth: 3, fields: 5 })
}
