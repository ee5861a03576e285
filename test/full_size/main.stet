// Checks exchanges in the built program, since ordinary tests use neither vector instructions nor
// threads. Every value is judged by where its cell is in the whole box.

import halo { Cell, Lattice, Layout, Orientation, Plan }

// A wrapped box of 4 x 4 x 4 blocks, which between them are turned in all 48 ways.
data Case { widths: [Int; 4], depth: Int, fields: Int }

const turns = Orientation.all()

fn turn_of(block: Int) -> Orientation { turns[block * 13 % turns.size] }

// Returns bits that depend only on the field, and on the cell's place in the box. As floats, some
// of them are NaNs with payloads.
fn bits_at(case: Case, block: Int, size: [Int; 3], field: Int, cell: Cell) -> u64 {
  var number = field
  for own in 0..3 {
    direction = turn_of(block).direction(own)
    start = case.widths[..(block >> (2 * direction.axis)) % 4].sum()
    at = start + if direction.is_backward { size[own] - 1 - cell[own] } else { cell[own] }
    number += at.floor_mod(case.widths.sum()) << (4 + 9 * direction.axis)
  }

  // An odd factor keeps different numbers different, even in their low 32 bits.
  u64(number + 1) *% 0x9e37_79b9_7f4a_7c15
}

fn each_value(layout: Layout, visit: fn(Int, Int, Cell)) {
  cells = layout.bounds().cells()
  for field in 0..layout.fields {
    for at, cell in cells { visit(field * cells.size + at, field, cell) }
  }
}

fn check<T: Plain>(case: Case, from_bits: fn(u64) -> T, to_bits: fn(T) -> u64) {
  lattice = Lattice {
    widths: [copy case.widths[..], copy case.widths[..], copy case.widths[..]],
    wraps: [true; 3],
  }

  plan = Plan(lattice.turned_grid(case.depth, case.fields, turn_of))
  var blocks = plan.new_blocks(from_bits(0)), buffers = plan.new_buffers(from_bits(0))
  for block, layout in plan.layouts {
    each_value(layout, (at, field, cell) => {
      if layout.interior().has(cell) {
        blocks[block][at] = from_bits(bits_at(case, block, layout.size, field, cell))
      }
    })
  }

  plan.exchange(edit blocks, edit buffers)
  for block, layout in plan.layouts {
    each_value(layout, (at, field, cell) => {
      expected = from_bits(bits_at(case, block, layout.size, field, cell))
      if to_bits(blocks[block][at]) != to_bits(expected) {
        panic("{case}: field {field} is wrong at {cell} in block {block}")
      }
    })
  }
}

fn check_f64(case: Case) {
  check(case, bits => F64.from_bits(bits), value => value.bits())
}

// Eight runs use one plan at once, each on its own blocks. Half of them carry the messages.
fn check_shared_plan() {
  lattice = Lattice { widths: [[24, 21], [23, 24], [24, 22]], wraps: [true; 3] }
  plan = Plan(lattice.turned_grid(2, 3, turn_of))
  var runs = List.filled(8, plan.new_blocks(u64(0))), next = u64(0)
  for edit blocks in runs {
    for edit block in blocks {
      for edit value in block { (value, next) = (next, next + 1) }
    }
  }

  var expected = copy runs, shared_buffers = plan.new_buffers(u64(0))
  for edit blocks in expected { plan.exchange(edit blocks, edit shared_buffers) }

  runs.parallel_each((number, edit blocks) => {
    var buffers = plan.new_buffers(u64(0))
    if number % 2 == 0 { return plan.exchange(edit blocks, edit buffers) }
    for at, message in plan.messages {
      message.pack(blocks[message.sender], edit buffers[at])
      message.unpack(buffers[at], edit blocks[message.receiver])
    }
  })

  if runs != expected { panic("threads that share a plan got other values") }
}

fn main() {
  check_shared_plan()
  for depth in 1..=4 {
    for fields in 1..=5 {
      case = Case { widths: [4, 5, 8, 11], depth, fields }
      check_f64(case)
      check(case, bits => F32.from_bits(u32.wrap(bits)), value => u64(value.bits()))

      // A float's `bits` are the same for every NaN, so only integers show that every bit arrives.
      check(case, bits => bits, value => value)
      check(case, bits => u8(bits >> 56), value => u64(value))
    }
  }

  // Faces that take several patches, which overlap.
  for depth in 1..=3 {
    case = Case { widths: [3, 47, 9, 70], depth, fields: depth }
    check(case, bits => F32.from_bits(u32.wrap(bits)), value => u64(value.bits()))
  }

  // 16 million cells, in 880 MB.
  check_f64(Case { widths: [64, 61, 66, 65], depth: 3, fields: 5 })
}
