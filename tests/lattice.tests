// These judge an exchange by where each cell is in the whole box, so they depend on neither the
// connections nor the model's reading of them.

import halo { Lattice, Orientation, Plan }
import sim
import ./model

// Returns the number of a block's cell in the whole box, or -1 if it's beyond a wall.
fn number_in_box(lattice: Lattice, block: Int, seen: [Int; 3]) -> Int {
  var rest = block, number = 0
  for axis, widths in lattice.widths {
    at = widths[..rest % widths.size].sum() + seen[axis]
    if not lattice.wraps[axis] and not 0 <= at < widths.sum() { return -1 }
    number = number * widths.sum() + at.floor_mod(widths.sum())
    rest /= widths.size
  }

  number
}

fn any_widths() -> List<Int> { List.filled_by(1 + Sim.below(3), _ => 2 + Sim.below(4)) }

test "turned blocks see the box as if it had never been cut" (wraps: [Bool; 3]) {
  lattice = Lattice { widths: [any_widths(), any_widths(), any_widths()], wraps }
  turns = List.filled_by(27, _ => sim.one_of(Orientation.all()))
  grid = lattice.turned_grid(1 + Sim.below(2), 1, block => turns[block])

  var blocks = List<List<Int>>(), expected = List<List<Int>>()
  for block, size in grid.blocks {
    cells = model.all_cells(size, grid.depth)
    numbers =
      cells.map(cell => number_in_box(lattice, block, model.seen_at(cell, size, turns[block])))
    blocks.push(List.filled_by(cells.size, at => if model.is_within(cells[at], size, 0) {
      numbers[at]
    } else {
      -1
    }))

    expected.push(numbers)
  }

  plan = Plan(grid)
  var buffers = plan.new_buffers(0)
  plan.exchange(edit blocks, edit buffers)
  expect blocks == expected
}

test "in a wrapped 2 x 2 x 2 box, a block's 26 sides travel in 7 messages" {
  plan = Plan(Lattice { widths: [[3, 4], [3, 4], [3, 4]], wraps: [true; 3] }.grid(1))
  expect plan.messages.size == 8 * 7
  expect plan.messages.sum(message => message.parts.size) == 8 * 26
}

test "a flat box may wrap along every axis but the one that's thinner than its border" {
  flat = Lattice { widths: [[4], [4], [1]], wraps: [true, true, false] }
  expect Plan(flat.grid(2)).messages.map(message => Int(message.size)) == [48]
  expect Plan(Lattice { ..flat, wraps: [true; 3] }.grid(2)) fails error
    and "{error}" == "connection 4 needs more layers of cells than block 0 has"
}

expect Lattice { widths: [[4], [], [4]], wraps: [true; 3] }.grid(1).blocks == []
expect Plan(Lattice { widths: [[4, -1], [4], [4]] }.grid(1)) fails :invalid_block(1)
