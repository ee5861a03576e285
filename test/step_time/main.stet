// Checks that a large step of one field in five takes well under half the time of a whole step.

import halo { Choice, Grid, Outbox, Share }
import /setup/arrivals { receive_inbox }
import /setup/boxes { even_box, turn_of, wrapped_box }

const max_share_of_time = 0.45

// What one kind of step needs.
data Step { choice: Choice, outbox: Outbox<F64>, inbox: List<List<F64>> }

fn Step.new(share: Share, choice: Choice) -> Step {
  Step {
    choice,
    outbox: share.new_outbox_for(choice, 0.0),
    inbox: share.new_inbox_for(choice, 0.0),
  }
}

fn Step.seconds(edit self, edit share: Share, edit blocks: [List<F64>]) -> F64 {
  (start, step) = (Clock.monotonic(), (share.step else 0) + 1)
  _ = share.start(step, edit blocks, edit @outbox, @choice)
  receive_inbox(edit share, @choice, @inbox, edit blocks)
  (Clock.monotonic() - start).float_seconds()
}

// The two kinds take turns, and the middle ratio counts, so a busy machine slows both alike.
fn is_quick(name: Str, grid: Grid, processes: Int = 1) -> Bool {
  var share = Share(grid, processes, List.filled_by(grid.blocks.size, at => at % processes), 0)
  var blocks = share.new_blocks(1.0), ratios = List<F64>()
  var whole = Step(share, Choice { first: 0, count: 5 })
  var one = Step(share, Choice { first: 4, count: 1 })
  for _ in 0..15 {
    ratios.push(one.seconds(edit share, edit blocks) / whole.seconds(edit share, edit blocks))
  }

  ratio = ratios.sorted_by(each => each)[ratios.size / 2]
  Console.print("{name}: one field takes {(100.0 * ratio).to_fixed(0)}% of a whole step's time")
  ratio <= max_share_of_time
}

// Hardly any two messages have the same shape.
fn uneven_grid() -> Grid {
  wrapped_box(List.filled_by(14, at => 4 + at % 7)).turned_grid(1, 5, turn_of)
}

// It's one block thick, so each message has three parts.
fn flat_grid() -> Grid {
  var lattice = even_box(50, 8)
  lattice.widths[2] = [8]
  lattice.grid(1, 5)
}

// The first blocks along each axis are far wider than the rest.
fn mixed_grid() -> Grid {
  var lattice = even_box(16, 6)
  for axis in 0..3 { lattice.widths[axis][0] = 40 }
  lattice.grid(1, 5)
}

fn main() -> u8 {
  verdicts = [
    is_quick("blocks of 8", even_box(24, 8).grid(1, 5)),
    is_quick("blocks of 4", even_box(16, 4).grid(1, 5)),
    is_quick("blocks of 12", even_box(10, 12).grid(1, 5)),
    is_quick("blocks of 32", even_box(4, 32).grid(2, 5)),
    is_quick("a deeper border", even_box(14, 6).grid(2, 5)),
    is_quick("uneven, turned blocks", uneven_grid()),
    is_quick("a flat box", flat_grid()),
    is_quick("small blocks and large ones", mixed_grid()),
    is_quick("one of three processes", even_box(16, 8).grid(1, 5), processes: 3),
  ]

  if verdicts.has(false) { 1 } else { 0 }
}
