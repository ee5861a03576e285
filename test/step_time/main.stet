// Checks that a large step of one field in five takes well under half the time of a whole step.

import halo { Choice, Grid, Label, Lattice, Orientation, Outbox, Share }

const max_share_of_time = 0.45

// What one kind of step needs. No other process runs, so the bundles that arrive are made up.
data Step { choice: Choice, outbox: Outbox<F64>, inbox: List<List<F64>> }

fn Step.new(share: Share, choice: Choice) -> Step {
  Step {
    choice,
    outbox: share.new_outbox_for(choice, 0.0),
    inbox: share.new_inbox_for(choice, 0.0),
  }
}

fn Step.seconds(edit self, edit share: Share, edit blocks: [List<F64>]) -> F64 {
  (start, step) = (Clock.monotonic(), (share.step else 0) + 1)
  _ = share.start(step, edit blocks, edit @outbox, @choice)
  for number, sender in share.awaited() {
    (fingerprint, first_field) = (share.fingerprint, @choice.first)
    label = Label { sender, receiver: 0, step, fingerprint, first_field }
    share.receive(label, @inbox[number], edit blocks)
  }

  (Clock.monotonic() - start).float_seconds()
}

// The two kinds take turns, and the middle ratio counts, so a busy machine slows both alike.
fn is_quick(name: Str, grid: Grid, processes: Int = 1) -> Bool {
  var share = Share(grid, processes, List.filled_by(grid.blocks.size, at => at % processes), 0)
  var blocks = share.new_blocks(1.0), ratios = List<F64>()
  var whole = Step(share, Choice { first: 0, count: 5 })
  var one = Step(share, Choice { first: 4, count: 1 })
  for _ in 0..15 {
    ratios.push(one.seconds(edit share, edit blocks) / whole.seconds(edit share, edit blocks))
  }

  ratio = ratios.sorted_by(each => each)[ratios.size / 2]
  Console.print("{name}: one field takes {(100.0 * ratio).to_fixed(0)}% of a whole step's time")
  ratio <= max_share_of_time
}

fn box(count: Int, width: Int) -> Lattice {
  widths = List.filled(count, width)
  Lattice { widths: [widths, widths, widths], wraps: [true; 3] }
}

// Hardly any two messages have the same shape.
fn uneven_grid() -> Grid {
  (widths, turns) = (List.filled_by(14, at => 4 + at % 7), Orientation.all())
  lattice = Lattice { widths: [widths, widths, widths], wraps: [true; 3] }
  lattice.turned_grid(1, 5, block => turns[block * 13 % turns.size])
}

// It's one block thick, so each message has three parts.
fn flat_grid() -> Grid {
  widths = List.filled(50, 8)
  Lattice { widths: [widths, widths, [8]], wraps: [true; 3] }.grid(1, 5)
}

// The first blocks along each axis are far wider than the rest.
fn mixed_grid() -> Grid {
  var lattice = box(16, 6)
  for axis in 0..3 { lattice.widths[axis][0] = 40 }
  lattice.grid(1, 5)
}

fn main() -> u8 {
  verdicts = [
    is_quick("blocks of 8", box(24, 8).grid(1, 5)),
    is_quick("blocks of 4", box(16, 4).grid(1, 5)),
    is_quick("blocks of 12", box(10, 12).grid(1, 5)),
    is_quick("blocks of 32", box(4, 32).grid(2, 5)),
    is_quick("a deeper border", box(14, 6).grid(2, 5)),
    is_quick("uneven, turned blocks", uneven_grid()),
    is_quick("a flat box", flat_grid()),
    is_quick("small blocks and large ones", mixed_grid()),
    is_quick("one of three processes", box(16, 8).grid(1, 5), processes: 3),
  ]

  if verdicts.has(false) { 1 } else { 0 }
}
