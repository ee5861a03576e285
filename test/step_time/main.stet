// Checks that a large step of one field in five takes well under half the time of a whole step.

import halo { Choice, Grid, Label, Lattice, Outbox, Share }

const max_share_of_time = 0.45

// What one kind of step needs. No other process runs, so the bundles that arrive are made up.
data Step { choice: Choice, outbox: Outbox<F64>, inbox: List<List<F64>> }

fn Step.new(share: Share, choice: Choice) -> Step {
  Step {
    choice,
    outbox: share.new_outbox_for(choice, 0.0),
    inbox: share.new_inbox_for(choice, 0.0),
  }
}

fn Step.seconds(edit self, edit share: Share, edit blocks: [List<F64>]) -> F64 {
  (start, step) = (Clock.monotonic(), (share.step else 0) + 1)
  _ = share.start(step, edit blocks, edit @outbox, @choice)
  for number, sender in share.awaited() {
    (fingerprint, first_field) = (share.fingerprint, @choice.first)
    label = Label { sender, receiver: 0, step, fingerprint, first_field }
    share.receive(label, @inbox[number], edit blocks)
  }

  (Clock.monotonic() - start).float_seconds()
}

// The two kinds take turns, and the middle ratio counts, so a busy machine slows both alike.
fn is_quick(name: Str, grid: Grid, processes: Int = 1) -> Bool {
  var share = Share(grid, processes, List.filled_by(grid.blocks.size, at => at % processes), 0)
  var blocks = share.new_blocks(1.0), ratios = List<F64>()
  var whole = Step(share, Choice { first: 0, count: 5 })
  var one = Step(share, Choice { first: 4, count: 1 })
  for _ in 0..15 {
    ratios.push(one.seconds(edit share, edit blocks) / whole.seconds(edit share, edit blocks))
  }

  ratio = ratios.sorted_by(each => each)[ratios.size / 2]
  Console.print("{name}: one field takes {(100.0 * ratio).to_fixed(0)}% of a whole step's time")
  ratio <= max_share_of_time
}

fn box(count: Int, width: Int) -> Lattice {
  widths = List.filled(count, width)
  Lattice { widths: [widths, widths, widths], wraps: [true; 3] }
}

fn main() -> u8 {
  if is_quick("blocks of 8", box(24, 8).grid(1, 5)) { 0 } else { 1 }
}
