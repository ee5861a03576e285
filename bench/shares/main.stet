// Times a step of six large simulations: as one exchange, as the only process's share, and as the
// first of eight processes' shares. A share also steps with just its last field. Each time is the
// best of several.

import halo { Choice, Grid, Label, Lattice, Orientation, Plan, Share }

// A wrapped box of `count` blocks along each axis, each `width` cells wide.
data Simulation { count: Int, width: Int, depth: Int, fields: Int }

const tries = 15

// Every other block is unturned, and the rest go through the 48 orientations.
fn Simulation.grid(self) -> Grid {
  widths = List.filled(@count, @width)
  turns = Orientation.all()
  lattice = Lattice { widths: [widths, widths, widths], wraps: [true; 3] }
  lattice.turned_grid(@depth, @fields, block => {
    if block % 2 == 0 { Orientation {} } else { turns[block / 2 * 13 % turns.size] }
  })
}

// Cuts the box into `cuts` equal parts along each axis.
fn Simulation.share(self, cuts: Int) -> Share {
  owners = List.filled_by(@count.pow(3), block => {
    [0, 1, 2].sum(axis => block / @count.pow(axis) % @count * cuts / @count * cuts.pow(axis))
  })

  Share(@grid(), cuts.pow(3), owners, 0)
}

fn ms_since(start: MonotonicTime) -> F64 { (Clock.monotonic() - start).float_seconds() * 1000.0 }

fn time_exchange<T: Plain>(plan: Plan, fill: T) {
  var blocks = plan.new_blocks(fill), buffers = plan.new_buffers(fill), best = F64.infinity()
  for _ in 0..tries {
    start = Clock.monotonic()
    plan.exchange(edit blocks, edit buffers)
    best = min(best, ms_since(start))
  }

  Console.print("  exchange: {best.to_fixed(1)} ms")
}

// No other process runs, so the bundles that arrive are made up.
fn time_share<T: Plain>(name: Str, take share: Share, choice: Choice, fill: T) {
  var blocks = share.new_blocks(fill), outbox = share.new_outbox_for(choice, fill)
  var starting = F64.infinity(), receiving = F64.infinity()
  inbox = share.new_inbox_for(choice, fill)
  for step in 0..tries {
    start = Clock.monotonic()
    _ = share.start(step, edit blocks, edit outbox, choice)
    starting = min(starting, ms_since(start))

    started = Clock.monotonic()
    for number, sender in share.awaited() {
      label = Label {
        sender,
        receiver: share.process,
        step,
        fingerprint: share.fingerprint,
        first_field: choice.first,
      }

      share.receive(label, inbox[number], edit blocks)
    }

    share.finish()
    receiving = min(receiving, ms_since(started))
  }

  Console.print("  {name}: {starting.to_fixed(1)} ms to start, {receiving.to_fixed(1)} to receive")
}

fn run<T: Plain>(simulation: Simulation, fill: T) {
  Console.print("{simulation}")
  time_exchange(Plan(simulation.grid()), fill)
  fields = simulation.fields
  for (name, cuts) in [("one process", 1), ("one of eight", 2)] {
    share = simulation.share(cuts)
    time_share(name, share, Choice { first: 0, count: fields }, fill)
    if fields > 1 {
      time_share("  one field", share, Choice { first: fields - 1, count: 1 }, fill)
    }
  }
}

fn main() {
  run(Simulation { count: 8, width: 32, depth: 2, fields: 5 }, 1.0)
  run(Simulation { count: 16, width: 16, depth: 3, fields: 3 }, F32(1))
  run(Simulation { count: 16, width: 16, depth: 3, fields: 5 }, F32(1))
  run(Simulation { count: 4, width: 128, depth: 1, fields: 1 }, 1.0)
  run(Simulation { count: 24, width: 8, depth: 1, fields: 5 }, 1.0)
  run(Simulation { count: 24, width: 4, depth: 1, fields: 5 }, 1.0)
}
