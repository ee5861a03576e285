// Times a step of six large simulations: as one exchange, as the only process's share, and as the
// first of eight processes' shares. A share also steps with just its last field. Each time is the
// best of several.

import halo { Choice, Plan, Share }
import /setup/arrivals { receive_inbox }
import /setup/boxes { Simulation, owners_of_cubes }

const tries = 15

fn ms_since(start: MonotonicTime) -> F64 { (Clock.monotonic() - start).float_seconds() * 1000.0 }

fn time_exchange<T: Plain>(plan: Plan, fill: T) {
  var blocks = plan.new_blocks(fill), buffers = plan.new_buffers(fill), best = F64.infinity()
  for _ in 0..tries {
    start = Clock.monotonic()
    plan.exchange(edit blocks, edit buffers)
    best = min(best, ms_since(start))
  }

  Console.print("  exchange: {best.to_fixed(1)} ms")
}

fn time_share<T: Plain>(name: Str, take share: Share, choice: Choice, fill: T) {
  var blocks = share.new_blocks(fill), outbox = share.new_outbox_for(choice, fill)
  var starting = F64.infinity(), receiving = F64.infinity()
  inbox = share.new_inbox_for(choice, fill)
  for step in 0..tries {
    start = Clock.monotonic()
    _ = share.start(step, edit blocks, edit outbox, choice)
    starting = min(starting, ms_since(start))

    started = Clock.monotonic()
    receive_inbox(edit share, choice, inbox, edit blocks)
    share.finish()
    receiving = min(receiving, ms_since(started))
  }

  Console.print("  {name}: {starting.to_fixed(1)} ms to start, {receiving.to_fixed(1)} to receive")
}

fn run<T: Plain>(simulation: Simulation, fill: T) {
  Console.print("{simulation}")
  time_exchange(Plan(simulation.half_turned_grid()), fill)
  fields = simulation.fields
  for (name, cuts) in [("one process", 1), ("one of eight", 2)] {
    owners = owners_of_cubes(simulation.count, cuts)
    share = Share(simulation.half_turned_grid(), cuts.pow(3), owners, 0)
    time_share(name, share, Choice { first: 0, count: fields }, fill)
    if fields > 1 {
      time_share("  one field", share, Choice { first: fields - 1, count: 1 }, fill)
    }
  }
}

fn main() {
  run(Simulation { count: 8, width: 32, depth: 2, fields: 5 }, 1.0)
  run(Simulation { count: 16, width: 16, depth: 3, fields: 3 }, F32(1))
  run(Simulation { count: 16, width: 16, depth: 3, fields: 5 }, F32(1))
  run(Simulation { count: 4, width: 128, depth: 1, fields: 1 }, 1.0)
  run(Simulation { count: 24, width: 8, depth: 1, fields: 5 }, 1.0)
  run(Simulation { count: 24, width: 4, depth: 1, fields: 5 }, 1.0)
}
