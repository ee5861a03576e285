// Times whole exchanges, on grids that range from one that fits in the cache to 1.7 GB.

import halo { Orientation, Plan }
import /setup/boxes { Simulation, turn_of }

const simulations = [
  Simulation { count: 2, width: 16, depth: 1, fields: 1 },
  Simulation { count: 2, width: 16, depth: 2, fields: 1 },
  Simulation { count: 2, width: 12, depth: 1, fields: 4 },
  Simulation { count: 2, width: 12, depth: 2, fields: 3 },
  Simulation { count: 2, width: 12, depth: 3, fields: 2 },
  Simulation { count: 4, width: 32, depth: 2, fields: 5 },
  Simulation { count: 16, width: 16, depth: 2, fields: 4 },
  Simulation { count: 2, width: 256, depth: 1, fields: 1 },
  Simulation { count: 5, width: 64, depth: 3, fields: 5 },
]

fn time<T: Plain>(simulation: Simulation, is_turned: Bool, fill: T) -> Text {
  plan = Plan(simulation.grid(block => if is_turned { turn_of(block) } else { Orientation {} }))
  var blocks = plan.new_blocks(fill), buffers = plan.new_buffers(fill)
  values = plan.messages.sum(message => message.size)
  repeats = 5_000_000.ceil_div(values)
  var best = F64.infinity()
  for _ in 0..7 {
    start = Clock.monotonic()
    for _ in 0..repeats { plan.exchange(edit blocks, edit buffers) }
    best = min(best, (Clock.monotonic() - start).float_seconds() / F64(repeats))
  }

  "{(best * 1e3).to_fixed(3)} ({(best * 1e9 / F64(values)).to_fixed(2)})"
}

fn print_row(name: Str, columns: [Text]) {
  Console.print(name.pad_end(34) + columns.map(column => column.pad_start(17)).join(""))
}

fn main() {
  print_row("ms an exchange (ns a value)", ["F64", "F64 turned", "F32", "F32 turned"])
  for simulation in simulations {
    Simulation { count, width, depth, fields } = simulation
    name = "{count.pow(3)} x {width}^3, depth {depth}, {fields.with_noun("field", "fields")}"
    print_row(name, [
      time(simulation, false, 1.0),
      time(simulation, true, 1.0),
      time(simulation, false, F32(1)),
      time(simulation, true, F32(1)),
    ])
  }
}
