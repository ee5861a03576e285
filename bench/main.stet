// Times whole exchanges, on grids that range from one that fits in the cache to 1.7 GB.

import halo { Lattice, Orientation, Plan }

// A wrapped box of `count` blocks along each axis, each `width` cells wide.
data Case { count: Int, width: Int, depth: Int, fields: Int }

const cases = [
  Case { count: 2, width: 16, depth: 1, fields: 1 },
  Case { count: 2, width: 16, depth: 2, fields: 1 },
  Case { count: 2, width: 12, depth: 1, fields: 4 },
  Case { count: 2, width: 12, depth: 2, fields: 3 },
  Case { count: 2, width: 12, depth: 3, fields: 2 },
  Case { count: 4, width: 32, depth: 2, fields: 5 },
  Case { count: 16, width: 16, depth: 2, fields: 4 },
  Case { count: 2, width: 256, depth: 1, fields: 1 },
  Case { count: 5, width: 64, depth: 3, fields: 5 },
]

fn time<T: Plain>(case: Case, is_turned: Bool, fill: T) -> Text {
  widths = List.filled(case.count, case.width)
  turns = Orientation.all()
  lattice = Lattice { widths: [widths, widths, widths], wraps: [true; 3] }
  plan = Plan(lattice.turned_grid(case.depth, case.fields, block => {
    if is_turned { turns[block * 13 % turns.size] } else { Orientation {} }
  }))

  var blocks = plan.new_blocks(fill), buffers = plan.new_buffers(fill)
  values = plan.messages.sum(message => message.size)
  repeats = 5_000_000.ceil_div(values)
  var best = F64.infinity()
  for _ in 0..7 {
    start = Clock.monotonic()
    for _ in 0..repeats { plan.exchange(edit blocks, edit buffers) }
    best = min(best, (Clock.monotonic() - start).float_seconds() / F64(repeats))
  }

  "{(best * 1e3).to_fixed(3)} ({(best * 1e9 / F64(values)).to_fixed(2)})"
}

fn print_row(name: Str, columns: [Text]) {
  Console.print(name.pad_end(34) + columns.map(column => column.pad_start(17)).join(""))
}

fn main() {
  print_row("ms an exchange (ns a value)", ["F64", "F64 turned", "F32", "F32 turned"])
  for case in cases {
    name = "{case.count.pow(3)} x {case.width}^3, depth {case.depth}, {case.fields.with_noun("field", "fields")}"
    print_row(name, [
      time(case, false, 1.0),
      time(case, true, 1.0),
      time(case, false, F32(1)),
      time(case, true, F32(1)),
    ])
  }
}
