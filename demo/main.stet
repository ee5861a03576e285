// Carries a letter around a Möbius strip that's made of three blocks, one cell at each step. It
// crosses from block to block through their borders, and comes back upside down.

import halo { Connection, Grid, Layout, Orientation, Plan }

const width = 12
const letter: List<Text> = ["######", "##", "#####", "##", "##"]

fn mobius_strip() -> Grid {
  Grid {
    blocks: List.filled(3, [width, letter.size, 1]),
    connections: [
      Connection { block: 0, side: [1, 0, 0], neighbor: 1 },
      Connection { block: 1, side: [1, 0, 0], neighbor: 2 },

      // The ends are joined after half a turn about x.
      Connection {
        block: 2,
        side: [1, 0, 0],
        neighbor: 0,
        orientation: Orientation { y: :minus_y, z: :minus_z },
      },
    ],
    depth: 1,
  }
}

// The whole simulation. Each cell takes the value to its left, which may be in the border.
fn drift(layout: Layout, edit block: [F64]) {
  for [x, y, z] in reverse layout.interior().cells() {
    block[layout.index(0, [x, y, z])] = block[layout.index(0, [x - 1, y, z])]
  }
}

fn draw(plan: Plan, blocks: [List<F64>]) {
  for y in 0..letter.size {
    var line = "|"
    for number, layout in plan.layouts {
      for x in 0..width {
        line.push(if blocks[number][layout.index(0, [x, y, 0])] > 0.0 { '#' } else { '.' })
      }

      line.push('|')
    }

    Console.print(line)
  }
}

fn main() {
  plan = Plan(mobius_strip())
  for message in plan.messages {
    methods = message.parts.map(part => part.unpack_method().name).join(", ")
    Console.print(
      "block {message.sender} sends block {message.receiver} {message.size} values, unpacked as {methods}"
    )
  }

  var blocks = plan.new_blocks(0.0), buffers = plan.new_buffers(0.0)
  for y, stroke in letter {
    for x in 0..stroke.size { blocks[0][plan.layouts[0].index(0, [x + 3, y, 0])] = 1.0 }
  }

  for step in 0..=3 * width {
    if step is 0 | 18 | 30 | 36 {
      Console.print("\nstep {step}")
      draw(plan, blocks)
    }

    plan.exchange(edit blocks, edit buffers)
    for number, edit block in blocks { drift(plan.layouts[number], edit block) }
  }
}
