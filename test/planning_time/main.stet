// Checks that the time to plan a grid follows the number of its connections, even where they crowd
// onto a few blocks. Each grid is compared with a lattice, so the machine's speed doesn't matter.

import halo { Connection, Grid, Orientation, Plan }
import random
import /setup/boxes { even_box }

// This leaves room for a busy machine. Work for every pair of neighbors goes far past it.
const max_slowdown = 20.0

// Each of some large blocks has one face covered by rows and columns of small ones.
data Crowd {
  name: Text,
  large_blocks: Int = 1,
  columns: Int,
  rows: Int,

  // A small block's size along a row and along a column.
  cells: [Int; 2],

  // How many cells of the face are left bare, past the last column and the last row.
  bare_cells: Int = 0,
  depth: Int = 2,
}

const crowds: List<Crowd> = [
  Crowd { name: "squares", columns: 200, rows: 200, cells: [8, 8] },
  Crowd { name: "one row", columns: 40_000, rows: 1, cells: [4, 1] },
  Crowd { name: "narrow strips", columns: 4000, rows: 10, cells: [2, 300] },
  Crowd { name: "single cells", columns: 200, rows: 200, cells: [1, 1], depth: 1 },
  Crowd { name: "a deep border", columns: 200, rows: 200, cells: [9, 7], depth: 50 },
  Crowd { name: "a crowded corner", columns: 200, rows: 200, cells: [4, 4], bare_cells: 3000 },
  Crowd { name: "huge neighbors", columns: 200, rows: 200, cells: [100_000, 100_000] },
  Crowd { name: "many crowds", large_blocks: 100, columns: 20, rows: 20, cells: [8, 8] },
]

// The large blocks have their own axes, so the covered face may be any of their six.
fn Crowd.grid(self, turn: Orientation) -> Grid {
  [width, height] = @cells
  large = [@columns * width + @bare_cells, @rows * height + @bare_cells, @depth]
  var grid = Grid {
    blocks: List.filled(@large_blocks, turn.own_size(large)),
    connections: [],
    depth: @depth,
  }

  for neighbor in 0..@large_blocks {
    for number in 0..@columns * @rows {
      offset = [-(number % @columns) * width, -(number / @columns) * height, 0]
      block = grid.blocks.size
      grid.blocks.push([width, height, @depth])
      grid.connections.push(Connection {
        block,
        side: [0, 0, -1],
        neighbor,
        orientation: turn,
        offset,
        is_partial: @bare_cells > 0,
      })
    }
  }

  grid
}

// Takes the best of three tries.
fn seconds_a_connection(grid: Grid, is_valid: Bool) -> F64 {
  var best = F64.infinity()
  for _ in 0..3 {
    start = Clock.monotonic()
    if is_accepted(grid) != is_valid { panic("a grid was wrongly accepted or refused") }
    best = min(best, (Clock.monotonic() - start).float_seconds())
  }

  best / F64(grid.connections.size)
}

fn is_accepted(grid: Grid) -> Bool {
  _ = Plan(grid) catch _ { return false }
  true
}

// Prints how much slower the grid is than a lattice, and returns whether that's allowed.
fn is_quick(name: Str, grid: Grid, is_valid: Bool = true) -> Bool {
  lattice = even_box(14, 8).grid(2)
  slowdown = seconds_a_connection(grid, is_valid) / seconds_a_connection(lattice, true)
  Console.print("{name}: {slowdown.to_fixed(1)} times a lattice's time")
  slowdown <= max_slowdown
}

fn main() -> u8 {
  var rng = random.new(1), verdicts = List<Bool>()
  for crowd in crowds {
    var grid = crowd.grid(rng.choice(Orientation.all()) else panic("there are 48"))
    verdicts.push(is_quick("{crowd.name}, in order", grid))

    rng.shuffle(edit grid.connections)
    verdicts.push(is_quick("{crowd.name}, shuffled", grid))

    grid.connections.push(grid.connections[0])
    verdicts.push(is_quick("{crowd.name}, refused at the end", grid, is_valid: false))
  }

  if verdicts.has(false) { 1 } else { 0 }
}
