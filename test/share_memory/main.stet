// Checks the peak memory of a program that describes a large grid, and makes one process's share.

import halo { Connection, Grid, Orientation, PlanError, Share }
import random
import unix
import /setup/boxes { even_box, owners_of_cubes, turn_of }

type Case = box | repeated_connection | turned | offsets | gap | crossed

// That's 1 GB for 64 x 64 x 64 blocks. The grid's own description takes 72 of them.
const max_bytes_a_connection = 293

// Each process has a cube of 4 x 4 x 4 blocks.
fn share_of(grid: Grid, count: Int, process: Int) -> Share {
  cuts = count / 4
  var owners = owners_of_cubes(count, cuts)

  // A block that was added to the box belongs to process 0.
  owners.grow_to(grid.blocks.size, 0)
  Share(grid, cuts.pow(3), owners, process)
}

// Each check returns how many connections its grid had.
fn check_box() -> Size {
  grid = even_box(64, 16).grid(2, 5)
  share = share_of(grid, 64, 0)
  sent = [57_760, 1520, 40].map(size => {
    share.sends.filter(bundle => bundle.size == size).map(bundle => bundle.receiver)
  })

  if share.blocks.size != 64 or share.sends.size != 26 { panic("process 0 has the wrong share") }
  if sent[0] != [1, 15, 16, 240, 256, 3840] or sent[1].size != 12 or sent[2].size != 8 {
    panic("process 0 sends to {sent}")
  }

  grid.connections.size
}

fn error_in(grid: Grid, count: Int) -> PlanError? {
  _ = share_of(grid, count, 1) catch PlanError(error) { return error }
  none
}

// The fault is between two blocks that aren't process 1's.
fn check_repeated_connection() -> Size {
  var grid = even_box(64, 16).grid(2, 5)
  grid.connections.push(grid.connections[3_407_871])
  if error_in(grid, 64) != :two_sources(262_143, [16, 16, 16], 3_407_871, 3_407_872) {
    panic("process 1 didn't name the repeated connection")
  }

  grid.connections.size
}

// A block's connections are anywhere in the list.
fn check_turned() -> Size {
  var rng = random.new(1)
  var grid = even_box(32, 16).turned_grid(2, 5, turn_of)
  rng.shuffle(edit grid.connections)
  _ = share_of(grid, 32, rng.below(512))
  grid.connections.size
}

// With offsets, every side has to be checked for a gap.
fn check_offsets(has_gap: Bool) -> Size {
  var grid = even_box(32, 16).grid(2, 5)
  for edit connection in grid.connections { connection.offset = [0; 3] }
  if has_gap {
    // The last block gets a neighbor that covers half of its side [1, 0, 0].
    grid.connections[grid.connections.size - 13].neighbor = grid.blocks.size
    grid.blocks.push([16, 8, 16])
  }

  if (error_in(grid, 32) is some(:unfilled_side(_, _, _, _))) != has_gap {
    panic("a gap was wrongly found or missed")
  }

  grid.connections.size
}

// Layers of long blocks, each of which lies across all 64 in the layer below it.
fn check_crossed() -> Size {
  var grid = Grid { blocks: List.filled(64 * 100, [512, 8, 8]), connections: [], depth: 2 }
  orientation = Orientation { x: :plus_y, y: :plus_x }
  for block in 0..64 * 99 {
    for above in 0..64 {
      grid.connections.push(Connection {
        block,
        side: [0, 0, 1],
        neighbor: (block / 64 + 1) * 64 + above,
        orientation,
        offset: [8 * above, -8 * (block % 64), 0],
      })
    }
  }

  _ = Share(grid, 6400, List.filled_by(6400, block => Int(block)), 100)
  grid.connections.size
}

fn main() -> u8 {
  case = Case.from_name(Env.args()[0]) else panic("there's no such case")
  connections = match case {
    :box => check_box()
    :repeated_connection => check_repeated_connection()
    :turned => check_turned()
    :offsets => check_offsets(has_gap: false)
    :gap => check_offsets(has_gap: true)
    :crossed => check_crossed()
  }

  :ok(_, _, peak) = Process.resource_usage() else panic("the system gave no peak")
  Console.print("{case}: {peak / 1_000_000} MB, or {peak / connections} bytes a connection")
  if peak <= max_bytes_a_connection * connections { 0 } else { 1 }
}
