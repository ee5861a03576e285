// Checks the peak memory of a program that describes a large grid, and makes one process's share.

import halo { Grid, Lattice, PlanError, Share }
import unix

type Case = box | repeated_connection

const max_bytes = 1_000_000_000

// A wrapped box of `count` blocks along each axis.
fn lattice(count: Int) -> Lattice {
  widths = List.filled(count, 16)
  Lattice { widths: [widths, widths, widths], wraps: [true; 3] }
}

// Each process has a cube of 4 x 4 x 4 blocks.
fn share_of(grid: Grid, count: Int, process: Int) -> Share {
  cuts = count / 4
  owners = List.filled_by(grid.blocks.size, block => {
    [0, 1, 2].sum(axis => block / count.pow(axis) % count / 4 * cuts.pow(axis))
  })

  Share(grid, cuts.pow(3), owners, process)
}

fn check_box() {
  share = share_of(lattice(64).grid(2, 5), 64, 0)
  sent = [57_760, 1520, 40].map(size => {
    share.sends.filter(bundle => bundle.size == size).map(bundle => bundle.receiver)
  })

  if share.blocks.size != 64 or share.sends.size != 26 { panic("process 0 has the wrong share") }
  if sent[0] != [1, 15, 16, 240, 256, 3840] or sent[1].size != 12 or sent[2].size != 8 {
    panic("process 0 sends to {sent}")
  }
}

fn error_in(grid: Grid, count: Int) -> PlanError? {
  _ = share_of(grid, count, 1) catch PlanError(error) { return error }
  none
}

// The fault is between two blocks that aren't process 1's.
fn check_repeated_connection() {
  var grid = lattice(64).grid(2, 5)
  grid.connections.push(grid.connections[3_407_871])
  if error_in(grid, 64) != :two_sources(262_143, [16, 16, 16], 3_407_871, 3_407_872) {
    panic("process 1 didn't name the repeated connection")
  }
}

fn main() -> u8 {
  case = Case.from_name(Env.args()[0]) else panic("there's no such case")
  match case {
    :box => check_box()
    :repeated_connection => check_repeated_connection()
  }

  :ok(_, _, peak) = Process.resource_usage() else panic("the system gave no peak")
  Console.print("{case}: peaked at {peak / 1_000_000} MB")
  if peak < max_bytes { 0 } else { 1 }
}
