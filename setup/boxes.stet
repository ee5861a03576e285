// The grids that the programs in bench/ and test/ have in common.

import halo { Grid, Lattice, Orientation }

// A box that wraps around along every axis, and is cut into the same widths along each.
pub fn wrapped_box(widths: [Int]) -> Lattice {
  Lattice { widths: [copy widths, copy widths, copy widths], wraps: [true; 3] }
}

// A wrapped box of `count` blocks along each axis, each `width` cells wide.
pub fn even_box(count: Int, width: Int) -> Lattice { wrapped_box(List.filled(count, width)) }

const turns = Orientation.all()

// Similar turns are next to each other in that list, so neighbors take theirs this far apart. It
// shares no factor with 48, so any 48 blocks in a row still have every turn between them.
const turn_stride = 13

pub fn turn_of(block: Int) -> Orientation { turns[block * turn_stride % turns.size] }

// Shares a box of `count` blocks along each axis, by cutting each axis into `cuts` equal parts.
pub fn owners_of_cubes(count: Int, cuts: Int) -> List<Int> {
  List.filled_by(count.pow(3), block => {
    [0, 1, 2].sum(axis => block / count.pow(axis) % count * cuts / count * cuts.pow(axis))
  })
}

// What a benchmark times: an even box, with its depth and its fields.
pub data Simulation { count: Int, width: Int, depth: Int, fields: Int }

pub fn Simulation.grid(self, orientation_of: fn(Int) -> Orientation) -> Grid {
  even_box(@count, @width).turned_grid(@depth, @fields, orientation_of)
}

// Every other block is unturned, and the rest go through the 48 orientations.
pub fn Simulation.half_turned_grid(self) -> Grid {
  @grid(block => if block % 2 == 0 { Orientation {} } else { turn_of(block / 2) })
}
