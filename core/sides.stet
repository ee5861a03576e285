// Refuses a gap in either of the sides that a connection joins.

part proofs/sides

import ./grid { Grid, PlanError }
import ./layout { Layout, counts_fit }
import ./meaning { can_add, has_allowed_sides, is_on_side, is_side_filled }
import ./region { Cell, Region, volumes_add_up }
import ./targets { Targets, are_targets_of }
import ./transfer { are_layouts_of }

// One face, edge or corner of one block, in that block's own axes.
data BlockSide { block: Int, side: [Int; 3] }

// Which of its block's sides it is, from 0 to 26.
fn BlockSide.number(self) -> Int { 9 * (@side[0] + 1) + 3 * (@side[1] + 1) + @side[2] + 1 }

// Any connection may fill part of a side, so this has to wait until they've all been added.
internal fn check_sides(grid: Grid, layouts: [Layout], targets: [Targets]) fails PlanError {
  proved require are_layouts_of(grid, layouts),
    are_targets_of(targets, grid),
    every number in 0..grid.connections.size { can_add(grid, number) }
  claim succeeds == every number in 0..grid.connections.size { has_allowed_sides(grid, number) }
  claim never panics

  // A side may have a great many neighbors, so it's only counted for the first of them.
  var is_full = List.filled(layouts.size, [false; 27])
  for number, connection in grid.connections {
    invariant are_filled(grid, is_full)
      and every earlier in 0..number { has_allowed_sides(grid, earlier) }

    // Without an offset, a connection fills both of its sides by itself.
    if connection.is_partial or connection.offset is none { continue }

    [x, y, z] = connection.side
    ours = BlockSide { block: connection.block, side: connection.side }
    theirs = BlockSide {
      block: connection.neighbor,
      side: connection.orientation.own_vector([-x, -y, -z]),
    }

    for joined in [ours, theirs] {
      if is_full[joined.block][joined.number()] { continue }
      cells = count_unfilled(joined, layouts, targets, proof_only(grid))
      if cells > 0 {
        fail :unfilled_side(number, joined.block, joined.side, cells)
      }

      is_full[joined.block][joined.number()] = true
    }
  }
}

fn count_unfilled(
  joined: BlockSide,
  layouts: [Layout],
  targets: [Targets],
  grid: ProofOnly<Grid>,
) -> Size {
  proved require are_layouts_of(grid, layouts), are_targets_of(targets, grid), joined.is_in(grid)
  claim (result == 0) == is_side_filled(grid, joined.block, joined.side)
  claim never panics

  BlockSide { block, side } = joined
  region = layouts[block].side(side)
  proof volume_fits(layouts[block], region)
  prove every cell: Cell {
    region.has(cell) == is_on_side(cell, grid.blocks[block], grid.depth, side)
  }

  targets[block].count_unfilled(region)
}
