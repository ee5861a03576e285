// Refuses a gap in either of the sides that a connection joins.

part proofs/sides

import ./border { Border, are_borders_of, is_carried }
import ./grid { Grid, PlanError }
import ./layout { Layout, counts_fit }
import ./meaning {
  Link, can_add, has_allowed_sides, has_link, is_connected, is_on_side, is_side_filled,
}
import ./region { Cell, Region, volumes_add_up }
import ./transfer { are_layouts_of }

// One face, edge or corner of one block, in that block's own axes.
data BlockSide { block: Int, side: [Int; 3] }

// Any connection may fill part of a side, so this has to wait until they've all been added.
internal fn check_sides(grid: Grid, layouts: [Layout], borders: [Border]) fails PlanError {
  proved require are_borders_in(grid, layouts, borders),
    every number in 0..grid.connections.size { can_add(grid, number) }
  claim succeeds == every number in 0..grid.connections.size { has_allowed_sides(grid, number) }
  claim never panics

  // A side may have a great many neighbors, so it's only counted for the first of them.
  var full = Set<BlockSide>()
  for number, connection in grid.connections {
    invariant are_filled(grid, full)
      and every earlier in 0..number { has_allowed_sides(grid, earlier) }

    // Without an offset, a connection fills both of its sides by itself.
    if connection.is_partial or connection.offset is none { continue }

    [x, y, z] = connection.side
    ours = BlockSide { block: connection.block, side: connection.side }
    theirs = BlockSide {
      block: connection.neighbor,
      side: connection.orientation.own_vector([-x, -y, -z]),
    }

    for joined in [ours, theirs] {
      if full.has(joined) { continue }
      cells = count_unfilled(joined, layouts, borders, proof_only(grid))
      if cells > 0 {
        fail :unfilled_side(number, joined.block, joined.side, cells)
      }

      full.add(joined)
    }
  }
}

fn count_unfilled(
  joined: BlockSide,
  layouts: [Layout],
  borders: [Border],
  grid: ProofOnly<Grid>,
) -> Size {
  proved require are_borders_in(grid, layouts, borders), joined.is_in(grid)
  claim (result == 0) == is_side_filled(grid, joined.block, joined.side)
  claim never panics

  BlockSide { block, side } = joined
  region = layouts[block].side(side)
  proof volume_fits(layouts[block], region)
  prove every cell: Cell {
    region.has(cell) == is_on_side(cell, grid.blocks[block], grid.depth, side)
  }

  prove every cell: Cell {
    borders[block].fills(cell) == is_connected(grid, block, cell)
  } by {
    filled_cells_are_connected(grid, layouts, borders, block, cell)
  }

  borders[block].count_unfilled(region)
}
