part of sides

spec fn are_filled(grid: Grid, is_full: [[Bool; 27]]) -> Bool {
  is_full.size == grid.blocks.size and every joined: BlockSide {
    if joined.is_in(grid) and is_full[joined.block][joined.number()] {
      is_side_filled(grid, joined.block, joined.side)
    }
  }
}

spec fn BlockSide.is_in(self, grid: Grid) -> Bool {
  0 <= @block < grid.blocks.size and every axis in 0..3 { -1 <= @side[axis] <= 1 }
}

proof fn volume_fits(layout: Layout, region: Region) {
  require region.is_inside(layout.bounds())
  claim region.volume() <= Size.largest()

  counts_fit(layout)
  volumes_add_up([region], layout.bounds())
}
