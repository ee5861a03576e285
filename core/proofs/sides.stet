part of sides

spec fn are_borders_in(grid: Grid, layouts: [Layout], borders: [Border]) -> Bool {
  are_layouts_of(grid, layouts)
    and are_borders_of(layouts, borders)
    and every link: Link { is_carried(borders, link) == has_link(grid, link) }
}

spec fn are_filled(grid: Grid, sides: Set<BlockSide>) -> Bool {
  every joined in sides { is_side_filled(grid, joined.block, joined.side) }
}

spec fn BlockSide.is_in(self, grid: Grid) -> Bool {
  0 <= @block < grid.blocks.size and every axis in 0..3 { -1 <= @side[axis] <= 1 }
}

proof fn volume_fits(layout: Layout, region: Region) {
  require region.is_inside(layout.bounds())
  claim region.volume() <= Size.largest()

  counts_fit(layout)
  volumes_add_up([region], layout.bounds())
}

proof fn filled_cells_are_connected(
  grid: Grid,
  layouts: [Layout],
  borders: [Border],
  block: Int,
  cell: Cell,
) {
  require are_borders_in(grid, layouts, borders), 0 <= block < borders.size
  claim borders[block].fills(cell) == is_connected(grid, block, cell)

  if borders[block].transfers.first_where(each => each.target.has(cell)) is some(transfer) {
    prove is_carried(borders, transfer.link_to(cell))
  }
}
