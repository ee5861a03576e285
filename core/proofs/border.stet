part of border

// Whether the borders carry just the wanted links of the first `count` connections.
spec fn carry_first(borders: [Border], grid: Grid, count: Int, is_wanted: [Bool]) -> Bool {
  every link: Link {
    is_carried(borders, link)
      == (touches(link, is_wanted) and any number in 0..count { makes_link(grid, number, link) })
  }
}

// Whether they fill no cell that the first `count` connections don't.
spec fn fill_only_first(borders: [Border], grid: Grid, count: Int) -> Bool {
  every link: Link {
    if is_carried(borders, link) { is_filled_before(grid, count, link.receiver, link.target) }
  }
}

proof fn links_join_its_blocks(grid: Grid, number: Int) {
  require 0 <= number < grid.connections.size, can_add(grid, number)

  spec (block, neighbor) = (grid.connections[number].block, grid.connections[number].neighbor)
  claim 0 <= block < grid.blocks.size, 0 <= neighbor < grid.blocks.size
  claim every link: Link {
    if makes_link(grid, number, link) {
      (link.sender == block and link.receiver == neighbor)
        or (link.sender == neighbor and link.receiver == block)
    }
  }
}
