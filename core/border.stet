// Collects what each block of a valid grid receives.

part proofs/border

import ./grid { Grid }
import ./layout { Layout }
import ./meaning { Link, can_add, has_link, is_valid, makes_link }
import ./region { Cell }
import ./targets { directions_settle_it, is_filled_before }
import ./transfer { Transfer, are_layouts_of, directions_of }

// Transfers into one block.
pub type Border { pub readonly block: Int, pub readonly transfers: List<Transfer> }
  claim every transfer in @transfers { transfer.receiver == @block }

  // No cell has two sources.
  claim every second in 0..@transfers.size {
    every first in 0..second {
      every cell: Cell {
        not (@transfers[first].target.has(cell) and @transfers[second].target.has(cell))
      }
    }
  }

// Returns each block's border, with just the transfers that are to or from a wanted block.
internal fn connect(grid: Grid, layouts: [Layout], is_wanted: [Bool]) -> List<Border> {
  proved require is_valid(grid), are_layouts_of(grid, layouts), is_wanted.size == layouts.size
  claim are_borders_of(layouts, result) and have_directions_of(result, grid) and every link: Link {
    is_carried(result, link) == (has_link(grid, link) and touches(link, is_wanted))
  }

  claim never panics

  var borders = List.filled_by(layouts.size, block => Border { block, transfers: [] })
  for number, connection in grid.connections {
    invariant are_borders_of(layouts, borders)
      and have_directions_of(borders, grid)
      and carry_first(borders, grid, number, is_wanted)

    proof links_join_its_blocks(grid, number)
    if is_wanted[connection.block] or is_wanted[connection.neighbor] {
      add_directions(edit borders, grid, number, layouts)
    }
  }

  borders
}

fn add_directions(edit borders: List<Border>, grid: Grid, number: Int, layouts: [Layout]) {
  proved require can_add(grid, number), are_layouts_of(grid, layouts)
  proved require are_borders_of(layouts, borders), have_directions_of(borders, grid)
  proved require fill_only_first(borders, grid, number)
  claim are_borders_of(layouts, borders) and have_directions_of(borders, grid)
  claim every link: Link {
    is_carried(borders, link) == (is_carried(old borders, link) or makes_link(grid, number, link))
  }

  claim never panics

  transfers = directions_of(grid, number, layouts)
  proof directions_settle_it(grid, number, transfers)
  add_transfer(edit borders, transfers[0], proof_only(grid), proof_only(layouts))
  if transfers.get(1) is some(way_back) {
    add_transfer(edit borders, way_back, proof_only(grid), proof_only(layouts))
  }
}

fn add_transfer(
  edit borders: List<Border>,
  transfer: Transfer,
  grid: ProofOnly<Grid>,
  layouts: ProofOnly<List<Layout>>,
) {
  proved require are_borders_of(layouts, borders), transfer.is_among(layouts)
  proved require have_directions_of(borders, grid), transfer.is_direction_in(grid)
  proved require every link: Link {
    not (is_carried(borders, link)
      and link.receiver == transfer.receiver
      and transfer.target.has(link.target))
  }

  claim are_borders_of(layouts, borders) and have_directions_of(borders, grid)
  claim every link: Link {
    is_carried(borders, link) == (is_carried(old borders, link) or transfer.carries(link))
  }

  claim never panics

  prove every earlier in borders[transfer.receiver].transfers {
    every cell: Cell {
      if earlier.target.has(cell) { not transfer.target.has(cell) }
    }
  } by {
    prove is_carried(borders, earlier.link_to(cell))
  }

  borders[transfer.receiver].transfers.push(transfer)
}

// Whether a link is to or from a wanted block.
pub spec fn touches(link: Link, is_wanted: [Bool]) -> Bool {
  is_wanted.get(link.sender) == true or is_wanted.get(link.receiver) == true
}

pub spec fn are_borders_of(layouts: [Layout], borders: [Border]) -> Bool {
  borders.size == layouts.size and every block, border in borders {
    border.block == block and every transfer in border.transfers { transfer.is_among(layouts) }
  }
}

pub spec fn have_directions_of(borders: [Border], grid: Grid) -> Bool {
  opaque
  every border in borders {
    every transfer in border.transfers { transfer.is_direction_in(grid) }
  }
}

pub spec fn is_carried(borders: [Border], link: Link) -> Bool {
  opaque
  borders.get(link.receiver) is some(border)
    and any transfer in border.transfers { transfer.carries(link) }
}
