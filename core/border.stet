// Collects what each block receives, and refuses a second source for any cell.

part proofs/border

import ./grid { Grid, PlanError }
import ./layout { Layout }
import ./meaning { Link, can_add, fill_same_cell, has_link, joint_in, makes_link }
import ./region { Cell }
import ./transfer { Transfer, are_directions_of, are_layouts_of, resolve }

// All the transfers into one block.
pub type Border { pub readonly block: Int, pub readonly transfers: List<Transfer> }
  claim every transfer in @transfers { transfer.receiver == @block }

  // No cell has two sources.
  claim every second in 0..@transfers.size {
    every first in 0..second {
      every cell: Cell {
        not (@transfers[first].target.has(cell) and @transfers[second].target.has(cell))
      }
    }
  }

fn Border.add(edit self, transfer: Transfer) fails PlanError {
  require transfer.receiver == @block

  // A transfer is only refused over a cell that really has another source.
  claim if fails {
    any earlier in old @transfers { not earlier.target.overlap(transfer.target).is_empty() }
  }

  claim if succeeds { @transfers == old @transfers + [transfer] }

  for earlier in @transfers {
    both = earlier.target.overlap(transfer.target)
    if not both.is_empty() {
      fail :two_sources(@block, both.start, earlier.connection, transfer.connection)
    }
  }

  @transfers.push(transfer)
}

// Returns each block's border.
internal fn connect(grid: Grid, layouts: [Layout]) -> List<Border> {
  proved require are_layouts_of(grid, layouts)
  claim succeeds == every number in 0..grid.connections.size { can_add(grid, number) }
  claim if succeeds {
    are_borders_of(layouts, result)
      and every link: Link { is_carried(result, link) == has_link(grid, link) }
  }

  claim never panics

  var borders = List.filled_by(layouts.size, block => Border { block, transfers: [] })
  for number in 0..grid.connections.size { add_connection(edit borders, grid, number, layouts) }

  borders
}

fn add_connection(edit borders: List<Border>, grid: Grid, number: Int, layouts: [Layout]) {
  proved require 0 <= number < grid.connections.size, are_layouts_of(grid, layouts)
  proved require are_borders_of(layouts, borders), carry_first(borders, grid, number)
  claim succeeds == can_add(grid, number)
  claim if succeeds {
    are_borders_of(layouts, borders) and carry_first(borders, grid, number + 1)
  }

  claim never panics

  transfers = resolve(number, grid.connections[number], layouts)
  proof directions_settle_it(borders, grid, number, transfers)
  add_transfer(edit borders, transfers[0], proof_only(layouts))
  if transfers.get(1) is some(way_back) {
    add_transfer(edit borders, way_back, proof_only(layouts))
  }
}

fn add_transfer(edit borders: List<Border>, transfer: Transfer, layouts: ProofOnly<List<Layout>>) {
  proved require are_borders_of(layouts, borders), transfer.is_among(layouts)
  claim fails == is_second_source(old borders, transfer)
  claim if succeeds {
    are_borders_of(layouts, borders) and every link: Link {
      is_carried(borders, link) == (is_carried(old borders, link) or transfer.carries(link))
    }
  }

  claim never panics

  proof overlap_is_second_source(borders, transfer)
  borders[transfer.receiver].add(transfer)
}

pub spec fn are_borders_of(layouts: [Layout], borders: [Border]) -> Bool {
  borders.size == layouts.size and every block, border in borders {
    border.block == block and every transfer in border.transfers { transfer.is_among(layouts) }
  }
}

pub spec fn is_carried(borders: [Border], link: Link) -> Bool {
  opaque
  borders.get(link.receiver) is some(border)
    and any transfer in border.transfers { transfer.carries(link) }
}
