// Collects what each block receives, and refuses a second source for any cell.

part proofs/border

import ./grid { Connection, Grid, PlanError }
import ./layout { Layout }
import ./meaning { Link, can_add, fill_same_cell, has_link, joint_in, makes_link }
import ./region { Cell, Region }
import ./region_list { RegionList }
import ./transfer { Transfer, are_directions_of, are_layouts_of, resolve }

// All the transfers into one block.
pub type Border {
  pub readonly block: Int,
  pub readonly transfers: List<Transfer>,
  targets: RegionList,
}
  claim every transfer in @transfers { transfer.receiver == @block }
  claim @targets.regions.size == @transfers.size
    and every number, transfer in @transfers { @targets.regions[number] == transfer.target }

  // No cell has two sources.
  claim every second in 0..@transfers.size {
    every first in 0..second {
      every cell: Cell {
        not (@transfers[first].target.has(cell) and @transfers[second].target.has(cell))
      }
    }
  }

// A cube that has this many targets is still quick to search.
const targets_in_a_cube = 32

// Sizes the cubes so that a few transfers come into each, if they're spread over the whole border.
// If they're bunched together, a cube still has no more of them than it has border cells.
fn Border.new(block: Int, layout: Layout, connection_count: Size) -> Border {
  claim result.block == block and result.transfers == []
  claim never panics

  [x, y, z] = layout.bounds().size()
  (longest_edge, largest_face) = (max(x, max(y, z)), layout.field_stride() / min(x, min(y, z)))
  cubes = connection_count / targets_in_a_cube + 1
  cube_width = max(layout.depth, max(longest_edge / cubes, (largest_face / cubes).isqrt()))
  Border { block, transfers: [], targets: RegionList(cube_width) }
}

fn Border.add(edit self, transfer: Transfer) fails PlanError {
  require transfer.receiver == @block

  // A transfer is only refused over a cell that really has another source.
  claim if fails {
    any earlier in old @transfers { not earlier.target.overlap(transfer.target).is_empty() }
  }

  claim if succeeds { @transfers == old @transfers + [transfer] }

  if @targets.find_overlap(transfer.target) is some(number) {
    earlier = @transfers[number]
    cell = earlier.target.overlap(transfer.target).start
    fail :two_sources(@block, cell, earlier.connection, transfer.connection)
  }

  @targets.push(transfer.target)
  @transfers.push(transfer)
}

// Returns how many of a region's cells have no source. It goes through the whole border.
internal fn Border.count_unfilled(self, region: Region) -> Size {
  proved require region.is_inside(region), region.volume() <= Size.largest()
  claim (result == 0) == every cell: Cell {
    if region.has(cell) { @fills(cell) }
  }

  claim never panics

  region.count_outside(@targets.regions)
}

// Returns each block's border.
internal fn connect(grid: Grid, layouts: [Layout]) -> List<Border> {
  proved require are_layouts_of(grid, layouts)
  claim succeeds == every number in 0..grid.connections.size { can_add(grid, number) }
  claim if succeeds {
    are_borders_of(layouts, result)
      and have_directions_of(result, grid)
      and every link: Link { is_carried(result, link) == has_link(grid, link) }
  }

  claim never panics

  counts = count_connections(grid)
  var borders = List.filled_by(layouts.size, block => Border(block, layouts[block], counts[block]))
  for number in 0..grid.connections.size { add_connection(edit borders, grid, number, layouts) }

  borders
}

// Returns how many connections name each block. They haven't been checked yet.
fn count_connections(grid: Grid) -> List<Size> {
  claim result.size == grid.blocks.size
  claim never panics

  var counts = List<Size>.filled(grid.blocks.size, 0)
  for Connection { block, neighbor, .. } in grid.connections {
    if edit counts.get(block) is some(count) { count += 1 }
    if neighbor != block and edit counts.get(neighbor) is some(count) { count += 1 }
  }

  counts
}

fn add_connection(edit borders: List<Border>, grid: Grid, number: Int, layouts: [Layout]) {
  proved require 0 <= number < grid.connections.size, are_layouts_of(grid, layouts)
  proved require are_borders_of(layouts, borders), carry_first(borders, grid, number)
  proved require have_directions_of(borders, grid)
  claim succeeds == can_add(grid, number)
  claim if succeeds {
    are_borders_of(layouts, borders)
      and carry_first(borders, grid, number + 1)
      and have_directions_of(borders, grid)
  }

  claim never panics

  transfers = resolve(number, grid.connections[number], layouts)
  proof directions_settle_it(borders, grid, number, transfers)
  add_transfer(edit borders, transfers[0], proof_only(grid), proof_only(layouts))
  if transfers.get(1) is some(way_back) {
    add_transfer(edit borders, way_back, proof_only(grid), proof_only(layouts))
  }
}

fn add_transfer(
  edit borders: List<Border>,
  transfer: Transfer,
  grid: ProofOnly<Grid>,
  layouts: ProofOnly<List<Layout>>,
) {
  proved require are_borders_of(layouts, borders), transfer.is_among(layouts)
  proved require have_directions_of(borders, grid), transfer.is_direction_in(grid)
  claim fails == is_second_source(old borders, transfer)
  claim if succeeds { have_directions_of(borders, grid) }
  claim if succeeds {
    are_borders_of(layouts, borders) and every link: Link {
      is_carried(borders, link) == (is_carried(old borders, link) or transfer.carries(link))
    }
  }

  claim never panics

  proof overlap_is_second_source(borders, transfer)
  borders[transfer.receiver].add(transfer)
}

pub spec fn Border.fills(self, cell: Cell) -> Bool {
  any transfer in @transfers { transfer.target.has(cell) }
}

pub spec fn are_borders_of(layouts: [Layout], borders: [Border]) -> Bool {
  borders.size == layouts.size and every block, border in borders {
    border.block == block and every transfer in border.transfers { transfer.is_among(layouts) }
  }
}

pub spec fn have_directions_of(borders: [Border], grid: Grid) -> Bool {
  opaque
  every border in borders {
    every transfer in border.transfers { transfer.is_direction_in(grid) }
  }
}

pub spec fn is_carried(borders: [Border], link: Link) -> Bool {
  opaque
  borders.get(link.receiver) is some(border)
    and any transfer in border.transfers { transfer.carries(link) }
}
