// Finds which cells of each border are filled, and refuses a second source for any of them.
//
// Every process does this for the whole grid, so it keeps as little as it can of each connection.

part proofs/targets

import ./grid { Connection, Grid, PlanError }
import ./layout { Layout }
import ./meaning { Link, can_add, fill_same_cell, is_connected, joint_in, makes_link }
import ./region { Cell, Region, are_apart }
import ./region_list { RegionList }
import ./transfer { Transfer, are_directions_of, are_layouts_of, resolve }

// The regions of one block's border that are filled, and the connection that fills each.
pub type Targets { list: RegionList, connections: List<Int> }
  claim @connections.size == @list.regions.size and are_apart(@list.regions)

// A cube that has this many targets is still quick to search.
const targets_in_a_cube = 32

// Sizes the cubes so that a few transfers come into each, if they're spread over the whole border.
// If they're bunched together, a cube still has no more of them than it has border cells.
fn Targets.new(layout: Layout, connection_count: Size) -> Targets {
  claim result.list.regions == []
  claim never panics

  [x, y, z] = layout.bounds().size()
  (longest_edge, largest_face) = (max(x, max(y, z)), layout.field_stride() / min(x, min(y, z)))
  cubes = connection_count / targets_in_a_cube + 1
  cube_width = max(layout.depth, max(longest_edge / cubes, (largest_face / cubes).isqrt()))
  var connections = List<Int>()
  connections.reserve_exact(connection_count)
  Targets {
    list: RegionList(if cubes > 1 { cube_width } else { none }, connection_count),
    connections,
  }
}

fn Targets.add(edit self, transfer: Transfer) fails PlanError {
  // A transfer is only refused over a cell that really has another source.
  claim fails == any cell: Cell { (old self).has(cell) and transfer.target.has(cell) }
  claim if succeeds {
    every cell: Cell {
      @has(cell) == ((old self).has(cell) or transfer.target.has(cell))
    }
  }

  claim never panics

  if @list.find_overlap(transfer.target) is some(number) {
    cell = @list.regions[number].overlap(transfer.target).start
    fail :two_sources(transfer.receiver, cell, @connections[number], transfer.connection)
  }

  @list.push(transfer.target)
  @connections.push(transfer.connection)
}

// Returns how many of a region's cells have no source. It goes through the whole border.
internal fn Targets.count_unfilled(self, region: Region) -> Size {
  proved require region.is_inside(region), region.volume() <= Size.largest()
  claim (result == 0) == every cell: Cell {
    if region.has(cell) { @has(cell) }
  }

  claim never panics

  region.count_outside(@list.regions)
}

// Returns each block's targets, or fails for the earliest connection that can't be added.
internal fn find_targets(grid: Grid, layouts: [Layout]) -> List<Targets> {
  proved require are_layouts_of(grid, layouts)
  claim succeeds == every number in 0..grid.connections.size { can_add(grid, number) }
  claim if succeeds { are_targets_of(result, grid) }
  claim never panics

  counts = count_connections(grid)
  var targets = List<Targets>()
  for block, layout in layouts { targets.push(Targets(layout, counts[block])) }

  for number in 0..grid.connections.size {
    invariant have_first(targets, grid, number)
      and every earlier in 0..number { can_add(grid, earlier) }

    check_connection(edit targets, grid, number, layouts)
  }

  targets
}

// Returns how many connections name each block. They haven't been checked yet.
fn count_connections(grid: Grid) -> List<Size> {
  claim result.size == grid.blocks.size
  claim never panics

  var counts = List<Size>.filled(grid.blocks.size, 0)
  for Connection { block, neighbor, .. } in grid.connections {
    if edit counts.get(block) is some(count) { count += 1 }
    if neighbor != block and edit counts.get(neighbor) is some(count) { count += 1 }
  }

  counts
}

// Fails if the connection is faulty or is a second source, and otherwise notes the cells it fills.
fn check_connection(edit targets: List<Targets>, grid: Grid, number: Int, layouts: [Layout]) {
  proved require 0 <= number < grid.connections.size, are_layouts_of(grid, layouts)
  proved require have_first(targets, grid, number)
  claim succeeds == can_add(grid, number)
  claim if succeeds { have_first(targets, grid, number + 1) }
  claim never panics

  transfers = resolve(number, grid.connections[number], layouts)
  proof directions_settle_it(grid, number, transfers)
  targets[transfers[0].receiver].add(transfers[0])
  if transfers.get(1) is some(way_back) { targets[way_back.receiver].add(way_back) }
}

pub spec fn Targets.has(self, cell: Cell) -> Bool {
  opaque
  any region in @list.regions { region.has(cell) }
}

pub spec fn are_targets_of(targets: [Targets], grid: Grid) -> Bool {
  targets.size == grid.blocks.size and every block, own in targets {
    every cell: Cell { own.has(cell) == is_connected(grid, block, cell) }
  }
}
