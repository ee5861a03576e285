// One process's part of a grid whose blocks are shared among several.

import ./grid { Grid, PlanError }
import ./layout { Layout }
import ./lists { min_values_for_threads, new_lists }
import ./owners { ShareError, check_owners }
import ./plan { Plan }

// A process holds only its own blocks, in a list. A block's *place* is its position in that list.
pub type Share {
  pub readonly process: Int,

  // The grid's numbers for its blocks, in ascending order, and a layout for each.
  pub readonly blocks: List<Int>,
  pub readonly layouts: List<Layout>,

  // One for each block of the grid.
  places: List<Int>,
  is_worth_threads: Bool,
}

// The place of a block that another process owns.
const elsewhere = -1

// Checks the whole grid, and keeps what `process` needs. `owners` has a process for each block.
pub fn Share.new(grid: Grid, processes: Int, owners: [Int], process: Int) -> Share
    fails PlanError | ShareError {
  plan = Plan(grid)
  check_owners(grid.blocks.size, processes, owners, process)

  (blocks, places) = place_blocks(owners, process)
  layouts = blocks.map(block => plan.layouts[block])
  values = layouts.sum(layout => i128(layout.value_count()))
  Share { process, blocks, layouts, places, is_worth_threads: values >= min_values_for_threads }
}

// Returns the process's blocks, and every block's place.
fn place_blocks(owners: [Int], process: Int) -> (List<Int>, List<Int>) {
  var blocks = List<Int>(), places = List.filled(owners.size, elsewhere)
  for block, owner in owners {
    if owner == process {
      places[block] = blocks.size
      blocks.push(block)
    }
  }

  (blocks, places)
}

// Returns where a block is in `blocks`, `layouts` and the caller's own list, if it's in this share.
pub fn Share.place_of(self, block: Int) -> Int? {
  place = try @places.get(block)
  if place == elsewhere { none } else { place }
}

// Makes a list of the right size for each of its blocks.
pub fn Share.new_blocks<T: Plain>(self, fill: T) -> List<List<T>> {
  new_lists(@layouts.map(layout => layout.value_count()), fill, @is_worth_threads)
}
