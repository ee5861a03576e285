// One process's part of a grid whose blocks are shared among several.

import ./bundle { Bundle, Traffic }
import ./fingerprint { fingerprint_of }
import ./grid { Grid, PlanError }
import ./layout { Layout }
import ./lists { min_values_for_threads, new_lists }
import ./owners { ShareError, check_owners }
import ./plan { Plan }

// A process holds only its own blocks, in a list. A block's *place* is its position in that list.
pub type Share {
  pub readonly process: Int,

  // The same in every process that was given the same grid, number of processes and owners.
  pub readonly fingerprint: Int,

  // The grid's numbers for its blocks, in ascending order, and a layout for each.
  pub readonly blocks: List<Int>,
  pub readonly layouts: List<Layout>,

  // One bundle for each other process that needs its cells, and one from each whose cells it needs.
  // Both are in ascending order of the other process.
  pub readonly sends: List<Bundle>,
  pub readonly receives: List<Bundle>,

  // What its own blocks send each other.
  local: Bundle,

  // One for each block of the grid.
  places: List<Int>,
  is_worth_threads: Bool,
}

// The place of a block that another process owns.
const elsewhere = -1

// Checks the whole grid, and keeps what `process` needs. `owners` has a process for each block.
pub fn Share.new(grid: Grid, processes: Int, owners: [Int], process: Int) -> Share
    fails PlanError | ShareError {
  plan = Plan(grid)
  check_owners(grid.blocks.size, processes, owners, process)

  (blocks, places) = place_blocks(owners, process)
  layouts = blocks.map(block => plan.layouts[block])
  Traffic { sends, receives, local } = Traffic(plan.messages, owners, process)
  is_worth_threads = local.size + sends.sum(bundle => i128(bundle.size)) >= min_values_for_threads
  fingerprint = fingerprint_of(grid, plan.layouts, processes, owners)
  Share { process, fingerprint, blocks, layouts, sends, receives, local, places, is_worth_threads }
}

// Returns the process's blocks, and every block's place.
fn place_blocks(owners: [Int], process: Int) -> (List<Int>, List<Int>) {
  var blocks = List<Int>(), places = List.filled(owners.size, elsewhere)
  for block, owner in owners {
    if owner == process {
      places[block] = blocks.size
      blocks.push(block)
    }
  }

  (blocks, places)
}

// Returns where a block is in `blocks`, `layouts` and the caller's own list, if it's in this share.
pub fn Share.place_of(self, block: Int) -> Int? {
  place = try @places.get(block)
  if place == elsewhere { none } else { place }
}

// Makes a list of the right size for each of its blocks.
pub fn Share.new_blocks<T: Plain>(self, fill: T) -> List<List<T>> {
  new_lists(@layouts.map(layout => layout.value_count()), fill, @is_worth_threads)
}

// The lists that `start` packs. Keep them from one step to the next.
pub data Outbox<T: Plain> {
  // The values of each of a share's `sends`.
  bundles: List<List<T>>,

  // The cells that go between the share's own blocks pass through here. It's never sent.
  scratch: List<T>,
}

pub fn Share.new_outbox<T: Plain>(self, fill: T) -> Outbox<T> {
  bundles = new_lists(@sends.map(bundle => bundle.size), fill, @is_worth_threads)
  Outbox { bundles, scratch: List.filled(@local.size, fill) }
}

// Makes a list of the right size for each of its `receives`, for a transport to fill.
pub fn Share.new_inbox<T: Plain>(self, fill: T) -> List<List<T>> {
  new_lists(@receives.map(bundle => bundle.size), fill, @is_worth_threads)
}
