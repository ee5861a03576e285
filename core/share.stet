// One process's part of a grid whose blocks are shared among several.
//
// This file says what a share holds, and makes one. The rest of it is in share/, where
// stepping.stet runs a step.

part share/stepping, share/checks, share/storage, share/freshness, share/theorems
part proofs/share, proofs/freshness

import ./bundle { Bundle, are_ascending, is_filled, matching_bundles_agree, size_is_by_cells }
import ./choice { Choice }
import ./fingerprint { fingerprint_of, in_run }
import ./grid { Grid, PlanError }
import ./layout { Layout }
import ./lists { each_list, min_values_for_threads, new_lists }
import ./meaning { Link, has_link, is_connected, is_relisting, valid_grids_have_one_source }
import ./message { Message, filled_cell_has_a_link, has_a_cell, link_fills_its_target }
import ./owners { ShareError, are_valid_owners, check_owners }
import ./plan { Plan }
import ./planning { are_planned, check_grid, messages_for }
import ./proofs/copying { same_at }
import ./region { Cell, Region }
import ./routing { are_among, carry }
import ./step { Label, StepError }
import ./traffic {
  Traffic, are_receives, are_sends, fit_in_lists, goes_between, has_its_messages, is_bundle_of,
  messages_between_carry, messages_between_match, own_messages_fit_alike,
}
import ./transfer { are_layouts_of }

// A process holds only its own blocks, in a list. A block's *place* is its position in that list.
pub type Share {
  pub readonly process: Int,

  // The same in every process that was given the same grid, number of processes, owners and run.
  pub readonly fingerprint: Int,

  // The grid's numbers for its blocks, in ascending order, and a layout for each.
  pub readonly blocks: List<Int>,
  pub readonly layouts: List<Layout>,

  // One bundle for each other process that needs its cells, and one from each whose cells it needs.
  // Both are in ascending order of the other process.
  pub readonly sends: List<Bundle>,
  pub readonly receives: List<Bundle>,

  // What its own blocks send each other.
  local: Bundle,

  // How long each of its blocks' lists is. Every `receive` checks them all, so it has to be quick.
  sizes: List<Size>,

  // One for each block of the grid.
  places: List<Int>,
  fields: Int,

  // The step that it last started, that step's fields, and whether each of `receives` has yet to
  // arrive in it.
  pub readonly step: Int?,
  choice: Choice,
  is_awaited: List<Bool>,

  // The number of every step that it has started.
  started: ProofOnly<List<Int>>,

  // What it was made from.
  grid: ProofOnly<Grid>,
  owners: ProofOnly<List<Int>>,

  // A layout for each block of the grid, and the messages that were sorted into its bundles.
  grid_layouts: ProofOnly<List<Layout>>,
  messages: ProofOnly<List<Message>>,
}
  // It has just the blocks that its process owns.
  claim @owners.size == @grid_layouts.size and are_places(@blocks, @places, @owners, @process)
  claim @layouts.size == @blocks.size
    and every place, block in @blocks { @layouts[place] == @grid_layouts[block] }

  claim @sizes.size == @layouts.size
    and every place, layout in @layouts { @sizes[place] == layout.list_size() }

  // Its messages are as a plan's, and carry every link to or from its blocks, and no other.
  claim are_layouts_of(@grid, @grid_layouts) and are_among(@messages, @grid_layouts)
  claim are_planned(@messages, @grid) and every link: Link {
    carry(@messages, link) == (has_link(@grid, link) and involves(link, @owners, @process))
  }

  // Each bundle has just the messages between its processes. None is empty or missing.
  claim are_sends(@sends, @messages, @owners, @process)
  claim are_receives(@receives, @messages, @owners, @process)
  claim is_bundle_of(@local, @messages, @owners, @process, @process)
  claim @is_awaited.size == @receives.size
  claim @fields == @grid.fields and @choice.is_within(@fields)

  // It never starts the same step number twice.
  claim are_ascending(@started) and @step == @started.last()

// The place of a block that another process owns.
const elsewhere = -1

// Checks the whole grid, and keeps what `process` needs. `owners` has a process for each block.
// It only takes bundles from shares that have the same `run`, which may be any number.
pub fn Share.new(grid: Grid, processes: Int, owners: [Int], process: Int, run: Int = 0) -> Share
    fails PlanError | ShareError {
  claim if Plan(grid) fails error { fails PlanError(found) and found == error }
  claim if Plan(grid) returns whole {
    succeeds
      == (are_valid_owners(grid.blocks.size, processes, owners, process)
        and fit_in_lists(whole.messages, owners, process))
  }

  claim if succeeds {
    result.grid == grid
      and result.owners == owners
      and result.process == process
      and result.step is none
  }

  claim if succeeds {
    result.fingerprint == in_run(fingerprint_of(grid, result.grid_layouts, processes, owners), run)
  }

  claim never panics
  claim terminates

  grid_layouts = check_grid(grid)
  check_owners(grid.blocks.size, processes, owners, process)

  messages = messages_for(grid, grid_layouts, owners.map(owner => owner == process))
  prove every whole: Plan {
    if whole.grid == grid {
      fit_in_lists(whole.messages, owners, process) == fit_in_lists(messages, owners, process)
    }
  } by {
    own_messages_fit_alike(whole.messages, messages, grid, owners, process)
  }

  (blocks, places) = place_blocks(owners, process)

  // A caller's proof needs this to rule out a panic.
  prove every block in blocks { 0 <= block < grid_layouts.size }
  layouts = blocks.map(block => grid_layouts[block])
  sizes = layouts.map(layout => layout.value_count())
  fingerprint = in_run(fingerprint_of(grid, grid_layouts, processes, owners), run)
  spec planned = messages
  Traffic { sends, receives, local } = Traffic(messages, owners, process)
  is_awaited = List.filled(receives.size, true)
  Share {
    process,
    fingerprint,
    blocks,
    layouts,
    sends,
    receives,
    local,
    sizes,
    places,
    fields: grid.fields,
    step: none,
    choice: Choice.all(grid.fields),
    is_awaited,
    started: proof_only([]),
    grid: proof_only(grid),
    owners: proof_only(owners),
    grid_layouts: proof_only(grid_layouts),
    messages: proof_only(planned),
  }
}

// Returns the process's blocks, and every block's place.
fn place_blocks(owners: [Int], process: Int) -> (List<Int>, List<Int>) {
  claim are_places(result.0, result.1, owners, process)

  var blocks = List<Int>(), places = List.filled(owners.size, elsewhere)
  for block, owner in owners {
    if owner == process {
      places[block] = blocks.size
      blocks.push(block)
    }
  }

  (blocks, places)
}

// Returns where a block is in `blocks`, `layouts` and the caller's own list, if it's in this share.
pub fn Share.place_of(self, block: Int) -> Int? {
  claim result == @blocks.find(block)

  place = try @places.get(block)
  if place == elsewhere { none } else { place }
}

fn Share.all_fields(self) -> Choice { Choice.all(@fields) }

fn Share.is_worth_threads(self, choice: Choice) -> Bool {
  require choice.count >= 1

  cells = @sends.sum(bundle => i128(bundle.cell_count))
  cells >= min_values_for_threads.ceil_div(choice.count) - @local.cell_count
}

// Whether a link is to or from a block that the process owns.
spec fn involves(link: Link, owners: [Int], process: Int) -> Bool {
  owners.get(link.sender) == process or owners.get(link.receiver) == process
}

// Whether the grid has this link, from a block that `sender` owns to one that `receiver` owns.
spec fn Share.crosses(self, link: Link, sender: Int, receiver: Int) -> Bool {
  has_link(@grid, link)
    and @owners.get(link.sender) == sender
    and @owners.get(link.receiver) == receiver
}
