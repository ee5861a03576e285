// One process's part of a grid whose blocks are shared among several.

part freshness, proofs/share, proofs/freshness

import ./bundle { Bundle, are_ascending, is_filled, matching_bundles_agree, size_is_by_cells }
import ./choice { Choice }
import ./planning { are_planned, check_grid, messages_for }
import ./fingerprint { fingerprint_of, in_run }
import ./grid { Grid, PlanError }
import ./layout { Layout }
import ./lists { each_list, min_values_for_threads, new_lists }
import ./meaning { Link, has_link, is_connected, is_relisting, valid_grids_have_one_source }
import ./message { Message, filled_cell_has_a_link, has_a_cell, link_fills_its_target }
import ./owners { ShareError, are_valid_owners, check_owners }
import ./plan { Plan }
import ./proofs/copying { same_at }
import ./region { Cell, Region }
import ./routing { are_among, carry }
import ./step { Label, StepError }
import ./traffic {
  Traffic, are_receives, are_sends, messages_between_carry, messages_between_match,
  own_messages_fit_alike, fit_in_lists, goes_between, has_its_messages, is_bundle_of,
  messages_between,
}
import ./transfer { are_layouts_of }

// A process holds only its own blocks, in a list. A block's *place* is its position in that list.
pub type Share {
  pub readonly process: Int,

  // The same in every process that was given the same grid, number of processes, owners and run.
  pub readonly fingerprint: Int,

  // The grid's numbers for its blocks, in ascending order, and a layout for each.
  pub readonly blocks: List<Int>,
  pub readonly layouts: List<Layout>,

  // One bundle for each other process that needs its cells, and one from each whose cells it needs.
  // Both are in ascending order of the other process.
  pub readonly sends: List<Bundle>,
  pub readonly receives: List<Bundle>,

  // What its own blocks send each other.
  local: Bundle,

  // How long each of its blocks' lists is. Every `receive` checks them all, so it has to be quick.
  sizes: List<Size>,

  // One for each block of the grid.
  places: List<Int>,
  fields: Int,

  // The step that it last started, that step's fields, and whether each of `receives` has yet to
  // arrive in it.
  pub readonly step: Int?,
  choice: Choice,
  is_awaited: List<Bool>,

  // The number of every step that it has started.
  started: ProofOnly<List<Int>>,

  // What it was made from.
  grid: ProofOnly<Grid>,
  owners: ProofOnly<List<Int>>,

  // A layout for each block of the grid, and the messages that were sorted into its bundles.
  grid_layouts: ProofOnly<List<Layout>>,
  messages: ProofOnly<List<Message>>,
}
  // It has just the blocks that its process owns.
  claim @owners.size == @grid_layouts.size and are_places(@blocks, @places, @owners, @process)
  claim @layouts.size == @blocks.size
    and every place, block in @blocks { @layouts[place] == @grid_layouts[block] }

  claim @sizes.size == @layouts.size
    and every place, layout in @layouts { @sizes[place] == layout.list_size() }

  // Its messages are as a plan's, and carry every link to or from its blocks, and no other.
  claim are_layouts_of(@grid, @grid_layouts) and are_among(@messages, @grid_layouts)
  claim are_planned(@messages, @grid) and every link: Link {
    carry(@messages, link) == (has_link(@grid, link) and involves(link, @owners, @process))
  }

  // Each bundle has just the messages between its processes. None is empty or missing.
  claim are_sends(@sends, @messages, @owners, @process)
  claim are_receives(@receives, @messages, @owners, @process)
  claim is_bundle_of(@local, @messages, @owners, @process, @process)
  claim @is_awaited.size == @receives.size
  claim @fields == @grid.fields and @choice.is_within(@fields)

  // It never starts the same step number twice.
  claim are_ascending(@started) and @step == @started.last()

// The place of a block that another process owns.
const elsewhere = -1

// Checks the whole grid, and keeps what `process` needs. `owners` has a process for each block.
// It only takes bundles from shares that have the same `run`, which may be any number.
pub fn Share.new(grid: Grid, processes: Int, owners: [Int], process: Int, run: Int = 0) -> Share
    fails PlanError | ShareError {
  claim if Plan(grid) fails error { fails PlanError(found) and found == error }
  claim if Plan(grid) returns whole {
    succeeds
      == (are_valid_owners(grid.blocks.size, processes, owners, process)
        and fit_in_lists(whole.messages, owners, process))
  }

  claim if succeeds {
    result.grid == grid
      and result.owners == owners
      and result.process == process
      and result.step is none
  }

  claim if succeeds {
    result.fingerprint == in_run(fingerprint_of(grid, result.grid_layouts, processes, owners), run)
  }

  claim never panics
  claim terminates

  grid_layouts = check_grid(grid)
  check_owners(grid.blocks.size, processes, owners, process)

  messages = messages_for(grid, grid_layouts, owners.map(owner => owner == process))
  prove every whole: Plan {
    if whole.grid == grid {
      fit_in_lists(whole.messages, owners, process) == fit_in_lists(messages, owners, process)
    }
  } by {
    own_messages_fit_alike(whole.messages, messages, grid, owners, process)
  }

  (blocks, places) = place_blocks(owners, process)

  // A caller's proof needs this to rule out a panic.
  prove every block in blocks { 0 <= block < grid_layouts.size }
  layouts = blocks.map(block => grid_layouts[block])
  sizes = layouts.map(layout => layout.value_count())
  fingerprint = in_run(fingerprint_of(grid, grid_layouts, processes, owners), run)
  spec planned = messages
  Traffic { sends, receives, local } = Traffic(messages, owners, process)
  is_awaited = List.filled(receives.size, true)
  Share {
    process,
    fingerprint,
    blocks,
    layouts,
    sends,
    receives,
    local,
    sizes,
    places,
    fields: grid.fields,
    step: none,
    choice: Choice.all(grid.fields),
    is_awaited,
    started: proof_only([]),
    grid: proof_only(grid),
    owners: proof_only(owners),
    grid_layouts: proof_only(grid_layouts),
    messages: proof_only(planned),
  }
}

// Returns the process's blocks, and every block's place.
fn place_blocks(owners: [Int], process: Int) -> (List<Int>, List<Int>) {
  claim are_places(result.0, result.1, owners, process)

  var blocks = List<Int>(), places = List.filled(owners.size, elsewhere)
  for block, owner in owners {
    if owner == process {
      places[block] = blocks.size
      blocks.push(block)
    }
  }

  (blocks, places)
}

// Returns where a block is in `blocks`, `layouts` and the caller's own list, if it's in this share.
pub fn Share.place_of(self, block: Int) -> Int? {
  claim result == @blocks.find(block)

  place = try @places.get(block)
  if place == elsewhere { none } else { place }
}

fn Share.all_fields(self) -> Choice { Choice.all(@fields) }

fn Share.is_worth_threads(self, choice: Choice) -> Bool {
  require choice.count >= 1

  cells = @sends.sum(bundle => i128(bundle.cell_count))
  cells >= min_values_for_threads.ceil_div(choice.count) - @local.cell_count
}

// Makes a list of the right size for each of its blocks.
pub fn Share.new_blocks<T: Plain>(self, fill: T) -> List<List<T>> {
  claim @fits_blocks(result)

  new_lists(@sizes, fill, @is_worth_threads(@all_fields()))
}

// The lists that `start` packs. Keep them from one step to the next.
pub data Outbox<T: Plain> {
  // The values of each of a share's `sends`.
  bundles: List<List<T>>,

  // The cells that go between the share's own blocks pass through here. It's never sent.
  scratch: List<T>,
}

pub fn Share.new_outbox<T: Plain>(self, fill: T) -> Outbox<T> {
  claim @fits_outbox(@all_fields(), result)

  proof bundles_allow_choice(self, @all_fields())
  bundles = new_lists(@sends.map(bundle => bundle.size), fill, @is_worth_threads(@all_fields()))
  Outbox { bundles, scratch: List.filled(@local.size, fill) }
}

// Makes a list of the right size for each of its `receives`, for a transport to fill.
pub fn Share.new_inbox<T: Plain>(self, fill: T) -> List<List<T>> {
  claim result.size == @receives.size
    and every number, bundle in @receives { result[number].size == bundle.size }

  new_lists(@receives.map(bundle => bundle.size), fill, @is_worth_threads(@all_fields()))
}

// How many values each of its `sends` has in a step with this choice.
pub fn Share.send_sizes(self, choice: Choice) -> List<Size> fails StepError {
  claim succeeds == choice.is_within(@fields)
  claim if succeeds { are_sizes_of(result, @sends, choice) }
  claim never panics

  @check_choice(choice)
  proof bundles_allow_choice(self, choice)
  @sends.map(bundle => bundle.size_for(choice))
}

pub fn Share.receive_sizes(self, choice: Choice) -> List<Size> fails StepError {
  claim succeeds == choice.is_within(@fields)
  claim if succeeds { are_sizes_of(result, @receives, choice) }
  claim never panics

  @check_choice(choice)
  proof bundles_allow_choice(self, choice)
  @receives.map(bundle => bundle.size_for(choice))
}

// These two make storage for steps with this choice, or with another that has as many fields.
pub fn Share.new_outbox_for<T: Plain>(self, choice: Choice, fill: T) -> Outbox<T> fails StepError {
  claim succeeds == choice.is_within(@fields)
  claim if succeeds { @fits_outbox(choice, result) }

  bundles = new_lists(@send_sizes(choice), fill, @is_worth_threads(choice))
  proof bundles_allow_choice(self, choice)
  Outbox { bundles, scratch: List.filled(@local.size_for(choice), fill) }
}

pub fn Share.new_inbox_for<T: Plain>(self, choice: Choice, fill: T) -> List<List<T>>
    fails StepError {
  claim succeeds == choice.is_within(@fields)
  claim if succeeds {
    are_sizes_of(result.map(values => values.size), @receives, choice)
  }

  new_lists(@receive_sizes(choice), fill, @is_worth_threads(choice))
}

// Begins a step afresh: packs the outbox, and fills the borders between the share's own blocks.
// Returns a label for each of the outbox's bundles. The interiors may then be changed.
// `step` has to be higher than the last start's. With a choice, the step copies only those fields.
pub fn Share.start<T: Plain>(
  edit self,
  step: Int,
  edit blocks: [List<T>],
  edit outbox: Outbox<T>,
  choice: Choice? = none,
) -> List<Label> fails StepError {
  spec wanted = choice else Choice { first: 0, count: old @fields }
  claim succeeds
    == ((old self).may_start(step)
      and wanted.is_within(@fields)
      and @fits_blocks(old blocks)
      and @fits_outbox(wanted, old outbox))
  claim if succeeds {
    not (old @started).has(step) and @started == old @started + [step]
  }

  claim if fails {
    identical(self, old self) and identical(blocks, old blocks) and identical(outbox, old outbox)
  }

  claim @is_made_like(old self)
  claim if succeeds { @fits_blocks(blocks) and @fits_outbox(@choice, outbox) }
  claim if succeeds {
    @step == step and @choice == wanted and every bundle in @receives { @awaits(bundle.sender) }
  }

  claim if succeeds {
    result.size == @sends.size and every number, label in result {
      label.sender == @process
        and label.receiver == @sends[number].receiver
        and label.step == step
        and label.fingerprint == @fingerprint
        and label.first_field == wanted.first
    }
  }

  // freshness.stet explains these.
  claim if succeeds { @has_kept_other_fields(old blocks, blocks) }
  claim if succeeds { @has_filled_only(@process, old blocks, blocks) }
  claim if succeeds {
    every whole: List<List<T>> {
      if @has_interiors_of(whole, old blocks) {
        @is_fresh(whole, blocks) and every number, bundle in @sends {
          bundle.has_values_of(@choice, whole, outbox.bundles[number])
        }
      }
    }
  }

  claim never panics
  claim terminates

  if @step is some(last) and step <= last { fail :step_not_higher(last, step) }
  chosen = choice else @all_fields()
  @check_choice(chosen)
  @check_blocks(blocks)
  @check_outbox(chosen, outbox)

  @choice = chosen
  proof bundles_allow_choice(self, @choice)
  proof bundle_suits_blocks(self, @local, blocks)
  @pack_sends(blocks, edit outbox.bundles)
  @local.pack(@choice, blocks, @places, edit outbox.scratch)
  @local.unpack(@choice, outbox.scratch, @blocks, @places, proof_only(@layouts), edit blocks)

  @step = step
  @started = proof_only(@started + [step])
  @is_awaited.fill(true)
  proof start_is_done(self, outbox.bundles, outbox.scratch, old blocks, blocks)
  @sends.map(bundle => Label {
    sender: @process,
    receiver: bundle.receiver,
    step,
    fingerprint: @fingerprint,
    first_field: chosen.first,
  })
}

fn Share.pack_sends<T: Plain>(self, blocks: [List<T>], edit bundles: [List<T>]) {
  proved require @fits_blocks(blocks), @fits_bundles(@choice, bundles)
  claim @fits_bundles(@choice, bundles)
  claim every number, bundle in @sends { @has_packed(bundle, blocks, bundles[number]) }
  claim never panics

  proof bundles_allow_choice(self, @choice)
  prove every bundle in @sends { bundle.has_senders_in(blocks, @places) } by {
    bundle_suits_blocks(self, bundle, blocks)
  }

  each_list(edit bundles, @is_worth_threads(@choice), (number, edit values) => {
    @sends[number].pack(@choice, blocks, @places, edit values)
  })
}

// Fills the borders that one bundle is for. A refusal changes nothing, so a bundle that came early
// can be offered again once its step has started.
pub fn Share.receive<T: Plain>(edit self, label: Label, values: [T], edit blocks: [List<T>])
    fails StepError {
  claim succeeds
    == (label.fingerprint == @fingerprint
      and label.receiver == @process
      and label.step == old @step
      and label.first_field == (old @choice).first
      and (old self).awaits(label.sender)
      and (any bundle in @receives {
        bundle.sender == label.sender and @choice.count * bundle.cell_count == values.size
      })
      and @fits_blocks(old blocks))
  claim if fails { identical(self, old self) and identical(blocks, old blocks) }
  claim @is_made_like(old self)
    and @step == old @step
    and @choice == old @choice
    and @started == old @started
  claim if succeeds { @fits_blocks(blocks) }

  // So the same bundle is refused from now on, until the next start.
  claim if succeeds {
    every sender: Int {
      @awaits(sender) == ((old self).awaits(sender) and sender != label.sender)
    }
  }

  // freshness.stet explains these.
  claim if succeeds { @has_kept_other_fields(old blocks, blocks) }
  claim if succeeds { @has_filled_only(label.sender, old blocks, blocks) }
  claim if succeeds {
    every whole: List<List<T>> {
      if (old self).is_fresh(whole, old blocks) and any bundle in @receives {
        bundle.sender == label.sender and bundle.has_values_of(@choice, whole, values)
      } {
        @is_fresh(whole, blocks)
      }
    }
  }

  claim never panics
  claim terminates

  proof bundles_allow_choice(self, @choice)
  number = @check_label(label)
  @receives[number].check_size(@choice, values.size)
  @check_blocks(blocks)

  proof bundle_suits_blocks(self, @receives[number], blocks)
  @receives[number].unpack(@choice, values, @blocks, @places, proof_only(@layouts), edit blocks)
  @is_awaited[number] = false
  proof nothing_else_is_filled(self, @receives[number], values, old blocks, blocks)
  prove every whole: List<List<T>> {
    if (old self).is_fresh(whole, old blocks)
        and @receives[number].has_values_of(@choice, whole, values) {
      @is_fresh(whole, blocks)
    }
  } by {
    one_more_is_fresh(old self, self, @receives[number], whole, values, old blocks, blocks)
  }
}

// Returns which of `receives` the label is for.
fn Share.check_label(self, label: Label) -> Int fails StepError {
  claim succeeds
    == (label.fingerprint == @fingerprint
      and label.receiver == @process
      and label.step == @step
      and label.first_field == @choice.first
      and @awaits(label.sender))
  claim if succeeds {
    0 <= result < @receives.size and @receives[result].sender == label.sender
  }

  claim never panics

  Label { sender, receiver, step, fingerprint, first_field } = label
  if fingerprint != @fingerprint { fail :other_fingerprint(@fingerprint, fingerprint) }
  if receiver != @process { fail :other_receiver(@process, receiver) }

  number = @receives.partition_point(bundle => bundle.sender < sender)
  if @receives.get(number)?.sender != sender { fail :unknown_sender(sender) }
  if @step != step { fail :other_step(@step, step) }
  if not @is_awaited[number] { fail :already_received(sender, step) }
  if first_field != @choice.first { fail :other_first_field(@choice.first, first_field) }
  number
}

// Lists the processes whose bundles have yet to arrive in this step, in ascending order.
pub fn Share.awaited(self) -> List<Int> {
  claim are_ascending(result) and every sender: Int { result.has(sender) == @awaits(sender) }
  claim never panics

  var senders = List<Int>()
  for number, bundle in @receives {
    invariant are_ascending(senders) and every sender: Int {
      senders.has(sender)
        == any earlier in 0..number { @receives[earlier].sender == sender and @is_awaited[earlier] }
    }

    if @is_awaited[number] { senders.push(bundle.sender) }
  }

  senders
}

// Lists the blocks whose connected borders are wholly filled in this step, in ascending order.
pub fn Share.ready(self) -> List<Int> {
  claim are_ascending(result) and every block: Int { result.has(block) == @is_ready(block) }
  claim never panics

  if @step is none { return [] }

  prove every number in 0..@receives.size {
    every block, _ in @receives[number].incoming { @owners.get(block) == @process }
  } by {
    filled_blocks_are_linked(self, @receives[number], block)
  }

  var is_waiting = List.filled(@blocks.size, false)
  for number, bundle in @receives {
    invariant every place, block in @blocks { is_waiting[place] == @waits_for_first(number, block) }

    if not @is_awaited[number] { continue }
    for filled, _ in bundle.incoming {
      invariant every place, block in @blocks {
        is_waiting[place]
          == (@waits_for_first(number, block)
            or (bundle.incoming.has(block) and not _rest.has(block)))
      }

      is_waiting[@places[filled]] = true
    }
  }

  prove every block in @blocks { @is_ready(block) == not is_waiting[@places[block]] } by {
    waiting_blocks_are_not_ready(self, block)
  }

  @blocks.filter(block => not is_waiting[@places[block]])
}

// Fails if a bundle is still awaited. It changes nothing, so the step can then go on.
pub fn Share.finish(self) fails StepError {
  claim fails == any sender: Int { @awaits(sender) }
  claim if fails :still_awaited(lowest) {
    @awaits(lowest) and every sender: Int {
      if @awaits(sender) { lowest <= sender }
    }
  }

  claim never panics

  if @is_awaited.find(true) is some(number) {
    prove @awaits(@receives[number].sender)
    fail :still_awaited(@receives[number].sender)
  }
}

fn Share.check_choice(self, choice: Choice) fails StepError {
  claim succeeds == choice.is_within(@fields)
  claim never panics

  Choice { first, count } = choice
  if first < 0 or count < 1 or count > @fields - first {
    fail :invalid_choice(first, count, @fields)
  }
}

fn Share.check_blocks<T: Plain>(self, blocks: [List<T>]) fails StepError {
  claim succeeds == @fits_blocks(blocks)
  claim never panics

  if blocks.size != @blocks.size { fail :block_count(@blocks.size, blocks.size) }
  for place, expected in @sizes {
    found = blocks[place].size
    if found != expected { fail :block_size(@blocks[place], expected, found) }
  }
}

fn Share.check_outbox<T: Plain>(self, choice: Choice, outbox: Outbox<T>) fails StepError {
  proved require choice.is_within(@fields)
  claim succeeds == @fits_outbox(choice, outbox)
  claim never panics

  proof bundles_allow_choice(self, choice)
  if outbox.bundles.size != @sends.size { fail :bundle_count(@sends.size, outbox.bundles.size) }
  for number, bundle in @sends { bundle.check_size(choice, outbox.bundles[number].size) }
  expected = @local.size_for(choice)
  if outbox.scratch.size != expected { fail :scratch_size(expected, outbox.scratch.size) }
}

spec fn Share.may_start(self, step: Int) -> Bool {
  every earlier in @started { earlier < step }
}

spec fn Share.fits_blocks<T: Exact>(self, blocks: [List<T>]) -> Bool {
  blocks.size == @layouts.size
    and every place, layout in @layouts { blocks[place].size == layout.list_size() }
}

spec fn Share.fits_outbox<T: Plain>(self, choice: Choice, outbox: Outbox<T>) -> Bool {
  @fits_bundles(choice, outbox.bundles) and outbox.scratch.size == choice.count * @local.cell_count
}

spec fn Share.fits_bundles<T: Exact>(self, choice: Choice, bundles: [List<T>]) -> Bool {
  bundles.size == @sends.size
    and every number, bundle in @sends { bundles[number].size == choice.count * bundle.cell_count }
}

spec fn are_sizes_of(sizes: [Size], bundles: [Bundle], choice: Choice) -> Bool {
  sizes.size == bundles.size
    and every number, bundle in bundles { sizes[number] == choice.count * bundle.cell_count }
}

// Whether a link is to or from a block that the process owns.
spec fn involves(link: Link, owners: [Int], process: Int) -> Bool {
  owners.get(link.sender) == process or owners.get(link.receiver) == process
}

// Whether the grid has this link, from a block that `sender` owns to one that `receiver` owns.
spec fn Share.crosses(self, link: Link, sender: Int, receiver: Int) -> Bool {
  has_link(@grid, link)
    and @owners.get(link.sender) == sender
    and @owners.get(link.receiver) == receiver
}

// Whether this process has a bundle for the share that hasn't been received since the last start.
spec fn Share.awaits(self, sender: Int) -> Bool {
  any number, bundle in @receives { bundle.sender == sender and @is_awaited[number] }
}

// Whether a step has started, and none of the block's border cells comes from an awaited process.
spec fn Share.is_ready(self, block: Int) -> Bool {
  opaque
  @step is not none and @owners.get(block) == @process and every link: Link {
    if has_link(@grid, link) and link.receiver == block {
      not (@owners.get(link.sender) is some(sender) and @awaits(sender))
    }
  }
}

// Whether the two differ in nothing but how far their steps have got.
spec fn Share.is_made_like(self, other: Share) -> Bool {
  identical(self, Share {
    ..other,
    step: @step,
    choice: @choice,
    is_awaited: @is_awaited,
    started: @started,
  })
}

// `receive` takes only its own fingerprint, so it refuses the bundles of any other run of the
// setup.
pub proof fn runs_have_their_own_fingerprints(
  grid: Grid,
  processes: Int,
  owners: [Int],
  process: Int,
  run: Int,
  other_process: Int,
  other_run: Int,
) {
  require run < other_run <= run + 9_000_000_000_000_000_000
  claim if Share(grid, processes, owners, process, run) returns ours
      and Share(grid, processes, owners, other_process, other_run) returns theirs {
    ours.fingerprint != theirs.fingerprint
  }
}

// A bundle's `size` is what `start` and `receive` call for in a step with no choice.
pub proof fn sizes_are_for_every_field(share: Share) {
  spec fields = share.grid.fields
  claim every bundle in share.sends { bundle.size == fields * bundle.cell_count }
  claim every bundle in share.receives { bundle.size == fields * bundle.cell_count }

  bundles_allow_choice(share, share.choice)
}

// In the grid's own terms, a process has one bundle for each other that needs its cells, and one
// from each whose cells it needs. Each carries just those cells.
pub proof fn bundles_carry_what_is_needed(share: Share, other: Int, link: Link) {
  claim every bundle in share.sends {
    carry(bundle.messages, link) == share.crosses(link, share.process, bundle.receiver)
  } by {
    bundle_has_its_links(share, bundle, link)
  }

  claim every bundle in share.receives {
    carry(bundle.messages, link) == share.crosses(link, bundle.sender, share.process)
  } by {
    bundle_has_its_links(share, bundle, link)
  }

  claim share.sends.any(bundle => bundle.receiver == other)
    == (other != share.process and any each: Link { share.crosses(each, share.process, other) })
  claim share.receives.any(bundle => bundle.sender == other)
    == (other != share.process and any each: Link { share.crosses(each, other, share.process) })

  prove every bundle in share.sends {
    any each: Link { share.crosses(each, bundle.sender, bundle.receiver) }
  } by {
    message_has_a_link(share, bundle, 0)
  }

  prove every bundle in share.receives {
    any each: Link { share.crosses(each, bundle.sender, bundle.receiver) }
  } by {
    message_has_a_link(share, bundle, 0)
  }

  prove every each: Link {
    if has_link(share.grid, each) and involves(each, share.owners, share.process) {
      any message in share.messages {
        message.sender == each.sender and message.receiver == each.receiver
      }
    }
  } by {
    link_has_a_message(share, each)
  }
}
