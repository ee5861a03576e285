// A process for the tests of shares to drive. It holds a share, its blocks and an outbox.

import halo { Cell, Choice, Grid, Label, Outbox, Share, StepError }
import ./grids { line, line_owners, ring, ring_owners }

pub data Process { share: Share, blocks: List<List<Int>>, outbox: Outbox<Int> }

// A bundle on its way.
pub data Parcel { label: Label, values: List<Int> }

// No block holds this, so it shows where a start didn't pack.
const unwritten = -1

pub fn Process.holding(take share: Share, take blocks: List<List<Int>>) -> Process {
  outbox = share.new_outbox(unwritten)
  Process { share, blocks, outbox }
}

// In field f, every interior cell of block b holds 100 f + 10 + b, and every border cell holds 0.
pub fn Process.new(take share: Share) -> Process {
  blocks = share.new_blocks(0)
  var process = Process.holding(share, blocks)
  process.change_interiors((block, field, _) => 100 * field + 10 + block)
  process
}

pub fn on_ring(number: Int, fields: Int = 1, run: Int = 0) -> Process {
  Process(Share(Grid { ..ring, fields }, 2, ring_owners, number, run))
}

pub fn on_line(number: Int) -> Process { Process(Share(line, 4, line_owners, number)) }

pub fn Process.set_interiors(edit self, value: Int) { @change_interiors((_, _, _) => value) }

pub fn Process.add_to_interiors(edit self, amount: Int) {
  @change_interiors((_, _, value) => value + amount)
}

// `new_value` is given the block's number, the field and the value that was there.
fn Process.change_interiors(edit self, new_value: fn(Int, Int, Int) -> Int) {
  for place, layout in @share.layouts {
    for cell in layout.interior().cells() {
      for field in 0..layout.fields {
        at = layout.index(field, cell)
        @blocks[place][at] = new_value(@share.blocks[place], field, @blocks[place][at])
      }
    }
  }
}

// Returns every field of a cell.
pub fn Process.at(self, block: Int, cell: Cell) -> List<Int> {
  place = @share.place_of(block) else panic("it's another process's block")
  layout = @share.layouts[place]
  List.filled_by(layout.fields, field => @blocks[place][layout.index(field, cell)])
}

// All that a caller can see.
pub fn Process.state(self) -> (Int?, List<Int>, List<Int>, List<List<Int>>, Outbox<Int>) {
  (@share.step, @share.awaited(), @share.ready(), @blocks, @outbox)
}

pub fn Process.renew_outbox(edit self, choice: Choice?) {
  @outbox = match choice {
    some(chosen) => @share.new_outbox_for(chosen, unwritten)
    none => @share.new_outbox(unwritten)
  }
}

// Starts a step with the outbox that the process has.
pub fn Process.start(edit self, step: Int, choice: Choice? = none) -> List<Parcel> {
  labels = @share.start(step, edit @blocks, edit @outbox, choice)
  List.filled_by(labels.size, at => Parcel { label: labels[at], values: @outbox.bundles[at] })
}

// Starts a step with a new outbox that suits the choice.
pub fn Process.start_choosing(edit self, step: Int, choice: Choice?) -> List<Parcel> {
  @renew_outbox(choice)
  @start(step, choice)
}

pub fn Process.receive(edit self, parcel: Parcel) {
  @share.receive(parcel.label, parcel.values, edit @blocks)
}

// Runs a whole step with new outboxes, and returns what the processes sent.
pub fn run_step(edit processes: [Process], step: Int, choice: Choice?) -> List<Parcel> {
  var parcels = List<Parcel>()
  for edit process in processes { parcels.append(process.start_choosing(step, choice)) }
  finish_step(edit processes, parcels)
  parcels
}

pub fn finish_step(edit processes: [Process], parcels: [Parcel]) {
  for parcel in parcels { processes[parcel.label.receiver].receive(parcel) }
  for process in processes { process.share.finish() }
}

// These two expect the error, and that nothing has changed.
pub fn Process.expect_start_refused(edit self, step: Int, choice: Choice?, error: StepError) {
  before = @state()
  expect @start(step, choice) fails found and found == error
  expect @state() == before
}

pub fn Process.expect_refused(edit self, parcel: Parcel, error: StepError) {
  before = @state()
  expect @receive(parcel) fails found and found == error
  expect @state() == before
}
