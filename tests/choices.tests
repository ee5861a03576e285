// The ticket's cases of a step that copies only some fields.

import halo { Cell, Choice, Connection, Grid, Label, Orientation, Outbox, Plan, Share, StepError }
import ./grids { fork, ring, ring_owners }
import ./model

pub data Process { share: Share, blocks: List<List<Int>> }
pub data Parcel { label: Label, values: List<Int> }

const field_1 = Choice { first: 1, count: 1 }

// The ring has three fields. Field f of block b's interior holds 100 f + 10 + b, and borders
// hold 0.
pub fn on_ring(number: Int) -> Process {
  share = Share(Grid { ..ring, fields: 3 }, 2, ring_owners, number)
  var process = Process { share, blocks: share.new_blocks(0) }
  process.add_to_interiors((block, field) => 100 * field + 10 + block)
  process
}

pub fn Process.add_to_interiors(edit self, amount: fn(Int, Int) -> Int) {
  for place, layout in @share.layouts {
    for cell in layout.interior().cells() {
      for field in 0..layout.fields {
        @blocks[place][layout.index(field, cell)] += amount(@share.blocks[place], field)
      }
    }
  }
}

// Every field of a cell of the process's first block.
pub fn Process.at(self, cell: Cell) -> List<Int> {
  layout = @share.layouts[0]
  List.filled_by(layout.fields, field => @blocks[0][layout.index(field, cell)])
}

pub fn Process.start(edit self, step: Int, choice: Choice? = none) -> List<Parcel> {
  var outbox = @share.new_outbox(-1)
  if choice is some(chosen) { outbox = @share.new_outbox_for(chosen, -1) }
  labels = @share.start(step, edit @blocks, edit outbox, choice)
  List.filled_by(labels.size, at => Parcel { label: labels[at], values: outbox.bundles[at] })
}

pub fn Process.receive(edit self, parcel: Parcel) {
  @share.receive(parcel.label, parcel.values, edit @blocks)
}

// Runs a whole step, and returns what each process sent.
pub fn run_step(edit processes: [Process], step: Int, choice: Choice?) -> List<Parcel> {
  var parcels = List<Parcel>()
  for edit process in processes { parcels.append(process.start(step, choice)) }
  for parcel in parcels { processes[parcel.label.receiver].receive(parcel) }
  for process in processes { process.share.finish() }
  parcels
}

fn sizes(parcels: [Parcel]) -> List<Int> { parcels.map(parcel => Int(parcel.values.size)) }

// All that a caller can see.
pub fn Process.state(self) -> (Int?, List<Int>, List<Int>, List<List<Int>>) {
  (@share.step, @share.awaited(), @share.ready(), @blocks)
}

fn Process.expect_start_refused(
  edit self,
  step: Int,
  choice: Choice?,
  take outbox: Outbox<Int>,
  error: StepError,
) {
  before = (@state(), copy outbox)
  expect @share.start(step, edit @blocks, edit outbox, choice) fails found and found == error
  expect (@state(), outbox) == before
}

test "a step sends and fills only the chosen field" {
  var ours = on_ring(0), theirs = on_ring(1)
  (sent, parcel) = (ours.start(7, field_1), theirs.start(7, field_1)[0])
  expect sizes(sent) == [32] and parcel.values.size == 32
  expect ours.at([4, 0, 0]) == [0, 111, 0]
  expect ours.share.ready() == [] and theirs.share.ready() == []

  cut = Parcel { ..parcel, values: parcel.values[..31] }
  expect ours.receive(cut) fails :bundle_size(1, 0, 32, 31)
  ours.receive(parcel)
  expect ours.at([-1, 0, 0]) == [0, 113, 0] and ours.share.ready() == [0, 1]
  ours.share.finish()
}

test "a choice lasts for one step" {
  var both = [on_ring(0), on_ring(1)]
  _ = run_step(edit both, 7, field_1)

  for edit process in both { process.add_to_interiors((_, _) => 1000) }
  expect sizes(run_step(edit both, 8, none)) == [96, 96]
  expect both[0].at([-1, 0, 0]) == [1013, 1113, 1213]

  for edit process in both { process.add_to_interiors((_, _) => 1000) }
  expect sizes(run_step(edit both, 9, Choice { first: 0, count: 2 })) == [64, 64]
  expect both[0].at([-1, 0, 0]) == [2013, 2113, 1213]
}

test "choosing every field is the same as making no choice" {
  var chosen = [on_ring(0), on_ring(1)], plain = [on_ring(0), on_ring(1)]
  expect run_step(edit chosen, 7, Choice { first: 0, count: 3 }) == run_step(edit plain, 7, none)
  expect chosen.map(process => process.state()) == plain.map(process => process.state())
}

test "a choice that has no fields, or reaches outside the grid's, is refused before the lists" {
  (lowest, highest) = (Int.min_value(), Int.max_value())
  (first, count) = each(
    (0, 0),
    (-1, 2),
    (2, 2),
    (1, highest),
    (0, 4),
    (3, 1),
    (1, -1),
    (highest, highest),
    (lowest, 1),
  )
  (choice, error) = (Choice { first, count }, StepError.invalid_choice(first, count, 3))
  var process = on_ring(0)
  if each(false, true) { process.blocks.clear() }
  process.expect_start_refused(7, choice, process.share.new_outbox(0), error)

  expect process.share.send_sizes(choice) fails found and found == error
  expect process.share.receive_sizes(choice) fails found and found == error
  expect process.share.new_outbox_for(choice, 0) fails found and found == error
  expect process.share.new_inbox_for(choice, 0) fails found and found == error
}

test "a share with no blocks still knows the grid's fields" {
  var share = Share(Grid { ..ring, fields: 3 }, 3, ring_owners, 2)
  var blocks = share.new_blocks(0), outbox = share.new_outbox(0)
  too_many = Choice { first: 2, count: 2 }
  expect share.start(7, edit blocks, edit outbox, too_many) fails :invalid_choice(2, 2, 3)
  expect share.start(7, edit blocks, edit outbox, field_1) == []
}

test "a refused start leaves the step as it was, and doesn't use up its number" {
  var ours = on_ring(0), theirs = on_ring(1)
  _ = ours.start(7, field_1)
  parcel = theirs.start(7, field_1)[0]
  (outbox, no_fields) = (ours.share.new_outbox_for(field_1, 0), Choice { first: 1, count: 0 })
  ours.expect_start_refused(7, field_1, outbox, :step_not_higher(7, 7))
  ours.expect_start_refused(6, field_1, outbox, :step_not_higher(7, 6))
  ours.expect_start_refused(7, no_fields, outbox, :step_not_higher(7, 7))
  ours.expect_start_refused(8, no_fields, outbox, :invalid_choice(1, 0, 3))
  ours.expect_start_refused(8, none, outbox, :bundle_size(0, 1, 96, 32))

  ours.receive(parcel)
  expect ours.at([-1, 0, 0]) == [0, 113, 0]
  _ = ours.start(8)
  _ = ours.start(20)
  var fresh = on_ring(0)
  expect fresh.start(-5)[0].label.step == -5
}

test "a bundle from a process that chose other fields is refused, even if it has the right size" {
  (choice, error) = each<(Choice?, StepError)>(
    (Choice { first: 2, count: 1 }, :other_first_field(1, 2)),
    (Choice { first: 0, count: 1 }, :other_first_field(1, 0)),
    (Choice { first: 1, count: 2 }, :bundle_size(1, 0, 32, 64)),
    (none, :other_first_field(1, 0)),
  )
  var ours = on_ring(0), theirs = on_ring(1)
  _ = ours.start(7, field_1)
  before = ours.state()
  expect ours.receive(theirs.start(7, choice)[0]) fails found and found == error
  expect ours.state() == before
}

test "a label that's built again from its five numbers still says which field was chosen" {
  var ours = on_ring(0), theirs = on_ring(1)
  _ = ours.start(7, Choice { first: 0, count: 1 })
  Parcel { label: sent, values } = theirs.start(7, field_1)[0]
  Label { sender, receiver, step, fingerprint, first_field } = sent
  label = Label { sender, receiver, step, fingerprint, first_field }
  expect ours.receive(Parcel { label, values }) fails :other_first_field(0, 1)
  expect ours.at([-1, 0, 0]) == [0, 0, 0]
}

test "an outbox has to be the size for the step's choice" {
  var process = on_ring(0)
  var outbox = process.share.new_outbox(0)
  process.expect_start_refused(7, field_1, outbox, :bundle_size(0, 1, 32, 96))
  outbox.bundles = process.share.new_outbox_for(Choice { first: 2, count: 1 }, 0).bundles
  process.expect_start_refused(7, field_1, outbox, :scratch_size(32, 96))
}

test "a share gives the sizes and the storage for a choice" {
  (share, choice) = (Share(fork(8), 3, [0, 1, 1], 0), Choice { first: 1, count: 2 })
  expect share.send_sizes(choice) == [640] and share.receive_sizes(choice) == [512]
  expect share.new_outbox_for(choice, 7) == Outbox { bundles: [List.filled(640, 7)], scratch: [] }
  expect share.new_inbox_for(choice, 7) == [List.filled(512, 7)]
}

test "five fields of nine reach a turned neighbor, in another process or in the same one" {
  orientation = Orientation { x: :plus_y, y: :minus_x }
  grid = Grid {
    blocks: [[8, 8, 8], [8, 8, 8]],
    connections: [Connection { block: 0, side: [1, 0, 0], neighbor: 1, orientation }],
    depth: 2,
    fields: 9,
  }

  plan = Plan(grid)
  before = model.numbered_blocks(plan)
  var exchanged = copy before, buffers = plan.new_buffers(0)
  plan.exchange(edit exchanged, edit buffers)

  count = each(2, 1)
  var processes = List.filled_by(count, number => {
    share = Share(grid, count, [0, count - 1], number)
    Process { share, blocks: share.blocks.map(block => before[block]) }
  })

  parcels = run_step(edit processes, 7, Choice { first: 3, count: 5 })
  expect sizes(parcels) == if count == 2 { [640, 640] } else { [] }

  (start, end) = (3 * 12 * 12 * 12, 8 * 12 * 12 * 12)
  for block, values in processes.flat_map(process => process.blocks) {
    expect values[start..end] == exchanged[block][start..end]
    expect values[..start] == before[block][..start] and values[end..] == before[block][end..]
  }
}

// The block wraps onto itself. The first four cases have a message of 100 cells or of 102, and the
// rest have 65,535 values in a field, or a few more.
test "one field is right on both sides of the limits on listing a message's cells" {
  (size, side) = each(
    ([3, 5, 10], [1, 0, 0]),
    ([3, 3, 17], [1, 0, 0]),
    ([50, 2, 2], [0, 1, 1]),
    ([51, 2, 2], [0, 1, 1]),
    ([13, 15, 255], [1, 1, 1]),
    ([14, 14, 254], [1, 1, 1]),
    ([14, 14, 255], [1, 1, 1]),
  )
  connection = Connection { block: 0, side, neighbor: 0 }
  grid = Grid { blocks: [size], connections: [connection], depth: 1, fields: 2 }
  plan = Plan(grid)
  before = model.numbered_blocks(plan)
  var exchanged = copy before, buffers = plan.new_buffers(0)
  plan.exchange(edit exchanged, edit buffers)

  var process = Process { share: Share(grid, 1, [0], 0), blocks: before }
  _ = process.start(7, field_1)
  stride = plan.layouts[0].field_stride()
  expect process.blocks == [before[0][..stride] + exchanged[0][stride..]]
}
