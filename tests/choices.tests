// Steps that copy only some of the fields.

import halo { Choice, Connection, Grid, Label, Orientation, Outbox, Plan, Share, StepError }
import ./grids { fork, ring, ring_owners }
import ./model
import ./processes { Parcel, Process, finish_step, on_ring, run_step }

const field_1 = Choice { first: 1, count: 1 }

fn sizes(parcels: [Parcel]) -> List<Int> { parcels.map(parcel => Int(parcel.values.size)) }

test "a step sends and fills only the chosen field" {
  var ours = on_ring(0, fields: 3), theirs = on_ring(1, fields: 3)
  (sent, parcel) = (ours.start_choosing(7, field_1), theirs.start_choosing(7, field_1)[0])
  expect sizes(sent) == [32] and parcel.values.size == 32
  expect ours.at(0, [4, 0, 0]) == [0, 111, 0]
  expect ours.share.ready() == [] and theirs.share.ready() == []

  cut = Parcel { ..parcel, values: parcel.values[..31] }
  expect ours.receive(cut) fails :bundle_size(1, 0, 32, 31)
  ours.receive(parcel)
  expect ours.at(0, [-1, 0, 0]) == [0, 113, 0] and ours.share.ready() == [0, 1]
  ours.share.finish()
}

test "a choice lasts for one step" {
  var both = [on_ring(0, fields: 3), on_ring(1, fields: 3)]
  _ = run_step(edit both, 7, field_1)

  for edit process in both { process.add_to_interiors(1000) }
  expect sizes(run_step(edit both, 8, none)) == [96, 96]
  expect both[0].at(0, [-1, 0, 0]) == [1013, 1113, 1213]

  for edit process in both { process.add_to_interiors(1000) }
  expect sizes(run_step(edit both, 9, Choice { first: 0, count: 2 })) == [64, 64]
  expect both[0].at(0, [-1, 0, 0]) == [2013, 2113, 1213]
}

test "choosing every field is the same as making no choice" {
  var chosen = [on_ring(0, fields: 3), on_ring(1, fields: 3)]
  var plain = [on_ring(0, fields: 3), on_ring(1, fields: 3)]
  expect run_step(edit chosen, 7, Choice { first: 0, count: 3 }) == run_step(edit plain, 7, none)
  expect chosen.map(process => process.state()) == plain.map(process => process.state())
}

test "one process may choose every field while another makes no choice" {
  var both = [on_ring(0, fields: 3), on_ring(1, fields: 3)]
  parcels = both[0].start(7, Choice { first: 0, count: 3 }) + both[1].start(7)
  finish_step(edit both, parcels)
  expect sizes(parcels) == [96, 96]
  expect both[0].at(0, [-1, 0, 0]) == [13, 113, 213]
  expect both[1].at(2, [-1, 0, 0]) == [11, 111, 211]
}

test "one outbox serves every choice that has as many fields" {
  (field_0, field_2) = (Choice { first: 0, count: 1 }, Choice { first: 2, count: 1 })
  var both = [on_ring(0, fields: 3), on_ring(1, fields: 3)]
  for edit process in both { process.renew_outbox(field_0) }

  first = both[0].start(7, field_2) + both[1].start(7, field_2)
  finish_step(edit both, first)
  expect both[0].at(0, [-1, 0, 0]) == [0, 0, 213]

  second = both[0].start(8, field_0) + both[1].start(8, field_0)
  finish_step(edit both, second)
  expect both[0].at(0, [-1, 0, 0]) == [13, 0, 213]
}

test "a choice that has no fields, or reaches outside the grid's, is refused before the lists" {
  (lowest, highest) = (Int.min_value(), Int.max_value())
  (first, count) = each(
    (0, 0),
    (-1, 2),
    (2, 2),
    (1, highest),
    (0, 4),
    (3, 1),
    (1, -1),
    (highest, highest),
    (lowest, 1),
  )
  (choice, error) = (Choice { first, count }, StepError.invalid_choice(first, count, 3))
  var process = on_ring(0, fields: 3)
  if each(false, true) { process.blocks.clear() }
  process.expect_start_refused(7, choice, error)

  expect process.share.send_sizes(choice) fails found and found == error
  expect process.share.receive_sizes(choice) fails found and found == error
  expect process.share.new_outbox_for(choice, 0) fails found and found == error
  expect process.share.new_inbox_for(choice, 0) fails found and found == error
}

test "a share with no blocks still knows the grid's fields" {
  var share = Share(Grid { ..ring, fields: 3 }, 3, ring_owners, 2)
  var blocks = share.new_blocks(0), outbox = share.new_outbox(0)
  too_many = Choice { first: 2, count: 2 }
  expect share.start(7, edit blocks, edit outbox, too_many) fails :invalid_choice(2, 2, 3)
  expect share.start(7, edit blocks, edit outbox, field_1) == []
}

test "a refused start leaves the step as it was, and doesn't use up its number" {
  var ours = on_ring(0, fields: 3), theirs = on_ring(1, fields: 3)
  _ = ours.start_choosing(7, field_1)
  parcel = theirs.start_choosing(7, field_1)[0]
  no_fields = Choice { first: 1, count: 0 }
  ours.renew_outbox(field_1)
  ours.expect_start_refused(7, field_1, :step_not_higher(7, 7))
  ours.expect_start_refused(6, field_1, :step_not_higher(7, 6))
  ours.expect_start_refused(7, no_fields, :step_not_higher(7, 7))
  ours.expect_start_refused(8, no_fields, :invalid_choice(1, 0, 3))
  ours.expect_start_refused(8, none, :bundle_size(0, 1, 96, 32))

  ours.receive(parcel)
  expect ours.at(0, [-1, 0, 0]) == [0, 113, 0]
  _ = ours.start_choosing(8, none)
  _ = ours.start(20)
  var fresh = on_ring(0, fields: 3)
  expect fresh.start(-5)[0].label.step == -5
}

test "a bundle from a process that chose other fields is refused, even if it has the right size" {
  (choice, error) = each<(Choice?, StepError)>(
    (Choice { first: 2, count: 1 }, :other_first_field(1, 2)),
    (Choice { first: 0, count: 1 }, :other_first_field(1, 0)),
    (Choice { first: 1, count: 2 }, :bundle_size(1, 0, 32, 64)),
    (none, :other_first_field(1, 0)),
  )
  var ours = on_ring(0, fields: 3), theirs = on_ring(1, fields: 3)
  _ = ours.start_choosing(7, field_1)
  ours.expect_refused(theirs.start_choosing(7, choice)[0], error)
}

test "a label that's built again from its five numbers still says which field was chosen" {
  var ours = on_ring(0, fields: 3), theirs = on_ring(1, fields: 3)
  _ = ours.start_choosing(7, Choice { first: 0, count: 1 })
  Parcel { label: sent, values } = theirs.start_choosing(7, field_1)[0]
  Label { sender, receiver, step, fingerprint, first_field } = sent
  label = Label { sender, receiver, step, fingerprint, first_field }
  expect ours.receive(Parcel { label, values }) fails :other_first_field(0, 1)
  expect ours.at(0, [-1, 0, 0]) == [0, 0, 0]
}

test "an outbox has to be the size for the step's choice" {
  var process = on_ring(0, fields: 3)
  process.expect_start_refused(7, field_1, :bundle_size(0, 1, 32, 96))
  process.outbox.bundles = process.share.new_outbox_for(Choice { first: 2, count: 1 }, 0).bundles
  process.expect_start_refused(7, field_1, :scratch_size(32, 96))
}

test "a share gives the sizes and the storage for a choice" {
  (share, choice) = (Share(fork(8, fields: 3), 3, [0, 1, 1], 0), Choice { first: 1, count: 2 })
  expect share.send_sizes(choice) == [640] and share.receive_sizes(choice) == [512]
  expect share.new_outbox_for(choice, 7) == Outbox { bundles: [List.filled(640, 7)], scratch: [] }
  expect share.new_inbox_for(choice, 7) == [List.filled(512, 7)]
}

test "five fields of nine reach a turned neighbor, in another process or in the same one" {
  orientation = Orientation { x: :plus_y, y: :minus_x }
  grid = Grid {
    blocks: [[8, 8, 8], [8, 8, 8]],
    connections: [Connection { block: 0, side: [1, 0, 0], neighbor: 1, orientation }],
    depth: 2,
    fields: 9,
  }

  plan = Plan(grid)
  before = model.numbered_blocks(plan)
  var exchanged = copy before, buffers = plan.new_buffers(0)
  plan.exchange(edit exchanged, edit buffers)

  count = each(2, 1)
  var processes = List.filled_by(count, number => {
    share = Share(grid, count, [0, count - 1], number)
    Process.holding(share, share.blocks.map(block => before[block]))
  })

  parcels = run_step(edit processes, 7, Choice { first: 3, count: 5 })
  expect sizes(parcels) == if count == 2 { [640, 640] } else { [] }

  (start, end) = (3 * 12 * 12 * 12, 8 * 12 * 12 * 12)
  for block, values in processes.flat_map(process => process.blocks) {
    expect values[start..end] == exchanged[block][start..end]
    expect values[..start] == before[block][..start] and values[end..] == before[block][end..]
  }
}

test "a side that's joined to its own mirror image gets only the chosen field" {
  orientation = Orientation { x: :minus_x }
  fold = Connection { block: 0, side: [1, 0, 0], neighbor: 0, orientation }
  share = Share(Grid { blocks: [[4, 4, 4]], connections: [fold], depth: 2, fields: 2 }, 1, [0], 0)
  var before = share.new_blocks(-1)
  for cell in share.layouts[0].interior().cells() {
    for field in 0..2 {
      before[0][share.layouts[0].index(field, cell)] = 100 * field + cell[0]
    }
  }

  var process = Process.holding(share, before)
  expect process.start_choosing(7, field_1) == [] and process.share.ready() == [0]
  is_changed = List.filled_by(before[0].size, at => process.blocks[0][at] != before[0][at])
  expect is_changed.count(changed => changed) == 32
  expect process.at(0, [4, 0, 0]) == [-1, 103] and process.at(0, [5, 0, 0]) == [-1, 102]
}

// The block wraps onto itself. The first four cases have a message of 100 cells or of 102, and the
// rest have 65,535 values in a field, or a few more.
test "one field is right on both sides of the limits on listing a message's cells" {
  (size, side) = each(
    ([3, 5, 10], [1, 0, 0]),
    ([3, 3, 17], [1, 0, 0]),
    ([50, 2, 2], [0, 1, 1]),
    ([51, 2, 2], [0, 1, 1]),
    ([13, 15, 255], [1, 1, 1]),
    ([14, 14, 254], [1, 1, 1]),
    ([14, 14, 255], [1, 1, 1]),
  )
  connection = Connection { block: 0, side, neighbor: 0 }
  grid = Grid { blocks: [size], connections: [connection], depth: 1, fields: 2 }
  plan = Plan(grid)
  before = model.numbered_blocks(plan)
  var exchanged = copy before, buffers = plan.new_buffers(0)
  plan.exchange(edit exchanged, edit buffers)

  var process = Process.holding(Share(grid, 1, [0], 0), before)
  _ = process.start_choosing(7, field_1)
  stride = plan.layouts[0].field_stride()
  expect process.blocks == [before[0][..stride] + exchanged[0][stride..]]
}
