// A step from start to finish: what it sends, fills and refuses, and which blocks are ready.

import halo { Connection, Grid, Label, Orientation, Share, StepError }
import ./grids { ring, ring_owners }
import ./model
import ./processes { Parcel, Process, on_line, on_ring }

test "a start packs the bundles, and fills the borders between the process's own blocks" {
  var process = on_ring(0)
  parcels = process.start(7)
  fingerprint = process.share.fingerprint
  expect parcels.map(parcel => parcel.label)
    == [Label { sender: 0, receiver: 1, step: 7, fingerprint, first_field: 0 }]
  expect parcels[0].values == List.filled(16, 10) + List.filled(16, 11)
  expect process.at(0, [4, 0, 0]) == [11] and process.at(0, [-1, 0, 0]) == [0]
  expect process.at(1, [-1, 0, 0]) == [10]
  expect process.share.awaited() == [1] and process.share.ready() == []
  expect process.share.finish() fails :still_awaited(1)
}

test "a process that owns every block is ready straight after its start" {
  var process = Process(Share(ring, 1, [0, 0, 0, 0], 0))
  expect process.share.ready() == []
  expect process.start(7) == []
  expect process.share.ready() == [0, 1, 2, 3] and process.share.awaited() == []
  expect process.at(0, [-1, 0, 0]) == [13] and process.at(3, [4, 0, 0]) == [10]
  process.share.finish()
}

test "a process with no blocks can start and finish at once" {
  var process = on_line(3)
  expect process.start(7) == []
  expect process.share.ready() == [] and process.share.awaited() == []
  process.share.finish()
}

test "a block with no connections is ready straight after the start, and is left alone" {
  grid = Grid { ..ring, blocks: ring.blocks + [[2, 3, 5]], fields: 3 }
  var process = Process(Share(grid, 2, ring_owners + [0], 0))
  expect process.share.blocks == [0, 1, 4] and process.share.ready() == []

  before = copy process.blocks[2]
  _ = process.start(7)
  expect process.share.ready() == [4] and process.share.awaited() == [1]
  expect before.size == 420 and process.blocks[2] == before
}

test "before the first start, nothing is ready and everything is awaited" {
  share = on_line(0).share
  expect share.step is none and share.ready() == [] and share.awaited() == [1, 2]
  expect share.finish() fails :still_awaited(1)
}

test "a start refuses lists of the wrong size, and changes nothing" {
  var process = on_line(0)
  _ = process.start(7)
  process.set_interiors(99)

  process.outbox.scratch.push(0)
  process.expect_start_refused(8, none, :scratch_size(64, 65))
  _ = process.outbox.bundles[1].pop()
  process.expect_start_refused(8, none, :bundle_size(0, 2, 16, 15))
  process.outbox.bundles.push([])
  process.expect_start_refused(8, none, :bundle_count(2, 3))
  process.blocks[2].push(0)
  process.expect_start_refused(8, none, :block_size(3, 216, 217))
  _ = process.blocks.pop()
  process.expect_start_refused(8, none, :block_count(3, 2))
}

test "a start's number has to be higher than the last one's, and is checked before the lists" {
  var ours = on_ring(0), theirs = on_ring(1)
  _ = ours.start(7)
  ours.receive(theirs.start(7)[0])
  ours.set_interiors(99)
  if each(false, true) { ours.blocks.clear() }

  step = each(7, 6, -3, Int.min_value())
  error = StepError.step_not_higher(7, step)
  ours.expect_start_refused(step, none, error)
  expect "{error}" == "the step's number has to be higher than 7, but is {step}"
}

test "the first start may have any number, and later ones may skip some" {
  var process = on_ring(0)
  _ = process.start(each(Int.min_value(), -5, 0, 19))
  _ = process.start(20)
  _ = process.start(Int.max_value())
  expect process.start(Int.min_value()) fails :step_not_higher(_, _)
}

test "a start that's refused for its lists doesn't use up its number" {
  var process = on_ring(0)
  process.outbox.scratch.push(0)
  expect process.start(7) fails :scratch_size(32, 33)
  _ = process.outbox.scratch.pop()
  expect process.start(7)[0].label.step == 7
}

fn relisted_ring() -> Grid {
  turned = ring.connections.reversed().map(connection => model.from_other_end(ring, connection))
  Grid {
    ..ring,
    connections: turned.map(connection => Connection { ..connection, is_partial: true }),
  }
}

test "a border gets what the interior had at the start, however the sender lists the ring" {
  var ours = on_ring(0), theirs = Process(Share(each(ring, relisted_ring()), 2, ring_owners, 1))
  expect ours.share.fingerprint == theirs.share.fingerprint
  (sent, parcels) = (ours.start(7), theirs.start(7))
  expect sent[0].values.size == 32 and parcels[0].values.size == 32
  ours.set_interiors(99)
  theirs.set_interiors(99)

  ours.receive(parcels[0])
  expect ours.at(0, [-1, 0, 0]) == [13] and ours.at(0, [4, 0, 0]) == [11]
  expect ours.at(1, [-1, 0, 0]) == [10] and ours.at(1, [4, 0, 0]) == [12]
  expect ours.share.ready() == [0, 1] and ours.share.awaited() == []
  expect ours.share.layouts[0].interior()
    .cells()
    .all(cell => ours.at(0, cell) == [99] and ours.at(1, cell) == [99])
  ours.share.finish()

  theirs.receive(sent[0])
  expect theirs.at(2, [-1, 0, 0]) == [11] and theirs.at(3, [4, 0, 0]) == [10]
}

test "blocks become ready as their bundles arrive, and a step goes on after a failed finish" {
  var process = on_line(0), first = on_line(1), second = on_line(2)
  _ = process.start(7)
  expect process.share.ready() == [2] and process.share.awaited() == [1, 2]
  expect process.share.finish() fails :still_awaited(1)

  process.receive(second.start(7)[0])
  expect process.share.ready() == [2, 3] and process.share.awaited() == [1]
  expect process.share.finish() fails :still_awaited(1)

  process.receive(first.start(7)[0])
  expect process.share.ready() == [1, 2, 3] and process.share.awaited() == []
  process.share.finish()
  expect process.at(1, [-1, 0, 0]) == [10] and process.at(3, [4, 0, 0]) == [14]
}

test "a bundle that's misdirected, early, repeated or cut short is refused, and changes nothing" {
  var process = on_line(0), first = on_line(1), second = on_line(2)
  (own, from_first, from_second) = (process.start(7)[0], first.start(7)[0], second.start(7)[0])
  first.set_interiors(80)
  early = first.start(8)[0]
  process.receive(from_second)

  process.expect_refused(own, :other_receiver(0, 1))
  process.expect_refused(
    Parcel { ..from_first, label: Label { ..from_first.label, sender: 3 } },
    :unknown_sender(3),
  )
  process.expect_refused(early, :other_step(7, 8))
  process.expect_refused(
    Parcel { ..from_second, values: List.filled(16, 5) },
    :already_received(2, 7),
  )
  process.expect_refused(from_second, :already_received(2, 7))
  process.expect_refused(
    Parcel { ..from_first, values: from_first.values[..15] },
    :bundle_size(1, 0, 16, 15),
  )
  process.receive(from_first)
  process.share.finish()
  process.expect_refused(from_first, :already_received(1, 7))
  expect process.at(1, [-1, 0, 0]) == [10]

  _ = process.start(8)
  expect process.share.awaited() == [1, 2] and process.share.ready() == [2]
  process.expect_refused(from_second, :other_step(8, 7))
  process.receive(early)
  expect process.at(1, [-1, 0, 0]) == [80] and process.share.ready() == [1, 2]
}

test "a bundle with every fault is refused for the first of them" {
  var process = on_line(0), second = on_line(2)
  _ = process.start(7)
  process.receive(second.start(7)[0])
  _ = process.blocks[2].pop()

  fingerprint = process.share.fingerprint
  stranger = each(Int.min_value(), -1, 0, 3, 4)
  var parcel = Parcel {
    label: Label { sender: stranger, receiver: 1, step: 6, fingerprint: -1, first_field: 1 },
    values: [],
  }

  process.expect_refused(parcel, :other_fingerprint(fingerprint, -1))
  parcel.label.fingerprint = fingerprint
  process.expect_refused(parcel, :other_receiver(0, 1))
  parcel.label.receiver = 0
  process.expect_refused(parcel, :unknown_sender(stranger))
  parcel.label.sender = 2
  process.expect_refused(parcel, :other_step(7, 6))
  parcel.label.step = 7
  process.expect_refused(parcel, :already_received(2, 7))
  parcel.label.sender = 1
  process.expect_refused(parcel, :other_first_field(0, 1))
  parcel.label.first_field = 0
  process.expect_refused(parcel, :bundle_size(1, 0, 16, 0))
  parcel.values = List.filled(16, 5)
  process.expect_refused(parcel, :block_size(3, 216, 215))
  process.blocks.clear()
  process.expect_refused(parcel, :block_count(3, 0))
}

test "a bundle is refused before the first start" {
  var ours = on_ring(0), theirs = on_ring(1)
  ours.expect_refused(theirs.start(0)[0], :other_step(none, 0))
}

test "a start begins afresh, even if the last step hadn't finished" {
  var process = on_line(0), second = on_line(2)
  _ = process.start(7)
  process.receive(second.start(7)[0])
  _ = process.start(each(8, 20))
  expect process.share.awaited() == [1, 2] and process.share.ready() == [2]
}

test "processes with other owners or another turn refuse each other's bundles" {
  var twisted = copy ring
  twisted.connections[3].orientation = Orientation { y: :minus_y, z: :minus_z }
  var ours = on_ring(0)
  var theirs = Process(each(Share(ring, 2, [0, 1, 1, 0], 1), Share(twisted, 2, ring_owners, 1)))
  (sent, parcels) = (ours.start(7), theirs.start(7))
  expect sent[0].values.size == 32 and parcels[0].values.size == 32

  (our_print, their_print) = (ours.share.fingerprint, theirs.share.fingerprint)
  ours.expect_refused(parcels[0], :other_fingerprint(our_print, their_print))
  theirs.expect_refused(sent[0], :other_fingerprint(their_print, our_print))
}

const words: List<(StepError, Text)> = [
  (:invalid_choice(1, 4, 3), "can't choose 4 fields from field 1, in a grid that has 3"),
  (
    :other_fingerprint(5, 6),
    "the bundle has the fingerprint 6 and not 5, so it's from another run, or its grid or its owners differ",
  ),
  (:other_receiver(0, 1), "the bundle is for process 1, and not 0"),
  (:unknown_sender(3), "process 3 has nothing for this share"),
  (:other_step(7, 8), "the bundle is for step 8, and not 7"),
  (:other_step(none, 8), "the bundle is for step 8, but no step has started"),
  (:already_received(2, 7), "the bundle from process 2 has already been received in step 7"),
  (:other_first_field(1, 2), "the bundle starts at field 2, but this step starts at field 1"),
  (:block_count(3, 2), "the share needs 3 blocks, but was given 2"),
  (:block_size(3, 216, 217), "block 3 needs 216 values, but has 217"),
  (:bundle_count(2, 3), "the share sends 2 bundles, but the outbox has 3"),
  (
    :bundle_size(0, 2, 16, 15),
    "the bundle from process 0 to process 2 needs 16 values, but has 15",
  ),
  (:scratch_size(64, 65), "the scratch list needs 64 values, but has 65"),
  (:still_awaited(1), "the bundle from process 1 is still awaited"),
]

test "a refusal is put into words" {
  for (error, text) in words { expect "{error}" == text }
}
