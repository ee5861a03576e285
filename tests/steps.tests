// The ticket's cases of a step, from start to finish.

import halo { Cell, Grid, Label, Outbox, Share, StepError }
import ./grids { line, line_owners, ring, ring_owners }

data Process { share: Share, blocks: List<List<Int>>, outbox: Outbox<Int> }
data Parcel { label: Label, values: List<Int> }

// Every interior cell of block b holds 10 + b, and every border cell holds 0.
fn Process.new(grid: Grid, processes: Int, owners: [Int], number: Int) -> Process {
  share = Share(grid, processes, owners, number)
  var process = Process { share, blocks: share.new_blocks(0), outbox: share.new_outbox(0) }
  process.set_interiors(block => 10 + block)
  process
}

fn on_ring(number: Int) -> Process { Process(ring, 2, ring_owners, number) }
fn on_line(number: Int) -> Process { Process(line, 4, line_owners, number) }

fn Process.set_interiors(edit self, value_of: fn(Int) -> Int) {
  for place, layout in @share.layouts {
    for cell in layout.interior().cells() {
      @blocks[place][layout.index(0, cell)] = value_of(@share.blocks[place])
    }
  }
}

fn Process.at(self, block: Int, cell: Cell) -> Int {
  place = @share.place_of(block) else panic("it's another process's block")
  @blocks[place][@share.layouts[place].index(0, cell)]
}

fn Process.start(edit self, step: Int) -> List<Parcel> {
  labels = @share.start(step, edit @blocks, edit @outbox)
  List.filled_by(labels.size, at => Parcel { label: labels[at], values: @outbox.bundles[at] })
}

// All that a caller can see.
fn Process.state(self) -> (Int?, List<Int>, List<Int>, List<List<Int>>, Outbox<Int>) {
  (@share.step, @share.awaited(), @share.ready(), @blocks, @outbox)
}

test "a start packs the bundles, and fills the borders between the process's own blocks" {
  var process = on_ring(0)
  parcels = process.start(7)
  expect parcels.map(parcel => parcel.label)
    == [Label { sender: 0, receiver: 1, step: 7, fingerprint: process.share.fingerprint }]
  expect parcels[0].values == List.filled(16, 10) + List.filled(16, 11)
  expect process.at(0, [4, 0, 0]) == 11 and process.at(0, [-1, 0, 0]) == 0
  expect process.at(1, [-1, 0, 0]) == 10
  expect process.share.awaited() == [1] and process.share.ready() == []
  expect process.share.finish() fails :still_awaited(1)
}

test "a process that owns every block is ready straight after its start" {
  var process = Process(ring, 1, [0, 0, 0, 0], 0)
  expect process.share.ready() == []
  expect process.start(7) == []
  expect process.share.ready() == [0, 1, 2, 3] and process.share.awaited() == []
  expect process.at(0, [-1, 0, 0]) == 13 and process.at(3, [4, 0, 0]) == 10
  process.share.finish()
}

test "a process with no blocks can start and finish at once" {
  var process = on_line(3)
  expect process.start(7) == []
  expect process.share.ready() == [] and process.share.awaited() == []
  process.share.finish()
}

test "before the first start, nothing is ready and everything is awaited" {
  share = on_line(0).share
  expect share.step is none and share.ready() == [] and share.awaited() == [1, 2]
  expect share.finish() fails :still_awaited(1)
}

fn Process.expect_start_refused(edit self, error: StepError, words: Str) {
  before = @state()
  expect @start(8) fails found and found == error
  expect @state() == before and "{error}" == words
}

test "a start refuses lists of the wrong size, and changes nothing" {
  var process = on_line(0)
  _ = process.start(7)
  process.set_interiors(_ => 99)

  process.outbox.scratch.push(0)
  process.expect_start_refused(
    :scratch_size(64, 65),
    "the scratch list needs 64 values, but has 65",
  )
  _ = process.outbox.bundles[1].pop()
  process.expect_start_refused(
    :bundle_size(0, 2, 16, 15),
    "the bundle from process 0 to process 2 needs 16 values, but has 15",
  )
  process.outbox.bundles.push([])
  process.expect_start_refused(
    :bundle_count(2, 3),
    "the share sends 2 bundles, but the outbox has 3",
  )
  process.blocks[2].push(0)
  process.expect_start_refused(:block_size(3, 216, 217), "block 3 needs 216 values, but has 217")
  _ = process.blocks.pop()
  process.expect_start_refused(:block_count(3, 2), "the share needs 3 blocks, but was given 2")
}
