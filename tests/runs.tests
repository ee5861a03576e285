// Bundles from another run of the same setup, or for a second set of blocks.

import halo { Grid, Share }
import sim
import ./grids { ring, ring_owners }
import ./processes { Process, on_ring, run_step }
import ./random { any_small_lattice, relisted }

test "after a restart, the old run's bundle is refused and the new one is taken" {
  var stopped = on_ring(1, fields: 3, run: 1)
  stale = stopped.start(7)[0]

  var ours = on_ring(0, fields: 3, run: 2), theirs = on_ring(1, fields: 3, run: 2)
  ours.add_to_interiors(1000)
  theirs.add_to_interiors(1000)
  _ = ours.start(7)
  parcel = theirs.start(7)[0]
  expect ours.receive(stale) fails :other_fingerprint(_, _)
  expect ours.share.awaited() == [1] and ours.share.ready() == []
  expect ours.at(0, [-1, 0, 0]) == [0, 0, 0]

  ours.receive(parcel)
  expect ours.at(0, [-1, 0, 0]) == [1013, 1113, 1213]
  ours.share.finish()
}

test "two sets of blocks with their own run numbers can be in the same step" {
  var ours = [1, 2].map(run => on_ring(0, fields: 3, run: run))
  var theirs = [1, 2].map(run => on_ring(1, fields: 3, run: run))
  ours[1].add_to_interiors(1000)
  theirs[1].add_to_interiors(1000)
  parcels = [theirs[0].start(9)[0], theirs[1].start(9)[0]]
  for edit process in ours { _ = process.start(9) }
  for set, edit process in ours {
    expect process.receive(parcels[1 - set]) fails :other_fingerprint(_, _)
    process.receive(parcels[set])
  }

  expect ours.map(process => process.at(0, [-1, 0, 0])[0]) == [13, 1013]
}

test "a share that's given no run number is in run 0" {
  var both = [
    Process(Share(Grid { ..ring, fields: 3 }, 2, ring_owners, 0)),
    on_ring(1, fields: 3, run: 0),
  ]
  expect both[0].share.fingerprint == both[1].share.fingerprint
  _ = run_step(edit both, 7, none)
}

test "even the lowest and highest run numbers have fingerprints of their own" {
  var prints = Set<Int>(), bundles = Set<List<Int>>()
  for run in [0, 1, -1, Int.min_value(), Int.max_value()] {
    var process = on_ring(1, fields: 3, run: run)
    prints.add(process.share.fingerprint)
    bundles.add(process.start(7)[0].values)
  }

  expect prints.size == 5 and prints.all(number => number >= 0)
  expect bundles.map(values => Int(values.size)) == [96]
}

// Processes on different versions have to agree on these.
test "runs have the same fingerprint when they're a whole period apart" {
  period = 9_172_280_023_384_029_625
  run = each(0, period, -period)
  expect on_ring(0, fields: 3, run: run).share.fingerprint == 4_161_107_651_290_179_094
  expect on_ring(0, fields: 3, run: period - 1).share.fingerprint == 4_110_015_637_819_432_910
}

// Each value is its own position in its block's list.
fn numbered(take share: Share) -> Process {
  blocks = share.layouts.map(layout => List.filled_by(layout.value_count(), at => Int(at)))
  Process.holding(share, blocks)
}

// The other run is this one, any other, or one that differs from it in a single bit.
test "a bundle is taken just when it's from this run, and has the same values in any" (
  run: Int,
  any_run: Int,
  _seed: u64,
) {
  other_run = sim.one_of([run, any_run, Int.wrap(u64.wrap(run) ^ (u64(1) << Sim.below(64)))])
  grid = any_small_lattice()
  owners = grid.blocks.map(_ => Int(Sim.below(2)))
  var ours = numbered(Share(grid, 2, owners, 0, run))
  var theirs = numbered(Share(grid, 2, owners, 1, run))
  var other = numbered(Share(relisted(grid), 2, owners, 1, other_run))
  _ = ours.start(7)
  (before, expected) = (ours.state(), theirs.start(7))
  for at, parcel in other.start(7) {
    expect parcel.values == expected[at].values and parcel.label.fingerprint >= 0
    if other_run == run {
      ours.receive(parcel)
    } else {
      expect ours.receive(parcel) fails :other_fingerprint(_, _)
      expect ours.state() == before
    }
  }
}
