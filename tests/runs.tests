// Bundles from another run of the same setup, or for a second set of blocks.

import halo { Grid, Share }
import ./choices { Process, on_ring }
import ./grids { ring, ring_owners }

// There's no way to tell a share its run yet.
fn share_in_run(grid: Grid, processes: Int, owners: [Int], process: Int, _run: Int) -> Share {
  Share(grid, processes, owners, process)
}

// A process of the ring, with `extra` added to every interior value.
fn in_run(run: Int, number: Int, extra: Int = 0) -> Process {
  var process = on_ring(number)
  process.share = share_in_run(Grid { ..ring, fields: 3 }, 2, ring_owners, number, run)
  process.add_to_interiors((_, _) => extra)
  process
}

test "after a restart, the old run's bundle is refused and the new one is taken" {
  var stopped = in_run(1, 1)
  stale = stopped.start(7)[0]

  var ours = in_run(2, 0, 1000), theirs = in_run(2, 1, 1000)
  _ = ours.start(7)
  parcel = theirs.start(7)[0]
  expect ours.receive(stale) fails :other_fingerprint(_, _)
  expect ours.share.awaited() == [1] and ours.share.ready() == []
  expect ours.at([-1, 0, 0]) == [0, 0, 0]

  ours.receive(parcel)
  expect ours.at([-1, 0, 0]) == [1013, 1113, 1213]
  ours.share.finish()
}

test "two sets of blocks with their own run numbers can be in the same step" {
  var ours = [in_run(1, 0), in_run(2, 0, 1000)], theirs = [in_run(1, 1), in_run(2, 1, 1000)]
  parcels = [theirs[0].start(9)[0], theirs[1].start(9)[0]]
  for edit process in ours { _ = process.start(9) }
  for set, edit process in ours {
    expect process.receive(parcels[1 - set]) fails :other_fingerprint(_, _)
    process.receive(parcels[set])
  }

  expect ours.map(process => process.at([-1, 0, 0])[0]) == [13, 1013]
}
