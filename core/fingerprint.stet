// A number on which processes agree if they share the same grid in the same way, in the same run.

import splitmix
import ./grid { Grid }
import ./layout { Layout }
import ./meaning { is_valid }
import ./transfer { Transfer, are_layouts_of, directions_of }

// It has 63 bits and isn't negative, so a signed or an unsigned integer can carry it.
pub type Fingerprint = Int where it >= 0

// There are twice as many run numbers as fingerprints, so those that are this far apart have to
// share one. It's a little over 9 * 10^18, and isn't round, so that no caller will happen on it.
const run_period = 0x7f4a_7c15_9e37_79b9

// Takes the fingerprint for run 0, and returns that for this run. A hash could give any two runs
// the same one, so the run is added instead.
internal fn in_run(setup: Fingerprint, run: Int) -> Fingerprint {
  Int((i128(setup) + run.floor_mod(run_period)) % (1 << 63))
}

// Returns the fingerprint for run 0.
internal fn fingerprint_of(
  grid: Grid,
  layouts: [Layout],
  processes: Int,
  owners: [Int],
) -> Fingerprint {
  proved require is_valid(grid), are_layouts_of(grid, layouts)
  claim never panics

  var hash = Hash {}
  hash.add([grid.depth, grid.fields, processes, grid.blocks.size])
  for size in grid.blocks { hash.add(size) }
  hash.add(owners)

  // A sum is the same for any order of the connections, and for either order of their directions.
  var copies = u64(0)
  for number in 0..grid.connections.size {
    for transfer in directions_of(grid, number, layouts) { copies = copies +% hash_of(transfer) }
  }

  Int(splitmix.mix(hash.state +% copies) >> 1)
}

// Covers which cells the transfer copies to which, and nothing about how it was written down.
fn hash_of(transfer: Transfer) -> u64 {
  var hash = Hash {}
  hash.add([transfer.sender, transfer.receiver])
  for region in [transfer.source, transfer.target] {
    hash.add(region.start)
    hash.add(region.end)
  }

  // An axis that's one cell long has no direction to speak of.
  for axis, cells in transfer.source.size() {
    if cells > 1 {
      hash.add([Int(transfer.placement.orientation.direction(axis))])
    }
  }

  hash.state
}

// It has no seed, and splitmix is the same on every target and in every release.
type Hash { state: u64 = 0 }

fn Hash.add(edit self, numbers: [Int]) {
  for number in numbers {
    @state = splitmix.mix(@state +% splitmix.increment +% u64.wrap(number))
  }
}
