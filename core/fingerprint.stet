// A number on which processes agree if they share the same grid in the same way.

import splitmix
import ./grid { Grid, PlanError }
import ./layout { Layout }
import ./meaning { is_valid }
import ./transfer { Transfer, are_layouts_of, resolve }

// It has 63 bits and isn't negative, so a signed or an unsigned integer can carry it.
internal fn fingerprint_of(grid: Grid, layouts: [Layout], processes: Int, owners: [Int]) -> Int
    fails PlanError {
  proved require is_valid(grid), are_layouts_of(grid, layouts)
  claim succeeds
  claim never panics

  var hash = Hash {}
  hash.add([grid.depth, grid.fields, processes, grid.blocks.size])
  for size in grid.blocks { hash.add(size) }
  hash.add(owners)

  // A sum is the same for any order of the connections, and for either order of their directions.
  var copies = u64(0)
  for number, connection in grid.connections {
    for transfer in resolve(number, connection, layouts) { copies = copies +% hash_of(transfer) }
  }

  Int(splitmix.mix(hash.state +% copies) >> 1)
}

// Covers which cells the transfer copies to which, and nothing about how it was written down.
fn hash_of(transfer: Transfer) -> u64 {
  var hash = Hash {}
  hash.add([transfer.sender, transfer.receiver])
  for region in [transfer.source, transfer.target] {
    hash.add(region.start)
    hash.add(region.end)
  }

  // An axis that's one cell long has no direction to speak of.
  for axis, cells in transfer.source.size() {
    if cells > 1 {
      hash.add([Int(transfer.placement.orientation.direction(axis))])
    }
  }

  hash.state
}

// It has no seed, and splitmix is the same on every target and in every release.
type Hash { state: u64 = 0 }

fn Hash.add(edit self, numbers: [Int]) {
  for number in numbers {
    @state = splitmix.mix(@state +% splitmix.increment +% u64.wrap(number))
  }
}
