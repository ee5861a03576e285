import halo { Connection, Grid, Orientation, Share }
import sim
import ./grids { ring, ring_owners }
import ./model { Link }
import ./random { any_grid, any_small_lattice, relisted }

// These were worked out once. If they change, processes on different versions refuse each other.
test "a fingerprint is the same each time, and in every process" {
  process = each(0, 1)
  expect Share(ring, 2, ring_owners, process).fingerprint == 4_451_343_371_271_352_166
  expect Share(ring, 2, ring_owners, process, run: -1).fingerprint == 4400251357800605982
}

test "a fingerprint covers the blocks, depth, fields, processes and owners" {
  // Nothing is connected, so no difference can show in a connection instead.
  grid = Grid { blocks: [[4, 4, 4], [4, 4, 5]], connections: [], depth: 1 }
  shares: List<Share> = [
    Share(grid, 2, [0, 1], 0),
    Share(grid, 2, [1, 0], 0),
    Share(grid, 2, [0, 0], 0),
    Share(grid, 3, [0, 1], 0),
    Share(Grid { ..grid, depth: 2 }, 2, [0, 1], 0),
    Share(Grid { ..grid, fields: 2 }, 2, [0, 1], 0),
    Share(Grid { ..grid, blocks: [[4, 4, 4], [4, 5, 4]] }, 2, [0, 1], 0),
    Share(Grid { ..grid, blocks: [[4, 4, 5], [4, 4, 4]] }, 2, [0, 1], 0),
    Share(Grid { ..grid, blocks: [[4, 4, 4]] }, 2, [0], 0),
  ]

  expect Set.of(shares.map(share => share.fingerprint)).size == shares.size
}

// The share has no blocks, so all of the connections are between another process's.
fn fingerprint(grid: Grid) -> Int {
  Share(grid, 2, List.filled(grid.blocks.size, 1), 0).fingerprint
}

test "fingerprints are equal just when their connections mirror the same cells" {
  // With a depth of 1 or a thin block, different turns can mirror the same cells.
  (depth, size) = each((1, [1, 1, 1]), (1, [1, 2, 2]), (1, [2, 2, 2]), (2, [2, 2, 2]))
  neighbor = each(0, 1)
  var seen = Map<Int, Set<Link>>()
  for side in [[1, 0, 0], [0, -1, 0], [1, -1, 0], [1, 1, -1]] {
    for orientation in Orientation.all() {
      for slide in 0..2 {
        offset = [0, 0, if side[2] == 0 { slide } else { 0 }]
        connection = Connection { block: 0, side, neighbor, orientation, offset, is_partial: true }
        grid = Grid { blocks: [size, size], connections: [connection], depth }
        number = fingerprint(grid) catch _ { continue }
        links = Set.of(model.links(grid, connection))
        expect seen.all((other, other_links) => (other == number) == (other_links == links))
        seen[number] = links
      }
    }
  }

  expect seen.size > 20
}

test "a fingerprint doesn't depend on the connections' order, ends or marks" (
  is_lattice: Bool,
  _seed: u64,
) {
  grid = if is_lattice { any_small_lattice() } else { any_grid() }
  var other = relisted(grid)
  for edit connection in other.connections {
    if is_lattice or connection.offset is none { connection.is_partial = Sim.below(2) == 0 }
  }

  expect fingerprint(other) == fingerprint(grid)
}

test "a fingerprint changes if any connection is left out" (_seed: u64) {
  grid = any_grid()
  for number in 0..grid.connections.size {
    var fewer = copy grid
    _ = fewer.connections.remove(number)
    expect fingerprint(fewer) != fingerprint(grid)
  }
}
