// The claims say when a grid is refused. These say which of its faults the caller is told.

import halo { Connection, Grid, Plan }

const east = Connection { block: 0, side: [1, 0, 0], neighbor: 1 }

fn refusal(grid: Grid) -> Text {
  _ = Plan(grid) catch error { return "{error}" }
  "accepted"
}

// Each can't follow `east`, in a grid of `blocks`.
const faults: List<(Connection, Text)> = [
  (Connection { ..east, neighbor: 4 }, "connection 1 names block 4, which doesn't exist"),
  (
    Connection { ..east, side: [0; 3] },
    "connection 1 needs a side of -1s, 0s and 1s that aren't all 0",
  ),
  (
    Connection { ..east, offset: [0, 0, 6] },
    "connection 1 has an offset in z that moves the neighbor off its side",
  ),
  (Connection { ..east, neighbor: 3 }, "connection 1 needs more layers of cells than block 3 has"),
  (Connection { ..east, neighbor: 2 }, "connection 1 joins 4 cells along y to the neighbor's 5"),
  (east, "connections 0 and 1 both fill cell [4, 0, 0] of block 0"),
]

const blocks: List<[Int; 3]> = [[4, 4, 4], [4, 4, 4], [4, 5, 4], [1, 4, 4]]

test "the earliest connection that can't be added is the one that's reported" {
  ((first, reason), (second, _)) = (each(faults), each(faults))
  expect refusal(Grid { blocks, connections: [east, first, second], depth: 2 }) == reason
}

test "a fault in the depth, the fields or a block comes before any connection's" {
  grid = Grid { blocks: blocks + [[4, 0, 4]], connections: [east, each(faults).0], depth: 2 }
  expect refusal(Grid { ..grid, depth: 0, fields: 0 }) == "the border must be at least 1 cell deep"
  expect refusal(Grid { ..grid, fields: 0 }) == "there must be at least 1 field"
  expect refusal(grid) == "block 4 has no cells, or more values than a list can hold"
}

test "a gap comes after every other fault, even in a later connection" {
  gap = Connection { ..east, offset: [0, 1, 0] }
  expect refusal(Grid { blocks, connections: [gap], depth: 2 })
    == "connection 0 leaves 8 cells unfilled on side [1, 0, 0] of block 0, and isn't marked as partial"

  (fault, reason) = each(faults[..5])
  expect refusal(Grid { blocks, connections: [gap, fault], depth: 2 }) == reason
  expect Plan(Grid { blocks, connections: [gap, east], depth: 2 }) fails :two_sources(0, _, 0, 1)
}
