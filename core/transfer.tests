import ./orientation { Orientation }

const east = Connection { block: 0, side: [1, 0, 0], neighbor: 1 }
const quarter_turn = Orientation { x: :plus_y, y: :minus_x }

// Returns the source and the target of each direction, with a border 2 deep.
fn regions(connection: Connection, neighbor_size: [Int; 3]) -> List<(Region, Region)> {
  layouts = lay_out(Grid { blocks: [[4, 5, 6], neighbor_size], connections: [], depth: 2 })
  resolve(7, connection, layouts).map(transfer => (transfer.source, transfer.target))
}

fn cells(start: Cell, end: Cell) -> Region { Region { start, end } }

test "a turned neighbor's face is found in its own axes" {
  expect regions(Connection { ..east, orientation: quarter_turn }, [5, 9, 6]) == [
    (cells([0, 7, 0], [5, 9, 6]), cells([4, 0, 0], [6, 5, 6])),
    (cells([2, 0, 0], [4, 5, 6]), cells([0, 9, 0], [5, 11, 6])),
  ]
}

test "corners join blocks of any sizes" {
  expect regions(Connection { ..east, side: [1, -1, 1] }, [7, 8, 9]) == [
    (cells([0, 6, 0], [2, 8, 2]), cells([4, -2, 6], [6, 0, 8])),
    (cells([2, 0, 4], [4, 2, 6]), cells([-2, 8, -2], [0, 10, 0])),
  ]
}

test "with an offset, each block fills all of the other's border that it covers" {
  expect regions(Connection { ..east, offset: [0, 4, 0] }, [3, 9, 6]) == [
    (cells([0, 0, 0], [2, 3, 6]), cells([4, 4, 0], [6, 7, 6])),
    (cells([2, 2, 0], [4, 5, 6]), cells([-2, -2, 0], [0, 1, 6])),
  ]
}

test "a mirror wall has only one direction" {
  wall = Connection { ..east, neighbor: 0, orientation: Orientation { x: :minus_x } }
  expect regions(wall, [1, 1, 1]) == [(cells([2, 0, 0], [4, 5, 6]), cells([4, 0, 0], [6, 5, 6]))]
}

test "mismatched faces and edges are refused" {
  expect regions(east, [4, 5, 7]) fails :mismatched_sizes(7, 2, 6, 7)
  expect regions(Connection { ..east, orientation: quarter_turn }, [
    4, 5, 6,
  ]) fails :mismatched_sizes(7, 1, 5, 4)
  expect regions(Connection { ..east, side: [1, 1, 0] }, [4, 5, 5]) fails :mismatched_sizes(
    7,
    2,
    6,
    5,
  )
}

test "a block that's thinner than the border is refused, at either end" {
  expect regions(east, [1, 5, 6]) fails :too_thin(7, 1)
  expect regions(Connection { ..east, block: 1, neighbor: 0 }, [1, 5, 6]) fails :too_thin(7, 1)
  expect regions(east, [2, 5, 6]).size == 2
}

test "an offset has to stay on the side, and within reach of the border" {
  for offset in [
    [1, 0, 0],
    [0, 7, 0],
    [0, -5, 0],
    [0, 0, Int.max_value()],
    [0, Int.min_value(), 0],
  ] {
    expect regions(Connection { ..east, offset }, [3, 3, 3]) fails :invalid_offset(7, _)
  }

  for offset in [[0, 6, 0], [0, -4, 0]] {
    expect regions(Connection { ..east, offset }, [3, 3, 3]).all(pair => pair.1.size()[1] == 1)
  }
}

test "a side that isn't one of the 26 is refused" {
  side = each([0, 0, 0], [2, 0, 0], [1, Int.min_value(), 0])
  expect regions(Connection { ..east, side }, [4, 5, 6]) fails :invalid_side(7)
}

test "a block that doesn't exist is refused" {
  expect regions(Connection { ..east, block: -1 }, [4, 5, 6]) fails :unknown_block(7, -1)
  expect regions(Connection { ..east, neighbor: 2 }, [4, 5, 6]) fails :unknown_block(7, 2)
}

test "a grid needs cells, a border and a field" {
  grid = Grid { blocks: [[1, 1, 1], [3, 0, 3]], connections: [], depth: 1 }
  expect lay_out(grid) fails :invalid_block(1)
  expect lay_out(Grid { ..grid, depth: 0 }) fails :invalid_depth
  expect lay_out(Grid { ..grid, fields: 0 }) fails :invalid_fields
}
