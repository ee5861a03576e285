import ./grid { Connection }
import ./orientation { Orientation }
import ./transfer { lay_out }

const east = Connection { block: 0, side: [1, 0, 0], neighbor: 1 }

// Returns how many transfers go into each of three cubes.
fn counts(connections: [Connection]) -> List<Int> {
  grid = Grid { blocks: List.filled(3, [4, 4, 4]), connections, depth: 1 }
  find_targets(grid, lay_out(grid)).map(targets => Int(targets.connections.size))
}

expect counts([]) == [0, 0, 0]
expect counts([Connection { ..east, neighbor: 0 }]) == [2, 0, 0]

test "a face and the edge beside it may have different sources" {
  expect counts([east, Connection { block: 0, side: [1, 1, 0], neighbor: 2 }]) == [2, 1, 1]
}

test "two neighbors on one face are refused, at either end of a connection" {
  expect counts([east, Connection { ..east, neighbor: 2 }]) fails :two_sources(0, [4, 0, 0], 0, 1)
  expect counts([east, Connection { ..east, block: 2 }]) fails :two_sources(1, [-1, 0, 0], 0, 1)
}

test "a connection that's listed twice is refused" {
  again = each(east, Connection { block: 1, side: [-1, 0, 0], neighbor: 0 })
  expect counts([east, again]) fails :two_sources(_, _, 0, 1)
}

test "neighbors may share a face, but not one cell of it" {
  low = Connection { ..east, offset: [0, -2, -2] }
  expect counts([low, Connection { ..east, neighbor: 2, offset: [0, 2, 1] }]) == [2, 1, 1]
  expect counts([low, Connection { ..east, neighbor: 2, offset: [0, 1, 1] }]) fails :two_sources(
    0,
    [4, 1, 1],
    0,
    1,
  )
}

test "a face that meets itself after a quarter turn has two sources" {
  orientation = Orientation { x: :minus_x, y: :plus_z, z: :minus_y }
  expect counts([Connection { ..east, neighbor: 0, orientation }]) fails :two_sources(0, _, 0, 0)
}

test "a quarter turn about a face's corner cell is refused, as both directions would fill it" {
  orientation = Orientation { x: :minus_x, y: :plus_z, z: :minus_y }
  pivot = Connection { ..east, neighbor: 0, orientation, offset: [0, -3, 0] }
  expect counts([pivot]) fails :two_sources(0, [4, 0, 0], 0, 0)
}
