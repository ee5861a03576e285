const interior = Region { start: [0, 0, 0], end: [4, 3, 2] }

// A neighbor beyond +x, whose own x runs along the block's y, and whose y runs back toward it.
const turned = Placement {
  extent: Region { start: [4, 0, 0], end: [9, 3, 2] },
  orientation: Orientation { x: :plus_y, y: :minus_x },
}

test "regions that only touch don't overlap" {
  expect interior.overlap(turned.extent).is_empty()
  expect interior.overlap(Region { start: [3, -1, 1], end: [9, 2, 9] }).size() == [1, 2, 1]
}

test "the border beyond +x is the far end of a turned neighbor's y" {
  border = Region { start: [4, 0, 0], end: [6, 3, 2] }
  expect turned.to_neighbor(border) == Region { start: [0, 3, 0], end: [3, 5, 2] }
}

test "the inverse of a placement leads back" (orientation: Orientation) {
  there = Placement { ..turned, orientation }
  region = Region { start: [4, 1, -1], end: [6, 2, 2] }
  expect there.inverse(interior).to_neighbor(there.to_neighbor(region)) == region
}
