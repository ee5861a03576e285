test "48 blocks in a row have every turn" {
  first = each(0, 7)
  expect Set.of(List.filled_by(48, at => turn_of(first + at))).size == 48
}

expect owners_of_cubes(2, 2) == [0, 1, 2, 3, 4, 5, 6, 7]
expect owners_of_cubes(4, 2)[..12] == [0, 0, 1, 1, 0, 0, 1, 1, 2, 2, 3, 3]
