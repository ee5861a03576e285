const quarter_turn = Orientation { x: :plus_y, y: :minus_x }

expect quarter_turn.inverse() == Orientation { x: :minus_y, y: :plus_x }
expect Orientation { x: :plus_y, y: :minus_z, z: :plus_x }.own_size([3, 4, 5]) == [4, 5, 3]
expect Orientation.checked(:plus_x, :minus_x, :plus_z) is none

test "there are 48 different orientations" {
  all = Orientation.all()
  expect all.size == 48
  for one in all { expect all.count(other => other == one) == 1 }
}
