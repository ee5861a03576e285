test "values are in order of field, z, y and x, with no gaps" {
  layout = Layout.checked([3, 1, 2], 2, 3) else panic("the sizes are valid")
  var next = 0
  for field in 0..3 {
    for cell in layout.bounds().cells() {
      expect layout.index(field, cell) == next
      next += 1
    }
  }

  expect next == 3 * 7 * 5 * 6 and layout.value_count() == next
  expect layout.index(1, [0, -1, -2]) == 7 * 5 * 6 + 7 + 2
}

test "a number that's too small or too large gives no layout" {
  bad = each(0, -1, Int.min_value(), 1 << 56, Int.max_value())
  expect Layout.checked([4, bad, 4], 1, 1) is none
  expect Layout.checked([4, 4, 4], bad, 1) is none
  expect Layout.checked([4, 4, 4], 1, bad) is none
}

test "a block may have exactly as many values as a Size can count" {
  expect Layout.checked([(1 << 51) - 2, 2, 2], 1, 2)?.value_count() == 1 << 56
  expect Layout.checked([(1 << 51) - 1, 2, 2], 1, 2) is none
}
