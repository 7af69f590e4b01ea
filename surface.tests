test "a surface needs four bytes of each grid for every pixel" {
  right = List.filled(24, u8(0))
  wrong = List.filled(each(0, 18, 23, 25), u8(0))
  expect Surface(3, 2, right, right) succeeds
  expect Surface(3, 2, wrong, right) fails WrongSize { grid: :colors, expected: 24, .. }
  expect Surface(3, 2, right, wrong) fails WrongSize { grid: :normals, expected: 24, .. }
}

test "the largest dimensions are refused without overflow" {
  expect Surface((1 << 30) - 1, (1 << 30) - 1, [], []) fails WrongSize { found: 0, .. }
}

test "a wrong size is explained" {
  problem = WrongSize { grid: :normals, expected: 24, found: 18 }
  expect "{problem}" == "expected 24 bytes of normals, but found 18"
}
