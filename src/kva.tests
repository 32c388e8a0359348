fn tenths(a: Size, b: Size, c: Size) -> (Int, Int, Int) {
  rounded = to_tenths(PerPhase { a, b, c })
  (rounded.a, rounded.b, rounded.c)
}

test "whole tenths stay as they are" {
  expect tenths(0, 0, 0) == (0, 0, 0)
  expect tenths(6_000, 300, 1_250_000) == (60, 3, 12_500)
}

test "each phase is rounded up, if the phases then add up to the total" {
  expect tenths(0, 1_201, 0) == (0, 13, 0)
  expect tenths(3_270, 1_090, 1_090) == (33, 11, 11)
  expect tenths(67, 67, 67) == (1, 1, 1)
  expect tenths(10_000, 0, 1) == (100, 0, 1)
}

test "otherwise the phases with the least above a whole tenth are rounded down" {
  expect tenths(6_157, 5_684, 8_959) == (61, 57, 90)
  expect tenths(1_010, 120, 30) == (10, 1, 1)
  expect tenths(1_090, 10, 0) == (11, 0, 0)
}

test "in a tie, the earlier phase is rounded up" {
  expect tenths(1, 1, 1) == (1, 0, 0)
  expect tenths(66, 66, 66) == (1, 1, 0)
  expect tenths(0, 250, 1_050) == (0, 3, 10)
  expect tenths(250, 0, 1_050) == (3, 0, 10)
}
