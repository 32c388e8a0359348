fn tenths(a: Size, b: Size, c: Size) -> (Int, Int, Int) {
  rounded = to_tenths(PerPhase { a, b, c })
  (rounded.a, rounded.b, rounded.c)
}

test "whole tenths stay as they are" {
  expect tenths(0, 0, 0) == (0, 0, 0)
  expect tenths(6_000, 300, 1_250_000) == (60, 3, 12_500)
}

test "each phase is rounded up, if the phases then add up to the total" {
  expect tenths(0, 1_201, 0) == (0, 13, 0)
  expect tenths(3_270, 1_090, 1_090) == (33, 11, 11)
  expect tenths(67, 67, 67) == (1, 1, 1)
  expect tenths(10_000, 0, 1) == (100, 0, 1)
}

test "otherwise the phases with the least above a whole tenth are rounded down" {
  expect tenths(6_157, 5_684, 8_959) == (61, 57, 90)
  expect tenths(1_010, 120, 30) == (10, 1, 1)
  expect tenths(1_090, 10, 0) == (11, 0, 0)
}

test "in a tie, the earlier phase is rounded up" {
  expect tenths(1, 1, 1) == (1, 0, 0)
  expect tenths(66, 66, 66) == (1, 1, 0)
  expect tenths(0, 250, 1_050) == (0, 3, 10)
  expect tenths(250, 0, 1_050) == (3, 0, 10)
}

type Figures = (Size, Size, Size)

fn reduced_tenths(raw: Figures, reduced: Figures) -> Figures {
  shown = convert_row(Row {
    category: 0,
    raw: PerPhase { a: raw.0, b: raw.1, c: raw.2 },
    reduced: PerPhase { a: reduced.0, b: reduced.1, c: reduced.2 },
  }).reduced

  (shown.a, shown.b, shown.c)
}

test "a raised phase hands a tenth to the one furthest below its load, or least above it" {
  expect reduced_tenths((540, 4_060, 9_200), (529, 3_979, 9_016)) == (5, 40, 91)
  expect reduced_tenths((4_160, 9_360, 60), (4_080, 9_170, 59)) == (42, 92, 0)
  expect reduced_tenths((9_360, 4_160, 60), (9_170, 4_080, 59)) == (92, 42, 0)
}

test "in a tie, the earlier phase takes the tenth" {
  expect reduced_tenths((40, 1_060, 1_060), (38, 1_007, 1_007)) == (0, 11, 10)
  expect reduced_tenths((1_060, 40, 1_060), (1_007, 38, 1_007)) == (11, 0, 10)
  expect reduced_tenths((1_060, 1_060, 40), (1_007, 1_007, 38)) == (11, 10, 0)
}

test "the phase that takes the tenth can show more than a tenth above its load" {
  expect reduced_tenths((12_035, 30, 135), (11_937, 30, 134)) == (121, 0, 1)
}

test "no tenth is handed over if the total is raised, even by less than a tenth" {
  expect reduced_tenths((1_040, 2_040, 0), (1_041, 2_042, 0)) == (10, 21, 0)
}
