test "a whole is shared in proportion" {
  expect share(500, PerPhase<Va> { a: 600, b: 300, c: 100 }) == PerPhase { a: 300, b: 150, c: 50 }
}

test "what's left over goes to the largest remainders, and a tie to the earlier phase" {
  expect share(10, PerPhase<Va> { a: 1, b: 2, c: 4 }) == PerPhase { a: 1, b: 3, c: 6 }
  expect share(1_000, PerPhase<Va> { a: 1, b: 1, c: 1 }) == PerPhase { a: 334, b: 333, c: 333 }
  expect share(1_001, PerPhase<Va> { a: 1, b: 1, c: 1 }) == PerPhase { a: 334, b: 334, c: 333 }
}

test "a phase with no load gets no share" {
  expect share(3, PerPhase<Va> { b: 1, c: 1 }) == PerPhase { b: 2, c: 1 }
}
