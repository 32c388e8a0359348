import ./helpers { percent }

const lighting = Factor(
  [Tier { up_to: 3_000, rate: percent(100) }, Tier { up_to: 120_000, rate: percent(35) }],
  rest: percent(25),
)

test "each tier counts at its own percentage" {
  expect lighting.reduce(0) == 0
  expect lighting.reduce(3_000) == 3_000
  expect lighting.reduce(13_000) == 6_500
  expect lighting.reduce(120_000) == 43_950
  expect lighting.reduce(200_000) == 63_950
}

test "a part of a volt-ampere is rounded up, and only once" {
  expect lighting.reduce(3_001) == 3_001

  thirds = Factor([Tier { up_to: 1, rate: percent(30) }], rest: percent(30))
  expect thirds.reduce(2) == 1
}

test "the largest total can be counted at the largest percentage" {
  expect Factor([], rest: percent(10_000)).reduce(max_power) == 100 * max_power
}
