const lighting = Factor {
  tiers: [Tier { up_to: 3_000, rate: full_rate }, Tier { up_to: 120_000, rate: 350_000 }],
  rest: 250_000,
}

test "each tier counts at its own percentage" {
  expect lighting.reduce(0) == 0
  expect lighting.reduce(3_000) == 3_000
  expect lighting.reduce(13_000) == 6_500
  expect lighting.reduce(120_000) == 43_950
  expect lighting.reduce(200_000) == 63_950
}

test "a part of a volt-ampere is rounded up, and only once" {
  expect lighting.reduce(3_001) == 3_001

  thirds = Factor { tiers: [Tier { up_to: 1, rate: 300_000 }], rest: 300_000 }
  expect thirds.reduce(2) == 1
}

test "the largest total can be counted at the largest percentage" {
  expect Factor { tiers: [], rest: max_rate }.reduce(max_power) == 100 * max_power
}
