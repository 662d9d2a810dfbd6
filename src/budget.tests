test "the ways to spend a budget" {
  expect strongest_mixes(31, 5) == [Mix { lamps: [], lobe_count: 1 }]
  (budget, most_lobes) = each((58, 4), (57, 3))
  expect strongest_mixes(budget, 5) == [
    Mix { lamps: [0, 1], lobe_count: 1 },
    Mix { lamps: [0], lobe_count: 2 },
    Mix { lamps: [], lobe_count: most_lobes },
  ]
}

test "the largest budget is held to 255 lamps and 32 lobes" {
  mixes = strongest_mixes(Int.max_value(), 500)
  expect mixes.size == 256
  for i, mix in mixes { expect mix.lamps.size == 255 - i and mix.lobe_count == 32 }
}
