fn depth_at(grains: Grains, column: Int) -> Int { grains.pile(:puddles, column).size }

test "water that's heaped up spreads out in a wave, and comes level again" {
  var rng = random.new(1), water = Water()
  var grains = trail.lay(edit rng)
  for k in 0..120 {
    grains.shift(:puddles, 1180 + k % 40, :puddles, 1100 + k % 10)
  }

  expect water.level(grains, 1105) > 12

  for _ in 0..60 { water.flow(edit grains, 800, 1400, 1.0 / 60.0) }
  expect water.level(grains, 1105) < 5

  for _ in 0..1800 { water.flow(edit grains, 800, 1400, 1.0 / 60.0) }
  for column in 1060..1200 { expect (water.level(grains, column) - 1).abs() < 1 }
  expect depth_at(grains, 850) == 0 and depth_at(grains, 1390) == 0
}
