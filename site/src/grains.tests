import shading { Vec2 }

pub const clay = Grain { soil: :clay, dampness: 5 }
pub const gravel = Grain { soil: :gravel, dampness: 0 }
pub const at_rest = Flight { center: Vec2.zero(), velocity: Vec2.zero() }

// Every column has this pile, and there's no water.
pub fn level_ground(pile: [Grain]) -> Grains {
  Grains(List.filled(column_count, pile), List.filled(column_count, List<Grain>()))
}

test "the tally follows grains from the ground to the tires, the air and the fender" {
  var grains = level_ground([clay, clay, gravel])
  grains.shift(:ground, 0, :rear_tire, 7)
  grains.shift(:ground, 1, :front_tire, -1)
  for column in 2..6 { grains.kick(:ground, column, at_rest) }
  grains.land(0, :fender, 3)

  expect grains.tally() == Tally { ground: 3 * column_count - 6, tires: 2, air: 3, fender: 1 }
  expect grains.pile(:rear_tire, 7) == [gravel] and grains.pile(:fender, 3) == [gravel]
  expect grains.pile(:ground, 0) == [clay, clay]
}

test "digging stops at the hardpan" {
  var grains = level_ground([gravel, clay])
  for _ in 0..3 {
    grains.shift(:ground, 0, :ground, 1)
    grains.kick(:ground, 2, at_rest)
  }

  expect grains.pile(:ground, 0) == [gravel] and grains.pile(:ground, 2) == [gravel]
  expect grains.pile(:ground, 1) == [gravel, clay, clay] and grains.air.size == 1
}
