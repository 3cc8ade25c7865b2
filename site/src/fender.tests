import ./air
import ./grains { clay, gravel, level_ground }
import ./tooth { blocks }

// Throws a grain straight up from behind the hub, and lets a quarter of a second pass.
fn thrown_up(grain: Grain, behind: F32) -> (Grains, Bike) {
  var grains = level_ground([grain, grain]), rng = random.new(1)
  bike = Bike(grains, blocks, 100)
  grains.kick(:ground, 0, Flight {
    center: bike.rear.hub - vec2(behind, 0),
    velocity: vec2(0, 420),
  })

  for _ in 0..15 { air.fly(edit grains, bike, 1.0 / 60.0, edit rng) }
  (grains, bike)
}

test "clay sticks where it hits the fender, dry gravel doesn't, and a wide throw misses" {
  [splat] = spatter(thrown_up(clay, 40).0) else panic("one grain should have stuck")
  expect (splat.at.x + 40).abs() < 5 and 35 < splat.at.y < 48
  expect thrown_up(gravel, 40).0.tally().fender == 0
  expect thrown_up(Grain { ..clay, mark: 1 }, 40).0.tally().fender == 0
  expect thrown_up(clay, 75).0.tally().fender == 0
}

test "clay outlasts its own weight, but not a knock" {
  var (grains, bike) = thrown_up(clay, 40)
  var rng = random.new(1)
  for _ in 0..2000 { drip(bike, edit grains, edit rng) }
  expect grains.tally().fender == 1

  knock_clean(bike, edit grains, edit rng)
  expect grains.tally().fender == 0 and grains.tally().air == 1
}

// Stacks this many of a grain in one slot, and says how many are there after a while.
fn left_hanging(grain: Grain, count: Int) -> Int {
  var grains = level_ground([grain, grain]), rng = random.new(1)
  bike = Bike(grains, blocks, 100)
  for column in 0..count { grains.shift(:ground, column, :fender, 40) }
  for _ in 0..5000 { drip(bike, edit grains, edit rng) }
  grains.tally().fender
}

// Each grain weighs 300. These hold 324, 294 and 900, which is just enough for three.
expect left_hanging(Grain { soil: :loam, dampness: 1 }, 1) == 1
expect left_hanging(Grain { soil: :gravel, dampness: 3 }, 1) == 0
expect left_hanging(Grain { soil: :clay, dampness: 1 }, 3) == 3
expect left_hanging(Grain { soil: :clay, dampness: 1 }, 4) == 0

test "any grain in any slot comes back from its spot just as it was" {
  for slot in 0..slot_count {
    for mark in 0..256 {
      for soil in Soil.all {
        splat = splat_of(slot, Grain { soil, dampness: (slot + mark) % 11, mark: u8(mark) })
        expect splat_at(spot_of(splat)) == splat
      }
    }
  }
}
