import ./grain { Grain }
import ./grains { at_rest, clay, gravel, level_ground }
import ./tooth { slick }

const wide_groove = Tooth { heights: [4, 0, 0, 0, 0, 0, 0, 4, 4, 4, 4, 4, 4, 4] }
const narrow_groove = Tooth { heights: [4, 0, 0, 4, 4, 4, 4, 4, 4, 4, 4, 4, 4, 4] }

// The rear tire has four of this grain on each sector from 1 to `last`.
fn packed_with(grain: Grain, last: Int) -> Grains {
  var grains = level_ground(List.filled(5, grain))
  for sector in 1..=last {
    for _ in 0..4 { grains.shift(:ground, sector, :rear_tire, sector) }
  }

  grains
}

test "damp grains make one clod, and dry ones come away a pile at a time" {
  whole = Clod { surface: :rear_tire, first: 1, end: 7, base: 0 }
  expect Clod.around(packed_with(clay, 6), :rear_tire, 3, 0) == whole
  expect Clod.around(packed_with(gravel, 6), :rear_tire, 3, 0) == Clod { ..whole, first: 3, end: 4 }
}

test "a clod is held by its floor and its walls" {
  (wide, narrow) = (packed_with(clay, 6), packed_with(clay, 2))
  in_wide = Clod.around(wide, :rear_tire, 3, 0)
  in_narrow = Clod.around(narrow, :rear_tire, 1, 0)
  expect in_wide.size(wide) == 24 and in_narrow.size(narrow) == 8
  expect in_wide.stickiness(wide, wide_groove) == (6 + 4 + 4) * 2500
  expect in_wide.stickiness(wide, slick) == 6 * 2500
  expect in_narrow.stickiness(narrow, narrow_groove) == (2 + 4 + 4) * 2500
  expect Clod { ..in_wide, base: 3 }.stickiness(wide, wide_groove) == (6 + 1 + 1) * 2500
}

test "a clod holds against a force that equals its stickiness, and not against one more" {
  var grains = packed_with(clay, 6)
  clod = Clod.around(grains, :rear_tire, 3, 0)
  grains.let_go(clod, wide_groove, 35_000, (_, _) => at_rest)
  expect grains.tally().tires == 24

  grains.let_go(clod, wide_groove, 35_001, (_, _) => at_rest)
  expect grains.tally().tires == 0 and grains.tally().air == 24
}

test "the groove where a tire's sectors begin holds one clod, as the others do" {
  var grains = level_ground([clay, clay])
  for sector in -3..3 { grains.shift(:ground, sector, :rear_tire, sector) }
  expect Clod.around(grains, :rear_tire, 0, 0).size(grains) == 6
}

test "mud at one end of the fender doesn't hold mud at the other" {
  var grains = level_ground([clay, clay])
  for slot in [0, 95] { grains.shift(:ground, slot, :fender, slot) }
  for slot in [0, 95] {
    expect Clod.around(grains, :fender, slot, 0).stickiness(grains, slick) == 2500
  }
}
