import random
import ./grain { Grain }
import ./grains { at_rest, clay, gravel, level_ground }
import ./patch { random_tooth }
import ./surface { column_count }
import ./tooth { slick }

const wide_groove = Tooth { heights: [4, 0, 0, 0, 0, 0, 0, 4, 4, 4, 4, 4, 4, 4] }
const narrow_groove = Tooth { heights: [4, 0, 0, 4, 4, 4, 4, 4, 4, 4, 4, 4, 4, 4] }

// The rear tire has four of this grain on each sector from 1 to `last`.
fn packed_with(grain: Grain, last: Int) -> Grains {
  var grains = level_ground(List.filled(5, grain))
  for sector in 1..=last {
    for _ in 0..4 { grains.shift(:ground, sector, :rear_tire, sector) }
  }

  grains
}

test "damp grains make one clod, and dry ones come away a pile at a time" {
  whole = Clod { surface: :rear_tire, first: 1, end: 7, level: 0 }
  expect Clod.around(packed_with(clay, 6), :rear_tire, slick, 3, 0) == whole
  expect Clod.around(packed_with(gravel, 6), :rear_tire, slick, 3, 0)
    == Clod { ..whole, first: 3, end: 4 }
}

test "a clod is held by its floor and its walls" {
  (wide, narrow) = (packed_with(clay, 6), packed_with(clay, 2))
  in_wide = Clod.around(wide, :rear_tire, wide_groove, 3, 0)
  in_narrow = Clod.around(narrow, :rear_tire, narrow_groove, 1, 0)
  expect in_wide.size(wide, wide_groove) == 24 and in_narrow.size(narrow, narrow_groove) == 8
  expect in_wide.stickiness(wide, wide_groove) == (6 + 4 + 4) * 2500
  expect in_wide.stickiness(wide, slick) == 6 * 2500
  expect in_narrow.stickiness(narrow, narrow_groove) == (2 + 4 + 4) * 2500
  expect Clod { ..in_wide, level: 3 }.stickiness(wide, wide_groove) == (6 + 1 + 1) * 2500
}

test "a clod holds against a force that equals its stickiness, and not against one more" {
  var grains = packed_with(clay, 6)
  clod = Clod.around(grains, :rear_tire, wide_groove, 3, 0)
  grains.let_go(clod, wide_groove, 35_000, (_, _) => at_rest)
  expect grains.tally().tires == 24

  grains.let_go(clod, wide_groove, 35_001, (_, _) => at_rest)
  expect grains.tally().tires == 0 and grains.tally().air == 24
}

test "the groove where a tire's sectors begin holds one clod, as the others do" {
  var grains = level_ground([clay, clay])
  for sector in -3..3 { grains.shift(:ground, sector, :rear_tire, sector) }
  expect Clod.around(grains, :rear_tire, slick, 0, 0).size(grains, slick) == 6
}

test "mud at one end of the fender doesn't hold mud at the other" {
  var grains = level_ground([clay, clay])
  for slot in [0, 95] { grains.shift(:ground, slot, :fender, slot) }
  for slot in [0, 95] {
    expect Clod.around(grains, :fender, slick, slot, 0).stickiness(grains, slick) == 2500
  }
}

// Twelve piles of clay, some of which are empty. A few of the grains are too dry to bond.
fn random_mud(edit rng: random.Rng) -> List<List<Grain>> {
  List.filled_by(12, _ => List.filled_by(rng.below(6), _ => Grain {
    soil: :clay,
    dampness: rng.below(10),
  }))
}

// The surface has a copy of the mud at each of these places.
fn spread_on(surface: Surface, mud: [List<Grain>], places: [Int]) -> Grains {
  var columns: List<List<Grain>> = List.filled(column_count, [clay])
  for k, pile in mud {
    for _ in places { columns[k].extend(pile.reversed()) }
  }

  var grains = Grains(columns, List.filled(column_count, List<Grain>()))
  for first in places {
    for k, pile in mud {
      for _ in pile { grains.shift(:ground, k, surface, first + k) }
    }
  }

  grains
}

// The size and the stickiness of the clod around each grain of the mud that begins at `first`.
fn clods_from(grains: Grains, surface: Surface, first: Int) -> List<(Int, Int)> {
  var clods = List<(Int, Int)>()
  for at in first..first + 12 {
    for layer in 0..grains.pile(surface, at).size {
      clod = Clod.around(grains, surface, slick, at, layer)
      clods.push((clod.size(grains, slick), clod.stickiness(grains, slick)))
    }
  }

  clods
}

test "the same mud makes the same clods, wherever it is on a tire or the fender" (seed: u8) {
  var rng = random.new(seed)
  mud = random_mud(edit rng)
  expected = clods_from(spread_on(:rear_tire, mud, [100]), :rear_tire, 100)

  for surface in [Surface.rear_tire, Surface.front_tire] {
    first = -rng.below(13)
    expect clods_from(spread_on(surface, mud, [first]), surface, first) == expected
  }

  fender = spread_on(:fender, mud, [0, 84])
  expect clods_from(fender, :fender, 0) == expected and clods_from(fender, :fender, 84) == expected
}

// The sector and the height of each grain of the mud at sector 100 that's no longer there.
fn grains_gone(before: Grains, after: Grains, tooth: Tooth) -> List<(Int, Int)> {
  var gone = List<(Int, Int)>()
  for at in 100..112 {
    for layer in after.pile(:rear_tire, at).size..before.pile(:rear_tire, at).size {
      gone.push((at, tooth.height_at(at) + layer))
    }
  }

  gone
}

// Whether all of these grains can be reached from one of them, going from face to face.
fn is_one_lump(places: [(Int, Int)], start: (Int, Int)) -> Bool {
  var reached: List<(Int, Int)> = [start]
  for _ in places {
    reached =
      places.filter(it => reached.any(near => (it.0 - near.0).abs() + (it.1 - near.1).abs() <= 1))
  }

  places.has(start) and reached.size == places.size
}

test "on any tooth, what lets go is one lump, with the grain that it broke away at" (seed: u8) {
  var rng = random.new(seed)
  tooth = random_tooth(edit rng)
  before = spread_on(:rear_tire, random_mud(edit rng), [100])
  for at in 100..112 {
    depth = before.pile(:rear_tire, at).size
    if depth == 0 { continue }
    level = tooth.height_at(at) + rng.below(depth)
    var after = copy before
    clod = Clod.around(before, :rear_tire, tooth, at, level)
    after.let_go(clod, tooth, 1_000_000, (_, _) => at_rest)
    expect is_one_lump(grains_gone(before, after, tooth), (at, level))
  }
}
