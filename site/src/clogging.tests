// Each force on a clod is set just below its stickiness and just above it, by figures that were
// worked out by hand. Gravity is 300. The lowest grain on a slick is 41.5 from the hub.
import shading { vec2 }
import ./grain { Grain }
import ./grains { clay }
import ./patch { shaped_ground, wheel_on }
import ./roost
import ./surface { column_count }
import ./tooth { Tooth, blocks, slick }

// Dry ground adds nothing to the tire.
pub const dry_clay = Grain { soil: :clay, dampness: 0 }

// The ground is level, with this depth of water on it. The rear tire has these piles, from sector
// `first` on.
pub fn muddied(ground: Grain, first: Int, piles: [List<Grain>], water: Int = 0) -> Grains {
  level = shaped_ground(ground, _ => 0)
  var columns: List<List<Grain>> = List.filled_by(column_count, at => level.pile(:ground, at))
  for k, pile in piles { columns[1000 + k].extend(pile.reversed()) }

  drop = Grain { soil: :water, dampness: 10 }
  puddles = List.filled_by(column_count, at => List.filled(if at < 400 { water } else { 0 }, drop))
  var grains = Grains(columns, puddles)
  for k, pile in piles {
    for _ in pile { grains.shift(:ground, 1000 + k, :rear_tire, first + k) }
  }

  grains
}

// How many grains are still on the tire, once every sector has been tried many times.
fn left_after_shedding(wheel: Wheel, take grains: Grains) -> Int {
  var rng = random.new(1)
  for _ in 0..1000 { shed(wheel, edit grains, edit rng) }
  grains.tally().tires
}

// Sector 20 is at the bottom, at the front, at the top or at the back.
const bottom = 20
const front = 90
const top = 160
const back = 230

fn spun(facing_down: Int, spin: F32, tooth: Tooth = slick, height: F32 = 100) -> Wheel {
  Wheel { ..wheel_on(facing_down, tooth, height), spin }
}

test "at the side of the wheel, spin alone throws a clod" {
  // One grain of clay holds 2,500, and 41.5 × 7.762² is the same.
  grains = muddied(dry_clay, 20, [[clay]])
  for side in [front, back] {
    expect left_after_shedding(spun(side, 7.75), grains) == 1
    expect left_after_shedding(spun(side, 7.77), grains) == 0
  }

  expect left_after_shedding(spun(front, -7.75), grains) == 1
  expect left_after_shedding(spun(front, -7.77), grains) == 0
}

test "a clod's weight pulls it off at the bottom of the wheel, and holds it on at the top" {
  grains = muddied(dry_clay, 20, [[clay]])

  // 41.5 × 7.281² is 2,500 - 300.
  expect left_after_shedding(spun(bottom, 7.28), grains) == 1
  expect left_after_shedding(spun(bottom, 7.29), grains) == 0

  // 41.5 × 8.214² is 2,500 + 300.
  expect left_after_shedding(spun(top, 8.21), grains) == 1
  expect left_after_shedding(spun(top, 8.22), grains) == 0
}

test "on a wheel at rest, a grain falls only if it weighs more than it sticks" {
  // These hold 324 and 294.
  (loam, gravel) = (Grain { soil: :loam, dampness: 1 }, Grain { soil: :gravel, dampness: 3 })
  expect left_after_shedding(spun(bottom, 0), muddied(dry_clay, 20, [[loam]])) == 1
  expect left_after_shedding(spun(bottom, 0), muddied(dry_clay, 20, [[gravel]])) == 0
  expect left_after_shedding(spun(top, 0), muddied(dry_clay, 20, [[gravel]])) == 1
}

test "every grain of a clod pulls, and the walls of its groove help to hold it" {
  // Twelve grains have three faces on the floor and eight on the walls, which hold 27,500. That's
  // 12 × (43 × 6.806² + 300), since they're 43 from the hub on average.
  groove = Tooth { heights: [4, 4, 4, 4, 4, 0, 0, 0, 4, 4, 4, 4, 4, 4] }
  grains = muddied(dry_clay, 19, List.filled(3, List.filled(4, clay)))
  expect left_after_shedding(spun(bottom, 6.80, groove), grains) == 12
  expect left_after_shedding(spun(bottom, 6.81, groove), grains) == 0
}

test "mud on the tip of a knob is further out, and goes sooner" {
  // 47.5 × 6.806² is 2,500 - 300.
  grains = muddied(dry_clay, 20, [[clay]])
  expect left_after_shedding(spun(bottom, 6.80, blocks), grains) == 1
  expect left_after_shedding(spun(bottom, 6.81, blocks), grains) == 0
}

test "water drags at each pile of a clod that's under it" {
  // The drag is 60 for each unit of the rim's speed, so 60 × 41 × 0.881 + 41.5 × 0.881² + 300 is
  // 2,500. Its grains are 8.5 above the ground.
  for width in [1, 3] {
    piles: List<List<Grain>> = List.filled(width, [clay])
    deep = muddied(dry_clay, 20 - width / 2, piles, water: 9)
    expect left_after_shedding(spun(bottom, 0.88, height: 50), deep) == width
    expect left_after_shedding(spun(bottom, 0.883, height: 50), deep) == 0
    expect left_after_shedding(spun(bottom, -0.883, height: 50), deep) == 0

    shallow = muddied(dry_clay, 20 - width / 2, piles, water: 8)
    expect left_after_shedding(spun(bottom, 7.28, height: 50), shallow) == width
  }
}

test "a clod is pulled by its own grains, from where each of them is" {
  // 41.5 × 7.75² is less than the 2,500 that it holds.
  expect left_after_shedding(spun(front, 7.75), muddied(dry_clay, 20, [[clay]])) == 1

  // Only the middle pile reaches the water. Its drag of 2,140 and four grains' pull of 1,330 are
  // far below the 7,500 that the clod holds.
  dipped = muddied(dry_clay, 19, [[clay], [clay, clay], [clay]], water: 8)
  expect left_after_shedding(spun(bottom, 0.87, height: 50), dipped) == 4
}

test "a clod isn't washed where there's no water, even if it's in a ridge" {
  var grains = muddied(dry_clay, 18, List.filled(5, [clay]))
  for k in 0..20 { grains.shift(:ground, 300 + k, :ground, 99 + k % 2) }
  expect left_after_shedding(spun(bottom, 5, height: 50), grains) == 5
}

// How many grains are still on the tire, once it has been turned against the ground for a while.
fn left_after_rubbing(wheel: Wheel, take grains: Grains) -> Int {
  // A sector is narrower than a column, so the lowest one has to be over the middle of one.
  centered = Wheel { ..wheel, hub: wheel.hub + vec2(0.5, 0) }
  var rng = random.new(1)
  for _ in 0..200 { press(centered, edit grains, 1.0 / 60.0, edit rng) }
  grains.tally().tires
}

fn clay_coat(dampnesses: [Int]) -> List<List<Grain>> {
  dampnesses.map(dampness => [Grain { soil: :clay, dampness }])
}

test "the ground rubs at each pile of a clod, as hard as that soil bears" {
  wheel = spun(bottom, 5, height: 41.5)

  // Clay rubs four piles with 8,000. They hold 2,500, 2,500 and 2,100, and then 900 or 864.
  loam = Grain { soil: :loam, dampness: 4 }
  expect left_after_rubbing(wheel, muddied(dry_clay, 20, clay_coat([5, 5, 3, 1]))) == 4
  expect left_after_rubbing(wheel, muddied(dry_clay, 20, clay_coat([5, 5, 3]) + [[loam]])) == 0

  // Loam rubs with 3,200, which is more than any one face holds.
  expect left_after_rubbing(wheel, muddied(dry_clay, 20, [[clay]])) == 1
  expect left_after_rubbing(wheel, muddied(Grain { soil: :loam, dampness: 0 }, 20, [[clay]])) == 0
}

test "the ground rubs only the mud that it touches, and that stands proud of the knobs" {
  weak = Grain { soil: :clay, dampness: 1 }
  expect left_after_rubbing(spun(bottom, 5, height: 42.1), muddied(dry_clay, 20, [[weak]])) == 1
  expect left_after_rubbing(spun(bottom, 5, height: 41.9), muddied(dry_clay, 20, [[weak]])) == 0

  // Sector 14 is in a groove that's six grains deep.
  packed = muddied(dry_clay, 14, [List.filled(8, weak)])
  expect left_after_rubbing(spun(14, 5, blocks, height: 45), packed) == 6
}

test "rubbing the tip of a knob leaves the mud at the bottom of the next groove" {
  // The knob ends at sector 20, and the ground is five grains below the mud in the groove.
  square = Tooth { heights: [0, 0, 0, 0, 6, 6, 6, 0, 0, 0, 0, 0, 0, 0] }
  grains = muddied(dry_clay, 20, clay_coat([1, 1, 1, 1]))
  expect left_after_rubbing(spun(20, 5, square, height: 47.5), grains) == 3
}

test "a tire that spins just clear of the ground takes nothing from it" {
  var grains = muddied(clay, 0, []), rng = random.new(1)
  for _ in 0..200 {
    press(spun(bottom, 9, height: 43), edit grains, 1.0 / 60.0, edit rng)
  }

  expect grains.tally().tires == 0

  for _ in 0..200 {
    roost.throw(spun(bottom, 9, height: 41.5), edit grains, 1.0 / 60.0, edit rng)
  }

  expect grains.tally().air == 0

  for _ in 0..200 {
    roost.throw(spun(bottom, 9, height: 40.5), edit grains, 1.0 / 60.0, edit rng)
  }

  expect grains.tally().air > 0
}
