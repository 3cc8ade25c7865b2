import ./surface { Surface }
import ./tooth { blocks, slick }

fn ride(edit world: World, throttle: F32, seconds: Int) {
  for _ in 0..seconds * 60 { world.step(throttle) }
}

fn ridden(tooth: Tooth, throttle: F32, seconds: Int) -> World {
  var world = World(1, tooth)
  ride(edit world, throttle, seconds)
  world
}

fn mud_on(world: World, surface: Surface) -> Int {
  List.filled_by(surface.size, at => world.grains.pile(surface, at).size).sum()
}

// How far the ground has been raised at each of 140 columns behind the bike.
fn print_behind(world: World) -> List<Int> {
  first = trail.column_at(world.bike.rear.hub.x) - 190
  List.filled_by(
    140,
    k => trail.ground_height(world.grains, first + k) - trail.laid_height(first + k),
  )
}

// A dent is as wide as the flat of a knob. The front tire can leave narrower nicks between them.
fn dents(print: [Int]) -> Int {
  var count = 0
  for k in 1..print.size - 4 {
    count += Int(print[k - 1] > -2 and print[k..k + 4].all(it => it <= -2))
  }

  count
}

test "with no throttle, the bike settles into the clay and stays there" {
  world = ridden(blocks, 0, 3)
  expect (world.bike.rear.hub.x - trailhead).abs() < 3 and world.bike.speed().abs() < 1
  sunk = F32(trail.laid_height(60)) + world.bike.rear.radius() - world.bike.rear.hub.y
  expect 1 < sunk < 8
}

test "knobs leave a dent for each tooth, and a slick leaves none" {
  // The tips of the knobs are 14.8 grains apart.
  expect 9 <= dents(print_behind(ridden(blocks, 0.35, 3))) <= 10

  // A slick that spins digs a washboard, so this one is ridden gently.
  expect dents(print_behind(ridden(slick, 0.2, 6))) == 0
}

test "knobs pull away through clay, where a slick spins" {
  (knobby, smooth) = (ridden(blocks, 0.5, 3), ridden(slick, 0.5, 3))
  expect knobby.bike.speed() > smooth.bike.speed() * 1.4
  expect knobby.bike.slip().abs() < 25 and smooth.bike.slip() > 60
}

test "a slow ride through clay packs the grooves, and speed throws the mud out in arcs" {
  var world = ridden(blocks, 0.3, 9)
  packed = world.grains.pile(:rear_tire, 0).size + world.grains.pile(:rear_tire, 141).size
  before = world.grains.tally()
  expect packed >= 8 and before.tires > 1200 and before.air < 40

  ride(edit world, 1, 1)
  expect world.grains.air.any(it => it.flight.position().y > world.bike.rear.hub.y + 40)
  expect mud_on(world, :rear_tire) < 350
}

test "narrow grooves stay clogged at a speed that clears wide ones" {
  narrow = Tooth { heights: [6, 6, 6, 6, 0, 0, 0, 6, 6, 6, 6, 0, 0, 0] }
  (fine, open) = (ridden(narrow, 0.65, 5), ridden(blocks, 0.65, 5))

  // Their grooves have room for 720 and 1,000 grains.
  expect mud_on(fine, :rear_tire) * 1000 > mud_on(open, :rear_tire) * 720 * 3 / 2
}

test "a clogged tire has less grip than a clean one" {
  var clogged = ridden(blocks, 0.3, 8), clean = copy clogged
  clean.grains = World(1, blocks).grains
  ride(edit clogged, 0.42, 1)
  ride(edit clean, 0.42, 1)
  expect clogged.bike.slip() > clean.bike.slip() + 25
}

test "a puddle sprays, and washes a clogged tire" {
  var world = ridden(blocks, 0.3, 9)
  while world.bike.rear.hub.x < 900 { world.step(0.3) }
  before = mud_on(world, :rear_tire)

  while world.bike.rear.hub.x < 1200 { world.step(0.3) }
  expect world.grains.air.count(it => it.grain.soil == :water) > 20
  expect mud_on(world, :rear_tire) < before * 2 / 3
}
