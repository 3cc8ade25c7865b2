import math
import ./bike { held_up }
import ./clogging { dry_clay, muddied }
import ./grain { Grain }
import ./grains { clay }
import ./patch { random_tooth }
import ./surface { sector_count }
import ./tooth { blocks, scoop, slick }

fn ride(edit world: World, throttle: F32, seconds: Int) {
  for _ in 0..seconds * 60 { world.step(throttle) }
}

fn ridden(tooth: Tooth, throttle: F32, seconds: Int, seed: Int = 1) -> World {
  var world = World(seed, tooth)
  ride(edit world, throttle, seconds)
  world
}

fn ride_to(edit world: World, throttle: F32, x: F32) {
  while world.bike.rear.hub.x < x { world.step(throttle) }
}

// Any one ride is partly luck, so a measurement is the mean of several.
fn mean(measure: fn(Int) -> F32) -> F32 { List.filled_by(8, seed => measure(seed)).sum() / 8 }

fn mud_on_rear(world: World) -> F32 {
  F32(List.filled_by(sector_count, at => world.grains.pile(:rear_tire, at).size).sum())
}

// How far the ground has been raised at each of 140 columns behind the bike.
fn print_behind(world: World) -> List<Int> {
  first = trail.column_at(world.bike.rear.hub.x) - 190
  List.filled_by(
    140,
    k => trail.ground_height(world.grains, first + k) - trail.laid_height(first + k),
  )
}

// The height of the wave in a print that has this length, whatever else has roughened the ground.
fn wave_in(print: [Int], length: F32) -> F32 {
  var sum = shading.Vec2.zero()
  for k, height in print {
    sum += shading.direction(F32(k) / length * math.tau) * F32(height)
  }

  sum.length() * 4 / F32(print.size)
}

test "with no throttle, the bike settles into the clay and stays there" {
  world = ridden(blocks, 0, 3)
  expect (world.bike.rear.hub.x - trailhead).abs() < 3 and world.bike.speed().abs() < 1
  sunk = F32(trail.laid_height(60)) + world.bike.rear.radius() - world.bike.rear.hub.y
  expect 1 < sunk < 8
}

test "knobs leave a print that repeats with the teeth, and a slick leaves none" {
  // The tips of the knobs are 14.8 grains apart.
  expect mean(seed => wave_in(print_behind(ridden(blocks, 0.35, 3, seed)), 14.8)) > 3.5
  expect mean(seed => wave_in(print_behind(ridden(blocks, 0.35, 3, seed)), 11)) < 1
  expect mean(seed => wave_in(print_behind(ridden(slick, 0.35, 5, seed)), 14.8)) < 1
}

test "knobs pull away through clay, where a slick spins" {
  expect mean(seed => ridden(blocks, 0.5, 3, seed).bike.speed()) > 160
  expect mean(seed => ridden(slick, 0.5, 3, seed).bike.speed()) < 140
  expect mean(seed => ridden(blocks, 0.5, 3, seed).bike.slip()).abs() < 25
  expect mean(seed => ridden(slick, 0.5, 3, seed).bike.slip()) > 60
}

test "a slow ride through clay packs the grooves, and speed throws the mud out in arcs" {
  var world = World(1, blocks)
  ride_to(edit world, 0.3, 900)
  grooves = List.filled_by(20, k => world.grains.pile(:rear_tire, k * 14).size)
  expect grooves.sum() >= 20 * 4 and world.grains.air.count(it => it.grain.soil != :water) < 40

  ride(edit world, 1, 1)
  expect world.grains.air.any(it => it.flight.position().y > world.bike.rear.hub.y + 40)
  expect mud_on_rear(world) < 350
}

// She's at the top of a long drop, with seven grains of clay side by side on a slick.
fn falling_with_clod() -> World {
  var world = World(1, slick)
  world.grains = muddied(dry_clay, 20, List.filled(7, [clay]))
  world.bike = held_up(world.grains, slick, 5000, 0)
  world
}

test "as she pedals, a clod holds just below the speed that beats it, and goes just above it" {
  // Each grain holds 2,500. At the bottom of the wheel that's 300 + 41.5 × 7.281², where the rim's
  // speed is 298.5 and the throttle is 0.597.
  var world = falling_with_clod()
  ride(edit world, 0.595, 5)
  expect world.grains.tally().tires == 7

  world = falling_with_clod()
  ride(edit world, 0.602, 5)
  expect world.grains.tally().tires == 0
}

test "as she speeds up along the trail, a clod stays in its groove until it's beaten" {
  for seed in 0..8 {
    var world = World(seed, blocks), throttle: F32 = 0.55, pull: F32 = 0, steps_beaten = 0

    // It lies clear of the groove's walls, so each grain holds 2,500.
    world.grains = muddied(dry_clay, 13, List.filled(3, [clay]))
    world.bike = Bike(world.grains, blocks, 500)
    while world.grains.tally().tires == 3 and throttle < 1 {
      throttle += 0.0002
      world.step(throttle)
      wheel = world.bike.rear
      pull = 41.5 * wheel.spin * wheel.spin - 300 * wheel.outward(14).y
      if pull > 2500 { steps_beaten += 1 }
    }

    // A clod this wide is tried in about one step out of seven.
    expect world.grains.tally().tires == 0 and pull > 2500 and steps_beaten < 50
  }
}

test "the front tire sheds its mud too" {
  var world = World(1, slick)
  world.grains = muddied(dry_clay, 0, [])
  world.bike = held_up(world.grains, slick, 5000, 0)
  for sector in 0..sector_count { world.grains.shift(:ground, sector, :front_tire, sector) }
  ride(edit world, 0, 5)

  // Dust has nothing to hold it, so it falls from the lower half of a wheel that isn't turning.
  expect 140 <= world.grains.tally().tires < 145
}

test "narrow grooves stay clogged at a speed that clears wide ones" {
  // Their grooves have room for 720 and 1,000 grains.
  narrow = Tooth { heights: [6, 6, 6, 6, 0, 0, 0, 6, 6, 6, 6, 0, 0, 0] }
  fine = mean(seed => mud_on_rear(ridden(narrow, 0.65, 4, seed))) / 720
  open = mean(seed => mud_on_rear(ridden(blocks, 0.65, 4, seed))) / 1000
  expect fine > open * 1.5
}

// How much the tire slips when she speeds up, after a slow ride through the clay.
fn slip_on_speeding_up(seed: Int, is_cleaned: Bool) -> F32 {
  var world = ridden(blocks, 0.3, 7, seed), slip: F32 = 0
  if is_cleaned { world.grains = World(seed, blocks).grains }
  for _ in 0..60 {
    world.step(0.45)
    slip += world.bike.slip() / 60
  }

  slip
}

test "a clogged tire has less grip than a clean one" {
  expect mean(seed => slip_on_speeding_up(seed, false))
    > mean(seed => slip_on_speeding_up(seed, true)) + 25
}

test "a puddle sprays, and washes a clogged tire" {
  kept = mean(seed => {
    var world = World(seed, blocks)
    ride_to(edit world, 0.3, 900)
    before = mud_on_rear(world)
    ride_to(edit world, 0.3, 1200)
    expect world.grains.air.count(it => it.grain.soil == :water) > 20
    mud_on_rear(world) / before
  })

  expect kept < 2.0 / 3.0
}

fn ride_to_end(edit world: World, throttle: F32) -> Record {
  for _ in 0..90 * 60 {
    world.step(throttle)
    if world.collect_records() is [record] { return record }
  }

  panic("the run should have ended")
}

test "a lap ends with a record of the fender, and she rides on with a clean one" {
  var world = World(1, blocks)
  record = ride_to_end(edit world, 0.8)
  expect record.ending == :finished and record.share == 1 and 20 < record.seconds < 30
  expect record.spatter.size > 200 and world.grains.tally().fender == 0
  expect world.share_ridden() < 0.01 and world.bike.speed() > 200
}

test "grains that are in the air at the end of a lap stay with the bike" {
  var world = World(1, blocks)
  _ = ride_to_end(edit world, 0.8)
  expect world.grains.air.size > 200
  expect world.grains.air.all(it => (it.flight.position().x - trailhead).abs() < 600)
}

// She stands at x with a caked fender. The trail is dust, so no new mud can stick to it, apart from
// one damp grain on each column from 384 to 399.
fn caked_on_dust(x: F32) -> World {
  var world = World(1, blocks)
  var ground = List.filled(column_count, List.filled(trail.soil_depth, dry_clay))
  for column in 0..400 { ground[column].push(clay) }
  world.grains = Grains(ground, List.filled(column_count, List<Grain>()))
  for column in 0..384 { world.grains.shift(:ground, column, :fender, column) }
  world.bike = Bike(world.grains, blocks, x)
  world
}

test "the mud that's knocked off at the end of a lap doesn't fall back on the fender" {
  var world = caked_on_dust(5100)
  expect ride_to_end(edit world, 0.8).spatter.size == 384
  ride(edit world, 0.5, 2)
  expect world.grains.tally().fender == 0
}

type Percent = Int where 0 <= it <= 100

test "however a run ends, none of its mud is on the next run's fender" (
  ending: Ending,
  before: Percent,
  after: Percent,
) {
  set_time_limit(4m)
  var world = caked_on_dust(trailhead + (if ending == :finished { trail.length - 500 } else { 0 }))
  ride(edit world, F32(before) / 100, 1)

  // Some of the run's mud is still in the air above her.
  for k in 0..16 {
    center = world.bike.rear.hub + vec2(F32(k - 8) * 20, 150)
    world.grains.kick(:ground, 384 + k, Flight { center, velocity: world.bike.rear.velocity })
  }

  world.end_run(ending)

  // Only the bike and the air move, since a tire may fairly throw that mud again once it has
  // landed.
  for _ in 0..3 * 360 {
    world.bike.step(edit world.grains, F32(after) / 100, 1.0 / 360.0)
    air.fly(edit world.grains, world.bike, 1.0 / 360.0, edit world.rng)
  }

  expect world.grains.tally().fender == 0 and world.grains.air.is_empty()
}

test "a scoop grips with its square edge, and is no good back to front" {
  backward = Tooth { heights: [0, 0, 0, 7, 7, 6, 5, 4, 3, 2, 1, 0, 0, 0] }
  expect mean(seed => ridden(scoop, 0.6, 4, seed).bike.speed())
    > mean(seed => ridden(backward, 0.6, 4, seed).bike.speed()) + 25
}

test "a slick bogs down on the clay climb, and she starts again from the trailhead" {
  var world = World(1, slick)
  record = ride_to_end(edit world, 0.5)
  expect record.ending == :bogged and 0.55 < record.share < 0.72
  expect world.bike.rear.hub.x == trailhead and world.run == Run {}
}

test "a slick that's swapped for a scoop before the climb doesn't get the lap to itself" {
  var world = World(1, slick)
  while world.share_ridden() < 0.6 and world.records.is_empty() { world.step(5.0 / 9.0) }
  world.fit(scoop)
  record = ride_to_end(edit world, 5.0 / 9.0)
  expect record.ending == :finished and record.tooth == slick and record.has_mixed_teeth
}

test "on key 1 she bogs down in the first clay, and is brought back" {
  var world = World(1, slick)
  record = ride_to_end(edit world, 1.0 / 9.0)
  expect record.ending == :bogged and record.share < 0.1
}

test "at any throttle, five seconds of pedaling either gets her somewhere or ends the run" (
  throttle: Percent,
) {
  set_time_limit(4m)
  var world = World(1, slick), furthest: F32 = 0

  // She starts from rest on the clay climb.
  world.bike = Bike(world.grains, slick, 3700)
  for _ in 0..5 * 60 + 2 {
    world.step(F32(throttle) / 100)
    furthest = max(furthest, world.bike.rear.hub.x - 3700)
  }

  expect world.records.map(it => it.ending)
    == (if throttle > 0 and furthest <= 25 { [:bogged] } else { [] })
}

test "after ten hard laps, the trail is still much as it was laid" {
  set_time_limit(120s)
  var world = World(1, blocks)
  for _ in 0..10 { expect ride_to_end(edit world, 1).ending == :finished }

  columns = List.filled_by(3000, k => 1000 + k)
  grains = world.grains

  // The last lap's ruts, and the crater below the jump, are still being raked.
  expect columns.count(it => (grains.pile(:ground, it).size - trail.soil_depth).abs() <= 3) > 2850
  expect columns.count(it => trail.top_grain(grains, it).soil == trail.stretch_at(it).soil) > 2700
  expect columns.sum(it => grains.pile(:puddles, it).size) * 10 > columns.sum(trail.laid_water) * 8
}

type Ninths = Int where 0 <= it <= 9
type Move = pedal(Ninths) | fit(Tooth) | restart

test "a record has the tooth that she rode for longest in that run" (
  runs: [[(Bool, Ninths); 4]; 2],
) {
  set_time_limit(4m)
  var world = World(1, blocks)
  for stints in runs {
    for (is_slick, steps) in stints {
      world.fit(if is_slick { slick } else { blocks })
      for _ in 0..steps { world.step(0.5) }
    }

    world.end_run(:abandoned)
    lead = stints.sum(((is_slick, steps)) => if is_slick { steps } else { -steps })
    if lead != 0 {
      expect world.records.last()?.tooth == (if lead > 0 { slick } else { blocks })
    }
  }
}

test "whatever she carves and however she rides, the bike stays upright on the trail" (
  moves: [Move; 5],
) {
  set_time_limit(4m)
  var world = World(1, blocks)
  for move in moves {
    match move {
      :pedal(ninths) => ride(edit world, F32(ninths) / 9, 1)
      :fit(tooth) => world.fit(tooth)
      :restart => world.end_run(:abandoned)
    }

    expect_upright(world)
  }
}

fn expect_upright(world: World) {
  expect world.bike.heading().x > 0.5
  for wheel in [world.bike.rear, world.bike.front] {
    expect 30 < wheel.hub.y - F32(trail.bedrock(trail.column_at(wheel.hub.x))) < 250
  }
}

test "she stays upright through whole laps on random teeth, which change as she rides" {
  set_time_limit(4m)
  var world = World(2, blocks), rng = random.new(3)
  for _ in 0..200 {
    world.fit(random_tooth(edit rng))
    ride(edit world, F32(rng.float()).sqrt(), 1)
    expect_upright(world)
  }

  expect world.records.size >= 4
}

test "dabbing whenever she can, she stays upright on random teeth, and the grains add up" {
  set_time_limit(4m)
  var world = World(2, blocks), rng = random.new(4)
  supply = world.grains.tally().total()
  for _ in 0..200 {
    world.fit(random_tooth(edit rng))
    world.dab()
    ride(edit world, F32(rng.float()).sqrt(), 1)
    expect_upright(world)
  }

  expect world.records.size >= 4 and world.grains.tally().total() == supply
}

test "dabbing every two seconds takes about four seconds off a lap" {
  var plain = World(1, blocks), dabbing = World(1, blocks)
  while dabbing.records.is_empty() {
    dabbing.dab()
    dabbing.step(7.0 / 9.0)
  }

  expect 3 < ride_to_end(edit plain, 7.0 / 9.0).seconds - dabbing.records[0].seconds < 5
}
