import ./tooth { blocks, slick }

fn ride(edit world: World, throttle: F32, seconds: Int) {
  for _ in 0..seconds * 60 { world.step(throttle) }
}

fn ridden(tooth: Tooth, throttle: F32, seconds: Int) -> World {
  var world = World(1, tooth)
  ride(edit world, throttle, seconds)
  world
}

// How far the ground has been raised at each of 140 columns behind the bike.
fn print_behind(world: World) -> List<Int> {
  first = trail.column_at(world.bike.rear.hub.x) - 190
  List.filled_by(
    140,
    k => trail.ground_height(world.grains, first + k) - trail.laid_height(first + k),
  )
}

// A dent is as wide as the flat of a knob. The front tire can leave narrower nicks between them.
fn dents(print: [Int]) -> Int {
  var count = 0
  for k in 1..print.size - 4 {
    count += Int(print[k - 1] > -2 and print[k..k + 4].all(it => it <= -2))
  }

  count
}

test "with no throttle, the bike settles into the clay and stays there" {
  world = ridden(blocks, 0, 3)
  expect (world.bike.rear.hub.x - trailhead).abs() < 3 and world.bike.speed().abs() < 1
  sunk = F32(trail.laid_height(60)) + world.bike.rear.radius() - world.bike.rear.hub.y
  expect 1 < sunk < 8
}

test "knobs leave a dent for each tooth, and a slick leaves none" {
  // The tips of the knobs are 14.8 grains apart.
  expect 9 <= dents(print_behind(ridden(blocks, 0.35, 3))) <= 10
  expect dents(print_behind(ridden(slick, 0.35, 5))) == 0
}

test "knobs pull away through clay, where a slick spins" {
  (knobby, smooth) = (ridden(blocks, 0.5, 2), ridden(slick, 0.5, 2))
  expect knobby.bike.speed() > smooth.bike.speed() * 1.4
  expect knobby.bike.slip().abs() < 25 and smooth.bike.slip() > 60
}
