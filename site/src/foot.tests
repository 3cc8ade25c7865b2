import ./bike { held_up }
import ./grains { clay }
import ./patch { Patch, shaped_ground }
import ./run { Ending }
import ./tooth { blocks }
import ./world { World }

test "from rest, a dab rolls her about a wheel's width, and her foot comes back" {
  var world = World(1, blocks)
  for _ in 0..60 { world.step(0) }
  start = copy world.bike.rear.hub.x
  world.dab()
  for _ in 0..120 { world.step(0) }
  expect 80 < world.bike.rear.hub.x - start < 110 and world.foot == Foot()
}

fn is_airborne(world: World) -> Bool {
  [world.bike.rear, world.bike.front].all(it => not Patch.under(it, world.grains).is_touching())
}

test "anywhere on a lap, a dab adds about a fifth of full speed within half a second" {
  set_time_limit(4m)
  throttle = F32(each(3, 6, 9)) / 9
  var world = World(1, blocks), tried = 0
  while world.share_ridden() < 0.9 and world.records.is_empty() {
    var dabbing = copy world, most: F32 = 0, steps_airborne = 0
    dabbing.dab()
    for _ in 0..30 {
      if is_airborne(dabbing) { steps_airborne += 1 }
      dabbing.step(throttle)
      world.step(throttle)
      most = max(most, (dabbing.bike.speed() - world.bike.speed()) / 500)
    }

    // A longer flight leaves too little of the half second for the push.
    if steps_airborne <= 12 and world.records.is_empty() {
      expect 0.1 < most < 0.26
      tried += 1
    }
  }

  expect tried > 30
}

test "in the air a dab gives her nothing, and she gets the whole push once she's down" {
  var grains = shaped_ground(clay, _ => 0)
  var bike = held_up(grains, blocks, 900, 0), foot = Foot(), pushed: F32 = 0
  expect foot.dab()
  for _ in 0..4 * 60 {
    before = copy bike
    foot.step(edit bike, grains)
    if bike.rear.hub.y > 47 and bike.front.hub.y > 47 and pushed == 0 {
      expect bike == before and not foot.is_ready()
    }

    pushed += (bike.rear.velocity - before.rear.velocity).length()
    for _ in 0..6 { bike.step(edit grains, 0, 1.0 / 360.0) }
  }

  expect (pushed - 100).abs() < 0.01 and foot.is_ready()
}

test "a press before two seconds are up changes nothing, then or later" {
  var once = World(1, blocks), eager = World(1, blocks)
  once.dab()
  for step in 0..240 {
    if step < 120 { eager.dab() }
    expect eager.foot.is_ready() == (step >= 120)
    once.step(0.5)
    eager.step(0.5)
  }

  expect eager.bike == once.bike and eager.grains == once.grains
}

test "the end of a run doesn't shorten her rest, and a push goes on only over the finish line" {
  ending = each(Ending.all)
  var world = World(1, blocks)
  world.dab()
  for _ in 0..10 { world.step(0) }
  world.end_run(ending)
  expect (world.foot.swing is not none) == (ending == :finished)

  for _ in 10..120 {
    expect not world.foot.is_ready()
    world.step(0)
  }

  expect world.foot.is_ready()
  if ending != :finished { expect world.share_ridden() < 0.001 }
}

type Steps = Int where 0 <= it <= 130
type Move = press | ride(Steps) | restart

test "however she rides, each record counts the presses in its run that came after her rest" (
  moves: [Move; 10],
) {
  set_time_limit(4m)
  var world = World(1, blocks), counts: List<Int> = [0], since_dab = 120
  for move in moves {
    match move {
      :press => {
        world.dab()
        if since_dab >= 120 {
          counts[counts.size - 1] += 1
          since_dab = 0
        }
      }
      :ride(steps) => {
        for _ in 0..steps { world.step(0) }
        since_dab += steps
      }
      :restart => {
        world.end_run(:abandoned)
        counts.push(0)
      }
    }
  }

  expect world.records.map(it => Int(it.dabs)) + [Int(world.run.dabs)] == counts
}

test "a dab that pushes her over the finish line counts for that lap, and not the next" {
  var world = World(1, blocks)
  while world.share_ridden() < 0.995 { world.step(1) }
  world.dab()
  while world.records.is_empty() { world.step(1) }
  expect world.foot.swing is not none

  for _ in 0..60 { world.step(1) }
  world.end_run(:abandoned)
  expect world.records.map(it => it.dabs) == [1, 0]
}
