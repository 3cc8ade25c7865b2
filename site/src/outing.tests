import ./surface { Surface }

test "left alone, she finishes every lap, and the grains still add up" {
  var outing = Outing(tooth.blocks)
  while outing.world.records.size < 3 { outing.step(none, false) }
  expect outing.world.records.all(it => it.ending == :finished and it.spatter.size > 100)
  expect outing.world.grains.tally().total() == Outing(tooth.blocks).world.grains.tally().total()
}

test "a hand overrules her at once, and she coasts for a while when it lets go" {
  var outing = Outing(tooth.blocks)
  outing.step(0.25, false)
  expect outing.pilot.throttle == 0.25

  for _ in 0..5 * 60 { outing.step(none, false) }
  expect outing.pilot.throttle == 0 and not outing.pilot.is_riding_alone()

  for _ in 0..2 * 60 { outing.step(none, false) }
  expect outing.pilot.throttle > 0.4 and outing.pilot.is_riding_alone()
}

test "over three fast laps, the whole bike and her helmet stay in the shot" {
  set_time_limit(2m)
  var outing = Outing(tooth.blocks)
  while outing.world.records.size < 3 {
    outing.step(1, false)
    bike = outing.world.bike
    shot = outing.camera.shot(bike, shading.vec2(1440, 800), 0)
    (bottom, top) = (shot.center.y - shot.size.y / 2, shot.center.y + shot.size.y / 2)
    expect min(bike.rear.hub.y, bike.front.hub.y) - bike.rear.radius() > bottom + 20
    expect bike.rear.hub.y + shading.vec2(100, 140).rotate(bike.heading()).y < top
  }
}

// This changes if any grain is in another pile, or at another place in its own.
fn fingerprint(world: World) -> u32 {
  var sum: u32 = 0
  for surface in Surface.all {
    for at in 0..surface.size {
      sum = sum *% 31 +% 1
      for grain in world.grains.pile(surface, at) { sum = sum *% 31 +% u32(grain.mark) }
    }
  }

  sum
}

// The figures come from the program as it was before she could dab.
test "a minute's ride with no dab is just as it was, to the grain" {
  (hand, expected) = each(
    (none, "2612905898 at 808.5616"),
    (some(F32(3) / 9), "4262579722 at 1429.753"),
    (some(F32(1)), "3816265321 at 4291.5737"),
  )

  var outing = Outing(tooth.blocks)
  for _ in 0..60 * 60 { outing.step(hand, false) }
  expect "{fingerprint(outing.world)} at {outing.world.bike.rear.hub.x}" == expected
}
