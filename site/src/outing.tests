test "left alone, she finishes every lap, and the grains still add up" {
  var outing = Outing(tooth.blocks)
  while outing.world.records.size < 3 { outing.step(none, false) }
  expect outing.world.records.all(it => it.ending == :finished and it.spatter.size > 100)
  expect outing.world.grains.tally().total() == Outing(tooth.blocks).world.grains.tally().total()
}

test "a hand overrules her at once, and she coasts for a while when it lets go" {
  var outing = Outing(tooth.blocks)
  outing.step(0.25, false)
  expect outing.pilot.throttle == 0.25

  for _ in 0..5 * 60 { outing.step(none, false) }
  expect outing.pilot.throttle == 0 and not outing.pilot.is_riding_alone()

  for _ in 0..2 * 60 { outing.step(none, false) }
  expect outing.pilot.throttle > 0.4 and outing.pilot.is_riding_alone()
}

test "over three fast laps, the whole bike and her helmet stay in the shot" {
  set_time_limit(2m)
  var outing = Outing(tooth.blocks)
  while outing.world.records.size < 3 {
    outing.step(1, false)
    bike = outing.world.bike
    shot = outing.camera.shot(bike, shading.vec2(1440, 800), 0)
    (bottom, top) = (shot.center.y - shot.size.y / 2, shot.center.y + shot.size.y / 2)
    expect min(bike.rear.hub.y, bike.front.hub.y) - bike.rear.radius() > bottom + 20
    expect bike.rear.hub.y + shading.vec2(100, 140).rotate(bike.heading()).y < top
  }
}
