// The world, with someone to ride through it and a camera to watch.
import shading
import ./camera { Camera }
import ./pilot { Pilot }
import ./tooth { Tooth }
import ./world { World, step_seconds }

// `slip` follows the rear tire's, but smoothly enough to be read.
pub data Outing { world: World, pilot: Pilot, camera: Camera, slip: F32 = 0 }

pub fn Outing.new(tooth: Tooth) -> Outing {
  world = World(1, tooth)
  Outing { camera: Camera(world.bike), pilot: Pilot(), world }
}

pub fn Outing.step(edit self, hand: F32?, is_close: Bool) {
  @pilot.step(hand, @world, step_seconds)
  @world.step(@pilot.throttle)
  @camera.follow(@world.bike, is_close, step_seconds)
  @slip = shading.mix(@slip, @world.bike.slip(), step_seconds * 3)
}

test "left alone, she finishes every lap, and the grains still add up" {
  var outing = Outing(tooth.blocks)
  while outing.world.records.size < 3 { outing.step(none, false) }
  expect outing.world.records.all(it => it.ending == :finished and it.spatter.size > 100)
  expect outing.world.grains.tally().total() == Outing(tooth.blocks).world.grains.tally().total()
}

test "a hand overrules her at once, and she coasts for a while when it lets go" {
  var outing = Outing(tooth.blocks)
  outing.step(0.25, false)
  expect outing.pilot.throttle == 0.25

  for _ in 0..5 * 60 { outing.step(none, false) }
  expect outing.pilot.throttle == 0 and not outing.pilot.is_riding_alone()

  for _ in 0..2 * 60 { outing.step(none, false) }
  expect outing.pilot.throttle > 0.4 and outing.pilot.is_riding_alone()
}
