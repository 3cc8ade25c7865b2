// The world, with someone to ride through it and a camera to watch.
import shading
import ./bike { spinning_slip }
import ./camera { Camera }
import ./pilot { Pilot }
import ./tooth { Tooth }
import ./world { World, step_seconds }

// `slip` follows the rear tire's, but smoothly enough to be read.
pub data Outing { world: World, pilot: Pilot, camera: Camera, slip: F32 = 0 }

pub fn Outing.new(tooth: Tooth) -> Outing {
  world = World(1, tooth)
  Outing { camera: Camera(world.bike), pilot: Pilot(), world }
}

pub fn Outing.step(edit self, hand: F32?, is_close: Bool) {
  @pilot.step(hand, @world, step_seconds)
  @world.step(@pilot.throttle, control: @pilot.control())
  @camera.follow(@world.bike, is_close, step_seconds)
  @slip = shading.mix(@slip, @world.bike.slip(), step_seconds * 3)
}

pub fn Outing.is_spinning(self) -> Bool { @slip > spinning_slip * 2 }
