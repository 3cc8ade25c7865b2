// Who works the throttle. She rides by herself until someone takes over.
import shading { cos, mix, smoothstep }
import ./run { Control }
import ./world { World }

// She coasts for this many seconds after the throttle is let go, and then takes it back.
const pause: F32 = 6

pub type Pilot { idle: F32 = pause, pub readonly throttle: F32 = 0 }

pub fn Pilot.new() -> Pilot { Pilot {} }

pub fn Pilot.is_riding_alone(self) -> Bool { @idle >= pause }

pub fn Pilot.control(self) -> Control {
  if @is_riding_alone() { :alone } else if @idle > 0 { :coasting } else { :held }
}

// `hand` is where the throttle is being held, if it is.
pub fn Pilot.step(edit self, hand: F32?, world: World, seconds: F32) {
  @idle = if hand is none { min(@idle + seconds, pause) } else { 0 }
  @throttle = if @is_riding_alone() {
    mix(@throttle, whim(world), seconds * 4)
  } else {
    hand else 0
  }
}

// She dawdles until the grooves are packed, and then sprints to clear them. She also tries harder
// whenever she's about to stall.
fn whim(world: World) -> F32 {
  time = F32(world.time % 6000.0)
  mood = smoothstep(-0.3, 0.8, -cos(time * 0.62) - cos(time * 0.27) * 0.2)
  is_stalling = world.bike.speed() < 70 and world.run.seconds > 3
  if is_stalling { 0.85 } else { mix(0.44, 0.95, mood) }
}
