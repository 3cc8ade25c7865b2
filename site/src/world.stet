// The whole world, which knows nothing of the page or the GPU.
import random
import shading { vec2 }
import ./air
import ./bike { Bike }
import ./clogging
import ./fender
import ./flight { Flight }
import ./grains { Grains }
import ./rider { Rider }
import ./roost
import ./slump { slump }
import ./tooth { Tooth }
import ./trail
import ./water { Water }

pub const step_seconds: F32 = 1.0 / 60.0
const bike_steps = 6
const trailhead: F32 = 60

// The ground is only kept moving for this many columns on each side of the bike.
const lively_reach = 500

pub type World {
  pub readonly grains: Grains,
  pub readonly bike: Bike,
  pub readonly rider: Rider = Rider {},
  pub readonly water: Water = Water(),
  pub readonly time: F64 = 0.0,
  rng: random.Rng,
}

pub fn World.new(seed: Int, tooth: Tooth) -> World {
  var rng = random.new(seed)
  grains = trail.lay(edit rng)
  World { bike: Bike(grains, tooth, trailhead), grains, rng }
}

// The throttle runs from 0 to 1.
pub fn World.step(edit self, throttle: F32) {
  @time += step_seconds
  for _ in 0..bike_steps {
    @bike.step(edit @grains, throttle, step_seconds / F32(bike_steps))
  }

  @rider.step(@bike, throttle, step_seconds)
  for wheel in [@bike.rear, @bike.front] {
    clogging.press(wheel, edit @grains, step_seconds, edit @rng)
    clogging.shed(wheel, edit @grains, edit @rng)
    roost.throw(wheel, edit @grains, step_seconds, edit @rng)
    water.splash(wheel, edit @grains, step_seconds, edit @rng)
  }

  fender.drip(@bike, edit @grains, edit @rng)
  air.fly(edit @grains, @bike, step_seconds, edit @rng)
  if @bike.rear.hub.x >= trail.length { @carry_back(trail.length) }

  column = trail.column_at(@bike.rear.hub.x)
  @water.flow(edit @grains, column - lively_reach, column + lively_reach, step_seconds)
  slump(edit @grains, column - lively_reach, column + lively_reach, edit @rng)
}

// The trail is a loop, so moving back by its length changes nothing but the numbers.
fn World.carry_back(edit self, distance: F32) {
  @bike.rear.hub.x -= distance
  @bike.front.hub.x -= distance
  for number in 0..@grains.air.size {
    flight = @grains.air[number].flight
    @grains.steer(number, Flight { ..flight, center: flight.center - vec2(distance, 0) })
  }
}
