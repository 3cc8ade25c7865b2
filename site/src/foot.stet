// Her near foot, which she can dab on the ground to push off.
import shading { Vec2, mix, saturate, smoothstep, vec2 }
import ./bike { Bike, top_rim_speed }
import ./grains { Grains }
import ./patch { is_off_the_ground }
import ./trail
import ./world { steps_per_second }

// A dab takes this many steps to reach the ground, to push, and to get back to the pedal.
const lowering_steps = 6
const pushing_steps = 12
const lifting_steps = 14
const lift_off = lowering_steps + pushing_steps
const swing_steps = lift_off + lifting_steps

// The speed that a whole push gives. The wheels then take some of it, to turn faster.
const gain: F32 = top_rim_speed / 5

// Her foot lands this far ahead of the rear hub, and leaves the ground this far ahead of it.
const stride_start: F32 = 84
const stride_end: F32 = 44

const rest_steps = 2 * steps_per_second

// `swing` is how many steps of a dab she has got through, and is none with her foot on its pedal.
// `rest` is how many she has to ride before the next.
pub type Foot { pub readonly swing: Int? = none, pub readonly rest: Int = 0 }
  claim 0 <= @rest <= 120
  // Nothing but riding shortens her rest.
  claim every method except [step] { @rest >= old @rest }

pub fn Foot.new() -> Foot { Foot {} }

pub fn Foot.is_ready(self) -> Bool { @rest == 0 and @swing is none }

// Returns false if she isn't ready.
pub fn Foot.dab(edit self) -> Bool {
  claim result == (old @rest == 0 and old @swing is none)
  claim if result { @rest == 120 and @swing == 0 } else { identical(self, old self) }

  if not @is_ready() { return false }
  (@swing, @rest) = (0, rest_steps)
  true
}

// In the air there's nothing to push on, so her foot waits for the ground.
pub fn Foot.step(edit self, edit bike: Bike, grains: Grains) {
  claim @rest == max(old @rest - 1, 0)
  claim if old @swing is none { @swing is none and identical(bike, old bike) }
  claim if is_off_the_ground(old bike.rear, grains) and is_off_the_ground(old bike.front, grains) {
    identical(bike, old bike)
  }

  if @rest > 0 { @rest -= 1 }
  swing = @swing else return
  is_pushing = lowering_steps <= swing < lift_off
  if is_pushing and not bike.push_off(grains, gain / F32(pushing_steps)) { return }
  @swing = if swing + 1 < swing_steps { swing + 1 } else { none }
}

// She gives up what's left of the push, but still needs her rest.
pub fn Foot.return_to_pedal(edit self) { @swing = none }

// `reach` is how much of the way her foot has gone from its pedal to the `ground`, which is
// measured from the rear hub, along the bike. `stride` is how much of the push is done.
pub data Footfall { ground: Vec2, reach: F32, stride: F32 }

pub fn Foot.footfall(self, bike: Bike, grains: Grains) -> Footfall {
  swing = F32(@swing else 0)
  stride = saturate((swing - F32(lowering_steps)) / F32(pushing_steps))
  reach =
    smoothstep(0, F32(lowering_steps), swing) * smoothstep(F32(swing_steps), F32(lift_off), swing)

  (hub, heading) = (bike.rear.hub, bike.heading())
  x = hub.x + heading.x * mix(stride_start, stride_end, stride)
  way = vec2(x, F32(trail.ground_height(grains, trail.column_at(x)))) - hub
  Footfall { ground: vec2(way.dot(heading), way.dot(heading.perpendicular())), reach, stride }
}
