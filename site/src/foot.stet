// Her near foot, which she can dab on the ground to push off.
import ./bike { Bike, top_rim_speed }
import ./grains { Grains }
import ./world { steps_per_second }

// A dab takes this many steps to reach the ground, to push, and to get back to the pedal.
const lowering_steps = 6
const pushing_steps = 12
const lifting_steps = 14
const lift_off = lowering_steps + pushing_steps
const swing_steps = lift_off + lifting_steps

// The speed that a whole push gives. The wheels then take some of it, to turn faster.
const gain: F32 = top_rim_speed / 5

const rest_steps = 2 * steps_per_second

// `swing` is how many steps of a dab she has got through, and is none with her foot on its pedal.
// `rest` is how many she has to ride before the next.
pub type Foot { pub readonly swing: Int? = none, pub readonly rest: Int = 0 }

pub fn Foot.new() -> Foot { Foot {} }

pub fn Foot.is_ready(self) -> Bool { @rest == 0 and @swing is none }

// Returns false if she isn't ready.
pub fn Foot.dab(edit self) -> Bool {
  if not @is_ready() { return false }
  (@swing, @rest) = (0, rest_steps)
  true
}

// In the air there's nothing to push on, so her foot waits for the ground.
pub fn Foot.step(edit self, edit bike: Bike, grains: Grains) {
  if @rest > 0 { @rest -= 1 }
  swing = @swing else return
  is_pushing = lowering_steps <= swing < lift_off
  if is_pushing and not bike.push_off(grains, gain / F32(pushing_steps)) { return }
  @swing = if swing + 1 < swing_steps { swing + 1 } else { none }
}

// She gives up what's left of the push, but still needs her rest.
pub fn Foot.return_to_pedal(edit self) { @swing = none }
