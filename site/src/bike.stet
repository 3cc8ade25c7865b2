// The bike is two wheels, which its frame keeps a fixed distance apart. She drives the rear one.
import shading { Vec2, vec2 }
import ./flight { gravity }
import ./grains { Grains, keeps_every_soil }
import ./grip
import ./patch { Footing, Patch, is_off_the_ground }
import ./surface { Surface }
import ./tooth { Tooth }
import ./trail
import ./water
import ./wheel { Wheel, casing_radius }

pub const wheelbase: F32 = 150

// The throttle asks for a share of this speed at the rim, and she pushes harder the further the
// wheel is below it.
pub const top_rim_speed: F32 = 500
const push_per_speed: F32 = 190
const hardest_push: F32 = 48_000

// A wheel is as hard to spin up as this mass would be, if it were all at the rim.
const rim_mass: F32 = 22
const air_drag: F32 = 0.0004
const water_drag: F32 = 0.00016

// A tire that slips faster than this is spinning.
pub const spinning_slip: F32 = 25

// Other modules can't write these fields, so none of them can give her a push.
pub type Bike { pub readonly rear: Wheel, pub readonly front: Wheel }

// A bike that's at rest just above the ground, with its rear wheel over x.
pub fn Bike.new(grains: Grains, tooth: Tooth, x: F32) -> Bike {
  Bike {
    rear: standing_wheel(grains, :rear_tire, tooth, 130, x),
    front: standing_wheel(grains, :front_tire, tooth, 70, x + wheelbase),
  }
}

fn standing_wheel(grains: Grains, surface: Surface, tooth: Tooth, mass: F32, x: F32) -> Wheel {
  height = F32(trail.ground_height(grains, trail.column_at(x)) + tooth.tallest()) + casing_radius
  Wheel { surface, tooth, mass, hub: vec2(x, height) }
}

pub fn Bike.fit(edit self, tooth: Tooth) { (@rear.tooth, @front.tooth) = (tooth, tooth) }

// The trail is a loop, so moving back by its length changes nothing but the numbers.
pub fn Bike.go_back_a_lap(edit self) {
  @rear.hub.x -= trail.length
  @front.hub.x -= trail.length
}

// The direction from the rear hub to the front one.
pub fn Bike.heading(self) -> Vec2 { (@front.hub - @rear.hub).normalize_or_zero() }

pub fn Bike.speed(self) -> F32 { @rear.velocity.dot(@heading()) }

// How much faster the rear tire is turning than it's traveling.
pub fn Bike.slip(self) -> F32 { @rear.rim_speed() - @speed() }

// The force that she puts into the rear wheel, at its rim.
pub fn Bike.push(self, throttle: F32) -> F32 {
  ((throttle * top_rim_speed - @rear.rim_speed()) * push_per_speed).clamp(0, hardest_push)
}

// Her foot adds this much speed along the bike. Returns false if she's in the air, where it can't.
pub fn Bike.push_off(edit self, grains: Grains, speed: F32) -> Bool {
  // Only grains can be pushed on.
  claim if is_off_the_ground(old @rear, grains) and is_off_the_ground(old @front, grains) {
    not result and identical(self, old self)
  }

  is_down = Patch.under(@rear, grains).is_touching() or Patch.under(@front, grains).is_touching()
  if not is_down { return false }

  gained = @heading() * speed
  @rear.velocity += gained
  @front.velocity += gained
  true
}

// The step has to be short enough that a tire moves by about one grain.
pub fn Bike.step(edit self, edit grains: Grains, throttle: F32, seconds: F32) {
  claim keeps_every_soil(old grains, grains)

  // With neither tire touching, only gravity, drag and the frame move her, whatever the throttle.
  claim if is_off_the_ground(old @rear, old grains) and is_off_the_ground(old @front, old grains) {
    identical(grains, old grains) and has_only_flown(old self, self, grains, seconds)
  }

  @rear.spin += @push(throttle) / rim_mass / @rear.radius() * seconds
  proof patch.spin_makes_no_touch(old @rear, @rear.spin, grains)

  heading = @heading()
  roll(edit @rear, edit grains, heading, seconds)
  roll(edit @front, edit grains, heading, seconds)

  // The freewheel's ratchet and her feet keep the rear wheel from turning backward.
  @rear.spin = max(@rear.spin, 0)
  @hold_wheels_apart(seconds)
  @rear.advance(seconds)
  @front.advance(seconds)
}

fn roll(edit wheel: Wheel, edit grains: Grains, heading: Vec2, seconds: F32) {
  claim keeps_every_soil(old grains, grains)
  claim if is_off_the_ground(old wheel, old grains) {
    identical(grains, old grains)
      and identical(wheel, Wheel { ..old wheel, velocity: fallen(old wheel, grains, seconds) })
  }

  var patch = Patch.under(wheel, grains)
  slip = wheel.rim_speed() - wheel.velocity.dot(heading)
  drag = wheel.velocity
    * (wheel.velocity.length() * (air_drag + water.wading_depth(wheel, grains) * water_drag))
  wheel.velocity -= (vec2(0, gravity) + drag) * seconds
  stand(edit wheel, patch.footing(wheel, grains, slip), seconds)
  patch.squeeze(edit grains, slip > spinning_slip)
}

// This is the only place where a wheel's spin can turn into travel.
fn stand(edit wheel: Wheel, footing: Footing, seconds: F32) {
  claim if footing.contacts.is_empty() { identical(wheel, old wheel) }

  // The ground gives its support, and at right angles to that, no more than the contacts can hold.
  spec supported = old wheel.velocity + footing.support * (seconds / old wheel.mass)
  spec along = -footing.support.normalize_or_zero().perpendicular()
  claim footing.contacts.is_empty() or any given: Int {
    given.abs() <= footing.contacts.sum(contact => contact.hold())
      and identical(wheel.velocity, supported + along * (F32(given) * seconds / wheel.mass))
  }

  if footing.contacts.is_empty() { return }
  wheel.velocity += footing.support * (seconds / wheel.mass)

  forward = -footing.support.normalize_or_zero().perpendicular()
  slip = wheel.rim_speed() - wheel.velocity.dot(forward)
  needed = slip / (seconds / wheel.mass + seconds / rim_mass)
  force = F32(grip.grip(footing.contacts, needed.to_int_clamped(-1_000_000, 1_000_000)))
  wheel.velocity += forward * (force * seconds / wheel.mass)
  wheel.spin -= force * seconds / rim_mass / wheel.radius()
}

// The frame pushes equally on both wheels, so it can't move the bike as a whole.
fn Bike.hold_wheels_apart(edit self, seconds: F32) {
  claim any shared: Vec2 {
    identical(@rear.velocity, old @rear.velocity + shared / @rear.mass)
      and identical(@front.velocity, old @front.velocity - shared / @front.mass)
  }

  heading = @heading()
  stretch = (@front.hub - @rear.hub).length() - wheelbase
  parting = (@front.velocity - @rear.velocity).dot(heading) + stretch * 0.2 / seconds
  impulse = heading * (parting / (1 / @rear.mass + 1 / @front.mass))
  @rear.velocity += impulse / @rear.mass
  @front.velocity -= impulse / @front.mass
}

// A wheel's velocity once gravity and drag have acted on it. Its spin plays no part.
spec fn fallen(wheel: Wheel, grains: Grains, seconds: F32) -> Vec2 {
  resistance = air_drag + water.wading_depth(wheel, grains) * water_drag
  drag = wheel.velocity * (wheel.velocity.length() * resistance)
  wheel.velocity - (vec2(0, gravity) + drag) * seconds
}

// Each wheel has fallen, had one and the same impulse from the frame, and moved at its new speed.
spec fn has_only_flown(before: Bike, after: Bike, grains: Grains, seconds: F32) -> Bool {
  (rear, front) = (before.rear, before.front)
  any impulse: Vec2 {
    identical(after.rear.velocity, fallen(rear, grains, seconds) + impulse / rear.mass)
      and identical(after.front.velocity, fallen(front, grains, seconds) - impulse / front.mass)
  }
    and identical(after.rear.hub, rear.hub + after.rear.velocity * seconds)
    and identical(after.front.hub, front.hub + after.front.velocity * seconds)
}
