import random
import ./grains { clay, level_ground }
import ./patch { random_tooth, shaped_ground }
import ./tooth { blocks, slick }

const tick: F32 = 1.0 / 360.0

test "a wheel that spins in the air moves the bike nowhere" {
  var grains = level_ground([clay, clay])
  var bike = Bike(grains, blocks, 100)
  bike.rear.hub = vec2(100, 500)
  bike.front.hub = vec2(100 + wheelbase, 500)
  for _ in 0..360 { bike.step(edit grains, 1, 1.0 / 360.0) }

  expect bike.rear.rim_speed() > 400 and bike.rear.hub.y < 400
  expect bike.rear.hub.x == 100 and bike.rear.velocity.x == 0
}

test "the frame keeps its length through a hard landing" {
  var grains = level_ground(List.filled(18, clay))
  var bike = Bike(grains, blocks, 100)
  bike.front.hub = bike.rear.hub + vec2(0.8, 0.6) * wheelbase
  for _ in 0..720 {
    bike.step(edit grains, 0, 1.0 / 360.0)
    expect ((bike.front.hub - bike.rear.hub).length() - wheelbase).abs() < 1
  }

  expect bike.heading().y.abs() < 0.15
}

// It's level and at rest, with its hubs at this height and its rear wheel spinning.
pub fn held_up(grains: Grains, tooth: Tooth, height: F32, spin: F32) -> Bike {
  var bike = Bike(grains, tooth, 100)
  (bike.rear.hub.y, bike.front.hub.y, bike.rear.spin) = (height, height, spin)
  bike
}

test "however near the ground, a spinning wheel moves her nowhere until it touches" {
  for tooth in [slick, blocks] {
    for clearance in [F32(0.1), 0.5, 1, 3, 20, 100, 300] {
      var grains = shaped_ground(clay, _ => 0)
      radius = 41 + F32(tooth.tallest())
      var bike = held_up(grains, tooth, radius + clearance, 8)
      while bike.rear.hub.y > radius {
        bike.step(edit grains, 1, tick)
        expect bike.rear.velocity.x == 0 and bike.front.velocity.x == 0 and bike.rear.hub.x == 100
      }

      for _ in 0..30 { bike.step(edit grains, 1, tick) }
      expect bike.rear.hub.x > 100 and bike.speed() > 1
    }
  }
}

test "with only the front tire down, the throttle makes no difference to where she goes" {
  var grains = shaped_ground(clay, _ => 0)
  var coasting = held_up(grains, blocks, 46, 0)
  coasting.rear.hub = coasting.front.hub + vec2(-0.96, 0.28) * wheelbase
  var pedaling = copy coasting, other_grains = copy grains
  for _ in 0..90 {
    coasting.step(edit grains, 0, tick)
    pedaling.step(edit other_grains, 1, tick)
  }

  expect pedaling.front == coasting.front and pedaling.rear.hub == coasting.rear.hub
  expect pedaling.rear.rim_speed() > 300 and pedaling.front.hub.y > 40
}

test "she can push off along the bike with either tire down, and not with neither" {
  grains = shaped_ground(clay, _ => 0)
  (rear, front, is_down) =
    each((45, 45, true), (45, 75, true), (75, 45, true), (48, 48, false), (300, 200, false))

  var bike = held_up(grains, blocks, F32(rear), 0)
  bike.front.hub.y = F32(front)
  expect bike.push_off(grains, 10) == is_down
  gained = if is_down { vec2(150, F32(front - rear)).normalize_or_zero() * 10 } else { vec2(0, 0) }
  expect bike.rear.velocity == gained and bike.front.velocity == gained
}

// What acts on a wheel as a step begins. `rim_speed` includes her push, and `load` is its weight
// and drag.
data Outlook { rim_speed: F32, load: Vec2, footing: Footing }

fn Outlook.of(wheel: Wheel, push: F32, heading: Vec2, grains: Grains) -> Outlook {
  rim_speed = wheel.rim_speed() + push / 22 * tick
  resistance = 0.0004 + water.wading_depth(wheel, grains) * 0.00016
  acceleration = vec2(0, -300) - wheel.velocity * (wheel.velocity.length() * resistance)
  falling = Wheel { ..wheel, velocity: wheel.velocity + acceleration * tick }
  slip = rim_speed - wheel.velocity.dot(heading)
  footing = Patch.under(wheel, grains).footing(falling, grains, slip)
  Outlook { rim_speed, load: acceleration * wheel.mass, footing }
}

// The force from outside the bike. Grip is worked out from the spin that the wheel has lost, and
// has to be within what its contacts can hold.
fn Outlook.force(self, after: Wheel) -> Vec2 {
  traction = (@rim_speed - after.rim_speed()) * 22 / tick
  expect traction.abs() <= F32(@footing.contacts.sum(it => it.hold())) + 2
  up = @footing.support.normalize_or_zero()
  @load + @footing.support + vec2(up.y, -up.x) * traction
}

test "all through a lap, her momentum comes from gravity, drag and the contacts alone" {
  var rng = random.new(1), hops = 0
  var grains = trail.lay(edit rng)
  var bike = Bike(grains, blocks, 60), throttle: F32 = 1
  for step in 0..30 * 360 {
    if step % 360 == 0 {
      bike.fit(random_tooth(edit rng))
      throttle = 0.6 + F32(rng.float()) * 0.4
    }

    before = copy bike
    rear = Outlook.of(bike.rear, bike.push(throttle), bike.heading(), grains)
    front = Outlook.of(bike.front, 0, bike.heading(), grains)
    bike.step(edit grains, throttle, tick)
    force = rear.force(bike.rear) + front.force(bike.front)
    gained = (bike.rear.velocity - before.rear.velocity) * 130
      + (bike.front.velocity - before.front.velocity) * 70

    // This allows for rounding. She weighs 60,000.
    expect (gained / tick - force).length() < 10
    expect bike.rear.hub == before.rear.hub + bike.rear.velocity * tick
    expect bike.front.hub == before.front.hub + bike.front.velocity * tick
    if rear.footing.contacts.is_empty() { hops += 1 }
  }

  expect bike.rear.hub.x > trail.length and hops > 50
}
