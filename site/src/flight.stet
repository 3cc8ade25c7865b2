// How a grain moves through the air.
import random
import shading { Vec2, direction, vec2 }

// This is in grains per second squared. The world runs in slow motion, so that arcs can be watched.
pub const gravity: F32 = 300
const air_drag: F32 = 0.25

// The grains of a clod share a `center`, a `velocity` and a `spin`, so they tumble as one lump.
// A grain that `is_aside` is flying to one side of the bike, where it can't meet the fender.
pub data Flight {
  center: Vec2,
  velocity: Vec2,
  offset: Vec2 = Vec2.zero(),
  spin: F32 = 0,
  is_aside: Bool = false,
}

pub fn Flight.position(self) -> Vec2 { @center + @offset }

pub fn Flight.advance(edit self, seconds: F32) {
  @velocity += (vec2(0, -gravity) - @velocity * air_drag) * seconds
  @center += @velocity * seconds
  @offset = @offset.rotate(direction(@spin * seconds))
}

// A random nudge, which is about 1 each way.
pub fn scatter(edit rng: random.Rng) -> Vec2 {
  (x, y) = rng.normal32_pair()
  vec2(x, y)
}

test "a thrown grain rises, and comes down further on" {
  var flight = Flight { center: Vec2.zero(), velocity: vec2(100, 150) }
  for _ in 0..30 { flight.advance(1.0 / 60.0) }
  expect 30 < flight.position().y < 38

  for _ in 0..30 { flight.advance(1.0 / 60.0) }
  expect flight.position().y < 0 and 80 < flight.position().x < 100
}
