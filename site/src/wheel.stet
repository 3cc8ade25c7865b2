// A wheel, and the shape of its tire with whatever mud is on it.
import math { tau }
import shading { Vec2, direction }
import ./grains { Grains }
import ./surface { Surface, sector_count }
import ./tooth { Tooth }

pub const casing_radius: F32 = 41
const sector_angle: F32 = tau / F32(sector_count)

// `mass` is the share of the bike and rider that rests on this wheel. The `angle`, the `spin` and
// the sectors of the tire all go clockwise, which is forward.
pub data Wheel {
  surface: Surface,
  tooth: Tooth,
  mass: F32,
  hub: Vec2,
  velocity: Vec2 = Vec2.zero(),
  angle: F32 = 0,
  spin: F32 = 0,
}

// The radius at the tips of the knobs.
pub fn Wheel.radius(self) -> F32 { casing_radius + F32(@tooth.tallest()) }

pub fn Wheel.rim_speed(self) -> F32 { @spin * @radius() }

// How far the rubber and the mud on it stand out from the casing.
pub fn Wheel.outline(self, grains: Grains, sector: Int) -> Int {
  @tooth.height_at(sector) + grains.pile(@surface, sector).size
}

pub fn Wheel.tallest_outline(self, grains: Grains) -> Size {
  claim every sector in 0..sector_count { @outline(grains, sector) <= result }

  var tallest = 0
  for sector in 0..sector_count { tallest = max(tallest, @outline(grains, sector)) }
  tallest
}

// Mud that stands above the tallest knob isn't in a groove.
pub fn Wheel.mud_in_grooves(self, grains: Grains) -> Int {
  tallest = @tooth.tallest()
  var mud = 0
  for sector in 0..sector_count {
    mud += min(@outline(grains, sector), tallest) - @tooth.height_at(sector)
  }

  mud
}

pub fn Wheel.outward(self, sector: Int) -> Vec2 {
  direction(-(F32(sector) + 0.5) * sector_angle - @angle)
}

// The sector that faces this way from the hub.
pub fn Wheel.sector_toward(self, way: Vec2) -> Int {
  ((-way.y.atan2(way.x) - @angle) / sector_angle).floor().to_int_clamped().floor_mod(sector_count)
}

// The middle of the grain of mud in this layer of a sector.
pub fn Wheel.place_of(self, sector: Int, layer: Int) -> Vec2 {
  @hub + @outward(sector) * (casing_radius + F32(@tooth.height_at(sector) + layer) + 0.5)
}

// How fast a point that turns with the wheel is moving.
pub fn Wheel.velocity_at(self, place: Vec2) -> Vec2 {
  @velocity - (place - @hub).perpendicular() * @spin
}

pub fn Wheel.advance(edit self, seconds: F32) {
  @hub += @velocity * seconds
  @angle = shading.modulo(@angle + @spin * seconds, tau)
}

test "a rolling wheel is still at the bottom, and twice as fast at the top" {
  wheel = Wheel {
    surface: :rear_tire,
    tooth: tooth.slick,
    mass: 1,
    hub: Vec2.zero(),
    velocity: shading.vec2(82, 0),
    angle: 1,
    spin: 2,
  }

  expect wheel.velocity_at(shading.vec2(0, -41)) == Vec2.zero()
  expect wheel.velocity_at(shading.vec2(0, 41)) == shading.vec2(164, 0)
  for sector in 0..sector_count { expect wheel.sector_toward(wheel.outward(sector)) == sector }
}
