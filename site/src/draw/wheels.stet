// The wheels: tread, tan sidewall, rim, spokes and brake disc.
import gpu
import graphics { RenderPass }
import math { tau }
import shading {
  Quad, Rgb, Rgba, Vec2, abs, floor, fract, mix, modulo, saturate, sin, smoothstep, srgb, vec2,
}
import ../bike { Bike }
import ../camera { Shot }
import ../surface { sector_count }
import ../tooth { tallest_knob, tooth_width }
import ../wheel { Wheel, casing_radius }

const rubber = srgb(0x23252b)
const sidewall = srgb(0xd2ab72)
const rim = srgb(0x1b1e24)
const decal = srgb(0xf2efe4)
const steel = srgb(0x8d969c)

const sidewall_radius: F32 = 38.6
const rim_radius: F32 = 34.6
const spoke_radius: F32 = 31
const spoke_count: F32 = 12

// `blur` is the angle that the wheel turns through while the shutter is open.
data Disc { hub: Vec2, angle: F32, blur: F32 }

pub fn draw(edit pass: RenderPass, bike: Bike, shot: Shot) {
  knobs = gpu.Buffer.filled_by(tooth_width, k => F32(bike.rear.tooth.height_at(k)))
  pass.draw_quads(
    gpu.Buffer.of([disc_of(bike.rear), disc_of(bike.front)]),
    :premultiplied,
    disc => Quad.square(disc.hub, casing_radius + F32(tallest_knob) + 1),
    (pixel, disc) => disc.color_at(pixel.position_2d() - disc.hub, knobs.items(), shot),
  )
}

fn disc_of(wheel: Wheel) -> Disc {
  Disc { hub: wheel.hub, angle: wheel.angle, blur: wheel.spin.abs() * 0.012 }
}

fn Disc.color_at(self, at: Vec2, knobs: [F32], shot: Shot) -> Rgba {
  (radius, angle) = (at.length(), -at.y.atan2(at.x) - @angle)
  if radius < spoke_radius - 1 { return @inner_color(radius, angle, shot) }

  sunward = at.dot(vec2(0.6, 0.8)) / radius
  sector = modulo(angle / tau, 1) * F32(sector_count)
  cover = tread_cover(radius - casing_radius, sector, knobs, shot)
  tire = ring_color(radius, angle, sunward, shot).opaque() * cover
  tire.mix(@inner_color(radius, angle, shot), shot.coverage(radius - spoke_radius))
}

// The outline slopes from the middle of each sector to the middle of the next.
fn tread_cover(height: F32, sector: F32, knobs: [F32], shot: Shot) -> F32 {
  (here, next) = (knob_at(sector - 0.5, knobs), knob_at(sector + 0.5, knobs))
  outline = mix(here, next, fract(sector - 0.5))
  shot.coverage((height - outline) / vec2(1, next - here).length())
}

fn knob_at(sector: F32, knobs: [F32]) -> F32 {
  knobs[modulo(floor(sector) + 0.5, F32(tooth_width)).to_int_clamped(0, tooth_width - 1)]
}

fn ring_color(radius: F32, angle: F32, sunward: F32, shot: Shot) -> Rgb {
  tread = rubber * (
    1.1 + sunward * 0.5
      + smoothstep(casing_radius - 1, casing_radius + 7, radius) * (0.9 + sunward * 0.7)
  )
  bulge = 1 - ((radius - 36.8) / 2.6).powi(2)
  wall = sidewall * (0.5 + bulge * 0.4 + sunward * 0.12)
  lettering = smoothstep(0.9, 0.91, sin(angle * 2)) * smoothstep(-0.5, -0.2, sin(angle * 46))
  metal = (rim * (1.2 - sunward * 0.6)).mix(
    decal * 0.8,
    lettering * shot.coverage(abs(radius - 32.8) - 0.8),
  )
  tread
    .mix(wall, shot.coverage(radius - sidewall_radius))
    .mix(metal, shot.coverage(radius - rim_radius))
}

fn Disc.inner_color(self, radius: F32, angle: F32, shot: Shot) -> Rgba {
  lacing = 3.2 / max(radius, 3.2)
  spokes = max(
    @spoke_cover(radius, angle + lacing, shot),
    @spoke_cover(radius, angle - lacing + 0.26, shot),
  )
  vents = smoothstep(0.2, 0.5, sin(angle * 6 + radius * 0.35)) * shot.coverage(radius - 7.8)
  brake = shot.coverage(radius - 10) * (1 - vents)
  ((rim * 2).opaque() * spokes).mix((steel * (0.6 + radius * 0.04)).opaque(), brake)
}

// A moving spoke is smeared wider, and is fainter by as much.
fn Disc.spoke_cover(self, radius: F32, angle: F32, shot: Shot) -> F32 {
  distance = abs(fract(angle / tau * spoke_count) - 0.5) * tau / spoke_count * radius
  smear = @blur * radius * 0.5 + shot.pixel
  saturate(1 - distance / smear) * saturate(0.45 / smear)
}
