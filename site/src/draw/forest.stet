// The forest behind the trail, on a misty morning after rain.
import math { tau }
import shading {
  Rgb, Vec2, abs, exp, floor, fract, modulo, noise, saturate, sin, smoothstep, srgb, vec2,
}
import ../camera { Shot }
import ../trail

const high_sky = srgb(0x6fa5ad)
pub const mist = srgb(0xe6e2c8)
const valley_mist = srgb(0xa9d0c4)
const sunlight = srgb(0xffdf9e)
const far_pine = srgb(0x4f8f96)
const near_pine = srgb(0x14504a)
const rows_of_pines = 4

pub fn color_at(at: Vec2, shot: Shot) -> Rgb {
  from_sun = (at - shot.center) / shot.size.y - vec2(0.42, 0.27)
  haze = valley_mist.mix(sunlight, exp(from_sun.length() * -2.6))
  var color = sky(at, from_sun, shot)
  for row in 0..rows_of_pines {
    nearness = F32(row) / F32(rows_of_pines - 1)
    color = with_pines(color, haze, at, shot, nearness)
  }

  color + sunlight * sunbeams(from_sun, shot.time)
}

fn sky(at: Vec2, from_sun: Vec2, shot: Shot) -> Rgb {
  height = (at.y - shot.center.y) / shot.size.y
  drift = from_sun * vec2(2.2, 9) + vec2(shot.time * 0.02, 0)
  clouds = smoothstep(0.45, 0.9, noise(drift) * 0.65 + noise(drift * 2.7) * 0.35)
  glare = exp(from_sun.length() * -7) * 0.7 + smoothstep(0.036, 0.03, from_sun.length())
  mist.mix(high_sky, smoothstep(-0.05, 0.6, height) * (1 - clouds * 0.55)) + sunlight * glare
}

// Draws a row of pines on a ridge. Far rows slide past more slowly, and each repeats once a lap.
fn with_pines(behind: Rgb, haze: Rgb, at: Vec2, shot: Shot, nearness: F32) -> Rgb {
  pace = 0.1 + nearness * nearness * 0.4
  period = trail.length * pace
  place = at - shot.center * (1 - pace) + vec2(0, 100 * (1 - pace))
  turn = place.x / period * tau
  ridge =
    92 - nearness * 86 + (sin(turn * 2 + nearness * 9) + sin(turn * 5) * 0.4) * (17 - nearness * 9)
  above = place.y - ridge

  count = floor(period / (7 + nearness * nearness * 46))
  spacing = period / count
  var distance = above
  for k in -1..=1 {
    cell = floor(place.x / spacing) + F32(k)
    luck = shading.random((modulo(cell + 0.5, count) + nearness * 900).to_int_clamped())
    trunk = (cell + fract(luck * 17)) * spacing
    distance = min(
      distance,
      pine(vec2(place.x - trunk, above + spacing * 0.4), spacing * (1.6 + luck * luck * 2.3)),
    )
  }

  // Mist lies at the foot of each row, which also keeps a pale ground behind the dark tires.
  fog = smoothstep(
    25 + nearness * 110,
    -35,
    above + noise(vec2(sin(turn) * 9 + shot.time * 0.05, above * 0.03)) * 16,
  )
  pines = far_pine
    .mix(near_pine, nearness * nearness)
    .mix(haze, (0.36 - nearness * 0.28) + fog * (0.5 - nearness * 0.08))
  behind.mix(pines, shot.coverage(distance * 0.6))
}

// Roughly the distance to a pine whose foot is at the origin.
fn pine(at: Vec2, height: F32) -> F32 {
  down = 1 - at.y / height
  bough = fract(down * 9 + abs(at.x) / height * -3.5 + height + shading.sign(at.x) * 0.17)
  crown = height * down * (0.13 + bough * 0.09) * smoothstep(0.97, 0.88, down)
  max(abs(at.x) - max(crown, height * 0.014 * saturate(down * 2)), at.y - height)
}

fn sunbeams(from_sun: Vec2, time: F32) -> F32 {
  slant = from_sun.x.atan2(0.25 - from_sun.y)
  beams = noise(vec2(slant * 9, time * 0.12)) * noise(vec2(slant * 23, time * 0.2 + 7))
  beams * exp(from_sun.length() * -2) * smoothstep(0.1, -0.15, from_sun.y) * 0.3
}
