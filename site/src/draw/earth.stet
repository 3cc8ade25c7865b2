// The earth under the trail, and the bank behind it. Neither is made of grains, and neither moves.
import gpu
import graphics { RenderPass }
import shading {
  Quad, Rgb, Rgba, Vec2, floor, fract, mix, modulo, noise, saturate, smoothstep, srgb, vec2,
}
import ../camera { Shot }
import ../trail

const subsoil = srgb(0x4a2e22)
const deep_earth = srgb(0x1c1412)
const stone = srgb(0x5b4d45)
const moss = srgb(0x2f4d2a)
const rut_wall = srgb(0x55553a)
const grass = srgb(0x86a04a)

const strip_width = 8
const tallest_grass: F32 = 26

// An upright strip of the picture, with the trail's height at its two sides.
data Strip { x: F32, left: F32, right: F32 }

pub fn draw(edit pass: RenderPass, shot: Shot) {
  var strips = List<Strip>()
  for k in shot.first_column().floor_div(strip_width)..=shot.last_column().floor_div(strip_width) {
    (left, right) = (k * strip_width, (k + 1) * strip_width)
    strips.push(Strip { x: F32(left), left: bank_height(left), right: bank_height(right) })
  }

  pass.draw_quads(
    gpu.Buffer.of(strips),
    :alpha,
    strip => strip.quad(shot),
    (pixel, strip) => {
      at = pixel.position_2d()
      above = at.y - mix(strip.left, strip.right, pixel.uv.x)

      // Patterns run backward for the second half of the lap, so that they have no seam.
      place = vec2((modulo(at.x, trail.length) - trail.length / 2).abs(), at.y)
      if above > 0 { bank(place.x, above, shot) } else { underground(place, -above).opaque() }
    },
  )
}

// The bank stands a little above the trail and its puddles, as a plain ground for the prints.
fn bank_height(column: Int) -> F32 {
  F32(trail.laid_height(column) + trail.laid_water(column) + 5)
}

fn Strip.quad(self, shot: Shot) -> Quad {
  (top, bottom) = (@left + tallest_grass, shot.center.y - shot.size.y / 2)
  size = vec2(F32(strip_width), max(top - bottom, 0))
  Quad.rectangle(vec2(@x + size.x / 2, top - size.y / 2), size, 0)
}

// Tufts of grass along the far edge of the trail, which sway a little.
fn bank(x: F32, above: F32, shot: Shot) -> Rgba {
  var color = shading.transparent
  for row in 0..3 {
    lean = (noise(vec2(x * 0.05 + F32(row) * 31, shot.time * 0.4)) - 0.5) * above * above * 0.035
    along = (x + lean) / 1.7 + F32(row) * 0.37
    tuft = smoothstep(0.35, 0.95, noise(vec2(x * 0.035, F32(row) * 5)))
    height =
      (3 + tuft * 19) * (0.45 + 0.55 * shading.random(floor(along).to_int_clamped() +% row *% 977))
    distance = (fract(along) - 0.5).abs() * 1.7 - (1 - above / height) * 0.8
    blade = moss.mix(grass, saturate(above / 20 + 0.5 - F32(row) * 0.22))
    cover = shot.coverage(max(distance, above - height))
    color = (if color.a > 0 { color.rgb().mix(blade, cover) } else { blade }).with_alpha(
      max(color.a, cover)
    )
  }

  color
}

// The top of this is the far wall of the rut, which shows wherever a tire has sunk in.
fn underground(at: Vec2, depth: F32) -> Rgb {
  strata = noise(vec2(at.x * 0.012, depth * 0.16 + noise(at * 0.05) * 1.5))
  grit = noise(at * 0.9) * 0.3 + noise(at * 0.3) * 0.2
  soil = subsoil.mix(deep_earth, smoothstep(14, 85, depth)) * (0.5 + strata * 0.55 + grit)
  wall = moss.mix(rut_wall, smoothstep(0, 3, depth + grit * 6 - 2)) * (0.75 + grit)
    * mix(1, 0.35, smoothstep(3, 14, depth))
  wall.mix(with_stones(soil, at, depth), smoothstep(19, 24, depth))
}

// Some cells of a coarse grid hold a buried stone.
fn with_stones(soil: Rgb, at: Vec2, depth: F32) -> Rgb {
  cell = (at / vec2(20, 14)).map(floor)
  luck = shading.random((cell.x + cell.y * 283).to_int_clamped())
  middle = (cell + vec2(0.3 + fract(luck * 31) * 0.4, 0.5)) * vec2(20, 14)
  offset = (at - middle) / (vec2(5.4, 3.8) * (0.35 + fract(luck * 7) * 0.65))
  edge = offset.length() + (noise(at * 0.35) - 0.5) * 0.4
  lit = stone.mix(soil, 0.3 + smoothstep(20, 80, depth) * 0.6)
    * (0.85 + offset.y * 0.3 + offset.x * 0.12)
  soil.mix(lit, smoothstep(1, 0.88, edge) * shading.step(luck, 0.3) * smoothstep(25, 29, depth))
}
