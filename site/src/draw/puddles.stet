// Water, both in puddles and in the air. It's drawn over the tires, which show through it.
import gpu
import graphics { RenderPass }
import shading { Quad, Rgba, Vec2, exp, mix, noise, smoothstep, srgb, vec2 }
import ../camera { Shot }
import ../trail
import ../world { World }

const shallows = srgb(0x86c3c8)
const depths = srgb(0x2c6470)
const spray = srgb(0x6cc0e0)
const glint = srgb(0xfff8e4)

// The water in one column, with the height of its surface at each side.
data Slice { x: F32, bed: F32, left: F32, right: F32 }

// A drop is drawn as a streak, from where it was a moment ago.
data Drop { tail: Vec2, head: Vec2, radius: F32 }

pub fn draw_water(edit pass: RenderPass, world: World, shot: Shot) {
  var slices = List<Slice>()
  for column in shot.first_column()..=shot.last_column() {
    if world.grains.pile(:puddles, column).is_empty() { continue }
    bed = F32(trail.ground_height(world.grains, column))
    (left, right) = (level_before(world, column), level_before(world, column + 1))
    slices.push(Slice { x: F32(column), bed, left, right })
  }

  pass.draw_quads(
    gpu.Buffer.of(slices),
    :alpha,
    slice => slice.quad(),
    (pixel, slice) => {
      water_color(pixel.position_2d(), mix(slice.left, slice.right, pixel.uv.x), shot)
    },
  )
}

// Whole grains make the surface jagged, so it's averaged over the wet columns nearby.
fn level_before(world: World, column: Int) -> F32 {
  var sum: F32 = 0, wet: F32 = 0
  for near in column - 3..column + 3 {
    if world.grains.pile(:puddles, near).is_empty() { continue }
    sum += world.water.level(world.grains, near)
    wet += 1
  }

  sum / wet
}

fn Slice.quad(self) -> Quad {
  top = max(max(@left, @right), @bed) + 1
  Quad.rectangle(vec2(@x + 0.5, (top + @bed) / 2), vec2(1, top - @bed), 0)
}

fn water_color(at: Vec2, level: F32, shot: Shot) -> Rgba {
  depth = max(level - at.y, 0)
  shimmer = noise(vec2(at.x * 0.09 + shot.time * 0.6, at.y * 0.7 - shot.time))
  body = shallows.mix(depths, smoothstep(0, 13, depth)) * (0.85 + shimmer * 0.3)
  skin = exp(depth * -1.5)
  body.mix(glint, skin * 0.8).with_alpha(shot.coverage(at.y - level) * (0.78 + skin * 0.2))
}

pub fn draw_spray(edit pass: RenderPass, world: World) {
  var drops = List<Drop>()
  for flying in world.grains.air {
    if flying.grain.soil != :water { continue }
    head = flying.flight.position()
    tail = head - (flying.flight.velocity - world.bike.rear.velocity) * 0.02
    drops.push(Drop { tail, head, radius: 0.55 + F32(flying.grain.mark) / 255 * 0.5 })
  }

  pass.draw_quads(
    gpu.Buffer.of(drops),
    :alpha,
    drop => Quad.stroke(drop.tail, drop.head, drop.radius),
    (pixel, _) => {
      from_middle = (pixel.uv * 2 - vec2(1, 1)).length()
      color = glint.mix(spray, smoothstep(0, 0.55, from_middle))
      color.with_alpha(smoothstep(1, 0.6, from_middle) * (0.35 + pixel.uv.x * 0.65))
    },
  )
}
