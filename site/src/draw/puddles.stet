// Water, both in puddles and in the air. It's drawn over the tires, which show through it.
import gpu
import graphics { RenderPass }
import shading { Quad, Rgba, Vec2, exp, mix, noise, smoothstep, srgb, vec2 }
import ../camera { Shot }
import ../trail
import ../world { World }

const shallows = srgb(0x86c3c8)
const depths = srgb(0x2c6470)
const glint = srgb(0xfff8e4)

// The water in one column, with the height of its surface at each side.
data Slice { x: F32, bed: F32, left: F32, right: F32 }

// A drop is drawn as a streak, from where it was a moment ago.
data Drop { tail: Vec2, head: Vec2, radius: F32 }

pub fn draw_water(edit pass: RenderPass, world: World, shot: Shot) {
  var slices = List<Slice>()
  for column in shot.first_column()..=shot.last_column() {
    if world.grains.pile(:puddles, column).is_empty() { continue }
    bed = F32(trail.ground_height(world.grains, column))
    (left, right) =
      (level_between(world, column, column - 1), level_between(world, column, column + 1))
    slices.push(Slice { x: F32(column), bed, left, right })
  }

  pass.draw_quads(
    gpu.Buffer.of(slices),
    :alpha,
    slice => slice.quad(),
    (pixel, slice) => {
      water_color(pixel.position_2d(), mix(slice.left, slice.right, pixel.uv.x), shot)
    },
  )
}

fn level_between(world: World, column: Int, beside: Int) -> F32 {
  level = world.water.level(world.grains, column)
  if world.grains.pile(:puddles, beside).is_empty() { return level }
  (level + world.water.level(world.grains, beside)) / 2
}

fn Slice.quad(self) -> Quad {
  top = max(@left, @right) + 1
  Quad.rectangle(vec2(@x + 0.5, (top + @bed) / 2), vec2(1, top - @bed), 0)
}

fn water_color(at: Vec2, level: F32, shot: Shot) -> Rgba {
  depth = max(level - at.y, 0)
  shimmer = noise(vec2(at.x * 0.09 + shot.time * 0.6, at.y * 0.7 - shot.time))
  body = shallows.mix(depths, smoothstep(0, 13, depth)) * (0.85 + shimmer * 0.3)
  skin = exp(depth * -1.5)
  body.mix(glint, skin * 0.8).with_alpha(shot.coverage(at.y - level) * (0.72 + skin * 0.25))
}

pub fn draw_spray(edit pass: RenderPass, world: World) {
  var drops = List<Drop>()
  for flying in world.grains.air {
    if flying.grain.soil != :water { continue }
    head = flying.flight.position()
    tail = head - (flying.flight.velocity - world.bike.rear.velocity) * 0.016
    drops.push(Drop { tail, head, radius: 0.55 + F32(flying.grain.mark) / 255 * 0.5 })
  }

  pass.draw_quads(
    gpu.Buffer.of(drops),
    :alpha,
    drop => Quad.stroke(drop.tail, drop.head, drop.radius),
    (pixel, _) => {
      from_middle = (pixel.uv * 2 - vec2(1, 1)).length()
      glint.mix(depths.mix(shallows, 0.3), smoothstep(0.2, 0.85, from_middle))
        .with_alpha(smoothstep(1, 0.7, from_middle))
    },
  )
}
