// The fender's bare plate. The grains on it are drawn with the rest.
import gpu
import graphics { RenderPass }
import shading { Quad, Rgba, Vec2, abs, direction, smoothstep, srgb }
import ../bike { Bike }
import ../camera { Shot }
import ../fender { first_angle, inner_radius, last_angle, outer_radius }

const enamel = srgb(0xfbf6e6)
const trim = srgb(0x1789b5)

data Plate { hub: Vec2, heading: Vec2 }

pub fn draw(edit pass: RenderPass, bike: Bike, shot: Shot) {
  pass.draw_quads(
    gpu.Buffer.of([Plate { hub: bike.rear.hub, heading: bike.heading() }]),
    :alpha,
    plate => Quad.square(plate.hub, outer_radius + 1),
    (pixel, plate) => plate.color_at(pixel.position_2d() - plate.hub, shot),
  )
}

// It's a thick arc with rounded corners.
fn Plate.color_at(self, arm: Vec2, shot: Shot) -> Rgba {
  (middle, half_width) = ((inner_radius + outer_radius) / 2, (outer_radius - inner_radius) / 2)
  halfway = direction((first_angle + last_angle) / 2).rotate(@heading)
  around = abs(halfway.cross(arm).atan2(halfway.dot(arm)))
  past_end = (around - (last_angle - first_angle) / 2) * middle + 3
  across = arm.length() - middle
  distance = shading.vec2(max(past_end, 0), max(abs(across) - half_width + 5, 0)).length() - 5

  light = 0.72 + smoothstep(-half_width, half_width * 0.6, across) * 0.28
  trim.mix(enamel * light, shot.coverage(distance + 0.9)).with_alpha(shot.coverage(distance))
}
