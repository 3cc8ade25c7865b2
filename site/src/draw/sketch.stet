// The bike, its rider and the flag are sketched from strokes, which taper and have round ends.
import gpu
import graphics { RenderPass }
import shading { Quad, Rgb, Rgba, Vec2, mix, saturate, smoothstep, vec2 }
import ../camera { Shot }

data Stroke { from: Vec2, to: Vec2, from_radius: F32, to_radius: F32, color: Rgb }

// Places are measured from `origin`, with x along `heading`.
pub type Sketch { origin: Vec2, heading: Vec2, strokes: List<Stroke> = [] }

pub fn Sketch.new(origin: Vec2, heading: Vec2) -> Sketch { Sketch { origin, heading } }

pub fn Sketch.taper(edit self, from: Vec2, to: Vec2, from_radius: F32, to_radius: F32, color: Rgb) {
  (start, end) = (@origin + from.rotate(@heading), @origin + to.rotate(@heading))
  @strokes.push(Stroke { from: start, to: end, from_radius, to_radius, color })
}

pub fn Sketch.line(edit self, from: Vec2, to: Vec2, radius: F32, color: Rgb) {
  @taper(from, to, radius, radius, color)
}

pub fn Sketch.dot(edit self, at: Vec2, radius: F32, color: Rgb) {
  @line(at, at + vec2(0.01, 0), radius, color)
}

pub fn Sketch.draw(self, edit pass: RenderPass, shot: Shot) {
  pass.draw_quads(
    gpu.Buffer.of(@strokes),
    :alpha,
    stroke => Quad.stroke(stroke.from, stroke.to, max(stroke.from_radius, stroke.to_radius) + 1),
    (pixel, stroke) => stroke.color_at(pixel.position_2d(), shot),
  )
}

// The side that faces away from the sun is in shadow.
fn Stroke.color_at(self, at: Vec2, shot: Shot) -> Rgba {
  span = @to - @from
  along = saturate((at - @from).dot(span) / span.length_squared())
  (offset, radius) = (at - @from - span * along, mix(@from_radius, @to_radius, along))
  sunward = offset.dot(vec2(0.5, 0.86)) / radius
  light = 0.68 + smoothstep(-0.7, -0.1, sunward) * 0.32 + smoothstep(0.55, 0.95, sunward) * 0.25
  (@color * light).with_alpha(shot.coverage(offset.length() - radius))
}
