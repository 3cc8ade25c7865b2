// A checkered flag marks the trailhead, where each lap begins and ends.
import shading { sin, srgb, vec2 }
import ../camera { Shot }
import ../trail
import ../world { trailhead }
import ./sketch { Sketch }

const wood = srgb(0x6b4a32)
const light = srgb(0xf4f1e8)
const dark = srgb(0x202228)
const pole_height: F32 = 150

// Laps are measured at the rear hub, and the flag stands level with the front of the bike.
const ahead: F32 = 210

// The trail is a loop, so this is the flag of whichever lap is nearest.
pub fn sketch(shot: Shot) -> Sketch {
  x = trailhead + ahead + (if shot.center.x > trail.length / 2 { trail.length } else { 0 })
  var sketch = Sketch(vec2(x, F32(trail.laid_height(trail.column_at(x)))), vec2(1, 0))
  sketch.taper(vec2(0, 0), vec2(0, pole_height), 1.9, 1.3, wood)

  // The cloth is woven from upright threads, five to a square.
  for thread in 0..30 {
    along = F32(thread) * 1.2
    wave = shot.time * 5 - along * 0.2
    top = vec2(-2 - along, pole_height - 3 + sin(wave) * along * 0.07 - along * 0.1)
    for row in 0..4 {
      color = if (thread / 5 + row) % 2 == 0 { light } else { dark }
      start = top - vec2(0, F32(row) * 6)
      sketch.line(start, start - vec2(0, 5), 1, color * (0.85 + sin(wave + 1) * 0.15))
    }
  }

  sketch
}
