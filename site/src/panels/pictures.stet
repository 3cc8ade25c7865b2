// The small pictures of a fender and of a tread, which the rack, the board and the report all show.
import shading { direction }
import ../draw/specks
import ../fender { Splat, first_angle, inner_radius, last_angle, outer_radius }
import ../grain { Grain }
import ../tooth { Tooth, tallest_knob, tooth_width }

// In an SVG, y runs down.
pub view Fender(spatter: [Splat]) {
  radius = (inner_radius + outer_radius) / 2
  (front, back) = (direction(first_angle + 0.06) * radius, direction(last_angle - 0.06) * radius)

  <svg class="fender" viewBox="-70 -72 106 62" aria-hidden="true">
    <path
      d="M {front.x} {-front.y} A {radius} {radius} 0 0 0 {back.x} {-back.y}"
      stroke-width={outer_radius - inner_radius}
    />
    for k, splat in spatter key k {
      (red, green, blue) = bytes_of(splat.grain)
      <circle cx={splat.at.x} cy={-splat.at.y} r="1.05" fill="rgb({red} {green} {blue})"/>
    }
  </svg>
}

fn bytes_of(grain: Grain) -> (u32, u32, u32) {
  packed = specks.color_of(grain).opaque().to_packed()
  (packed & 255, (packed >> 8) & 255, (packed >> 16) & 255)
}

// A drawing of a tread is measured in grains. The knobs stand on its floor, with some casing below.
const casing = 2
pub const floor = tallest_knob + 2
pub const height = floor + casing

// A small picture of three teeth.
pub view Tread(carved: Tooth) {
  <svg class="tread" viewBox="0 0 {3 * tooth_width} {height}" aria-hidden="true">
    <polygon points={outline(carved, 0, 3 * tooth_width, 0)}/>
  </svg>
}

// The corners of the rubber from one sector up to another, moved right by `shift`.
pub fn outline(carved: Tooth, first: Int, end: Int, shift: Int) -> Text {
  var corners = "{first + shift},{height}"
  for sector in first..end {
    y = floor - carved.height_at(sector)
    corners.add(" {sector + shift},{y} {sector + shift + 1},{y}")
  }

  "{corners} {end + shift},{height}"
}
