// The patch where a tire meets the ground. The grains there hold the wheel up and give it grip, and
// they're squeezed aside into the shape of its tread.
import shading { Vec2, vec2 }
import ./grains { Grains }
import ./grip { Contact }
import ./surface { sector_count }
import ./trail
import ./wheel { Wheel, casing_radius }

// A grain can be pressed in this far before it's squeezed aside.
const give: F32 = 1.3
const hardpan_bearing: F32 = 9000

// Soil pushes back harder on a wheel that's sinking, and less on one that's rising.
const damping: F32 = 0.022

// The patch is looked for this many columns to each side of the hub.
const half_width = 34

// What it is to touch: on the line down the middle of this column, there's a point that's both in
// the tire, counting its mud, and below the top of the ground.
pub spec fn is_sunk_in(wheel: Wheel, grains: Grains, column: Int) -> Bool {
  across = F32(column) + 0.5 - wheel.hub.x
  any level: Int {
    radius = casing_radius + F32(level)
    point = vec2(across, -(radius * radius - across * across).sqrt())
    0 <= level <= wheel.outline(grains, wheel.sector_toward(point))
      and wheel.hub.y + point.y < F32(trail.ground_height(grains, column))
  }
}

pub spec fn is_off_the_ground(wheel: Wheel, grains: Grains) -> Bool {
  every column: Int { not is_sunk_in(wheel, grains, column) }
}

pub proof fn spin_makes_no_touch(wheel: Wheel, spin: F32, grains: Grains) {
  claim is_off_the_ground(Wheel { ..wheel, spin }, grains) == is_off_the_ground(wheel, grains)
}

// The outermost rubber or mud that's sunk in a column. Its `level` is measured from the casing.
pub data Touch { sector: Int, level: Size }

// The bottom of the tire over one column. Its `sector` is the one there at the tips of the knobs,
// and `outline` is how far that stands out from the casing. `depth` is how far the tire is below
// the ground, which is negative where there's a gap.
pub data Station {
  column: Int,
  sector: Int,
  outline: Int,
  outward: Vec2,
  depth: F32,
  touch: Touch?,
}

// The stations run from the back of the wheel to its front.
pub type Patch { pub readonly stations: List<Station> }

// It ends `ahead` columns in front of the hub, which saves work for a caller that wants its back.
pub fn Patch.under(wheel: Wheel, grains: Grains, ahead: Size = half_width) -> Patch {
  claim result.stations.size == half_width + 1 + ahead
  claim every k, station in result.stations {
    station.column == trail.column_at(wheel.hub.x) - half_width + k
      and (station.depth > 0) == is_sunk_in(wheel, grains, station.column)
  }

  (first, radius) = (trail.column_at(wheel.hub.x) - half_width, wheel.radius())
  reach = wheel.tallest_outline(grains)
  stations = List.filled_by(half_width + 1 + ahead, k => {
    column = first + k
    across = F32(column) + 0.5 - wheel.hub.x
    outward = vec2(across, -(radius * radius - across * across).sqrt()) / radius
    sector = wheel.sector_toward(outward)
    outline = wheel.outline(grains, sector)
    touch = touch_in(wheel, grains, column, reach)
    depth = if touch is some(it) {
      circle_depth(wheel, grains, column, it.level)
    } else {
      gap_over(wheel, grains, column, outline)
    }

    Station { column, sector, outline, outward, depth, touch }
  })

  Patch { stations }
}

// Away from the hub, a column slants across several sectors, so every level has to be tried.
fn touch_in(wheel: Wheel, grains: Grains, column: Int, reach: Size) -> Touch? {
  proved require every sector in 0..sector_count { wheel.outline(grains, sector) <= reach }
  claim (result is not none) == is_sunk_in(wheel, grains, column)
  claim if result is some(touch) { circle_depth(wheel, grains, column, touch.level) > 0 }

  ground = F32(trail.ground_height(grains, column))
  for level in reverse 0..=reach {
    point = crossing(wheel, column, level)
    if not (wheel.hub.y + point.y < ground) { continue }
    sector = wheel.sector_toward(point)
    if level <= wheel.outline(grains, sector) { return Touch { sector, level } }
  }

  none
}

// The depth of a column that isn't touched, from the lowest of this `outline` that's clear of it.
fn gap_over(wheel: Wheel, grains: Grains, column: Int, outline: Int) -> F32 {
  claim result <= 0

  for level in reverse 0..=outline {
    depth = circle_depth(wheel, grains, column, level)
    if depth <= 0 { return depth }
  }

  0
}

// Where the middle of a column meets the circle that's `level` grains outside the casing. It's
// measured from the hub.
fn crossing(wheel: Wheel, column: Int, level: Int) -> Vec2 {
  (across, radius) = (F32(column) + 0.5 - wheel.hub.x, casing_radius + F32(level))
  vec2(across, -(radius * radius - across * across).sqrt())
}

fn circle_depth(wheel: Wheel, grains: Grains, column: Int, level: Int) -> F32 {
  F32(trail.ground_height(grains, column)) - (wheel.hub.y + crossing(wheel, column, level).y)
}

pub fn Patch.is_touching(self) -> Bool { @stations.any(it => it.depth > 0) }

// `support` is the sum of the contacts' loads, each of which points at the hub.
pub data Footing { contacts: List<Contact> = [], support: Vec2 = Vec2.zero() }

// `slip` is positive if the tire is turning faster than it's traveling.
pub fn Patch.footing(self, wheel: Wheel, grains: Grains, slip: F32) -> Footing {
  // There's one contact for each column that the tire is sunk in, with the grain on top of it.
  claim result.contacts.map(it => it.grain)
    == @stations.filter(it => it.depth > 0).map(it => trail.top_grain(grains, it.column))

  var footing = Footing {}
  for k, station in @stations {
    if not (station.depth > 0) { continue }
    load = station.load(wheel, grains)
    footing.support -= station.outward * load
    footing.contacts.push(Contact {
      grain: trail.top_grain(grains, station.column),
      load: load.to_int_clamped(0, 1_000_000),
      bite: @bite(wheel, grains, k, if slip >= 0 { k - 1 } else { k + 1 }),
      is_muddy: station.touch is some(touch) and touch.level > wheel.tooth.height_at(touch.sector),
    })
  }

  footing
}

fn Station.load(self, wheel: Wheel, grains: Grains) -> F32 {
  spring = if grains.can_spare(:ground, @column) {
    trail.top_grain(grains, @column).soil.bearing * min(@depth, give)
  } else {
    hardpan_bearing * @depth
  }

  spring * -@outward.y * (1 + wheel.velocity.dot(@outward) * damping).clamp(0, 3)
}

// How many grains of the ground stand against the rubber's edge between a station and the next. A
// clogged groove has no edge. The first grain of an edge counts for nothing, so nor does a ramp.
fn Patch.bite(self, wheel: Wheel, grains: Grains, at: Int, beside: Int) -> Size {
  next = @stations.get(beside) else return 0
  edge = wheel.tooth.height_at(@stations[at].sector) - next.outline
  buried = F32(edge) + min(circle_depth(wheel, grains, next.column, next.outline), 0)
  (buried - 0.5).to_int_clamped(0, max(edge - 1, 0))
}

// Moves each grain that's pressed too hard to the nearest gap. That's usually a groove, which is
// how the tread leaves its print. A spinning tire drags grains backward instead, and digs.
pub fn Patch.squeeze(edit self, edit grains: Grains, is_spinning: Bool) {
  spec is_clear = every station in old @stations { not (station.depth > 0) }
  claim if is_clear { identical(grains, old grains) }

  for k in 0..@stations.size {
    invariant if is_clear { identical(self, old self) and identical(grains, old grains) }

    is_crushed = @stations[k].depth > give
    if not is_crushed or not grains.can_spare(:ground, @stations[k].column) { continue }
    gap = @nearest_gap(k, is_spinning) else continue
    grains.shift(:ground, @stations[k].column, :ground, @stations[gap].column)
    @stations[k].depth -= 1
    @stations[gap].depth += 1
  }
}

// A rolling tire leaves alone the print that's behind its hub.
fn Patch.nearest_gap(self, from: Int, is_spinning: Bool) -> Int? {
  for distance in 1..@stations.size {
    (behind, ahead) = (from - distance, from + distance)
    if (is_spinning or behind >= half_width) and @has_gap(behind) { return behind }
    if not is_spinning and @has_gap(ahead) { return ahead }
  }

  none
}

fn Patch.has_gap(self, at: Int) -> Bool { @stations.get(at) is some(station) and station.depth < 0 }
