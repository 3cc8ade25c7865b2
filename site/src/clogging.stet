// How mud gets onto a tire, and off it again.
import random
import shading { Vec2 }
import ./clod { Clod }
import ./flight { Flight, gravity }
import ./grains { Grains, keeps_every_soil }
import ./patch { Patch, Station, is_off_the_ground, is_sunk_in }
import ./surface { sector_count }
import ./trail
import ./wheel { Wheel, casing_radius }

// Mud can build up this far beyond the tips of the knobs.
const thickest_coat = 2

// The chances that a grain is picked up, for each grain that the rim turns and each unit of
// stickiness. A groove wraps around a grain, where the tip of a knob only touches it.
const cling_in_groove: F32 = 0.00008
const cling_on_tip: F32 = 0.000012

// A tire is tried at this many sectors in each step, so a loose clod is carried a little way round.
const tries = 14

const wash_per_speed: F32 = 60

// Damp grains that are pressed against the tire may come up with it. Firm ground rubs off any mud
// that stands proud of the knobs.
pub fn press(wheel: Wheel, edit grains: Grains, seconds: F32, edit rng: random.Rng) {
  claim keeps_every_soil(old grains, grains)
  claim if is_off_the_ground(wheel, old grains) { identical(grains, old grains) }
  claim never uses Grains.let_go except [rub]
  claim before rub(rubbed, _, column, _) {
    identical(rubbed, wheel) and is_sunk_in(wheel, old grains, column)
  }

  patch = Patch.under(wheel, grains, ahead: 2)
  if not patch.is_touching() { return }

  turned = wheel.rim_speed().abs() * seconds
  for station in patch.stations {
    if station.depth < -2.5 or not (-0.25 < station.outward.x < 0.05) { continue }
    stickiness = F32(trail.top_grain(grains, station.column).stickiness())
    if rng.chance(turned * stickiness * cling(wheel, grains, station)) {
      grains.shift(:ground, station.column, wheel.surface, station.sector)
    } else if station.depth > 0
        and station.touch is some(touch)
        and touch.level > wheel.tooth.tallest()
        and rng.chance(turned * 0.05) {
      rub(wheel, edit grains, station.column, touch.sector)
    }
  }
}

// Mud fills a groove from the bottom, and can't stand in a spike.
fn cling(wheel: Wheel, grains: Grains, station: Station) -> F32 {
  beside = min(wheel.outline(grains, station.sector - 1), wheel.outline(grains, station.sector + 1))
  if station.outline > beside + 1 { return 0 }
  if station.outline < wheel.tooth.tallest() { return cling_in_groove }
  if station.outline < wheel.tooth.tallest() + thickest_coat { cling_on_tip } else { 0 }
}

fn rub(wheel: Wheel, edit grains: Grains, column: Int, sector: Int) {
  // Only mud that stands above the knobs is rubbed. It gets the soil's bearing for each pile.
  claim before Grains.let_go(now, clod, tooth, force, _) {
    bearing = trail.top_grain(now, column).soil.bearing
    clod.surface == wheel.surface
      and tooth == wheel.tooth
      and clod.level == tooth.tallest()
      and force == (bearing * F32(clod.end - clod.first)).to_int_clamped()
  }

  clod = Clod.around(grains, wheel.surface, wheel.tooth, sector, wheel.tooth.tallest())
  force = trail.top_grain(grains, column).soil.bearing * F32(clod.end - clod.first)
  pull(wheel, edit grains, clod, force.to_int_clamped(), Vec2.zero())
}

// Tries some of the clods against the force that it takes to keep them going round.
pub fn shed(wheel: Wheel, edit grains: Grains, edit rng: random.Rng) {
  claim keeps_every_soil(old grains, grains)
  claim before Grains.let_go(now, clod, tooth, force, _) {
    clod.surface == wheel.surface
      and tooth == wheel.tooth
      and force == riding_force(wheel, now, clod)
  }

  for _ in 0..tries {
    sector = rng.below(sector_count)
    depth = grains.pile(wheel.surface, sector).size
    if depth == 0 or is_buried(wheel.place_of(sector, depth), grains) { continue }
    level = wheel.tooth.height_at(sector) + min(rng.below(depth), rng.below(depth))
    clod = Clod.around(grains, wheel.surface, wheel.tooth, sector, level)
    scatter = flight.scatter(edit rng) * (wheel.rim_speed() * 0.07)
    pull(wheel, edit grains, clod, force_on(wheel, grains, clod), scatter)
  }
}

// Each grain is pulled outward by the spin, and by the part of its weight that points that way. A
// pile whose outermost grain is in water is dragged as well. Each of those is rounded down.
spec fn riding_force(wheel: Wheel, grains: Grains, clod: Clod) -> Int {
  range_list(clod.first, clod.end).sum(sector => force_on_pile(wheel, grains, clod, sector))
}

spec fn force_on_pile(wheel: Wheel, grains: Grains, clod: Clod, sector: Int) -> Int {
  if not (clod.first <= sector < clod.end) { return 0 }
  (base, depth) = (clod.base(wheel.tooth, sector), grains.pile(wheel.surface, sector).size)
  pull = range_list(base, depth).sum(layer => force_on_grain(wheel, sector, layer))
  if depth <= base { return pull }

  tip = wheel.place_of(sector, depth - 1)
  column = trail.column_at(tip.x)
  floor = trail.ground_height(grains, column)
  is_in_water = F32(floor) <= tip.y < F32(floor + grains.pile(:puddles, column).size)
  pull + (if is_in_water { (wheel.rim_speed().abs() * wash_per_speed).to_int_clamped() } else { 0 })
}

spec fn force_on_grain(wheel: Wheel, sector: Int, layer: Int) -> Int {
  radius = casing_radius + F32(wheel.tooth.height_at(sector) + layer) + 0.5
  spin = wheel.spin * wheel.spin * radius
  weight = -gravity * wheel.outward(sector).y
  (spin + weight).floor().to_int_clamped()
}

fn is_buried(place: Vec2, grains: Grains) -> Bool {
  place.y < F32(trail.ground_height(grains, trail.column_at(place.x)) + 3)
}

fn force_on(wheel: Wheel, grains: Grains, clod: Clod) -> Int {
  claim result == riding_force(wheel, grains, clod)

  var force = 0
  for sector in clod.first..clod.end {
    invariant force
      == range_list(clod.first, sector).sum(done => force_on_pile(wheel, grains, clod, done))

    (base, depth) = (clod.base(wheel.tooth, sector), grains.pile(wheel.surface, sector).size)
    force += outward_pull(wheel, sector, base, depth)
    if depth > base {
      force += wash(wheel, grains, wheel.place_of(sector, depth - 1))
    }
  }

  force
}

// The force on these layers of a pile, from the spin and from their own weight.
fn outward_pull(wheel: Wheel, sector: Int, base: Size, depth: Size) -> Int {
  claim result == range_list(base, depth).sum(layer => force_on_grain(wheel, sector, layer))

  weight = -gravity * wheel.outward(sector).y
  var force = 0
  for layer in base..depth {
    radius = casing_radius + F32(wheel.tooth.height_at(sector) + layer) + 0.5
    force += (wheel.spin * wheel.spin * radius + weight).floor().to_int_clamped()
  }

  force
}

// Water drags at the face of a pile that's in it.
fn wash(wheel: Wheel, grains: Grains, face: Vec2) -> Int {
  column = trail.column_at(face.x)
  (bed, level) = (trail.ground_height(grains, column), trail.water_height(grains, column))
  if F32(bed) <= face.y < F32(level) {
    (wheel.rim_speed().abs() * wash_per_speed).to_int_clamped()
  } else {
    0
  }
}

// A clod that lets go carries on as it was moving, and tumbles.
fn pull(wheel: Wheel, edit grains: Grains, clod: Clod, force: Int, scatter: Vec2) {
  middle = (clod.first + clod.end) / 2
  center = wheel.place_of(middle, clod.base(wheel.tooth, middle) + 1)
  velocity = wheel.velocity_at(center) + scatter
  grains.let_go(clod, wheel.tooth, force, (sector, layer) => Flight {
    center,
    velocity,
    offset: wheel.place_of(sector, layer) - center,
    spin: -wheel.spin,
  })
}
