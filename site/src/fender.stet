// The fender over the rear wheel, which catches some of what the tire throws.
import json { Json }
import random
import shading { Vec2, direction, mix, vec2 }
import ./bike { Bike }
import ./clod { Clod }
import ./flight { Flight, gravity }
import ./grain { Grain, Soil, soaked }
import ./grains { Grains, keeps_every_soil }
import ./surface { slot_count }
import ./tooth { slick }

// It's an arc around the rear hub. Its angles go counterclockwise from the way the bike is heading.
pub const inner_radius: F32 = 54
pub const outer_radius: F32 = 69
pub const first_angle: F32 = 1.1
pub const last_angle: F32 = 2.85

const fullest_slot = 8

// A knock is harder than anything that's on the fender can hold.
const knock = 1_000_000

// The slot that a place is in, unless it misses the fender.
pub fn slot_at(bike: Bike, place: Vec2) -> Int? {
  (arm, heading) = (place - bike.rear.hub, bike.heading())
  if not (inner_radius <= arm.length() <= outer_radius) { return none }
  slot_toward(heading.cross(arm).atan2(heading.dot(arm)))
}

fn slot_toward(angle: F32) -> Int? {
  ((angle - first_angle) / (last_angle - first_angle) * F32(slot_count)).floor()
    .to_int(0, slot_count - 1)
}

// The fender is narrower than the spray, so half of the grains go past on one side or the other.
pub fn is_in_line(grain: Grain) -> Bool { grain.mark % 2 == 0 }

pub fn takes(grains: Grains, slot: Int, grain: Grain) -> Bool {
  grain.stickiness() > 0 and grains.pile(:fender, slot).size < fullest_slot
}

// How a grain on the fender looks. Its place is measured from the rear hub, with x toward the front
// one.
pub data Splat { at: Vec2, grain: Grain }
Splat is Json

// A slot's grains are scattered across the fender's face by their marks.
fn splat_of(slot: Int, grain: Grain) -> Splat {
  angle = mix(first_angle, last_angle, (F32(slot) + 0.5) / F32(slot_count))
  radius = mix(inner_radius + 0.5, outer_radius - 1.5, (F32(grain.mark) / 255).pow(1.5))
  Splat { at: direction(angle) * radius, grain }
}

// A splat as one number, whose digits are its slot, soil, dampness and mark. It takes a twelfth of
// the room to save, which the boards need for their 72 fenders. The rack has only eight, and was
// saving Splats before there were Spots. It still does, so that racks in people's browsers open.
pub type Spot = Int where 0 <= it < slot_count * soils * dampnesses * marks

const soils = Soil.all.size
const dampnesses = soaked + 1
const marks = 256

pub fn spot_of(splat: Splat) -> Spot {
  slot = slot_toward(splat.at.y.atan2(splat.at.x)) else panic("a splat is on the fender")
  Grain { soil, dampness, mark } = splat.grain
  ((slot * soils + Int(soil)) * dampnesses + dampness) * marks + mark
}

pub fn splat_at(spot: Spot) -> Splat {
  grain = Grain {
    soil: Soil.all[spot / (dampnesses * marks) % soils],
    dampness: spot / marks % dampnesses,
    mark: u8(spot % marks),
  }

  splat_of(spot / (soils * dampnesses * marks), grain)
}

pub fn spatter(grains: Grains) -> List<Splat> {
  var splats = List<Splat>()
  for slot in 0..slot_count {
    for grain in grains.pile(:fender, slot) { splats.push(splat_of(slot, grain)) }
  }

  splats
}

// Tries one clod against its own weight, which is enough to bring down most gravel.
pub fn drip(bike: Bike, edit grains: Grains, edit rng: random.Rng) {
  claim keeps_every_soil(old grains, grains)
  claim before Grains.let_go(now, clod, tooth, force, _) {
    clod.surface == :fender
      and tooth == slick
      and force == (gravity * F32(clod.size(now, slick))).to_int_clamped()
  }

  slot = rng.below(slot_count)
  depth = grains.pile(:fender, slot).size
  if depth == 0 { return }
  clod = Clod.around(grains, :fender, slick, slot, rng.below(depth))
  pull(
    bike,
    edit grains,
    clod,
    (gravity * F32(clod.size(grains, slick))).to_int_clamped(),
    Vec2.zero(),
  )
}

// She knocks the fender clean between runs.
pub fn knock_clean(bike: Bike, edit grains: Grains, edit rng: random.Rng) {
  claim before Grains.let_go(_, clod, _, force, _) { clod.surface == :fender and force == knock }

  for slot in 0..slot_count {
    clod = Clod { surface: :fender, first: slot, end: slot + 1, level: 0 }
    pull(bike, edit grains, clod, knock, vec2(-90, 110) + flight.scatter(edit rng) * 28)
  }
}

// A drip leaves from just under the fender, so that it isn't caught again, and a knock from on top.
fn pull(bike: Bike, edit grains: Grains, clod: Clod, force: Int, kick: Vec2) {
  grains.let_go(clod, slick, force, (slot, layer) => {
    angle = mix(first_angle, last_angle, F32(slot) / F32(slot_count))
    radius = if kick.y > 0 { outer_radius + 1 + F32(layer) } else { inner_radius - 1 }
    center = bike.rear.hub + direction(angle).rotate(bike.heading()) * radius
    Flight { center, velocity: bike.rear.velocity + kick }
  })
}
