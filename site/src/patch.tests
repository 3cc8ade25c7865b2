import random
import ./grain { Grain, Soil }
import ./grains { clay }
import ./surface { column_count }
import ./tooth { Tooth, blocks, slick }
import ./world { World }

// The first 400 columns are made of this grain, and stand as high as `height_at` says.
pub fn shaped_ground(grain: Grain, height_at: fn(Int) -> Int) -> Grains {
  ground = List.filled_by(column_count, column => {
    List.filled(if column < 400 { height_at(column) - trail.bedrock(column) } else { 1 }, grain)
  })

  Grains(ground, List.filled(column_count, List<Grain>()))
}

// The rear wheel, at rest above x = 100, with the middle of this sector pointing straight down.
pub fn wheel_on(sector: Int, tooth: Tooth, height: F32) -> Wheel {
  angle = (69.5 - F32(sector)) / 280 * 6.2831853
  Wheel { surface: :rear_tire, tooth, mass: 130, hub: vec2(100, height), angle }
}

fn contacts_of(wheel: Wheel, grains: Grains, slip: F32 = 0) -> List<Contact> {
  Patch.under(wheel, grains).footing(wheel, grains, slip).contacts
}

test "a slick touches level ground only where its circle dips into it" {
  grains = shaped_ground(clay, _ => 0)
  expect contacts_of(wheel_on(0, slick, 41.9), grains).is_empty()
  expect contacts_of(wheel_on(0, slick, 41.01), grains).is_empty()

  // Half of the chord is the root of 41² - 40.9², which is 2.9, and of 41² - 40², which is 9.
  expect contacts_of(wheel_on(0, slick, 40.9), grains).size == 6
  expect contacts_of(wheel_on(0, slick, 40), grains).size == 18
}

test "level ground pushes straight up, by as much as it's pressed in" {
  // The slice that's sunk in has an area of 12, and clay bears 2,000.
  (wheel, grains) = (wheel_on(0, slick, 40), shaped_ground(clay, _ => 0))
  footing = Patch.under(wheel, grains).footing(wheel, grains, 0)
  expect footing.support.x.abs() < 1 and 23_700 < footing.support.y < 24_100
  expect 23_800 < footing.contacts.sum(it => it.load) < 24_200
}

test "a slick that's three grains deep in clay is only pushed back as if by 1.3" {
  // The loads would come to about 122,200 if they went on growing with the depth.
  contacts = contacts_of(wheel_on(0, slick, 38), shaped_ground(clay, _ => 0))
  expect contacts.size == 30 and 69_400 < contacts.sum(it => it.load) < 69_600
}

test "every soft soil pushes back harder until it's pressed in by 1.3 grains, and no harder after" {
  (soil, bearing) = each((Soil.loam, 3200), (Soil.clay, 2000), (Soil.gravel, 4200))

  // The hub is over the middle of column 100, which is the only one that stands up to the tire.
  grains = shaped_ground(Grain { soil, dampness: 5 }, column => if column == 100 { 10 } else { 0 })
  for tenths in 1..=60 {
    wheel = Wheel { ..wheel_on(0, slick, 0), hub: vec2(100.5, 51 - F32(tenths) / 10) }
    expect contacts_of(wheel, grains) is [contact]
      and (contact.load - bearing * min(tenths, 13) / 10).abs() <= 1
  }
}

test "the hardpan pushes back by as much as it's pressed in, too" {
  // The bedrock is level here. Six columns are sunk by 0.386 in all, and the hardpan bears 9,000.
  grains = shaped_ground(clay, column => trail.bedrock(column) + 1)
  wheel = Wheel { ..wheel_on(0, slick, 0), hub: vec2(112, F32(trail.bedrock(112) + 1) + 40.9) }
  expect 3450 < contacts_of(wheel, grains).sum(it => it.load) < 3500
}

test "a contact is muddy just where there's mud between the tire and the ground" {
  // The mud is on the half of the tire that's behind the hub.
  var grains = shaped_ground(clay, _ => 0)
  for sector in 20..40 { grains.shift(:ground, 300 + sector, :rear_tire, sector) }
  contacts = contacts_of(wheel_on(20, slick, 40.9), grains)

  // It's one grain thick, so half of its chord is the root of 42² - 40.9², which is 9.55.
  expect contacts.map(it => it.is_muddy) == List.filled(10, true) + List.filled(3, false)
}

test "a knob touches with its tip, and the groove beside it doesn't" {
  grains = shaped_ground(clay, _ => 0)
  expect contacts_of(wheel_on(6, blocks, 47.01), grains).is_empty()
  expect contacts_of(wheel_on(13, blocks, 46.9), grains).is_empty()

  // The tip is 4.2 grains wide, and runs from 2.6 behind the hub to 1.6 ahead of it.
  expect contacts_of(wheel_on(6, blocks, 46.9), grains).size == 5
}

// One knob stands on a shelf that runs from column `first` to 105. Its back edge is in column 96.
// `mud` is how deep the groove behind that edge is packed.
fn bite_on_shelf(first: Int, height: F32, slip: F32, mud: Int = 0) -> Int {
  var grains = shaped_ground(clay, column => if first <= column <= 105 { 0 } else { -10 })
  for k in 0..8 * mud { grains.shift(:ground, 300 + k, :rear_tire, 10 + k % 8) }
  contacts_of(wheel_on(6, blocks, height), grains, slip).sum(it => it.bite)
}

test "a knob bites only on the grains that stand against the edge that it's pushing with" {
  // That edge is 5 grains tall, and the casing beside it is 40.75 below the hub.
  expect bite_on_shelf(94, 46.5, slip: 10) == 0
  expect bite_on_shelf(94, 44, slip: 10) == 1
  expect bite_on_shelf(94, 42, slip: 10) == 3
  expect bite_on_shelf(96, 42, slip: 10) == 0
  expect bite_on_shelf(96, 42, slip: -10) == 3
}

test "mud in a groove hides as much of the edge as it covers" {
  expect bite_on_shelf(94, 42, slip: 10, mud: 3) == 1
  expect bite_on_shelf(94, 42, slip: 10, mud: 5) == 0
}

test "a ridge that reaches into a groove isn't touched until it meets the casing" {
  // The ridge is 30.5 grains ahead of the hub, where the casing is 27.4 below it.
  grains = shaped_ground(clay, column => if column == 130 { 30 } else { 0 })
  spike = Tooth { heights: [7, 0, 0, 0, 0, 0, 0, 0, 0, 0, 0, 0, 0, 0] }
  expect contacts_of(wheel_on(0, spike, 57.5), grains).is_empty()
  expect contacts_of(wheel_on(0, spike, 57.3), grains).size == 1
}

// A thin knob points 34.7 degrees ahead of straight down, and so it slants across column 124. Its
// side is 35.3 below the hub there, and the casing is 32.9 below it.
fn contacts_beside_knob(height: F32, muddy_sectors: [Int] = []) -> List<Contact> {
  var grains = shaped_ground(clay, column => if column == 124 { 30 } else { 0 })
  for sector in muddy_sectors { grains.shift(:ground, 300 + sector, :rear_tire, sector) }
  spike = Tooth { heights: [7, 0, 0, 0, 0, 0, 0, 0, 0, 0, 0, 0, 0, 0] }
  contacts_of(wheel_on(27, spike, height), grains)
}

test "a ridge is touched by the side of a knob that slants over it" {
  expect contacts_beside_knob(65.4).is_empty()
  expect contacts_beside_knob(65.2).size == 1
}

test "the side of a knob is clean, even if there's mud in the groove beside it" {
  expect contacts_beside_knob(62, muddy_sectors: [1, 2, 3, 4]).map(it => it.is_muddy) == [false]
}

test "ground that only grazes the side of a knob gives it nothing to bite on" {
  // The knob's tip is 0.8 deep in column 127, and its side is 0.3 deep in column 126.
  grains = shaped_ground(clay, column => if 126 <= column <= 127 { 30 } else { 0 })
  spike = Tooth { heights: [7, 0, 0, 0, 0, 0, 0, 0, 0, 0, 0, 0, 0, 0] }
  expect contacts_of(wheel_on(27, spike, 68.5), grains, slip: 10).map(it => it.bite) == [0, 0]
}

// How far a column of the ground is from the nearest rubber or mud. This goes around the tire, as
// the picture does, where the patch goes along the ground.
fn clearance(wheel: Wheel, grains: Grains, column: Int) -> F32 {
  top = F32(trail.ground_height(grains, column))
  facing = wheel.sector_toward(vec2(F32(column) + 0.5 - wheel.hub.x, -40))
  var nearest: F32 = 100
  for sector in facing - 25..=facing + 25 {
    for level in 0..=wheel.tooth.height_at(sector) + grains.pile(wheel.surface, sector).size {
      place = wheel.hub + wheel.outward(sector) * (41 + F32(level))
      beside = max((place.x - F32(column) - 0.5).abs() - 0.5, 0)
      nearest = min(nearest, vec2(beside, max(place.y - top, 0)).length())
    }
  }

  nearest
}

// Only the middle of each sector is measured, and its edge is half a grain from there.
const sector_slack: F32 = 0.5

// Returns how many contacts there are.
fn expect_real_contacts(wheel: Wheel, grains: Grains) -> Int {
  pressed = Patch.under(wheel, grains).stations.filter(it => it.depth > 0)
  expect pressed.all(it => clearance(wheel, grains, it.column) < sector_slack)
  expect contacts_of(wheel, grains).map(it => it.grain)
    == pressed.map(it => trail.top_grain(grains, it.column))
  pressed.size
}

pub fn random_tooth(edit rng: random.Rng) -> Tooth {
  var carved = copy slick
  for edit height in carved.heights { height = rng.below(8) }
  carved
}

test "all through a ride on random teeth, every contact is a real touch" {
  set_time_limit(2m)
  var world = World(1, blocks), rng = random.new(1), contacts = 0
  for step in 0..1800 {
    if step % 120 == 0 { world.fit(random_tooth(edit rng)) }
    world.step(0.8)
    for wheel in [world.bike.rear, world.bike.front] {
      contacts += expect_real_contacts(wheel, world.grains)
    }
  }

  expect contacts > 20_000
}
