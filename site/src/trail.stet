// The trail as it was first laid. It's a loop, so its last column leads back to its first.
import random
import shading { mix, noise, smoothstep, vec2 }
import ./grain { Dampness, Grain, Soil }
import ./grains { Grains }
import ./surface { column_count }

pub const length: F32 = F32(column_count)
pub const soil_depth = 18

// A stretch runs from its `start` to the next one's.
pub data Stretch { start: Int, soil: Soil, dampness: Dampness }

pub const stretches: [Stretch; _] = [
  Stretch { start: 0, soil: :loam, dampness: 3 },
  Stretch { start: 150, soil: :clay, dampness: 5 },
  Stretch { start: 1450, soil: :gravel, dampness: 1 },
  Stretch { start: 2150, soil: :loam, dampness: 3 },
  Stretch { start: 2850, soil: :clay, dampness: 6 },
  Stretch { start: 4150, soil: :gravel, dampness: 2 },
  Stretch { start: 5050, soil: :loam, dampness: 3 },
]

// The ground eases from each of these heights to the next.
data Landmark { column: Int, height: F32 }

const landmarks: [Landmark; _] = [
  Landmark { column: 0, height: 0 },
  Landmark { column: 450, height: 4 },
  Landmark { column: 780, height: 18 },
  Landmark { column: 1130, height: -12 },
  Landmark { column: 1420, height: 8 },
  Landmark { column: 2150, height: 84 },
  Landmark { column: 2400, height: 52 },
  Landmark { column: 2560, height: 74 },
  Landmark { column: 2760, height: 14 },
  Landmark { column: 3080, height: -16 },
  Landmark { column: 3350, height: 4 },
  Landmark { column: 4100, height: 78 },
  Landmark { column: 4560, height: 8 },
  Landmark { column: 4850, height: 34 },
  Landmark { column: 5100, height: 8 },
  Landmark { column: 5300, height: 16 },
  Landmark { column: column_count, height: 0 },
]

// Water fills whatever is below `level`, from column `start` up to `end`.
pub data Puddle { start: Int, end: Int, level: Int }

pub const puddles: [Puddle; _] = [
  Puddle { start: 800, end: 1420, level: 1 },
  Puddle { start: 2760, end: 3350, level: -1 },
  Puddle { start: 4200, end: 4850, level: 19 },
]

const heights: List<Int> = List.filled_by(column_count, column => eased_height(column))

fn eased_height(column: Int) -> Int {
  next = landmarks.partition_point(landmark => landmark.column <= column)
  (from, to) = (landmarks[next - 1], landmarks[next])
  progress = smoothstep(F32(from.column), F32(to.column), F32(column))
  bumps = (noise(vec2(F32(column) / 45, 0)) - 0.5) * 3
  (mix(from.height, to.height, progress) + bumps).round().to_int_clamped()
}

// The height of the ground before anyone rode on it.
pub fn laid_height(column: Int) -> Int { heights[column.floor_mod(column_count)] }

pub fn bedrock(column: Int) -> Int { laid_height(column) - soil_depth }

pub fn laid_water(column: Int) -> Int {
  at = column.floor_mod(column_count)
  puddle = puddles.first_where(it => it.start <= at < it.end) else return 0
  max(puddle.level - laid_height(at), 0)
}

pub fn stretch_at(column: Int) -> Stretch {
  stretches[stretches.partition_point(it => it.start <= column.floor_mod(column_count)) - 1]
}

pub fn column_at(x: F32) -> Int { x.floor().to_int_clamped(-column_count, 2 * column_count) }

// The height of the ground now.
pub fn ground_height(grains: Grains, column: Int) -> Int {
  bedrock(column) + grains.pile(:ground, column).size
}

// The height of the water's surface, or of the ground where it's dry.
pub fn water_height(grains: Grains, column: Int) -> Int {
  ground_height(grains, column) + grains.pile(:puddles, column).size
}

pub fn top_grain(grains: Grains, column: Int) -> Grain {
  grains.pile(:ground, column).last() else panic("the ground is never bare")
}

pub fn lay(edit rng: random.Rng) -> Grains {
  var ground = List<List<Grain>>(), water = List<List<Grain>>()
  for column in 0..column_count {
    ground.push(List.filled_by(soil_depth, layer => soil_grain(column, layer, edit rng)))
    water.push(List.filled_by(laid_water(column), _ => water_grain(edit rng)))
  }

  Grains(ground, water)
}

// One stretch slants in under the next, and the two mingle where they meet.
fn soil_grain(column: Int, layer: Int, edit rng: random.Rng) -> Grain {
  stretch = stretch_at(column + (layer - soil_depth) * 4 + rng.between(-18, 18))
  dampness =
    stretch.dampness + min(laid_water(column + rng.between(-20, 20)), 2) + rng.between(-1, 1)
  Grain { soil: stretch.soil, dampness: dampness.clamp(0, 9), mark: u8.wrap(rng.next()) }
}

fn water_grain(edit rng: random.Rng) -> Grain {
  Grain { soil: :water, dampness: grain.soaked, mark: u8.wrap(rng.next()) }
}

test "the trail has no step in it, even where its ends meet" {
  for column in 0..column_count {
    expect (laid_height(column + 1) - laid_height(column)).abs() <= 1
  }
}

test "each puddle lies level in a hollow of its own" {
  var rng = random.new(1)
  grains = lay(edit rng)
  for puddle in puddles {
    expect laid_height(puddle.start) >= puddle.level and laid_height(puddle.end) >= puddle.level
    wet = List
      .filled_by(puddle.end - puddle.start, k => puddle.start + k)
      .filter(it => grains.pile(:puddles, it).size > 0)
    expect wet.size > 150 and wet.all(it => water_height(grains, it) == puddle.level)
  }
}
