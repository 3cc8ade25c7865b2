// Someone rakes the trail while she isn't looking, or its soils would all be mixed after a few
// laps. They only ever move a grain from one column to another.
import random
import ./grains { Grains }
import ./surface { TrailSurface, column_count }
import ./trail

// This is how many places are tried for a grain, before it's left for later.
const tries = 10

// Visits random columns among the `count` that begin at `first`.
pub fn rake(edit grains: Grains, first: Int, count: Int, visits: Int, edit rng: random.Rng) {
  for _ in 0..visits {
    from = first + rng.below(count)
    if has_extra_soil(grains, from) { rehome(edit grains, :ground, from, first, count, edit rng) }
    if grains.pile(:puddles, from).size > trail.laid_water(from) {
      rehome(edit grains, :puddles, from, first, count, edit rng)
    }
  }
}

fn rehome(
  edit grains: Grains,
  surface: TrailSurface,
  from: Int,
  first: Int,
  count: Int,
  edit rng: random.Rng,
) {
  for _ in 0..tries {
    to = first + rng.below(count)
    is_wanted = if surface == :puddles {
      grains.pile(:puddles, to).size < trail.laid_water(to)
    } else {
      wants_soil(grains, to, from)
    }

    if is_wanted {
      grains.shift(surface, from, surface, to)
      return
    }
  }
}

fn has_extra_soil(grains: Grains, column: Int) -> Bool {
  grains.pile(:ground, column).size > trail.soil_depth or has_stray(grains, column)
}

// A stray grain is one that's well outside any stretch of its own soil.
fn has_stray(grains: Grains, column: Int) -> Bool {
  soil = trail.top_grain(grains, column).soil
  [column - 100, column + 30].all(near => trail.stretch_at(near).soil != soil)
}

fn wants_soil(grains: Grains, column: Int, from: Int) -> Bool {
  grains.pile(:ground, column).size < trail.soil_depth
    and trail.stretch_at(column).soil == trail.top_grain(grains, from).soil
    and not has_stray(grains, column)
}

test "raking fills a hole with the clay that was thrown from it, and refills a puddle" {
  var rng = random.new(1)
  var grains = trail.lay(edit rng)
  for k in 0..400 {
    grains.shift(:ground, 400 + k % 100, :ground, 1800 + k % 200)
  }

  for k in 0..400 {
    grains.shift(:puddles, 1080 + k % 100, :puddles, 1800 + k % 200)
  }

  rake(edit grains, 0, column_count, 400_000, edit rng)

  on_gravel = List.filled_by(200, k => 1800 + k)
  expect on_gravel.sum(column => grains.pile(:ground, column).size - trail.soil_depth) < 60
  expect on_gravel.sum(column => grains.pile(:puddles, column).size) < 60
  expect List.filled_by(100, k => grains.pile(:ground, 400 + k).size).sum() > 1740
}
