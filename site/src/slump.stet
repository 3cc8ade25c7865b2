// Ground that's too steep slides down. Damp clay keeps a sharp print, and gravel soon loses one.
import random
import ./grains { Grains }
import ./trail

// Gives each column from `first` to `last` a chance to shed a grain to one side.
pub fn slump(edit grains: Grains, first: Int, last: Int, edit rng: random.Rng) {
  side = if rng.chance(0.5) { 1 } else { -1 }
  for column in first..=last {
    if is_unsteady(grains, column, side) { grains.shift(:ground, column, :ground, column + side) }
  }
}

// A spike that's one grain wide topples, whatever it's made of.
fn is_unsteady(grains: Grains, column: Int, side: Int) -> Bool {
  height = trail.ground_height(grains, column)
  step = height - trail.ground_height(grains, column + side)
  if step <= 1 { return false }
  is_spike = height - trail.ground_height(grains, column - side) > 1
  is_spike or step > trail.top_grain(grains, column).soil.steepest
}
