// Ground that's too steep slides down. Damp clay keeps a sharp print, and gravel soon loses one.
import random
import ./grains { Grains }
import ./trail

// Gives each column from `first` to `last` a chance to shed a grain to one side.
pub fn slump(edit grains: Grains, first: Int, last: Int, edit rng: random.Rng) {
  side = if rng.chance(0.5) { 1 } else { -1 }
  for column in first..=last {
    step = trail.ground_height(grains, column) - trail.ground_height(grains, column + side)
    if step > 1 and step > trail.top_grain(grains, column).soil.steepest {
      grains.shift(:ground, column, :ground, column + side)
    }
  }
}
