// A clod is a lump of the mud that's stuck to a tire or the fender.
import ./grains { Grains }
import ./surface { Surface }
import ./tooth { Tooth }

const widest_clod = 9

// It takes in the piles from `first` up to `end`, which on a tire may run on past the last sector
// to the first ones. It breaks away at `level`, which is measured from the casing as a knob is.
pub data Clod { surface: Surface, first: Size, end: Size, level: Size }
  where first < surface.size and first < end < first + surface.size and surface.reaches(end - 1)

// Where it meets the pile that has this place among all the world's piles, if it does.
pub spec fn Clod.meets(self, index: Int) -> Int? {
  at = index - @surface.first
  if not (0 <= at < @surface.size) { return none }
  onward = if at < @first { at + @surface.size } else { at }
  if onward < @end { onward } else { none }
}

// The clod that would break away at this level of a pile. It spreads both ways for as far as there
// are grains at that level which are damp enough to bond.
pub fn Clod.around(grains: Grains, surface: Surface, tooth: Tooth, at: Int, level: Size) -> Clod {
  var first = at, end = at + 1
  if can_bond(grains, surface, tooth, at, level) {
    for _ in 0..widest_clod / 2 {
      if can_bond(grains, surface, tooth, first - 1, level) { first -= 1 }
      if can_bond(grains, surface, tooth, end, level) { end += 1 }
    }
  }

  start = first.floor_mod(surface.size)
  Clod { surface, first: start, end: start + (end - first), level }
}

fn can_bond(grains: Grains, surface: Surface, tooth: Tooth, at: Int, level: Size) -> Bool {
  grain = grains.pile(surface, at).get(level - tooth.height_at(at)) else return false
  surface.reaches(at) and grain.stickiness() > 0
}

// How many grains of a pile are below the clod.
pub fn Clod.base(self, tooth: Tooth, at: Int) -> Size { max(@level - tooth.height_at(at), 0) }

pub fn Clod.size(self, grains: Grains, tooth: Tooth) -> Int {
  claim result
    == range_list(@first, @end).sum(at => max(grains.pile(@surface, at).size - @base(tooth, at), 0))

  var size = 0
  for at in @first..@end {
    size += max(grains.pile(@surface, at).size - @base(tooth, at), 0)
  }

  size
}

// A clod is held by each face that touches rubber or other mud. A narrow groove has more wall for
// the mud that's in it, which is why it clogs.
pub fn Clod.stickiness(self, grains: Grains, tooth: Tooth) -> Int {
  claim result == range_list(@first, @end).sum(at => @hold_of_pile(grains, tooth, at))
  claim result >= 0

  var total = 0
  for at in @first..@end {
    invariant total >= 0
    invariant total == range_list(@first, at).sum(done => @hold_of_pile(grains, tooth, done))

    spec before = total
    (pile, base) = (grains.pile(@surface, at), @base(tooth, at))
    (left, right) = (@wall_height(grains, tooth, at - 1), @wall_height(grains, tooth, at + 1))
    for layer in base..pile.size {
      invariant total >= before
      invariant total
        == before + range_list(base, layer).sum(done => @hold_of_grain(grains, tooth, at, done))

      level = tooth.height_at(at) + layer
      faces = Int(layer == base) + Int(level < left) + Int(level < right)
      total += faces * pile[layer].stickiness()
    }
  }

  total
}

spec fn Clod.hold_of_pile(self, grains: Grains, tooth: Tooth, at: Int) -> Int {
  layers = range_list(@base(tooth, at), grains.pile(@surface, at).size)
  layers.sum(layer => @hold_of_grain(grains, tooth, at, layer))
}

// A pile's lowest grain is held from below, and each grain by whatever stays behind on either side.
spec fn Clod.hold_of_grain(self, grains: Grains, tooth: Tooth, at: Int, layer: Int) -> Int {
  if not (@first <= at < @end) { return 0 }
  grain = grains.pile(@surface, at).get(layer) else return 0
  level = tooth.height_at(at) + layer
  faces = Int(layer == @base(tooth, at))
    + Int(@leaves_behind(grains, tooth, at - 1, level))
    + Int(@leaves_behind(grains, tooth, at + 1, level))
  faces * grain.stickiness()
}

// Whether there's rubber at this level of a sector, or mud that isn't part of the clod.
spec fn Clod.leaves_behind(self, grains: Grains, tooth: Tooth, at: Int, level: Int) -> Bool {
  layer = level - tooth.height_at(at)
  @surface.reaches(at)
    and layer < grains.pile(@surface, at).size
    and not (@first <= at < @end and layer >= @base(tooth, at))
}

// How high the rubber and mud would stand at a sector once this clod had gone.
fn Clod.wall_height(self, grains: Grains, tooth: Tooth, at: Int) -> Int {
  if not @surface.reaches(at) { return 0 }
  mud = grains.pile(@surface, at).size
  tooth.height_at(at) + (if @first <= at < @end { min(mud, @base(tooth, at)) } else { mud })
}
