// One grain. The world is measured in grains, so each is one unit wide, and y runs up.

// `tack` says how well a soil sticks once it's damp.
pub table Soil | tack: Size {
  loam         | 36
  clay         | 100
  gravel       | 14
  water        | 0
}

pub const soaked = 10
pub type Dampness = Int where 0 <= it <= soaked

// `mark` is a random number that gives the grain its own size and shade wherever it goes.
pub data Grain { soil: Soil, dampness: Dampness, mark: u8 = 0 }

// The force that each face of this grain can hold. Dust doesn't stick, and nor does slurry.
pub fn Grain.stickiness(self) -> Size {
  claim (result > 0) == (@soil != :water and 0 < @dampness < soaked)

  @soil.tack * @dampness * (soaked - @dampness)
}

expect Grain { soil: :clay, dampness: 5 }.stickiness() == 2500
expect Grain { soil: :clay, dampness: 9 }.stickiness() == 900
expect Grain { soil: :gravel, dampness: 1 }.stickiness() == 126
