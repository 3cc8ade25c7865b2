// One grain. The world is measured in grains, so each is one unit wide, and y runs up.

// `tack` says how well a soil sticks once it's damp. `friction` is the percentage of a load that
// rubber can turn into grip on it, and `shear` is the force that a grain gives to a knob's edge.
pub table Soil | tack: Size | friction: Size | shear: Size {
  loam         | 36         | 75             | 1500
  clay         | 100        | 36             | 1700
  gravel       | 14         | 58             | 900
  water        | 0          | 0              | 0
}

pub const soaked = 10
pub type Dampness = Int where 0 <= it <= soaked

// `mark` is a random number that gives the grain its own size and shade wherever it goes.
pub data Grain { soil: Soil, dampness: Dampness, mark: u8 = 0 }

// The force that each face of this grain can hold. Dust doesn't stick, and nor does slurry.
pub fn Grain.stickiness(self) -> Size {
  claim (result > 0) == (@soil != :water and 0 < @dampness < soaked)

  @soil.tack * @dampness * (soaked - @dampness)
}

expect Grain { soil: :clay, dampness: 5 }.stickiness() == 2500
expect Grain { soil: :clay, dampness: 9 }.stickiness() == 900
expect Grain { soil: :gravel, dampness: 1 }.stickiness() == 126
