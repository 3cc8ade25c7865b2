// One grain. The world is measured in grains, so each is one unit wide, and y runs up.
import json { Json }

// - `tack` says how well a soil sticks once it's damp.
// - `friction` is the percentage of a load that rubber can turn into grip on it.
// - `shear` is the force that a grain gives to the edge of a knob.
// - `bearing` is the force with which a grain pushes back when it's pressed in by its own height.
// - `steepest` is the tallest step that it can stand in.
pub table Soil | tack: Size | friction: Size | shear: Size | bearing: F32 | steepest: Int {
  loam         | 36         | 75             | 1500        | 3200         | 4
  clay         | 100        | 36             | 2100        | 2000         | 7
  gravel       | 14         | 58             | 900         | 4200         | 2
  water        | 0          | 0              | 0           | 0            | 0
}

Soil is Json

pub const soaked = 10
pub type Dampness = Int where 0 <= it <= soaked

// `mark` is a random number that gives the grain its own size and shade wherever it goes.
pub data Grain { soil: Soil, dampness: Dampness, mark: u8 = 0 }
Grain is Json

// The force that each face of this grain can hold. Dust doesn't stick, and nor does slurry.
pub fn Grain.stickiness(self) -> Size {
  claim (result > 0) == (@soil != :water and 0 < @dampness < soaked)

  @soil.tack * @dampness * (soaked - @dampness)
}

expect Grain { soil: :clay, dampness: 5 }.stickiness() == 2500
expect Grain { soil: :clay, dampness: 9 }.stickiness() == 900
expect Grain { soil: :gravel, dampness: 1 }.stickiness() == 126
