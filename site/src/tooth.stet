// One tooth of the tread, which is repeated all the way around both tires.
import ./surface { sector_count }

pub const tooth_width = 14
pub const tallest_knob = 7
pub type KnobHeight = Int where 0 <= it <= tallest_knob

// How far the rubber stands out from the casing at each sector, in grains.
pub data Tooth { heights: [KnobHeight; tooth_width] }

pub const slick = Tooth { heights: [0; tooth_width] }

pub const blocks = Tooth { heights: [0, 0, 0, 0, 5, 6, 6, 6, 6, 5, 0, 0, 0, 0] }

pub fn Tooth.tallest(self) -> KnobHeight { @heights.max() else 0 }

pub fn Tooth.height_at(self, sector: Int) -> KnobHeight { @heights[sector.floor_mod(tooth_width)] }

// The tread has no seam.
expect sector_count % tooth_width == 0
