// One tooth of the tread, which is repeated all the way around both tires.
import json { Json }
import ./surface { sector_count }

pub const tooth_width = 14
pub const tallest_knob = 7
pub type KnobHeight = Int where 0 <= it <= tallest_knob

// How far the rubber stands out from the casing at each sector, in grains.
pub data Tooth { heights: [KnobHeight; tooth_width] }
Tooth is Json

pub const slick = Tooth { heights: [0; tooth_width] }

pub const blocks = Tooth { heights: [0, 0, 0, 0, 5, 6, 6, 6, 6, 5, 0, 0, 0, 0] }

pub fn Tooth.tallest(self) -> KnobHeight { @heights.max() else 0 }

pub fn Tooth.height_at(self, sector: Int) -> KnobHeight { @heights[sector.floor_mod(tooth_width)] }

// How many grains fit on a whole tire, below its tallest knob.
pub fn Tooth.groove_room(self) -> Int {
  (@tallest() * tooth_width - @heights.sum()) * (sector_count / tooth_width)
}

// A place that the knife passes through. Its sector may be in a neighboring tooth.
pub data Cut { sector: Int, height: KnobHeight }

// Cuts in a straight line, so that a quick stroke leaves no sector out.
pub fn Tooth.carve(edit self, from: Cut, to: Cut) {
  span = (to.sector - from.sector).abs()
  for k in 1..span {
    sector = from.sector + (if to.sector > from.sector { k } else { -k })
    height = (from.height * (span - k) + to.height * k + span / 2) / span
    @heights[sector.floor_mod(tooth_width)] = height
  }

  @heights[to.sector.floor_mod(tooth_width)] = to.height
}

test "a stroke cuts a slope, and carries on into the next tooth" {
  var carved = copy slick
  carved.carve(Cut { sector: 15, height: 0 }, Cut { sector: 15, height: 1 })
  carved.carve(Cut { sector: 15, height: 1 }, Cut { sector: 12, height: 7 })
  expect carved.heights == [3, 1, 0, 0, 0, 0, 0, 0, 0, 0, 0, 0, 7, 5]
}

// The tread has no seam.
expect sector_count % tooth_width == 0
