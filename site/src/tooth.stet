// One tooth of the tread, which is repeated all the way around both tires.
import json { Json }
import ./surface { sector_count }

pub const tooth_width = 14
pub const tallest_knob = 7
pub type KnobHeight = Int where 0 <= it <= tallest_knob

// How far the rubber stands out from the casing at each sector, in grains.
pub data Tooth { heights: [KnobHeight; tooth_width] }
Tooth is Json

pub const slick = Tooth { heights: [0; tooth_width] }

pub const blocks = Tooth { heights: [0, 0, 0, 0, 5, 6, 6, 6, 6, 5, 0, 0, 0, 0] }

pub const scoop = Tooth { heights: [0, 0, 0, 1, 2, 3, 4, 5, 6, 7, 7, 0, 0, 0] }

pub fn Tooth.tallest(self) -> KnobHeight { @heights.max() else 0 }

pub fn Tooth.height_at(self, sector: Int) -> KnobHeight { @heights[sector.floor_mod(tooth_width)] }

// How many grains fit on a whole tire, below its tallest knob.
pub fn Tooth.groove_room(self) -> Int {
  (@tallest() * tooth_width - @heights.sum()) * (sector_count / tooth_width)
}

// The same tread, drawn this many sectors further left.
fn Tooth.shifted(self, sectors: Size) -> Tooth {
  claim every k in 0..tooth_width { result.heights[k] == @heights[(k + sectors) % tooth_width] }

  var moved = copy self
  for k in 0..tooth_width { moved.heights[k] = @heights[(k + sectors) % tooth_width] }
  moved
}

// The one position that stands for all fourteen. It has the widest of the deepest grooves split
// across the edges, as the patterns do.
pub fn Tooth.centered(self) -> Tooth {
  claim any sectors in 0..tooth_width { result == @shifted(sectors) }

  lowest = @lowest_first()
  groove = lowest.heights.find_where(it => it != lowest.heights[0]) else 0
  prove every k in 0..tooth_width {
    @shifted(k).shifted(groove / 2) == @shifted((k + groove / 2) % tooth_width)
  }

  lowest.shifted(groove / 2)
}

// The position that would come first in a dictionary.
fn Tooth.lowest_first(self) -> Tooth {
  claim any sectors in 0..tooth_width { result == @shifted(sectors) }
  claim every sectors in 0..tooth_width { result.heights <= @shifted(sectors).heights }

  var lowest = @shifted(0)
  for sectors in 1..tooth_width {
    moved = @shifted(sectors)
    if moved.heights < lowest.heights { lowest = moved }
  }

  lowest
}

pub proof fn every_position_centers_alike(drawn: Tooth, sectors: Size) {
  require sectors < tooth_width
  claim drawn.shifted(sectors).centered() == drawn.centered()

  // Both have the same fourteen positions, so the same one comes first.
  spec moved = drawn.shifted(sectors)
  prove every k in 0..tooth_width {
    moved.shifted(k) == drawn.shifted((sectors + k) % tooth_width)
  }

  prove every k in 0..tooth_width {
    drawn.shifted(k) == moved.shifted((k + tooth_width - sectors) % tooth_width)
  }

  prove drawn.lowest_first().heights <= moved.lowest_first().heights
  prove moved.lowest_first().heights <= drawn.lowest_first().heights
}

// A place that the knife passes through. Its sector may be in a neighboring tooth.
pub data Cut { sector: Int, height: KnobHeight }

// Cuts in a straight line, so that a quick stroke leaves no sector out.
pub fn Tooth.carve(edit self, from: Cut, to: Cut) {
  span = (to.sector - from.sector).abs()
  for k in 1..span {
    sector = from.sector + (if to.sector > from.sector { k } else { -k })
    height = (from.height * (span - k) + to.height * k + span / 2) / span
    @heights[sector.floor_mod(tooth_width)] = height
  }

  @heights[to.sector.floor_mod(tooth_width)] = to.height
}

test "a stroke cuts a slope, and carries on into the next tooth" {
  var carved = copy slick
  carved.carve(Cut { sector: 15, height: 0 }, Cut { sector: 15, height: 1 })
  carved.carve(Cut { sector: 15, height: 1 }, Cut { sector: 12, height: 7 })
  expect carved.heights == [3, 1, 0, 0, 0, 0, 0, 0, 0, 0, 0, 0, 7, 5]
}

// The tread has no seam.
expect sector_count % tooth_width == 0
