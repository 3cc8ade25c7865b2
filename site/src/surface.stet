// The surfaces that grains can rest on. Each is a row of piles.

pub const column_count = 5600
pub const sector_count = 280
pub const slot_count = 96

// All the piles are kept in one list, where a surface has `size` of them, starting at `first`.
pub table Surface | first: Size                         | size: Size {
  ground          | 0                                   | column_count
  puddles         | column_count                        | column_count
  rear_tire       | 2 * column_count                    | sector_count
  front_tire      | 2 * column_count + sector_count     | sector_count
  fender          | 2 * column_count + 2 * sector_count | slot_count
}

pub const first_bike_pile = 2 * column_count
pub const pile_count = first_bike_pile + 2 * sector_count + slot_count

// Grains lie loose on the trail, and have to stick to anything else.
pub type TrailSurface = Surface where it is :ground | :puddles

// The trail and the tires are loops, but the fender has two ends.
pub fn Surface.reaches(self, at: Int) -> Bool { self != :fender or 0 <= at < @size }

pub fn Surface.index(self, at: Int) -> Int {
  claim @first <= result < @first + @size <= pile_count
  claim if 0 <= at < 2 * @size {
    result == @first + (if at < @size { at } else { at - @size })
  }

  @first + at.floor_mod(@size)
}

expect Surface.ground.index(-1) == column_count - 1
expect Surface.fender.index(slot_count) == pile_count - slot_count
