import ./grain { Grain }
import ./grains { clay, gravel, level_ground }

// Heaps six grains on each of a few columns, and says how many of them stay there.
fn left_standing(grain: Grain, width: Int) -> Int {
  var heap = level_ground([grain, grain]), rng = random.new(1), left = 0
  for k in 0..6 * width { heap.shift(:ground, 100 + k, :ground, 10 + k % width) }
  for _ in 0..50 { slump(edit heap, 0, 25, edit rng) }
  for column in 10..10 + width { left += heap.pile(:ground, column).size - 2 }
  left
}

expect left_standing(clay, 4) == 24
expect left_standing(gravel, 4) == 4 + 6 + 6 + 4
expect left_standing(clay, 1) <= 3
