import ./grain { Grain }
import ./grains { clay, gravel, level_ground }

// Heaps six grains on one column, and says how many of them stay there.
fn left_standing(grain: Grain) -> Int {
  var heap = level_ground([grain, grain]), rng = random.new(1)
  for column in 100..106 { heap.shift(:ground, column, :ground, 10) }
  for _ in 0..50 { slump(edit heap, 5, 15, edit rng) }
  heap.pile(:ground, 10).size - 2
}

expect left_standing(clay) == 6
expect left_standing(gravel) <= 3
