import random

type Length = Int where 1 <= it <= 80

test "a sprite of up to 32 by 32 is found exactly, wherever it is" (length: Length, seed: u32) {
  var rng = random.new(seed)
  (width, height) = if rng.chance(0.5) { (length, 65) } else { (65, length) }
  (columns, rows) = (min(width, each(1, 32)), min(height, each(1, 32)))
  left = each(0, rng.below(width - columns + 1), width - columns)
  top = each(0, rng.below(height - rows + 1), height - rows)
  pattern = Image.filled_by(width, height, (x, y) => {
    if 0 <= x - left < columns and 0 <= y - top < rows { 7 } else { 3 }
  })

  var found = Sprite.empty(pattern, u32(width), u32(height))
  for y in 0..height { found.take_in(pattern, y) }

  expect found.ground == 3
  expect found.columns.start == left and found.columns.size == columns
  expect found.rows.start == top and found.rows.size == rows
}
