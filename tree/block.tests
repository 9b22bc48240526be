import random
import ../support/samples { noise }

type Length = Int where 1 <= it <= 20

test "a block has an image's cells, wherever it overlaps it" (
  width: Length,
  height: Length,
  seed: u32,
) {
  var rng = random.new(seed)
  image = noise(edit rng, width, height)
  (x, y) = (rng.between(1 - side, width - 1), rng.between(1 - side, height - 1))
  rows = read_overhanging(image, x, y)
  for row in max(-y, 0)..min(height - y, side) {
    for column in max(-x, 0)..min(width - x, side) {
      expect color_in(rows, column, row) == image.color_at(x + column, y + row)
    }
  }
}

test "a mask has the cells that are in an area" (
  x: Length,
  y: Length,
  width: Length,
  height: Length,
) {
  area = Area { left: x, top: y, right: x + width, bottom: y + height }
  mask = covered_by(area, Square { level, x: 8, y: 16 })
  for row in 0..side {
    for column in 0..side {
      is_inside = x <= 8 + column < x + width and y <= 16 + row < y + height
      expect color_in(mask, column, row) == if is_inside { 15 } else { 0 }
    }
  }
}

test "only the transparent color is taken out of a mask" {
  color: Color = u8(each(0..16))
  var cells = solid(color)
  (cells[2], cells[5]) = (0x7654_3210, 0xfedc_ba98)
  mask = without_color(solid(15), cells, color)
  for y in 0..side {
    for x in 0..side {
      expect color_in(mask, x, y) == if color_in(cells, x, y) == color { 0 } else { 15 }
    }
  }
}

test "a block's leaves have its cells" (rows: Block) {
  leaves = leaves_of(rows)
  for y in 0..side {
    for x in 0..side {
      expect leaf.color_at(leaves[y / 4 * 2 + x / 4], x % 4, y % 4) == color_in(rows, x, y)
    }
  }
}
