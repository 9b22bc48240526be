test "a drawing is read row by row" {
  image = Image.parse(".1f\n0Aa\n")
  expect image.width == 3 and image.height == 2
  expect image.cells == [0, 1, 15, 0, 10, 10]
  expect image.color_at(2, 0) == 15
  expect "{image}" == ".1f\n.aa"
}

test "a bad drawing is refused, with the place" {
  expect Image.parse("12\n3") fails :uneven_row(1)
  expect Image.parse("12\n3g") fails :not_a_color(1, 1)
  expect Image.parse("1é") fails :not_a_color(0, 1)
}

type Side = Int where 1 <= it <= 9

test "what's printed reads back the same" (width: Side, height: Side, seed: u8) {
  image = Image.filled_by(width, height, (x, y) => u8((Int(seed) + x + 5 * y) % 16))
  expect image.color_at(width - 1, 0) == (Int(seed) + width - 1) % 16
  expect Image.parse("{image}") == image
}

expect Image.parse("") == Image.filled(0, 0, 0)
