test "cells are packed row by row, from the lowest bits" {
  expect with_color(0, 0, 0, 7) == 0x7
  expect with_color(0, 1, 0, 7) == 0x70
  expect with_color(0, 0, 1, 7) == 0x7_0000
  expect color_at(0xf000_0000_0000_0000, 3, 3) == 15
}

test "painting a cell replaces its old color" {
  expect with_color(u64.max_value(), 2, 0, 1) == 0xffff_ffff_ffff_f1ff
}

test "sliding takes cells from two leaves that are side by side" (a: u64, b: u64, step: Offset) {
  for y in 0..side {
    for x in 0..side {
      expect color_at(slide_right(a, b, step), x, y)
        == color_at(if x + step < side { a } else { b }, (x + step) % side, y)
      expect color_at(slide_down(a, b, step), x, y)
        == color_at(if y + step < side { a } else { b }, x, (y + step) % side)
    }
  }
}
