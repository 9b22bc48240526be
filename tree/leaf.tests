test "cells are packed row by row, from the lowest bits" {
  expect with_color(0, 0, 0, 7) == 0x7
  expect with_color(0, 1, 0, 7) == 0x70
  expect with_color(0, 0, 1, 7) == 0x7_0000
  expect color_at(0xf000_0000_0000_0000, 3, 3) == 15
}

test "painting a cell replaces its old color" {
  expect with_color(u64.max_value(), 2, 0, 1) == 0xffff_ffff_ffff_f1ff
}
