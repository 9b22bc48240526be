// Empty regions, edits that need no room, and other cases that a change could easily get wrong.
import canvas { Canvas, Image, Region, side }

fn region(x: Int, y: Int, width: Int, height: Int) -> Region { Region { x, y, width, height } }

test "an empty region may be on the canvas's border, but not past it" {
  var art = Canvas.new()
  art.fill(region(1_048_576, 1_048_576, 0, 0), 1)
  art.stamp(1_048_576, 1_048_576, Image.filled(0, 0, 1))
  expect art.fill(region(1_048_577, 0, 0, 0), 1) fails :off_canvas
  expect art.fill(region(5, 5, -1, 1), 1) fails :off_canvas
  expect art.count_live_nodes() == 19
}

test "a tiling's region is checked first, and then its pattern, even if the region is empty" {
  var art = Canvas.new()
  empty = Image.filled(0, 0, 1)
  expect art.tile(region(1, 0, side, 1), empty) fails :off_canvas
  expect art.tile(region(0, 0, 0, 0), empty) fails :empty_pattern
}

test "a region that's smaller than its pattern gets the pattern's top left" {
  var art = Canvas.new()
  art.tile(region(3, 3, 2, 2), Image.parse("123\n456\n789"))
  expect "{art.view(region(2, 2, 4, 4))}" == "....\n.12.\n.45.\n...."
  expect art.count_live_nodes() == 41
}

test "an edit that changes nothing succeeds in a full pool" {
  var art = Canvas.with_capacity(38)
  art.paint(0, 0, 1)

  art.paint(0, 0, 1)
  art.stamp(0, 0, Image.parse("22"), transparent: 2)
  art.draw_line(0, 5, 1_048_575, 700_000, 0)
  expect art.paint(1, 0, 1) fails :pool_full
  expect "{art.view(region(0, 0, 2, 1))}" == "1." and art.count_live_nodes() == 38
}

test "an edit succeeds in a full pool if a snapshot has its squares" {
  var art = Canvas.with_capacity(57)
  art.paint(0, 0, 1)
  _ = art.snapshot()
  art.paint(0, 0, 2)
  expect art.count_live_nodes() == 57

  expect art.paint(0, 0, 3) fails :pool_full
  art.paint(0, 0, 1)
  expect art.count_live_nodes() == 38
}

test "a copy of a full canvas is full too, and is cleared separately" {
  var original = Canvas.with_capacity(38)
  original.paint(0, 0, 1)
  var other = copy original
  expect other.paint(0, 0, 2) fails :pool_full

  other.clear()
  other.paint(0, 0, 2)
  expect other.color_at(0, 0) == 2 and original.color_at(0, 0) == 1
}

test "a sprite that wraps around its pattern's edges is tiled like any other" {
  var art = Canvas.new(), pattern = Image.filled(1001, 1001, 0)
  for (x, y) in [(0, 0), (1000, 0), (0, 1000), (1000, 1000)] { pattern.paint(x, y, 5) }
  art.tile(region(10, 20, 3003, 2002), pattern)

  for (x, y) in [(10, 20), (1010, 1020), (1011, 1021), (3012, 2021)] {
    expect art.color_at(x, y) == 5
  }

  for (x, y) in [(11, 20), (1012, 1021), (3013, 2021)] { expect art.color_at(x, y) == 0 }
  expect art.count_live_nodes() == 132
}
