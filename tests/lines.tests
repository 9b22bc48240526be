// Straight lines, as a caller sees them.
import canvas { Canvas, Color, Image, Region, everywhere, side }
import random { Rng }
import ./model_line { ModelLine }

const last = side - 1

// Expects the viewport whose top left cell is (x, y) to look like a drawing.
fn expect_view(art: Canvas, x: Int, y: Int, drawing: Str) {
  expected = Image.parse(drawing)
  expect art.view(Region { x, y, width: expected.width, height: expected.height }) == expected
}

test "a shallow line has the nearest cell in each column" {
  var art = Canvas.new()
  art.draw_line(0, 0, 7, 2, 5)
  expect_view(art, 0, 0, "55......\n..5555..\n......55")
  expect art.count_live_nodes() == 39
}

test "a tie goes to the upper or the left cell, from either end" {
  var art = Canvas.new()
  (x, y, to_x, to_y, drawing) = each(
    (0, 0, 4, 1, "111..\n...11"),
    (0, 1, 4, 0, "..111\n11..."),
    (1, 0, 0, 2, ".1\n1.\n1."),
    (0, 0, 1, 2, "1.\n1.\n.1"),
  )

  if each(true, false) {
    art.draw_line(x, y, to_x, to_y, 1)
  } else {
    art.draw_line(to_x, to_y, x, y, 1)
  }

  expect_view(art, 0, 0, drawing)
}

test "a line of color 0 erases, even cells that were just painted, and leaves the rest" {
  var art = Canvas.new()
  art.tile(everywhere, Image.parse("12\n21"))
  kept = art.snapshot()
  art.paint(500_001, 500_001, 9)
  art.paint(500_003, 500_000, 9)
  art.draw_line(500_000, 500_000, 500_002, 500_002, 0)

  expect_view(art, 500_000, 500_000, ".219\n2.21\n12.2")
  window = Region { x: 500_000, y: 500_000, width: 4, height: 3 }
  expect art.view_snapshot(kept, window) == Image.parse("1212\n2121\n1212")
}

test "a level line is saved as the same bytes as a fill" {
  var drawn = Canvas.new(), filled = Canvas.new()
  drawn.draw_line(last, 7, 0, 7, 3)
  filled.fill(Region { x: 0, y: 7, width: side, height: 1 }, 3)
  expect drawn.save() == filled.save()
}

test "a line from a cell to itself is that cell" {
  var drawn = Canvas.new(), painted = Canvas.new()
  drawn.draw_line(9, 9, 9, 9, 4)
  painted.paint(9, 9, 4)
  expect drawn.save() == painted.save()
}

test "a line from corner to corner takes a node for each level" {
  var art = Canvas.new()
  art.draw_line(0, 0, last, last, 1)
  expect_view(art, 1_048_573, 1_048_573, "1..\n.1.\n..1")
  expect art.count_live_nodes() == 38
}

test "a line across the whole canvas is exact in its middle and at its far end" {
  var art = Canvas.new()
  art.draw_line(0, last, last, 348_575, 6)
  expect_view(art, 524_286, 698_573, "....6\n...6.\n.66..\n6....")
  expect_view(art, 1_048_572, 348_575, "...6\n.66.\n6...")
  expect art.count_live_nodes() == 17_697
}

test "a line with an end off the canvas is refused whole" {
  var art = Canvas.new()
  expect art.draw_line(-1, 0, 5, 0, 1) fails :off_canvas
  expect art.draw_line(0, side, 0, 5, 1) fails :off_canvas

  n = each(-1, side, Int.min_value(), Int.max_value())
  expect art.draw_line(n, 0, 5, 5, 1) fails :off_canvas
  expect art.draw_line(0, n, 5, 5, 1) fails :off_canvas
  expect art.draw_line(0, 0, n, 5, 1) fails :off_canvas
  expect art.draw_line(0, 0, 5, n, 1) fails :off_canvas
  expect art.save() == Canvas.new().save()
}

fn draw(edit art: Canvas, line: ModelLine, color: Color) {
  art.draw_line(line.x, line.y, line.to_x, line.to_y, color)
}

test "every line in a 10 by 10 window has the cells that the model gives it" {
  // The window lies across the sides of blocks, or of the largest squares, or in the far corner.
  origin = each(3, side / 2 - 5, side - 10)
  var art = Canvas.new()
  for from in 0..100 {
    for to in 0..100 {
      (x, y) = (origin + from % 10, origin + from / 10)
      line = ModelLine { x, y, to_x: origin + to % 10, to_y: origin + to / 10 }
      var expected = Image.filled(10, 10, 0)
      for (column, row) in line.cells() { expected.paint(column - origin, row - origin, 7) }

      art.clear()
      draw(edit art, line, 7)
      expect art.view(Region { x: origin, y: origin, width: 10, height: 10 }) == expected
    }
  }
}

// Expects a line to have each of the model's cells, and the canvas to be blank once they're erased.
fn expect_only_cells_of(line: ModelLine) {
  var art = Canvas.new()
  draw(edit art, line, 15)
  for steps in 0..line.length() {
    (x, y) = line.cell(steps)
    expect art.color_at(x, y) == 15
    art.paint(x, y, 0)
  }

  expect art.save() == Canvas.new().save()
}

test "a line of a million cells has just the model's" {
  set_time_limit(120s)

  // The first has a tie in every other row. The second is as near to a diagonal as a line can be,
  // and the cells in its middle are as near to a tie.
  expect_only_cells_of(
    each(
      ModelLine { x: last, y: last, to_x: side / 2, to_y: 1 },
      ModelLine { x: 0, y: last, to_x: last, to_y: 1 },
    )
  )
}

// Returns a line anywhere, whose width and height may each be anything up to about 4,000.
fn random_line(edit rng: Rng) -> ModelLine {
  (x, y) = (rng.below(side), rng.below(side))
  (columns, rows) = (1 << rng.below(13), 1 << rng.below(13))
  ModelLine {
    x,
    y,
    to_x: rng.between(max(x - columns, 0), min(x + columns, last)),
    to_y: rng.between(max(y - rows, 0), min(y + rows, last)),
  }
}

test "a line of any slope has just the model's cells" (seed: u32) {
  set_time_limit(120s)
  var rng = random.new(seed)
  expect_only_cells_of(random_line(edit rng))
}

test "a line that's drawn back the other way erases all of itself" (seed: u32) {
  set_time_limit(120s)
  var rng = random.new(seed), art = Canvas.new()
  ModelLine { x, y, to_x, to_y } = random_line(edit rng)
  art.draw_line(x, y, to_x, to_y, 1)
  art.draw_line(to_x, to_y, x, y, 0)
  expect art.save() == Canvas.new().save()
}

test "a line across the canvas needs room for the old picture and the new one, and no more" {
  set_time_limit(120s)
  var exact = Canvas.with_capacity(17_697), short = Canvas.with_capacity(17_696)
  exact.draw_line(last, 348_575, 0, last, 6)
  expect short.draw_line(last, 348_575, 0, last, 6) fails :pool_full
  expect short.save() == Canvas.new().save()
}
