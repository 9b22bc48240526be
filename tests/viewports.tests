// Compares viewports of all shapes and alignments with a simple model of the picture.
import canvas { Canvas, Color, Image, Region, everywhere, side }
import random { Rng }
import ../support/samples { noise }

// The viewports are taken from a window of this size.
const window = 220

// Returns a start and a size in the window. The sizes favor those where the reader changes method.
fn random_span(edit rng: Rng) -> (Int, Int) {
  size = [rng.between(1, 7), rng.between(62, 66), rng.between(1, window)][rng.below(3)]
  ([0, window - size, rng.between(0, window - size)][rng.below(3)], size)
}

test "a viewport shows a patch of noise on a papered canvas" (seed: u32) {
  set_time_limit(120s)
  var rng = random.new(seed), art = Canvas.new()
  origin = [0, 1001, side / 2 - 99, side - window][rng.below(4)]
  (paper, patch) = (noise(edit rng, [1, 8, 3][rng.below(3)], 4), noise(edit rng, 70, 70))
  (left, top) = (rng.below(window - 70), rng.below(window - 70))
  art.tile(everywhere, paper)
  art.stamp(origin + left, origin + top, patch)

  for _ in 0..4 {
    ((x, width), (y, height)) = (random_span(edit rng), random_span(edit rng))
    expected = Image.filled_by(width, height, (dx, dy) => {
      (column, row) = (x + dx, y + dy)
      if left <= column < left + 70 and top <= row < top + 70 {
        patch.color_at(column - left, row - top)
      } else {
        paper.color_at((origin + column) % paper.width, (origin + row) % paper.height)
      }
    })

    expect art.view(Region { x: origin + x, y: origin + y, width, height }) == expected
  }
}

test "an empty viewport keeps its other side" {
  art = Canvas.new()
  expect art.view(Region { x: 0, y: 5, width: side, height: 0 }) == Image.filled(side, 0, 0)
  expect art.view(Region { x: side, y: 5, width: 0, height: 70 }) == Image.filled(0, 70, 0)
}

test "a vast viewport is refused, and the picture is kept" {
  var art = Canvas.new()
  art.paint(5, 5, 7)
  kept = art.snapshot()
  expect art.view(everywhere) fails :too_large
  expect art.view_snapshot(kept, everywhere) fails :too_large
  expect art.color_at(5, 5) == 7

  moved = Region { ..everywhere, x: 1 }
  expect art.view(moved) fails :off_canvas
  expect art.view_snapshot(kept, moved) fails :off_canvas

  art.release(kept)
  expect art.view_snapshot(kept, everywhere) fails :unknown_snapshot
  expect art.view_snapshot(kept, moved) fails :unknown_snapshot
}

test "max_cells is the most cells that a viewport may have" {
  var art = Canvas.new()
  kept = art.snapshot()
  (width, height, max_cells, is_read) = each(
    (4, 3, 12, true),
    (13, 1, 12, false),
    (0, side, 0, true),
    (1, 1, 0, false),
    (0, 0, -1, false),
    (1, 1, Int.max_value(), true),
  )

  region = Region { x: 0, y: 0, width, height }
  if is_read {
    expect art.view(region, max_cells) == Image.filled(width, height, 0)
    expect art.view_snapshot(kept, region, max_cells) == Image.filled(width, height, 0)
  } else {
    expect art.view(region, max_cells) fails :too_large
    expect art.view_snapshot(kept, region, max_cells) fails :too_large
  }
}

expect "{canvas.CanvasError.too_large}".contains("max_cells")
