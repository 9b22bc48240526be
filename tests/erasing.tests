// The way out of a full pool that LIMITS.md gives: erasing a square whose side is a power of two,
// at a multiple of that side.
import canvas { Canvas, Region, side }
import random
import ../support/samples { nonblank_noise }

fn square(x: Int, y: Int, size: Int) -> Region { Region { x, y, width: size, height: size } }

test "an aligned square can be erased when one cell can't" {
  var art = Canvas.with_capacity(57)
  art.paint(0, 0, 1)
  art.paint(1, 0, 1)
  art.paint(512, 0, 2)
  expect art.count_live_nodes() == 46
  expect art.paint(0, 0, 0) fails :pool_full

  art.fill(square(0, 0, 512), 0)
  expect art.color_at(0, 0) == 0 and art.color_at(512, 0) == 2
  expect art.count_live_nodes() == 38
}

// The same picture, in a pool that has room for just so many more nodes.
fn with_room(edit art: Canvas, room: Int) -> Canvas {
  Canvas.open(art.save(), art.count_live_nodes() + room).0
}

type Doublings = Int where 0 <= it <= 18

test "erasing an aligned square needs a node for each doubling up to the canvas's side" (
  doublings: Doublings,
  seed: u32,
) {
  var rng = random.new(seed), art = Canvas.new()
  size = side >> doublings
  (x, y) = (rng.below(side).round_down(size), rng.below(side).round_down(size))
  art.tile(canvas.everywhere, nonblank_noise(edit rng, rng.between(1, 5), rng.between(1, 5)))
  art.stamp(x + rng.below(size - 3), y + rng.below(size - 3), nonblank_noise(edit rng, 4, 4))

  var enough = with_room(edit art, doublings)
  enough.fill(square(x, y, size), 0)
  expect enough.color_at(x, y) == 0 and enough.color_at(x + size - 1, y + size - 1) == 0

  // This picture has no blank cells, so each square around the erased one is new.
  if doublings > 0 {
    var short = with_room(edit art, doublings - 1)
    expect short.fill(square(x, y, size), 0) fails :pool_full
  }
}
