// Checks the speeds that only mean something in an optimized build. test/timings.sh runs it.
import canvas { Canvas, Image, Region }
import random

// Loads that are compared take turns, and each one's best time counts, so that a busy moment on the
// machine doesn't fail the check.
const rounds = 5

data Failed { what: Text }

fn verify(is_true: Bool, what: Str) {
  if not is_true { fail Failed { what } }
}

const image_side = 860

// The 4 by 4 squares are numbered from 1, and square n's cells are the hex digits of n * factor.
fn multiples_of(factor: u64) -> Image {
  Image.filled_by(image_side, image_side, (x, y) => {
    n = u64(y / 4 * (image_side / 4) + x / 4 + 1)
    u8(((n *% factor) >> (16 * (y % 4) + 4 * (x % 4))) & 15)
  })
}

// Times 300,000 random cells, which are the same at each call.
fn time_painting_over(image: Image) -> Duration {
  var art = Canvas.new(), rng = random.new(1), expected = copy image
  art.stamp(0, 0, image)

  start = Clock.monotonic()
  for _ in 0..300_000 {
    (x, y, color) = (rng.below(image_side), rng.below(image_side), u8(rng.below(16)))
    art.paint(x, y, color)
    expected.paint(x, y, color)
  }

  elapsed = Clock.monotonic() - start
  visible = Region { x: 0, y: 0, width: image_side, height: image_side }
  verify(art.view(visible) == expected, "painted cells read back")
  elapsed
}

fn check_crafted_image() {
  // The first factor undoes a multiplication by 2^64 over the golden ratio, which the hash uses.
  (crafted, ordinary) = (multiples_of(0xf1de_83e1_9937_733d), multiples_of(0xd6e8_feb8_6659_fd93))
  var over_crafted = 24h, over_ordinary = 24h
  for _ in 0..rounds {
    over_crafted = min(over_crafted, time_painting_over(crafted))
    over_ordinary = min(over_ordinary, time_painting_over(ordinary))
  }

  Console.print("paint over a crafted image: {over_crafted.ms()} ms")
  Console.print("paint over an ordinary image: {over_ordinary.ms()} ms")
  verify(over_crafted <= over_ordinary * 3, "a crafted image is at most three times as slow")
}

fn main() { check_crafted_image() }
