// Images and saves that several tests and timed checks use.
import canvas { Canvas, Image, everywhere }
import random { Rng }

// Returns an image whose cells have any of the 16 colors, so it has hardly any repeated squares.
pub fn noise(edit rng: Rng, width: Size, height: Size) -> Image {
  Image.filled_by(width, height, (_, _) => u8(rng.below(16)))
}

// Returns noise that's the same at each call with the same seed.
pub fn seeded_noise(width: Size, height: Size, seed: Int) -> Image {
  var rng = random.new(seed)
  noise(edit rng, width, height)
}

// Returns noise that leaves out color 0, so erasing any of its cells changes it.
pub fn nonblank_noise(edit rng: Rng, width: Size, height: Size) -> Image {
  Image.filled_by(width, height, (_, _) => u8(rng.between(1, 15)))
}

// Returns a square image whose 4 by 4 squares are numbered from 1. Square n's cells are the hex
// digits of n * factor, so with an odd factor no two are alike.
pub fn multiples_of(factor: u64, size: Size) -> Image {
  Image.filled_by(size, size, (x, y) => {
    n = u64(y / 4 * (size / 4) + x / 4 + 1)
    u8(((n *% factor) >> (16 * (y % 4) + 4 * (x % 4))) & 15)
  })
}

// Returns the save of a checkered canvas with a small stamp and a painted cell on it. That cell is
// still waiting beside the tree when it's saved.
pub fn checkered_save() -> List<u8> {
  var art = Canvas.new()
  art.tile(everywhere, Image.parse("1.\n.1"))
  art.stamp(900_001, 500_000, Image.parse("7.7\n777"), transparent: 0)
  art.paint(900_005, 500_001, 15)
  art.save()
}
