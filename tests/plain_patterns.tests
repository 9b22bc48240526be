// Compares a tiling of a large, mostly plain pattern with a fill of its ground color and a stamp
// for each copy of each sprite. Equal saves mean that every cell is the same.
import canvas { Canvas, Color, Image, Region, side }
import random { Rng }
import ../support/samples { noise }

data Placed { x: Int, y: Int, image: Image }
data Design { width: Size, height: Size, ground: Color, sprites: List<Placed> }

fn Design.pattern(self) -> Image {
  var pattern = Image.filled(@width, @height, @ground)
  for Placed { x, y, image } in @sprites {
    for i, color in image.cells {
      pattern.paint(x + i % image.width, y + i / image.width, color)
    }
  }

  pattern
}

fn Design.stamp_copies(self, edit art: Canvas, region: Region) {
  art.fill(region, @ground)
  for Placed { x, y, image } in @sprites {
    for top in y..region.height by @height {
      for left in x..region.width by @width {
        width = min(image.width, region.width - left)
        height = min(image.height, region.height - top)
        cut = Image.filled_by(width, height, (column, row) => image.color_at(column, row))
        art.stamp(region.x + left, region.y + top, cut)
      }
    }
  }
}

// Returns a start and a size, at either end of a pattern's side or anywhere along it.
fn random_place(edit rng: Rng, length: Size) -> (Int, Int) {
  size = rng.between(1, min(length, if rng.chance(0.3) { 2 } else { 40 }))
  ([0, length - size, rng.below(length - size + 1)][rng.below(3)], size)
}

fn random_sprite(edit rng: Rng, width: Size, height: Size) -> Placed {
  ((x, columns), (y, rows)) = (random_place(edit rng, width), random_place(edit rng, height))
  Placed { x, y, image: noise(edit rng, columns, rows) }
}

// These are kept small, but most still meet the tree's 8 by 8 squares in over 65,536 ways.
fn random_design(edit rng: Rng) -> Design {
  (one, other) = match rng.below(3) {
    0 => (rng.between(257, 400), rng.between(257, 400))
    1 => (2 * rng.between(260, 400), 4 * rng.between(260, 400))
    else => (2 * rng.between(12, 30) + 1, rng.between(2700, 3500))
  }

  (width, height) = if rng.chance(0.5) { (one, other) } else { (other, one) }
  count = [0, 1, 1, 1, 1, 2][rng.below(6)]
  sprites = List.filled_by(count, _ => random_sprite(edit rng, width, height))
  Design { width, height, ground: u8(rng.below(16)), sprites }
}

fn random_region(edit rng: Rng, design: Design) -> Region {
  width = rng.between(8 * design.width, 12 * design.width)
  height = rng.between(8 * design.height, 12 * design.height)
  Region { x: rng.below(side - width + 1), y: rng.below(side - height + 1), width, height }
}

fn papered(node_count: canvas.Capacity) -> Canvas {
  var art = Canvas.with_capacity(node_count)
  art.tile(canvas.everywhere, Image.parse("12\n34"))
  art
}

fn compare_with_stamps(design: Design, region: Region) {
  var stamped = papered(canvas.capacity)
  before = stamped.count_live_nodes()
  _ = stamped.snapshot()
  design.stamp_copies(edit stamped, region)
  (needed, pattern) = (stamped.count_live_nodes(), design.pattern())

  var exact = papered(needed), short = papered(needed - 1)
  exact.tile(region, pattern)
  expect exact.save() == stamped.save()
  expect short.tile(region, pattern) fails :pool_full
  expect short.count_live_nodes() == before
}

test "a mostly plain pattern gives the cells that stamps do, and needs no more room" (seed: u32) {
  set_time_limit(120s)
  var rng = random.new(seed)
  design = random_design(edit rng)
  compare_with_stamps(design, random_region(edit rng, design))
}

test "a sprite in a corner, in the middle or cut off by the region gives the cells that stamps do" {
  set_time_limit(120s)
  (x, y) = each((0, 0), (2100, 0), (0, 2100), (2100, 2100), (1050, 1050))
  sprite = Placed { x, y, image: Image.filled(32, 32, 9) }
  design = Design { width: 2132, height: 2132, ground: 5, sprites: [sprite] }
  compare_with_stamps(design, Region { x: 3, y: 5, width: 4500, height: 2110 })
}
