// Compares overlapping tilings and fills of any size with a simple list of them, in which a cell's
// color comes from the last one that covers it.
import canvas { Canvas, Color, Image, Region, side }
import random { Rng }
import ../support/samples { noise }

data Layer { region: Region, pattern: Image }

fn model_color_at(layers: [Layer], x: Int, y: Int) -> Color {
  for Layer { region, pattern } in reverse layers {
    (column, row) = (x - region.x, y - region.y)
    if 0 <= column < region.width and 0 <= row < region.height {
      return pattern.cells[row % pattern.height * pattern.width + column % pattern.width]
    }
  }

  0
}

// Returns a start and a size, each of which may be small, vast, aligned or not.
fn random_span(edit rng: Rng) -> (Int, Int) {
  start = rng.below(side).round_down(1 << rng.below(21))
  size = (1 << rng.between(3, 21)) - rng.below(2) * rng.below(8)
  (start, min(size, side - start))
}

// Returns the start of 8 cells that lie across one end of a span, or anywhere within it.
fn random_probe(edit rng: Rng, start: Int, size: Int) -> Int {
  middle = [start, start + size, start + rng.below(size)][rng.below(3)]
  (middle - 4).clamp(0, side - 8)
}

fn compare_with_layers(seed: u32, fill_chance: F64) {
  var rng = random.new(seed), art = Canvas.new(), layers = List<Layer>()
  for _ in 0..6 {
    ((x, width), (y, height)) = (random_span(edit rng), random_span(edit rng))
    region = Region { x, y, width, height }
    if rng.chance(fill_chance) {
      color = u8(rng.below(16))
      art.fill(region, color)
      layers.push(Layer { region, pattern: Image.filled(1, 1, color) })
      continue
    }

    pattern = noise(edit rng, 1 + rng.below(8), 1 + rng.below(8))
    art.tile(region, pattern)
    layers.push(Layer { region, pattern })
  }

  for Layer { region, .. } in layers {
    for _ in 0..12 {
      x = random_probe(edit rng, region.x, region.width)
      y = random_probe(edit rng, region.y, region.height)
      expected = Image.filled_by(8, 8, (dx, dy) => model_color_at(layers, x + dx, y + dy))
      expect art.view(Region { x, y, width: 8, height: 8 }) == expected
      expect art.color_at(x, y) == expected.cells[0]
    }
  }
}

test "vast tilings agree with a simple list of layers" (seed: u32) {
  set_time_limit(120s)
  compare_with_layers(seed, fill_chance: 0.0)
}

test "vast fills among vast tilings agree with a simple list of layers" (seed: u32) {
  set_time_limit(120s)
  compare_with_layers(seed, fill_chance: 0.6)
}

// Paints a 1 by 1 pattern with `fill`, which has its own path.
fn cover(edit art: Canvas, layer: Layer) {
  Layer { region, pattern } = layer
  if pattern.cells is [color] { art.fill(region, color) } else { art.tile(region, pattern) }
}

fn random_layer(edit rng: Rng) -> Layer {
  ((x, width), (y, height)) = (random_span(edit rng), random_span(edit rng))
  size = if rng.chance(0.5) { 1 } else { 5 }
  pattern = noise(edit rng, rng.between(1, size), rng.between(1, size))
  Layer { region: Region { x, y, width, height }, pattern }
}

test "a vast edit needs room for the old picture and the new one, and no more" (seed: u32) {
  set_time_limit(120s)
  var rng = random.new(seed), roomy = Canvas.new()
  (under, over) = (random_layer(edit rng), random_layer(edit rng))
  cover(edit roomy, under)
  before = roomy.count_live_nodes()
  _ = roomy.snapshot()
  cover(edit roomy, over)
  needed = roomy.count_live_nodes()

  var exact = Canvas.with_capacity(needed)
  cover(edit exact, under)
  cover(edit exact, over)

  if needed > before {
    var short = Canvas.with_capacity(needed - 1)
    cover(edit short, under)
    expect cover(edit short, over) fails :pool_full
    expect short.count_live_nodes() == before
  }
}
