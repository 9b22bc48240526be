// Why the squares that share a place in a tiling's grids have the same cells.
part of tiling

spec fn Tiling.is_set_up(self) -> Bool {
  @layer().repeats(@width, @height)
    and @borders.width == @width
    and @borders.height == @height
    and continues(@extended.cells, @extended.width, @height + margin, @pattern, @width, @height)
    and encloses(@sprite, @pattern, @width, @height, @height)
    and are_laid_out(@grids, @area, @width, @height, @sprite)
}

// If there's a sprite, it's for a pattern of this size, and encloses its first rows.
spec fn encloses(sprite: Sprite?, pattern: Image, width: Int, height: Int, rows: Int) -> Bool {
  if sprite is some(found) {
    found.columns.period == width and found.rows.period == height and found.encloses(pattern, rows)
  } else {
    true
  }
}

// The layer repeats a pattern that's plain outside the sprite.
spec fn is_tiling(drawn: Layer, width: Int, height: Int, sprite: Sprite?) -> Bool {
  drawn.repeats(width, height)
    and drawn.ink is :tiles(pattern)
    and encloses(sprite, pattern, width, height, height)
}

// The first rows of these cells repeat the top left of a pattern.
spec fn continues(
  cells: [Color],
  stride: Int,
  rows: Int,
  pattern: Image,
  width: Int,
  height: Int,
) -> Bool {
  every y in 0..rows {
    every x in 0..width + margin {
      image.cell_in(cells, stride, x, y) == pattern.cell(wrapped(x, width), wrapped(y, height))
    }
  }
}

spec fn Grid.end(self) -> Int { @start + Int(@columns) * @rows }

// A level's grid has the right size, and comes after those of the lower levels.
spec fn has_grid(
  level: Level,
  grids: Grids,
  area: Area,
  width: Period,
  height: Period,
  sprite: Sprite?,
) -> Bool {
  grids[level].columns == grid_length(area.width(), width, sprite?.columns, level)
    and grids[level].rows == grid_length(area.height(), height, sprite?.rows, level)
    and (every lower in block.level..level { grids[lower].end() <= grids[level].start })
}

spec fn are_laid_out_below(
  limit: Int,
  grids: Grids,
  area: Area,
  width: Period,
  height: Period,
  sprite: Sprite?,
) -> Bool {
  every level: Level {
    if block.level <= level < limit { has_grid(level, grids, area, width, height, sprite) }
  }
}

spec fn are_laid_out(
  grids: Grids,
  area: Area,
  width: Period,
  height: Period,
  sprite: Sprite?,
) -> Bool {
  opaque
  every level: Level {
    if level >= block.level and side_at(level) <= min(area.width(), area.height()) {
      has_grid(level, grids, area, width, height, sprite)
    }
  }
}

spec fn place_in(grids: Grids, area: Area, sprite: Sprite?, square: Square) -> Int {
  opaque
  grid = grids[square.level]
  column = index_in(square.x - area.left, square.level, sprite?.columns, grid.columns)
  row = index_in(square.y - area.top, square.level, sprite?.rows, grid.rows)
  grid.start + row * grid.columns + column
}

spec fn index_in(offset: Int, level: Level, span: Span?, count: Int) -> Int {
  opaque

  claim count <= 0 or 0 <= result < count

  if span is some(known) and count > known.overlaps_at(level) {
    known.overlap_at(offset, level)
  } else {
    wrapped(offset >> level, count)
  }
}

// A node has the layer's colors, throughout a square.
spec fn shows(nodes: Pool, node: NodeId, drawn: Layer, square: Square) -> Bool {
  nodes.level_of(node) == square.level
    and (every x: Coordinate {
      every y: Coordinate {
        if square.has(x, y) { drawn.color(x, y) == nodes.color(node, x, y) }
      }
    })
}

// Each node in `inside` is right for every square that has its place.
spec fn are_drawn(
  inside: [NodeId],
  grids: Grids,
  sprite: Sprite?,
  nodes: Pool,
  drawn: Layer,
) -> Bool {
  opaque
  every square: Square {
    node = inside.get(place_in(grids, drawn.area, sprite, square)) else no_node
    if is_inside(square, drawn.area) and node != no_node { shows(nodes, node, drawn, square) }
  }
}

spec fn is_inside(square: Square, area: Area) -> Bool {
  square.level >= block.level and square.is_aligned() and area.covers(square)
}

proof fn none_fit_above(length: Size, level: Level) {
  require length >> level == 0
  claim every above: Level { above < level or side_at(above) > length }
}

proof fn stay_drawn(
  inside: [NodeId],
  grids: Grids,
  sprite: Sprite?,
  nodes: Pool,
  earlier: Pool,
  drawn: Layer,
) {
  require are_drawn(inside, grids, sprite, earlier, drawn), nodes.extends(earlier)

  about are_drawn(inside, grids, sprite, earlier, drawn),
    are_drawn(inside, grids, sprite, nodes, drawn)
  claim are_drawn(inside, grids, sprite, nodes, drawn)
}

proof fn filling_a_place(
  inside: [NodeId],
  earlier: [NodeId],
  grids: Grids,
  width: Period,
  height: Period,
  sprite: Sprite?,
  nodes: Pool,
  drawn: Layer,
  before: NodeId,
  node: NodeId,
  square: Square,
) {
  spec place = place_in(grids, drawn.area, sprite, square)

  require are_drawn(earlier, grids, sprite, nodes, drawn),
    are_laid_out(grids, drawn.area, width, height, sprite)
  require is_tiling(drawn, width, height, sprite),
    is_inside(square, drawn.area),
    drawn.is_on_square(nodes, before, node, square)
  require 0 <= place < earlier.size, inside == earlier.with_item_at(place, node)

  claim are_drawn(inside, grids, sprite, nodes, drawn)

  prove every other: Square {
    if is_inside(other, drawn.area) and place_in(grids, drawn.area, sprite, other) == place {
      shows(nodes, node, drawn, other)
    }
  } by {
    same_place_lies_alike(grids, drawn.area, width, height, sprite, square, other)
    if sprite is some(found)
        and misses(square, drawn.area, found)
        and misses(other, drawn.area, found) {
      misses_alike(found, drawn, nodes, node, square, other)
    } else {
      layer.draws_alike(drawn, width, height, nodes, node, before, square, before, other)
    }
  }
}

spec fn misses(square: Square, area: Area, sprite: Sprite) -> Bool {
  sprite.columns.is_missed_by(square.x - area.left, square.level)
    or sprite.rows.is_missed_by(square.y - area.top, square.level)
}

// What was drawn for one square that misses the sprite is right for any other.
proof fn misses_alike(
  sprite: Sprite,
  drawn: Layer,
  nodes: Pool,
  node: NodeId,
  a: Square,
  b: Square,
) {
  require is_tiling(drawn, sprite.columns.period, sprite.rows.period, sprite),
    shows(nodes, node, drawn, a),
    a.level == b.level
  require is_inside(a, drawn.area), misses(a, drawn.area, sprite)
  require is_inside(b, drawn.area), misses(b, drawn.area, sprite)
  claim shows(nodes, node, drawn, b)

  prove every x: Coordinate {
    every y: Coordinate {
      if b.has(x, y) { drawn.color(x, y) == nodes.color(node, x, y) }
    }
  } by {
    (column, row) = (x - b.x + a.x, y - b.y + a.y)
    geometry.same_start(a.level, a.x, column)
    geometry.same_start(a.level, a.y, row)
    geometry.same_start(a.level, b.x, x)
    geometry.same_start(a.level, b.y, y)
    pool.same_anywhere(nodes, nodes.word(node), a.level, x, y, column, row)
    has_ground(sprite, drawn, a, column, row)
    has_ground(sprite, drawn, b, x, y)
  }
}

proof fn has_ground(sprite: Sprite, drawn: Layer, square: Square, x: Int, y: Int) {
  require is_tiling(drawn, sprite.columns.period, sprite.rows.period, sprite),
    is_inside(square, drawn.area)
  require misses(square, drawn.area, sprite), square.has(x, y)
  claim drawn.color(x, y) == sprite.ground
}

// Along one axis, two squares lie alike or both miss the sprite.
spec fn are_alike(a: Int, b: Int, level: Level, length: Int, period: Int, span: Span?) -> Bool {
  layer.lie_alike(a, b, side_at(level), length, period)
    or (span is some(known) and known.is_missed_by(a, level) and known.is_missed_by(b, level))
}

proof fn same_place_lies_alike(
  grids: Grids,
  area: Area,
  width: Period,
  height: Period,
  sprite: Sprite?,
  a: Square,
  b: Square,
) {
  require are_laid_out(grids, area, width, height, sprite), is_inside(a, area), is_inside(b, area)
  require place_in(grids, area, sprite, a) == place_in(grids, area, sprite, b)
  require if sprite is some(found) {
    found.columns.period == width and found.rows.period == height
  }

  claim a.level == b.level
  claim are_alike(a.x - area.left, b.x - area.left, a.level, area.width(), width, sprite?.columns)
  claim are_alike(a.y - area.top, b.y - area.top, a.level, area.height(), height, sprite?.rows)

  prove has_grid(a.level, grids, area, width, height, sprite)
    and has_grid(b.level, grids, area, width, height, sprite)

  place_is_in_grid(grids, area, sprite, a)
  place_is_in_grid(grids, area, sprite, b)
  prove a.level == b.level
  same_index_lies_alike(a.x, b.x, area.left, area.width(), width, sprite?.columns, a.level)
  same_index_lies_alike(a.y, b.y, area.top, area.height(), height, sprite?.rows, a.level)
}

proof fn place_is_in_grid(grids: Grids, area: Area, sprite: Sprite?, square: Square) {
  spec grid = grids[square.level]
  spec place = place_in(grids, area, sprite, square)

  claim grid.start <= place < grid.end()
  claim (place - grid.start) % grid.columns
    == index_in(square.x - area.left, square.level, sprite?.columns, grid.columns)
  claim (place - grid.start) / grid.columns
    == index_in(square.y - area.top, square.level, sprite?.rows, grid.rows)
}

// Two squares in the same column or row of a grid are a whole number of patterns apart, unless both
// miss the sprite.
proof fn same_index_lies_alike(
  a: Coordinate,
  b: Coordinate,
  start: geometry.Edge,
  length: geometry.Edge,
  period: Period,
  span: Span?,
  level: Level,
) {
  spec count = grid_length(length, period, span, level)

  require if span is some(known) { known.period == period }
  require geometry.start_of(a, level) == a, geometry.start_of(b, level) == b
  require start <= min(a, b), max(a, b) + side_at(level) <= start + length
  require index_in(a - start, level, span, count) == index_in(b - start, level, span, count)

  claim are_alike(a - start, b - start, level, length, period, span)

  (i, j) = ((a - start) >> level, (b - start) >> level)
  prove a - b == (i - j) * side_at(level) and 0 <= min(i, j) and max(i, j) < length >> level

  if span is some(known) and count > known.overlaps_at(level) {
    sprite.same_overlap(known, a - start, b - start, level)
  } else if count != length >> level {
    patterns = patterns_in_repeat(period, level)
    turns = turns_apart(i, j, count)
    prove a - b == turns * patterns * period
    layer.wraps_whole_turns(b - start, turns * patterns, period)
  }
}

spec fn patterns_in_repeat(period: Period, level: Level) -> Int {
  opaque

  claim repeat_length(period, level) > 0,
    repeat_length(period, level) * side_at(level) == result * period

  shared = min(period.trailing_zeros(), level)
  prove Int(period >> shared) << shared == period by bits
  prove side_at(level) == (1 << (level - shared)) * (1 << shared) by { unfold side_at(level) }
  1 << (level - shared)
}

spec fn turns_apart(a: Int, b: Int, period: Int) -> Int {
  opaque

  require period > 0, wrapped(a, period) == wrapped(b, period)
  claim a - b == result * period

  proof {
    unfold wrapped(a, period)
    unfold wrapped(b, period)
  }

  a.floor_div(period) - b.floor_div(period)
}
