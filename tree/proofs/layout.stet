// Why the squares that share a place in a layout have the same cells.
part of layout

// The layout is right for tiling its area with a pattern.
pub spec fn Layout.suits(self, pattern: Image) -> Bool {
  @tiled_with(pattern).repeats(@width, @height)
    and @has_grids()
    and (if @sprite is some(found) { @has_sprite_in(pattern, found) } else { true })
}

pub spec fn Layout.tiled_with(self, pattern: Image) -> Layer {
  Layer { area: @area, ink: :tiles(pattern) }
}

// The part of the pattern that's tiled has only the ground color outside this sprite.
pub spec fn Layout.has_sprite_in(self, pattern: Image, found: Sprite) -> Bool {
  found.columns.period == @width
    and found.rows.period == @height
    and found.encloses(pattern, @height)
}

// Each level that has a square inside the area has a grid.
spec fn Layout.has_grids(self) -> Bool {
  opaque
  every level: Level {
    if level >= block.level and side_at(level) <= min(@area.width(), @area.height()) {
      @has_grid(level)
    }
  }
}

// A level's grid has the right size, and comes after those of the lower levels.
spec fn Layout.has_grid(self, level: Level) -> Bool {
  @grids[level].columns == @column_count(level)
    and @grids[level].rows == @row_count(level)
    and (every lower in block.level..level { @grids[lower].end() <= @grids[level].start })
}

spec fn Grid.end(self) -> Int { @start + Int(@columns) * @rows }

// A square is one of those that have a place.
pub spec fn Layout.has(self, square: Square) -> Bool {
  square.level >= block.level and square.is_aligned() and @area.covers(square)
}

pub spec fn Layout.place(self, square: Square) -> Int {
  opaque
  grid = @grids[square.level]
  grid.start + @row(square) * grid.columns + @column(square)
}

spec fn Layout.column(self, square: Square) -> Int {
  index_in(square.x - @area.left, square.level, @sprite?.columns, @grids[square.level].columns)
}

spec fn Layout.row(self, square: Square) -> Int {
  index_in(square.y - @area.top, square.level, @sprite?.rows, @grids[square.level].rows)
}

spec fn index_in(offset: Int, level: Level, span: Span?, count: Int) -> Int {
  opaque

  claim count <= 0 or 0 <= result < count

  if span is some(known) and count > known.overlaps_at(level) {
    known.overlap_at(offset, level)
  } else {
    wrapped(offset >> level, count)
  }
}

// A node that shows one square also shows any other that has its place.
pub proof fn same_place_same_cells(
  layout: Layout,
  pattern: Image,
  nodes: Pool,
  node: NodeId,
  a: Square,
  b: Square,
) {
  spec drawn = layout.tiled_with(pattern)

  require layout.suits(pattern), layout.has(a), layout.has(b), layout.place(a) == layout.place(b)
  require drawn.is_shown_by(nodes, node, a)

  claim drawn.is_shown_by(nodes, node, b)

  same_place_lies_alike(layout, pattern, a, b)
  if layout.misses_sprite(a) and layout.misses_sprite(b) {
    misses_alike(layout, pattern, nodes, node, a, b)
  } else {
    layer.draws_alike(drawn, layout.width, layout.height, nodes, node, node, a, node, b)
  }
}

spec fn Layout.misses_sprite(self, square: Square) -> Bool {
  @sprite is some(found)
    and (found.columns.is_missed_by(square.x - @area.left, square.level)
      or found.rows.is_missed_by(square.y - @area.top, square.level))
}

// What was drawn for one square that misses the sprite is right for any other.
proof fn misses_alike(
  layout: Layout,
  pattern: Image,
  nodes: Pool,
  node: NodeId,
  a: Square,
  b: Square,
) {
  spec drawn = layout.tiled_with(pattern)

  require layout.suits(pattern), drawn.is_shown_by(nodes, node, a), a.level == b.level
  require layout.has(a), layout.misses_sprite(a), layout.has(b), layout.misses_sprite(b)

  claim drawn.is_shown_by(nodes, node, b)

  prove every x: Coordinate {
    every y: Coordinate {
      if b.has(x, y) { drawn.color(x, y) == nodes.color(node, x, y) }
    }
  } by {
    (column, row) = (x - b.x + a.x, y - b.y + a.y)
    geometry.same_start(a.level, a.x, column)
    geometry.same_start(a.level, a.y, row)
    geometry.same_start(a.level, b.x, x)
    geometry.same_start(a.level, b.y, y)
    pool.same_anywhere(nodes, nodes.word(node), a.level, x, y, column, row)

    // The cell and its twin in `a` both have the ground color.
    has_ground(layout, pattern, a, column, row)
    has_ground(layout, pattern, b, x, y)
  }
}

proof fn has_ground(layout: Layout, pattern: Image, square: Square, x: Int, y: Int) {
  require layout.suits(pattern), layout.has(square), layout.misses_sprite(square), square.has(x, y)
  claim layout.sprite is some(found) and layout.tiled_with(pattern).color(x, y) == found.ground
}

// Along one axis, two squares lie alike or both miss the sprite.
spec fn are_alike(a: Int, b: Int, level: Level, length: Int, period: Int, span: Span?) -> Bool {
  layer.lie_alike(a, b, side_at(level), length, period)
    or (span is some(known) and known.is_missed_by(a, level) and known.is_missed_by(b, level))
}

proof fn same_place_lies_alike(layout: Layout, pattern: Image, a: Square, b: Square) {
  spec (area, width, height) = (layout.area, layout.width, layout.height)
  spec (columns, rows) = (layout.sprite?.columns, layout.sprite?.rows)

  require layout.suits(pattern), layout.has(a), layout.has(b), layout.place(a) == layout.place(b)

  claim a.level == b.level
  claim are_alike(a.x - area.left, b.x - area.left, a.level, area.width(), width, columns)
  claim are_alike(a.y - area.top, b.y - area.top, a.level, area.height(), height, rows)

  prove layout.has_grid(a.level) and layout.has_grid(b.level)

  place_is_in_grid(layout, a)
  place_is_in_grid(layout, b)
  prove a.level == b.level
  same_index_lies_alike(a.x, b.x, area.left, area.width(), width, columns, a.level)
  same_index_lies_alike(a.y, b.y, area.top, area.height(), height, rows, a.level)
}

proof fn place_is_in_grid(layout: Layout, square: Square) {
  spec grid = layout.grids[square.level]
  spec place = layout.place(square)

  claim grid.start <= place < grid.end()
  claim (place - grid.start) % grid.columns == layout.column(square)
  claim (place - grid.start) / grid.columns == layout.row(square)
}

// Two squares in the same column or row of a grid are a whole number of patterns apart, unless both
// miss the sprite.
proof fn same_index_lies_alike(
  a: Coordinate,
  b: Coordinate,
  start: geometry.Edge,
  length: geometry.Edge,
  period: Period,
  span: Span?,
  level: Level,
) {
  spec count = grid_length(length, period, span, level)

  require if span is some(known) { known.period == period }
  require geometry.start_of(a, level) == a, geometry.start_of(b, level) == b
  require start <= min(a, b), max(a, b) + side_at(level) <= start + length
  require index_in(a - start, level, span, count) == index_in(b - start, level, span, count)

  claim are_alike(a - start, b - start, level, length, period, span)

  (i, j) = ((a - start) >> level, (b - start) >> level)
  prove a - b == (i - j) * side_at(level) and 0 <= min(i, j) and max(i, j) < length >> level

  if span is some(known) and count > known.overlaps_at(level) {
    sprite.same_overlap(known, a - start, b - start, level)
  } else if count != length >> level {
    patterns = patterns_in_repeat(period, level)
    turns = turns_apart(i, j, count)
    layer.wraps_whole_turns(b - start, turns * patterns, period)
  }
}

spec fn patterns_in_repeat(period: Period, level: Level) -> Int {
  opaque

  claim repeat_length(period, level) > 0,
    repeat_length(period, level) * side_at(level) == result * period

  shared = min(period.trailing_zeros(), level)
  prove Int(period >> shared) << shared == period by bits
  prove side_at(level) == (1 << (level - shared)) * (1 << shared) by { unfold side_at(level) }
  1 << (level - shared)
}

spec fn turns_apart(a: Int, b: Int, period: Int) -> Int {
  opaque

  require period > 0, wrapped(a, period) == wrapped(b, period)
  claim a - b == result * period

  proof {
    unfold wrapped(a, period)
    unfold wrapped(b, period)
  }

  a.floor_div(period) - b.floor_div(period)
}
