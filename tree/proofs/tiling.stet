// Why the squares that share a place in a tiling's grids have the same cells.
part of tiling

spec fn Tiling.is_set_up(self) -> Bool {
  @layer().repeats(@width, @height)
    and @borders.width == @width
    and @borders.height == @height
    and continues(@extended.cells, @extended.width, @height + margin, @pattern, @width, @height)
    and are_laid_out(@grids, @area, @width, @height)
}

// The first rows of these cells repeat the top left of a pattern.
spec fn continues(
  cells: [Color],
  stride: Int,
  rows: Int,
  pattern: Image,
  width: Int,
  height: Int,
) -> Bool {
  every y in 0..rows {
    every x in 0..width + margin {
      image.cell_in(cells, stride, x, y) == pattern.cell(wrapped(x, width), wrapped(y, height))
    }
  }
}

spec fn Grid.end(self) -> Int { @start + Int(@columns) * @rows }

// A level's grid has the right size, and comes after those of the lower levels.
spec fn has_grid(level: Level, grids: Grids, area: Area, width: Period, height: Period) -> Bool {
  grids[level].columns == grid_length(area.width(), width, level)
    and grids[level].rows == grid_length(area.height(), height, level)
    and (every lower in block.level..level { grids[lower].end() <= grids[level].start })
}

spec fn are_laid_out_below(
  limit: Int,
  grids: Grids,
  area: Area,
  width: Period,
  height: Period,
) -> Bool {
  every level: Level {
    if block.level <= level < limit { has_grid(level, grids, area, width, height) }
  }
}

spec fn are_laid_out(grids: Grids, area: Area, width: Period, height: Period) -> Bool {
  opaque
  every level: Level {
    if level >= block.level and side_at(level) <= min(area.width(), area.height()) {
      has_grid(level, grids, area, width, height)
    }
  }
}

spec fn place_in(grids: Grids, area: Area, square: Square) -> Int {
  opaque
  grid = grids[square.level]
  column = wrapped((square.x - area.left) >> square.level, grid.columns)
  row = wrapped((square.y - area.top) >> square.level, grid.rows)
  grid.start + row * grid.columns + column
}

// A node has the layer's colors, throughout a square.
spec fn shows(nodes: Pool, node: NodeId, drawn: Layer, square: Square) -> Bool {
  nodes.level_of(node) == square.level
    and (every x: Coordinate {
      every y: Coordinate {
        if square.has(x, y) { drawn.color(x, y) == nodes.color(node, x, y) }
      }
    })
}

// Each node in `inside` is right for every square that has its place.
spec fn are_drawn(inside: [NodeId], grids: Grids, nodes: Pool, drawn: Layer) -> Bool {
  opaque
  every square: Square {
    node = inside.get(place_in(grids, drawn.area, square)) else no_node
    if is_inside(square, drawn.area) and node != no_node { shows(nodes, node, drawn, square) }
  }
}

spec fn is_inside(square: Square, area: Area) -> Bool {
  square.level >= block.level and square.is_aligned() and area.covers(square)
}

proof fn none_fit_above(length: Size, level: Level) {
  require length >> level == 0
  claim every above: Level { above < level or side_at(above) > length }
}

proof fn stay_drawn(inside: [NodeId], grids: Grids, nodes: Pool, earlier: Pool, drawn: Layer) {
  require are_drawn(inside, grids, earlier, drawn), nodes.extends(earlier)

  about are_drawn(inside, grids, earlier, drawn), are_drawn(inside, grids, nodes, drawn)
  claim are_drawn(inside, grids, nodes, drawn)
}

proof fn filling_a_place(
  inside: [NodeId],
  earlier: [NodeId],
  grids: Grids,
  width: Period,
  height: Period,
  nodes: Pool,
  drawn: Layer,
  before: NodeId,
  node: NodeId,
  square: Square,
) {
  spec place = place_in(grids, drawn.area, square)

  require are_drawn(earlier, grids, nodes, drawn), are_laid_out(grids, drawn.area, width, height)
  require drawn.repeats(width, height),
    is_inside(square, drawn.area),
    drawn.is_on_square(nodes, before, node, square)
  require 0 <= place < earlier.size, inside == earlier.with_item_at(place, node)

  claim are_drawn(inside, grids, nodes, drawn)

  prove every other: Square {
    if is_inside(other, drawn.area) and place_in(grids, drawn.area, other) == place {
      shows(nodes, node, drawn, other)
    }
  } by {
    same_place_lies_alike(grids, drawn.area, width, height, square, other)
    layer.draws_alike(drawn, width, height, nodes, node, before, square, before, other)
  }
}

proof fn same_place_lies_alike(
  grids: Grids,
  area: Area,
  width: Period,
  height: Period,
  a: Square,
  b: Square,
) {
  require are_laid_out(grids, area, width, height), is_inside(a, area), is_inside(b, area)
  require place_in(grids, area, a) == place_in(grids, area, b)
  claim a.level == b.level
  claim layer.lie_alike(a.x - area.left, b.x - area.left, side_at(a.level), area.width(), width)
  claim layer.lie_alike(a.y - area.top, b.y - area.top, side_at(a.level), area.height(), height)

  prove has_grid(a.level, grids, area, width, height)
    and has_grid(b.level, grids, area, width, height)

  place_is_in_grid(grids, area, a)
  place_is_in_grid(grids, area, b)
  prove a.level == b.level
  same_line_lies_alike(a.x, b.x, area.left, area.width(), width, a.level)
  same_line_lies_alike(a.y, b.y, area.top, area.height(), height, a.level)
}

proof fn place_is_in_grid(grids: Grids, area: Area, square: Square) {
  spec grid = grids[square.level]
  spec place = place_in(grids, area, square)

  claim grid.start <= place < grid.end()
  claim (place - grid.start) % grid.columns
    == wrapped((square.x - area.left) >> square.level, grid.columns)
  claim (place - grid.start) / grid.columns
    == wrapped((square.y - area.top) >> square.level, grid.rows)
}

// Two squares in the same column or row of a grid are a whole number of patterns apart.
proof fn same_line_lies_alike(
  a: Coordinate,
  b: Coordinate,
  start: geometry.Edge,
  length: geometry.Edge,
  period: Period,
  level: Level,
) {
  spec count = grid_length(length, period, level)

  require geometry.start_of(a, level) == a, geometry.start_of(b, level) == b
  require start <= min(a, b), max(a, b) + side_at(level) <= start + length
  require wrapped((a - start) >> level, count) == wrapped((b - start) >> level, count)

  claim layer.lie_alike(a - start, b - start, side_at(level), length, period)

  (i, j) = ((a - start) >> level, (b - start) >> level)
  prove a - b == (i - j) * side_at(level) and 0 <= min(i, j) and max(i, j) < length >> level

  if count != length >> level {
    patterns = patterns_in_repeat(period, level)
    turns = turns_apart(i, j, count)
    prove a - b == turns * patterns * period
    layer.wraps_whole_turns(b - start, turns * patterns, period)
  }
}

spec fn patterns_in_repeat(period: Period, level: Level) -> Int {
  opaque

  claim repeat_length(period, level) > 0,
    repeat_length(period, level) * side_at(level) == result * period

  shared = min(period.trailing_zeros(), level)
  prove Int(period >> shared) << shared == period by bits
  prove side_at(level) == (1 << (level - shared)) * (1 << shared) by { unfold side_at(level) }
  1 << (level - shared)
}

spec fn turns_apart(a: Int, b: Int, period: Int) -> Int {
  opaque

  require period > 0, wrapped(a, period) == wrapped(b, period)
  claim a - b == result * period

  proof {
    unfold wrapped(a, period)
    unfold wrapped(b, period)
  }

  a.floor_div(period) - b.floor_div(period)
}
