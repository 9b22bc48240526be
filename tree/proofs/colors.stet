// The colors that a node stands for.
//
// A node doesn't know where it is, so it's asked about a cell of the whole canvas, and answers as
// if it were the square of its level that has that cell.
part of pool

pub spec fn Pool.color(self, id: NodeId, x: Coordinate, y: Coordinate) -> Color {
  @color_in(@word(id), @level_of(id), x, y)
}

// The same, for a word that needn't have a node yet.
pub spec fn Pool.color_in(self, word: u64, level: Int, x: Coordinate, y: Coordinate) -> Color {
  color_in(@words, word, level, x, y)
}

spec fn color_in(words: Words, word: u64, level: Int, x: Coordinate, y: Coordinate) -> Color {
  opaque

  decreases max(level, 0)

  if not (leaf.level < level <= root_level) { return leaf.color_at(word, x % 4, y % 4) }
  color_in(words, words[child_in(word, quadrant_at(level, x, y))], level - 1, x, y)
}

pub spec fn Pool.has_root(self, id: NodeId) -> Bool { @is_valid() and @level_of(id) == root_level }

// Each of the other pool's nodes is in this one, and stands for the same square.
pub spec fn Pool.keeps_nodes_of(self, other: Pool) -> Bool {
  @has_words_of(other)
    and (every id: NodeId {
      every x: Coordinate {
        every y: Coordinate {
          if other.level_of(id) != unused { @color(id, x, y) == other.color(id, x, y) }
        }
      }
    })
}

// The same, and no hold has come or gone.
pub spec fn Pool.extends(self, other: Pool) -> Bool {
  @keeps_nodes_of(other) and (every id: NodeId { @holds(id) == other.holds(id) })
}

pub spec fn Pool.is_solid(self, id: NodeId, color: Color) -> Bool {
  every x: Coordinate {
    every y: Coordinate { @color(id, x, y) == color }
  }
}

pub spec fn Pool.has_blank_root(self) -> Bool {
  @level_of(blank(root_level)) == root_level and @is_solid(blank(root_level), 0)
}

// A word has the colors of a root's picture, in the square of this level around (x, y).
pub spec fn Pool.is_part_of(
  self,
  word: u64,
  level: Int,
  root: NodeId,
  x: Coordinate,
  y: Coordinate,
) -> Bool {
  every column: Coordinate {
    every row: Coordinate {
      if geometry.meeting_level(x, y, column, row) <= level {
        @color_in(word, level, column, row) == @color(root, column, row)
      }
    }
  }
}

pub spec fn Pool.look_alike(self, a: NodeId, b: NodeId) -> Bool {
  @level_of(a) == @level_of(b)
    and (every x: Coordinate {
      every y: Coordinate { @color(a, x, y) == @color(b, x, y) }
    })
}

// No two nodes in the pool describe the same square.
pub proof fn stores_each_square_once(nodes: Pool, a: NodeId, b: NodeId) {
  require nodes.is_valid()
  claim if nodes.level_of(a) != unused and nodes.look_alike(a, b) { a == b }

  if nodes.level_of(a) != unused and nodes.level_of(a) == nodes.level_of(b) and a != b {
    parts_of(nodes, a)
    (x, y) = nodes.difference(a, b, nodes.level_of(a), 0, 0)
    prove nodes.color(a, x, y) != nodes.color(b, x, y)
  }
}

// A cell in the square around (x, y) that has a different color in each of two nodes.
spec fn Pool.difference(
  self,
  a: NodeId,
  b: NodeId,
  level: Level,
  x: Coordinate,
  y: Coordinate,
) -> (Coordinate, Coordinate) {
  require @is_valid(), @level_of(a) == level, @level_of(b) == level, a != b
  decreases level
  claim @color(a, result.0, result.1) != @color(b, result.0, result.1)
  claim geometry.meeting_level(x, y, result.0, result.1) <= level

  prove @word(a) != @word(b) by {
    unfold @is_valid()
    unfold is_distinct(@words, @levels)
  }

  proof {
    parts_of(self, a)
    parts_of(self, b)
    colors_of(self, @word(a), level)
    colors_of(self, @word(b), level)
  }

  if level == leaf.level {
    (column, row) = leaf.difference(@word(a), @word(b))
    proof geometry.meet_by_shift(level, x, y, x / 4 * 4 + column, y / 4 * 4 + row)
    return (x / 4 * 4 + column, y / 4 * 4 + row)
  }

  quadrant = differing_child(@word(a), @word(b))
  (near_x, near_y) = geometry.cell_in_quadrant(level, x, y, quadrant)
  cell = @difference(@child(a, quadrant), @child(b, quadrant), level - 1, near_x, near_y)
  proof geometry.meet_by_quadrant(level, near_x, near_y)
  proof geometry.meet_alike(level, x, y, near_x, near_y, cell.0, cell.1)
  cell
}

spec fn differing_child(a: u64, b: u64) -> Quadrant {
  opaque

  require a != b
  claim child_in(a, result) != child_in(b, result) by bits

  (a ^ b).trailing_zeros() / 16
}

pub proof fn parts_of(nodes: Pool, id: NodeId) {
  require nodes.is_valid(), nodes.level_of(id) != unused
  claim nodes.has_parts(nodes.word(id), nodes.level_of(id)), id != no_node
}

pub proof fn colors_of(nodes: Pool, word: u64, level: Level) {
  require nodes.has_parts(word, level)
  claim every x: Coordinate {
    every y: Coordinate {
      nodes.color_in(word, level, x, y)
        == if level == leaf.level {
          leaf.color_at(word, x % 4, y % 4)
        } else {
          nodes.color(child_in(word, quadrant_at(level, x, y)), x, y)
        }
    }
  }
}

// One step of a walk from a root down to a cell.
pub proof fn step_down(nodes: Pool, id: NodeId, root: NodeId, x: Coordinate, y: Coordinate) {
  spec level = nodes.level_of(id)

  require nodes.is_valid(),
    leaf.level < level <= root_level,
    nodes.is_part_of(nodes.word(id), level, root, x, y)

  claim nodes.has_parts(nodes.word(id), level)
  claim nodes.is_part_of(
    nodes.word(nodes.child(id, quadrant_at(level, x, y))),
    level - 1,
    root,
    x,
    y,
  )

  geometry.meet_by_quadrant(level, x, y)
}

// Replacing the child that has (x, y) changes only that child's cells.
pub proof fn graft(
  nodes: Pool,
  word: u64,
  level: Level,
  child: NodeId,
  x: Coordinate,
  y: Coordinate,
) {
  spec grafted = with_child(word, quadrant_at(level, x, y), child)

  require level > leaf.level, nodes.has_parts(word, level), nodes.level_of(child) == level - 1

  claim nodes.has_parts(grafted, level)
  claim every column: Coordinate {
    every row: Coordinate {
      geometry.meeting_level(x, y, column, row) > level
        or nodes.color_in(grafted, level, column, row)
          == if geometry.meeting_level(x, y, column, row) < level {
            nodes.color(child, column, row)
          } else {
            nodes.color_in(word, level, column, row)
          }
    }
  }

  colors_of(nodes, word, level)
  colors_of(nodes, grafted, level)
  geometry.meet_by_quadrant(level, x, y)
}

// A word has the same colors in every square of its level.
pub proof fn same_anywhere(
  nodes: Pool,
  word: u64,
  level: Level,
  x: Coordinate,
  y: Coordinate,
  column: Coordinate,
  row: Coordinate,
) {
  require x - geometry.start_of(x, level) == column - geometry.start_of(column, level)
  require y - geometry.start_of(y, level) == row - geometry.start_of(row, level)
  decreases level
  claim nodes.color_in(word, level, x, y) == nodes.color_in(word, level, column, row)

  if level == leaf.level {} else {
    geometry.starts_by_quadrant(level, x, y)
    geometry.starts_by_quadrant(level, column, row)
    same_anywhere(
      nodes,
      nodes.word(child_in(word, quadrant_at(level, x, y))),
      level - 1,
      x,
      y,
      column,
      row,
    )
  }
}

proof fn same_words_same_colors(nodes: Pool, other: Pool) {
  require other.is_valid(), nodes.has_words_of(other)
  claim nodes.keeps_nodes_of(other)

  words_keep_colors(nodes, other)
}

// A word that has no node keeps its colors too, as long as its children stay.
pub proof fn words_keep_colors(nodes: Pool, other: Pool) {
  require other.is_valid(), nodes.has_words_of(other)
  claim every word: u64 {
    every level: Level {
      every x: Coordinate {
        every y: Coordinate {
          if other.has_parts(word, level) {
            nodes.color_in(word, level, x, y) == other.color_in(word, level, x, y)
          }
        }
      }
    }
  } by {
    same_color(nodes, other, word, level, x, y)
  }
}

proof fn same_color(
  nodes: Pool,
  other: Pool,
  word: u64,
  level: Level,
  x: Coordinate,
  y: Coordinate,
) {
  require other.is_valid(), nodes.has_words_of(other), other.has_parts(word, level)
  decreases level
  claim nodes.color_in(word, level, x, y) == other.color_in(word, level, x, y)

  if level > leaf.level {
    child = child_in(word, quadrant_at(level, x, y))
    same_color(nodes, other, other.word(child), level - 1, x, y)
  }
}
