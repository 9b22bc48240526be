// The picture that a brush stands for, partway through a stroke.
part of stroke

spec fn has_dots(viewport: Image, earlier: Image, area: Area, dots: [Dot]) -> Bool {
  viewport.width == earlier.width
    and viewport.height == earlier.height
    and (every y in 0..viewport.height {
      every x in 0..viewport.width {
        viewport.cell(x, y)
          == (last_color(dots, area.left + x, area.top + y) else earlier.cell(x, y))
      }
    })
}

// From this level up, the brush has the squares around (x, y).
spec fn Brush.is_at(self, nodes: Pool, lowest: Level, x: Coordinate, y: Coordinate) -> Bool {
  every level in lowest..root_level + 1 {
    nodes.has_parts(@words[level], level)
      and nodes.level_of(@before[level]) == level
      and (level == root_level
        or pool.child_in(@words[level + 1], quadrant_at(level + 1, x, y)) == @before[level])
  }
}

// A cell's color so far, which the smallest of the brush's squares that has the cell decides.
spec fn Brush.color(
  self,
  nodes: Pool,
  lowest: Level,
  x: Coordinate,
  y: Coordinate,
  column: Coordinate,
  row: Coordinate,
) -> Color {
  level = max(meeting_level(x, y, column, row), lowest)
  nodes.color_in(@words[level], level, column, row)
}

// The brush has only moved up or down, and the picture is the same.
spec fn Brush.matches(
  self,
  nodes: Pool,
  level: Level,
  earlier: Brush,
  earlier_nodes: Pool,
  earlier_level: Level,
  x: Coordinate,
  y: Coordinate,
) -> Bool {
  every column: Coordinate {
    every row: Coordinate {
      @color(nodes, level, x, y, column, row)
        == earlier.color(earlier_nodes, earlier_level, x, y, column, row)
    }
  }
}

proof fn brush_level(brush: Brush, nodes: Pool, level: Level, x: Coordinate, y: Coordinate) {
  require brush.is_at(nodes, level, x, y)
  claim nodes.has_parts(brush.words[level], level), nodes.level_of(brush.before[level]) == level
}

// Within its lowest square, the brush can go to any cell.
proof fn moves_freely(
  brush: Brush,
  nodes: Pool,
  lowest: Level,
  x: Coordinate,
  y: Coordinate,
  next_x: Coordinate,
  next_y: Coordinate,
) {
  require brush.is_at(nodes, lowest, x, y), meeting_level(x, y, next_x, next_y) <= lowest
  claim brush.is_at(nodes, lowest, next_x, next_y)
  claim every column: Coordinate {
    every row: Coordinate {
      brush.color(nodes, lowest, next_x, next_y, column, row)
        == brush.color(nodes, lowest, x, y, column, row)
    }
  } by {
    geometry.meet_alike(lowest, x, y, next_x, next_y, column, row)
  }

  prove every level in lowest + 1..root_level + 1 {
    quadrant_at(level, next_x, next_y) == quadrant_at(level, x, y)
  } by {
    geometry.meet_by_quadrant(level, x, y)
  }
}
