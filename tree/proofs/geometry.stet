// How cells lie in the tree's squares. These keep the shifts and masks out of the other proofs.
part of geometry

pub spec fn quadrant_at(level: Level, x: Coordinate, y: Coordinate) -> Quadrant {
  opaque
  ((x >> (level - 1)) & 1) + 2 * ((y >> (level - 1)) & 1)
}

// The level of the smallest square that has both cells.
pub spec fn meeting_level(
  x: Coordinate,
  y: Coordinate,
  column: Coordinate,
  row: Coordinate,
) -> Level {
  opaque

  claim if x == column and y == row { result == leaf.level }

  max(((x ^ column) | (y ^ row)).bit_width(), leaf.level)
}

// Two cells of one square are in the same child exactly when they have the same quadrant.
pub proof fn meet_by_quadrant(level: Level, x: Coordinate, y: Coordinate) {
  require level > leaf.level
  claim every column: Coordinate {
    every row: Coordinate {
      if meeting_level(x, y, column, row) <= level {
        (meeting_level(x, y, column, row) < level)
          == (quadrant_at(level, column, row) == quadrant_at(level, x, y))
      }
    }
  }
}

pub proof fn meet_by_shift(
  level: Level,
  x: Coordinate,
  y: Coordinate,
  column: Coordinate,
  row: Coordinate,
) {
  claim (meeting_level(x, y, column, row) <= level)
    == (x >> level == column >> level and y >> level == row >> level)

  prove (((x ^ column) | (y ^ row)).bit_width() <= level)
    == (x >> level == column >> level and y >> level == row >> level) by bits
}

// From outside a square, all of its cells look alike.
pub proof fn meet_alike(
  level: Level,
  x: Coordinate,
  y: Coordinate,
  near_x: Coordinate,
  near_y: Coordinate,
  column: Coordinate,
  row: Coordinate,
) {
  require meeting_level(x, y, near_x, near_y) <= level
  claim max(meeting_level(x, y, column, row), level)
    == max(meeting_level(near_x, near_y, column, row), level)

  lower =
    max(min(meeting_level(x, y, column, row), meeting_level(near_x, near_y, column, row)), level)
  meet_by_shift(lower, x, y, near_x, near_y)
  meet_by_shift(lower, x, y, column, row)
  meet_by_shift(lower, near_x, near_y, column, row)
}

// A cell in one quadrant of the square around (x, y).
pub spec fn cell_in_quadrant(
  level: Level,
  x: Coordinate,
  y: Coordinate,
  quadrant: Quadrant,
) -> (Coordinate, Coordinate) {
  opaque

  claim quadrant_at(level, result.0, result.1) == quadrant,
    meeting_level(x, y, result.0, result.1) <= level

  (column, row) = (in_half(level, x, quadrant % 2), in_half(level, y, quadrant / 2))
  proof meet_by_shift(level, x, y, column, row)
  proof unfold quadrant_at(level, column, row)
  (column, row)
}

spec fn in_half(level: Level, n: Coordinate, half: Int) -> Coordinate {
  opaque

  require 0 <= half <= 1
  claim result >> level == n >> level, (result >> (level - 1)) & 1 == half by bits

  (n >> level << level) | (half << (level - 1))
}

pub spec fn side_at(level: Level) -> Int {
  opaque

  claim 4 <= result <= side, level != 3 or result == 8

  1 << level
}

// Where the square of this level that has a column or a row starts.
pub spec fn start_of(n: Coordinate, level: Level) -> Coordinate {
  opaque

  claim result <= n < result + side_at(level) <= side

  prove (n >> level << level) <= n < (n >> level << level) + (1 << level) <= side by bits

  n >> level << level
}

// The square is one of the tree's.
pub spec fn Square.is_aligned(self) -> Bool {
  start_of(@x, @level) == @x and start_of(@y, @level) == @y
}

pub spec fn Square.has(self, x: Int, y: Int) -> Bool {
  @x <= x < @x + side_at(@level) and @y <= y < @y + side_at(@level)
}

pub spec fn Area.touches(self, square: Square) -> Bool {
  square.is_aligned()
    and max(@left, square.x) < min(@right, square.x + side_at(square.level))
    and max(@top, square.y) < min(@bottom, square.y + side_at(square.level))
}

pub proof fn same_start(level: Level, start: Coordinate, n: Coordinate) {
  require start_of(start, level) == start
  claim (start <= n < start + side_at(level)) == (start_of(n, level) == start)
  claim (start <= n < start + side_at(level)) == (n >> level == start >> level)
}

pub proof fn cells_of(square: Square) {
  require square.is_aligned()
  claim every x: Coordinate {
    every y: Coordinate {
      square.has(x, y) == (meeting_level(square.x, square.y, x, y) <= square.level)
    }
  } by {
    meet_by_shift(square.level, square.x, square.y, x, y)
  }
}

// A cell's quadrant says where its square starts, within the one above.
pub proof fn starts_by_quadrant(level: Level, x: Coordinate, y: Coordinate) {
  require level > leaf.level
  claim side_at(level) == 2 * side_at(level - 1)
  claim start_of(x, level - 1) - start_of(x, level)
    == if quadrant_at(level, x, y) % 2 == 1 { side_at(level - 1) } else { 0 }
  claim start_of(y, level - 1) - start_of(y, level)
    == if quadrant_at(level, x, y) >= 2 { side_at(level - 1) } else { 0 }

  starts_by_bit(level, y)
}

proof fn starts_by_bit(level: Level, n: Coordinate) {
  require level > leaf.level
  claim side_at(level) == 2 * side_at(level - 1)
  claim start_of(n, level - 1) - start_of(n, level)
    == if (n >> (level - 1)) & 1 == 1 { side_at(level - 1) } else { 0 }
}

// `child` is the part of this square whose cells are in a quadrant.
pub spec fn Square.has_child(self, quadrant: Quadrant, child: Square) -> Bool {
  child.level == @level - 1
    and child.x == @x + (if quadrant % 2 == 1 { side_at(child.level) } else { 0 })
    and child.y == @y + (if quadrant >= 2 { side_at(child.level) } else { 0 })
}

pub proof fn child_is_aligned(square: Square, quadrant: Quadrant, child: Square) {
  require square.is_aligned(), square.has_child(quadrant, child)
  claim child.is_aligned(), side_at(square.level) == 2 * side_at(child.level)

  same_start(square.level, square.x, child.x)
  same_start(square.level, square.y, child.y)
}

pub proof fn quadrants_of(square: Square) {
  require square.is_aligned(), square.level > leaf.level
  claim every x: Coordinate {
    every y: Coordinate {
      if square.has(x, y) {
        quadrant_at(square.level, x, y)
          == Int(x >= square.x + side_at(square.level - 1))
            + 2 * Int(y >= square.y + side_at(square.level - 1))
      }
    }
  } by {
    same_start(square.level, square.x, x)
    starts_by_quadrant(square.level, x, y)
  }
}

pub proof fn quadrant_by_halves(level: Level, x: Coordinate, y: Coordinate) {
  claim x >> level == (x >> (level - 1)) / 2, y >> level == (y >> (level - 1)) / 2
  claim quadrant_at(level, x, y) == (x >> (level - 1)) % 2 + 2 * ((y >> (level - 1)) % 2)
}
