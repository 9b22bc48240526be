// How cells lie in the tree's squares. These keep the shifts and masks out of the other proofs.
part of geometry

pub spec fn quadrant_at(level: Level, x: Coordinate, y: Coordinate) -> Quadrant {
  opaque
  ((x >> (level - 1)) & 1) + 2 * ((y >> (level - 1)) & 1)
}

// The level of the smallest square that has both cells.
pub spec fn meeting_level(
  x: Coordinate,
  y: Coordinate,
  column: Coordinate,
  row: Coordinate,
) -> Level {
  opaque

  claim if x == column and y == row { result == leaf.level }

  max(((x ^ column) | (y ^ row)).bit_width(), leaf.level)
}

// Two cells of one square are in the same child exactly when they have the same quadrant.
pub proof fn meet_by_quadrant(level: Level, x: Coordinate, y: Coordinate) {
  require level > leaf.level
  claim every column: Coordinate {
    every row: Coordinate {
      if meeting_level(x, y, column, row) <= level {
        (meeting_level(x, y, column, row) < level)
          == (quadrant_at(level, column, row) == quadrant_at(level, x, y))
      }
    }
  } by {
    meet_by_quadrant_at(level, x, y, column, row)
  }
}

proof fn meet_by_quadrant_at(
  level: Level,
  x: Coordinate,
  y: Coordinate,
  column: Coordinate,
  row: Coordinate,
) {
  require level > leaf.level
  claim if meeting_level(x, y, column, row) <= level {
    (meeting_level(x, y, column, row) < level)
      == (quadrant_at(level, column, row) == quadrant_at(level, x, y))
  }

  meet_by_shift(level, x, y, column, row)
  meet_by_shift(level - 1, x, y, column, row)
  one_more_bit(level, x)
  one_more_bit(level, y)
  one_more_bit(level, column)
  one_more_bit(level, row)
  unfold quadrant_at(level, x, y)
  unfold quadrant_at(level, column, row)
}

proof fn one_more_bit(level: Level, n: Coordinate) {
  claim n >> (level - 1) == 2 * (n >> level) + ((n >> (level - 1)) & 1) by bits
}

pub proof fn meet_by_shift(
  level: Level,
  x: Coordinate,
  y: Coordinate,
  column: Coordinate,
  row: Coordinate,
) {
  claim (meeting_level(x, y, column, row) <= level)
    == (x >> level == column >> level and y >> level == row >> level)

  unfold meeting_level(x, y, column, row)
  prove (((x ^ column) | (y ^ row)).bit_width() <= level)
    == (x >> level == column >> level and y >> level == row >> level) by bits
}

// From outside a square, all of its cells look alike.
pub proof fn meet_alike(
  level: Level,
  x: Coordinate,
  y: Coordinate,
  near_x: Coordinate,
  near_y: Coordinate,
  column: Coordinate,
  row: Coordinate,
) {
  require meeting_level(x, y, near_x, near_y) <= level
  claim max(meeting_level(x, y, column, row), level)
    == max(meeting_level(near_x, near_y, column, row), level)

  lower =
    max(min(meeting_level(x, y, column, row), meeting_level(near_x, near_y, column, row)), level)
  meet_by_shift(lower, x, y, near_x, near_y)
  meet_by_shift(lower, x, y, column, row)
  meet_by_shift(lower, near_x, near_y, column, row)
}

// A cell in one quadrant of the square around (x, y).
pub spec fn cell_in_quadrant(
  level: Level,
  x: Coordinate,
  y: Coordinate,
  quadrant: Quadrant,
) -> (Coordinate, Coordinate) {
  opaque

  claim quadrant_at(level, result.0, result.1) == quadrant,
    meeting_level(x, y, result.0, result.1) <= level

  (column, row) = (in_half(level, x, quadrant % 2), in_half(level, y, quadrant / 2))
  proof meet_by_shift(level, x, y, column, row)
  proof unfold quadrant_at(level, column, row)
  (column, row)
}

spec fn in_half(level: Level, n: Coordinate, half: Int) -> Coordinate {
  opaque

  require 0 <= half <= 1
  claim result >> level == n >> level, (result >> (level - 1)) & 1 == half by bits

  (n >> level << level) | (half << (level - 1))
}
