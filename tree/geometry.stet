// Positions on the canvas, and how they map onto the quadtree. The origin is the top left cell.
import ./leaf
import ./pool { Level, Quadrant, root_level }

part proofs/geometry

pub const side = 1 << root_level

// A column or a row of the canvas.
pub type Coordinate = Int where 0 <= it < side

// Returns which child of a square at this level holds the cell.
pub inline fn quadrant_of(level: Level, x: Coordinate, y: Coordinate) -> Quadrant {
  claim result == quadrant_at(level, x, y)

  ((x >> (level - 1)) & 1) + 2 * ((y >> (level - 1)) & 1)
}

// Returns the level of the smallest square that has both of two cells.
pub inline fn common_level(
  x: Coordinate,
  y: Coordinate,
  other_x: Coordinate,
  other_y: Coordinate,
) -> Level {
  claim result == meeting_level(x, y, other_x, other_y)

  max(((x ^ other_x) | (y ^ other_y)).bit_width(), leaf.level)
}

// A rectangle of cells, as a caller gives it. (x, y) is its top left cell.
pub data Region { x: Int, y: Int, width: Int, height: Int }

// A line between two columns or two rows, or at the canvas's border.
pub type Edge = Int where 0 <= it <= side

// A rectangle that's known to be on the canvas. It includes `left` and `top`, and stops short of
// `right` and `bottom`.
pub data Area { left: Edge, top: Edge, right: Edge, bottom: Edge }
  where left <= right and top <= bottom

// Returns none if the region has a negative size, or if any of it is off the canvas.
pub fn Area.of(region: Region) -> Area? {
  claim (result is not none)
    == (min(region.x, region.y) >= 0
      and min(region.width, region.height) >= 0
      and max(region.x + region.width, region.y + region.height) <= 1_048_576)
  claim if result is some(area) {
    area.left == region.x
      and area.top == region.y
      and area.width() == region.width
      and area.height() == region.height
  }

  Region { x, y, width, height } = region
  if not (0 <= x <= side and 0 <= width <= side - x) { return none }
  if not (0 <= y <= side and 0 <= height <= side - y) { return none }
  Area { left: x, top: y, right: x + width, bottom: y + height }
}

pub inline fn Area.width(self) -> Int { @right - @left }
pub inline fn Area.height(self) -> Int { @bottom - @top }

pub spec fn Area.has(self, x: Int, y: Int) -> Bool { @left <= x < @right and @top <= y < @bottom }

// Returns the smallest square, from one level up, that has all of an area, which mustn't be empty.
pub inline fn Area.enclosing_square(self, min_level: Level) -> Square {
  claim result.is_aligned(), result.level >= min_level
  claim result.has(@left, @top), result.has(@right - 1, @bottom - 1)

  level = max(common_level(@left, @top, @right - 1, @bottom - 1), min_level)
  square = Square { level, x: round_down(@left, level), y: round_down(@top, level) }
  proof { meet_by_shift(level, @left, @top, @right - 1, @bottom - 1) }

  square
}

inline fn round_down(n: Coordinate, level: Level) -> Coordinate {
  claim result == start_of(n, level),
    result == start_of(result, level),
    result >> level == n >> level

  n >> level << level
}

// Returns a bit for each quadrant that an area touches, of a square that it touches.
pub inline fn Area.quadrants_in(self, square: Square) -> u32 {
  claim result < 16
  claim every q: Quadrant {
    (x, y) = (square.x + side_at(square.level) / 2, square.y + side_at(square.level) / 2)
    has_bit32(result, q)
      == ((if q % 2 == 0 { @left < x } else { @right > x })
        and (if q < 2 { @top < y } else { @bottom > y }))
  }

  half = square.side() / 2
  columns = u32(@left < square.x + half) * 0b0101 + u32(@right > square.x + half) * 0b1010
  rows = u32(@top < square.y + half) * 0b0011 + u32(@bottom > square.y + half) * 0b1100
  columns & rows
}

pub inline fn Area.covers(self, square: Square) -> Bool {
  (@left <= square.x)
    & (square.x + square.side() <= @right)
    & (@top <= square.y)
    & (square.y + square.side() <= @bottom)
}

// The place on the canvas that a node stands for. (x, y) is its top left cell.
pub data Square { level: Level, x: Coordinate, y: Coordinate }

pub inline fn Square.side(self) -> Int {
  claim result == side_at(@level)

  1 << @level
}

pub inline fn Square.child(self, quadrant: Quadrant) -> Square {
  proved require @level > leaf.level
  claim @has_child(quadrant, result)

  half = @side() / 2
  Square { level: @level - 1, x: @x + half * (quadrant & 1), y: @y + half * (quadrant >> 1) }
}
