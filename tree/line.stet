// Which cells a straight line has.
//
// Each cell can be asked about by itself, in whole numbers. So no error builds up along a line, and
// it can be drawn in the tree's order.
import ./geometry { Area, Coordinate, Square, side }

part proofs/line

// How many columns or rows one cell is past another.
type Distance = Int where -side < it < side

// A line is the part of a slanting band that's in `area`, the rectangle between its ends. A cell's
// depth says how far into the band its center is. It's half of `thickness` at the end (x, y), and
// changes by a fixed step with each column and each row. The larger step is the whole thickness, so
// the band is one cell thick.
pub data Line {
  area: Area,
  x: Coordinate,
  y: Coordinate,
  per_column: Distance,
  per_row: Distance,
  thickness: Distance,
}

pub fn Line.between(x: Coordinate, y: Coordinate, to_x: Coordinate, to_y: Coordinate) -> Line {
  claim every column: Coordinate {
    every row: Coordinate {
      (result.area.has(column, row) and result.band_has(column, row))
        == is_between(x, y, to_x, to_y, column, row)
    }
  } by {
    if x != to_x {
      nearest_is_within_half(to_x - x, to_y - y, column - x, row - y)
      stays_between(to_x - x, to_y - y, column - x, row - y)
    }

    if y != to_y {
      // A steep line is a shallow one with its columns and rows swapped.
      nearest_is_within_half(to_y - y, to_x - x, row - y, column - x)
      stays_between(to_y - y, to_x - x, row - y, column - x)
    }
  }

  area = Area {
    left: min(x, to_x),
    top: min(y, to_y),
    right: max(x, to_x) + 1,
    bottom: max(y, to_y) + 1,
  }

  (columns, rows) = (to_x - x, to_y - y)

  // Whichever end is first, depth grows downward in a column, or to the right in a row. The band
  // includes its shallow edge and not its deep one, so a tie goes to the upper or the left cell.
  if columns.abs() >= rows.abs() {
    thickness = max(columns.abs(), 1)
    Line {
      area,
      x,
      y,
      per_column: if columns < 0 { rows } else { -rows },
      per_row: thickness,
      thickness,
    }
  } else {
    thickness = rows.abs()
    Line {
      area,
      x,
      y,
      per_column: thickness,
      per_row: if rows < 0 { columns } else { -columns },
      thickness,
    }
  }
}

inline fn Line.depth(self, x: Int, y: Int) -> Int {
  @thickness / 2 + @per_column * (x - @x) + @per_row * (y - @y)
}

// Whether a cell is in the band, which goes on past the line's ends.
pub inline fn Line.band_has(self, x: Int, y: Int) -> Bool { 0 <= @depth(x, y) < @thickness }

// Returns true if all of a square is on one side of the band.
pub inline fn Line.misses(self, square: Square) -> Bool {
  claim if result {
    every x: Coordinate {
      every y: Coordinate {
        if square.has(x, y) { not @band_has(x, y) }
      }
    }
  }

  // The least and the greatest depths are at corners.
  (corner, reach) = (@depth(square.x, square.y), square.side() - 1)
  least = corner + (min(@per_column, 0) + min(@per_row, 0)) * reach
  greatest = corner + (max(@per_column, 0) + max(@per_row, 0)) * reach
  greatest < 0 or least >= @thickness
}
