// A line's cells as the rule on lines in NOTES.md describes them, and why the band has just those.
part of line

pub spec fn is_between(
  x: Coordinate,
  y: Coordinate,
  to_x: Coordinate,
  to_y: Coordinate,
  column: Coordinate,
  row: Coordinate,
) -> Bool {
  opaque
  if x == to_x and y == to_y {
    column == x and row == y
  } else if (to_x - x).abs() >= (to_y - y).abs() {
    min(x, to_x) <= column <= max(x, to_x) and is_nearest(to_x - x, to_y - y, column - x, row - y)
  } else {
    min(y, to_y) <= row <= max(y, to_y) and is_nearest(to_y - y, to_x - x, row - y, column - x)
  }
}

// Of the cells that are this far along a line, the one that's this far across is the nearest to it,
// or the first of two that are. The line goes `run` along and `rise` across, and everything is
// measured from its first end.
spec fn is_nearest(run: Distance, rise: Distance, along: Distance, across: Distance) -> Bool {
  opaque
  every other: Int { beats(run, rise, along, across, other) }
}

// One cell is nearer to the line than another, or as near and not after it.
spec fn beats(run: Int, rise: Int, along: Int, across: Int, other: Int) -> Bool {
  opaque
  (own, others) = (distance(run, rise, along, across), distance(run, rise, along, other))
  own < others or (own == others and across <= other)
}

// How far a cell's center is from the line, times the line's length.
spec fn distance(run: Int, rise: Int, along: Int, across: Int) -> Int {
  (run * across - rise * along).abs()
}

// The same test as the band's.
spec fn is_within_half(run: Int, rise: Int, along: Int, across: Int) -> Bool {
  offset = if run < 0 { rise * along - run * across } else { run * across - rise * along }
  0 <= run.abs() / 2 + offset < run.abs()
}

proof fn nearest_is_within_half(run: Distance, rise: Distance, along: Distance, across: Distance) {
  require run != 0
  claim is_nearest(run, rise, along, across) == is_within_half(run, rise, along, across)

  if not is_within_half(run, rise, along, across) {
    // One of its neighbors is the better cell.
    prove not (beats(run, rise, along, across, across - 1)
      and beats(run, rise, along, across, across + 1))
  }
}

// A line doesn't stray past its ends.
proof fn stays_between(run: Int, rise: Int, along: Int, across: Int) {
  require run != 0
  claim if min(run, 0) <= along <= max(run, 0) and is_within_half(run, rise, along, across) {
    min(rise, 0) <= across <= max(rise, 0)
  }
}

pub proof fn is_same_from_either_end(
  x: Coordinate,
  y: Coordinate,
  to_x: Coordinate,
  to_y: Coordinate,
  column: Coordinate,
  row: Coordinate,
) {
  claim is_between(x, y, to_x, to_y, column, row) == is_between(to_x, to_y, x, y, column, row)

  if x != to_x {
    nearest_is_within_half(to_x - x, to_y - y, column - x, row - y)
    nearest_is_within_half(x - to_x, y - to_y, column - to_x, row - to_y)
  }

  if y != to_y {
    nearest_is_within_half(to_y - y, to_x - x, row - y, column - x)
    nearest_is_within_half(y - to_y, x - to_x, row - to_y, column - to_x)
  }
}

pub proof fn has_both_ends(x: Coordinate, y: Coordinate, to_x: Coordinate, to_y: Coordinate) {
  claim is_between(x, y, to_x, to_y, x, y), is_between(x, y, to_x, to_y, to_x, to_y)
}

// A line has no gap, and is nowhere two cells thick.
pub proof fn has_one_cell_across(
  x: Coordinate,
  y: Coordinate,
  to_x: Coordinate,
  to_y: Coordinate,
  at: Coordinate,
) {
  spec is_shallow = (to_x - x).abs() >= (to_y - y).abs()

  claim if is_shallow and min(x, to_x) <= at <= max(x, to_x) {
    any only in min(y, to_y)..max(y, to_y) + 1 {
      every row: Coordinate { is_between(x, y, to_x, to_y, at, row) == (row == only) }
    }
  }

  claim if not is_shallow and min(y, to_y) <= at <= max(y, to_y) {
    any only in min(x, to_x)..max(x, to_x) + 1 {
      every column: Coordinate { is_between(x, y, to_x, to_y, column, at) == (column == only) }
    }
  }

  if is_shallow and x != to_x and min(x, to_x) <= at <= max(x, to_x) {
    only = y + nearest(to_x - x, to_y - y, at - x)
    prove every row: Coordinate { is_between(x, y, to_x, to_y, at, row) == (row == only) }
  } else if not is_shallow and min(y, to_y) <= at <= max(y, to_y) {
    only = x + nearest(to_y - y, to_x - x, at - y)
    prove every column: Coordinate { is_between(x, y, to_x, to_y, column, at) == (column == only) }
  }
}

// How far across the nearest cell is.
spec fn nearest(run: Distance, rise: Distance, along: Distance) -> Int {
  opaque

  require run != 0, min(run, 0) <= along <= max(run, 0)
  claim min(rise, 0) <= result <= max(rise, 0) by { stays_between(run, rise, along, result) }
  claim every across: Distance { is_nearest(run, rise, along, across) == (across == result) } by {
    nearest_is_within_half(run, rise, along, across)
  }

  (rise * along.abs() - run.abs() / 2).ceil_div(run.abs())
}
