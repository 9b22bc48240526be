// Works out a line's cells one at a time, by the words of the rule on lines in NOTES.md. It shares
// no code with the package.

pub data ModelLine { x: Int, y: Int, to_x: Int, to_y: Int }

pub fn ModelLine.length(self) -> Int { max((@to_x - @x).abs(), (@to_y - @y).abs()) + 1 }

// Returns the cell that's so many columns or rows from the first end.
pub fn ModelLine.cell(self, steps: Int) -> (Int, Int) {
  (columns, rows) = (@to_x - @x, @to_y - @y)
  if steps == 0 { return (@x, @y) }

  if columns.abs() >= rows.abs() {
    (@x + steps * columns.sign(), @y + nearest(steps * rows, columns.abs()))
  } else {
    (@x + nearest(steps * columns, rows.abs()), @y + steps * rows.sign())
  }
}

pub fn ModelLine.cells(self) -> List<(Int, Int)> { List.filled_by(@length(), n => @cell(n)) }

// Returns the whole number that's nearest to a fraction, or the smaller of two that are.
fn nearest(numerator: Int, denominator: Int) -> Int {
  lower = numerator.floor_div(denominator)
  if numerator - lower * denominator <= (lower + 1) * denominator - numerator {
    lower
  } else {
    lower + 1
  }
}
