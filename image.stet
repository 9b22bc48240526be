// A grid of cells, at a byte each, which is what a canvas's viewport is read into.
import ./tree/leaf { Color }

// The cells go row by row from the top left.
pub type Image {
  pub readonly width: Size,
  pub readonly height: Size,
  pub readonly cells: List<Color>,
} where cells.size == width * height

// The row and the column count from 0.
pub type ParseError = uneven_row(Int) | not_a_color(Int, Int)

ParseError is Shown {
  fn text(self) -> Text {
    match self {
      :uneven_row(row) => "row {row} isn't as wide as row 0"
      :not_a_color(row, column) => "row {row}, column {column} isn't a period or a hex digit"
    }
  }
}

const symbols = ".123456789abcdef"

pub fn Image.filled(width: Size, height: Size, color: Color) -> Image {
  Image { width, height, cells: List.filled(width * height, color) }
}

// Makes an image by calling `color_at` with each cell's x and y.
pub fn Image.filled_by(width: Size, height: Size, color_at: fn(Int, Int) -> Color) -> Image {
  Image {
    width,
    height,
    cells: List.filled_by(width * height, i => color_at(i % width, i / width)),
  }
}

// Makes an image from its cells, which go row by row from the top left.
pub fn of_cells(width: Size, height: Size, take cells: List<Color>) -> Image {
  Image { width, height, cells }
}

// Reads a line for each row, with a hex digit for each cell. A period is color 0.
pub fn Image.parse(drawing: Str) -> Image fails ParseError {
  lines = drawing.lines()
  width = lines.first()?.size else 0
  var cells = List<Color>()
  for row, line in lines {
    for column, symbol in line.bytes {
      cells.push(parse_color(symbol) else fail :not_a_color(row, column))
    }

    if line.size != width { fail :uneven_row(row) }
  }

  Image { width, height: lines.size, cells }
}

fn parse_color(symbol: u8) -> Color? {
  if symbol == '.' { 0 } else { u8(try symbol.to_digit(16)) }
}

// An image prints in the form that `parse` reads.
pub Image is Shown {
  fn text(self) -> Text {
    var drawing = ""
    for y in 0..@height {
      if y > 0 { drawing.push('\n') }
      for color in @row(y) { drawing.push_char(Char(symbols[color])) }
    }

    drawing
  }
}

pub Image is Equal

pub inline fn Image.row(self, y: Int) -> [Color] {
  require 0 <= y < @height

  @cells[y * @width..(y + 1) * @width]
}

// A cell's color, for claims. Outside the image it means nothing.
pub spec fn Image.cell(self, x: Int, y: Int) -> Color { cell_in(@cells, @width, x, y) }

// The same, for any cells whose rows start `stride` apart.
pub spec fn cell_in(cells: [Color], stride: Int, x: Int, y: Int) -> Color {
  opaque
  cells.get(y * stride + x) else 0
}

// Both start with the same `count` rows.
pub spec fn has_rows_of(cells: [Color], other: [Color], stride: Int, count: Int) -> Bool {
  every y in 0..count {
    every x in 0..stride { cell_in(cells, stride, x, y) == cell_in(other, stride, x, y) }
  }
}

pub proof fn same_start_same_rows(cells: [Color], other: [Color], stride: Int, count: Int) {
  require count * stride <= min(cells.size, other.size),
    every i in 0..count * stride { cells[i] == other[i] }
  claim has_rows_of(cells, other, stride, count)
}

pub inline fn Image.color_at(self, x: Int, y: Int) -> Color {
  require 0 <= x < @width, 0 <= y < @height
  claim result == @cell(x, y)

  @cells[y * @width + x]
}

pub inline fn Image.paint(edit self, x: Int, y: Int, color: Color) {
  require 0 <= x < @width, 0 <= y < @height
  claim @width == old @width, @height == old @height
  claim every row in 0..@height {
    every column in 0..@width {
      @cell(column, row)
        == if column == x and row == y { color } else { (old self).cell(column, row) }
    }
  }

  @cells[y * @width + x] = color
}
