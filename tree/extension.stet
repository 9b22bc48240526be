// Continues a pattern for 7 more columns and rows, so that no block has to wrap around it.
import ../image { Image }
import ./block
import ./borders { Period }
import ./layer { wrapped }
import ./leaf { Color }

const margin = block.side - 1

// A copy of the top left of a pattern, which is made a row at a time.
pub type Extension { pub readonly width: Period, pub readonly height: Period, cells: List<Color> }

// The first rows repeat a pattern.
pub spec fn Extension.has_rows(self, pattern: Image, count: Int) -> Bool {
  repeats(@cells, @width + margin, count, pattern, @width, @height)
}

// An image repeats the top left of a pattern, as far as a block that starts there can reach.
pub spec fn continues(extended: Image, pattern: Image, width: Int, height: Int) -> Bool {
  repeats(extended.cells, extended.width, height + margin, pattern, width, height)
}

spec fn repeats(
  cells: [Color],
  stride: Int,
  rows: Int,
  pattern: Image,
  width: Int,
  height: Int,
) -> Bool {
  every y in 0..rows {
    every x in 0..width + margin {
      image.cell_in(cells, stride, x, y) == pattern.cell(wrapped(x, width), wrapped(y, height))
    }
  }
}

pub inline fn Extension.new(width: Period, height: Period) -> Extension {
  Extension { width, height, cells: List.filled((Int(width) + margin) * (height + margin), 0) }
}

// Copies the pattern's next row.
pub inline fn Extension.take_in(edit self, pattern: Image, y: Size) {
  proved require y < @height, @has_rows(pattern, y)
  claim @width == old @width, @height == old @height, @has_rows(pattern, y + 1)

  extend_row(edit @cells, pattern, @width, y)
}

// Adds the rows that come round again, once all of the pattern's have been taken in.
pub inline fn Extension.finish(take self, pattern: ProofOnly<Image>) -> Image {
  proved require @has_rows(pattern, @height)
  claim continues(result, pattern, @width, @height)

  (stride, height) = (Int(@width) + margin, Int(@height))
  var cells = take @cells
  for y in height..height + margin {
    proof layer.wraps_whole_turns(y - height, 1, height)
    copy_row(edit cells, stride, y - height, y)
  }

  image.of_cells(stride, height + margin, cells)
}

inline fn extend_row(edit cells: [Color], pattern: Image, width: Size, y: Size) {
  proved require width > 0
  claim image.has_rows_of(cells, old cells, width + margin, y)
  claim every x in 0..width + margin {
    image.cell_in(cells, width + margin, x, y) == pattern.cell(wrapped(x, width), y)
  }

  start = y * (width + margin)
  cells[start..start + width].copy_from(pattern.row(y)[..width])
  for x in width..width + margin {
    invariant cells.size == (old cells).size,
      start + x <= cells.size,
      every i in 0..start { cells[i] == (old cells)[i] }
    invariant every done in 0..x { cells[start + done] == pattern.cell(wrapped(done, width), y) }

    cells[start + x] = cells[start + x - width]
  }
}

inline fn copy_row(edit cells: [Color], stride: Size, from: Size, to: Size) {
  claim image.has_rows_of(cells, old cells, stride, to)
  claim every x in 0..stride {
    image.cell_in(cells, stride, x, to) == image.cell_in(old cells, stride, x, from)
  }

  cells.copy_items(from * stride, to * stride, stride)
}
