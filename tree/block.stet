// An 8 by 8 square of cells, which is the unit that areas are drawn in. It fits in one vector.
import ../image { Image }
import ./geometry { Area, Square }
import ./leaf { Color, Leaf }
import ./line { Line }

pub const level = leaf.level + 1
pub const side = 1 << level

// A word for each row, with four bits for each cell, starting with the leftmost in the lowest bits.
// In a mask, each cell is 0 or 15.
pub type Block = [u32; side]

// A column or a row within a block.
pub type Offset = Int where 0 <= it < side

const each_cell: u32 = 0x1111_1111

pub fn color_in(rows: Block, x: Offset, y: Offset) -> Color { color_in_row(rows[y], x) }

fn color_in_row(row: u32, x: Offset) -> Color { u8((row >> (4 * x)) & 0xf) }

pub inline fn solid(color: Color) -> Block {
  claim every y in 0..8 {
    every x in 0..8 { color_in(result, x, y) == color }
  }

  [u32(color) * each_cell; side]
}

// Returns the cells of an image that start at (x, y).
pub inline fn read(image: Image, x: Int, y: Int) -> Block {
  claim every row in 0..8 {
    every column in 0..8 {
      color_in(result, column, row) == image.cell(x + column, y + row)
    }
  }

  (start, stride) = (y * image.width + x, image.width)
  source = image.cells[start..start + (side - 1) * stride + side]
  var cells = [u8(0); 64]
  for row in 0..side {
    invariant every k in 0..side * row { cells[k] == image.cell(x + k % 8, y + k / 8) }

    for column in 0..side { cells[side * row + column] = source[row * stride + column] }
  }

  pack(cells)
}

inline fn pack(cells: [u8; 64]) -> Block {
  proved require every k in 0..64 { cells[k] < 16 }
  claim every y in 0..8 {
    every x in 0..8 { color_in(result, x, y) == cells[8 * y + x] }
  }

  var pairs = [u16(0); 32], packed = [u8(0); 32], rows: Block = [0; side]
  for k in 0..32 { pairs[k] = cells.load_le16(2 * k) }
  for k in 0..32 { packed[k] = u8.wrap(pairs[k] | (pairs[k] >> 4)) }
  prove every k in 0..32 { packed[k] == cells[2 * k] + 16 * cells[2 * k + 1] }
  for row in 0..side { rows[row] = packed.load_le32(4 * row) }
  prove every y in 0..8 {
    every x in 0..8 { color_in_row(packed.load_le32(4 * y), x) == cells[8 * y + x] }
  }

  rows
}

// Like `read`, but the block may hang over the image's edges, where its cells mean nothing.
pub inline fn read_overhanging(image: Image, x: Int, y: Int) -> Block {
  claim overlaps(result, image, x, y)

  if min(image.width, image.height) < side { return read_cell_by_cell(image, x, y) }

  // The nearest block that's all in the image is read, and rotated into place.
  (near_x, near_y) = (x.clamp(0, image.width - side), y.clamp(0, image.height - side))
  rotate(read(image, near_x, near_y), u32((x - near_x) & 7), u32((y - near_y) & 7))
}

// The block has the image's cells, wherever the image has any.
pub spec fn overlaps(rows: Block, image: Image, x: Int, y: Int) -> Bool {
  every row in 0..8 {
    every column in 0..8 {
      if 0 <= x + column < image.width and 0 <= y + row < image.height {
        color_in(rows, column, row) == image.cell(x + column, y + row)
      }
    }
  }
}

inline fn rotate(cells: Block, columns: u32, rows: u32) -> Block {
  require columns < side, rows < side
  claim every y in 0..8 {
    every x in 0..8 {
      color_in(result, x, y) == color_in(cells, (x + columns) % 8, (y + rows) % 8)
    }
  }

  var moved: Block = [0; side]
  for k in 0..side { moved[k] = cells[(u32(k) + rows) & 7] }
  for k in 0..side { moved[k] = rotate_row(moved[k], columns) }
  moved
}

inline fn rotate_row(row: u32, columns: u32) -> u32 {
  require columns < side
  claim every x in 0..8 {
    color_in_row(result, x) == color_in_row(row, (x + columns) % 8)
  } by bits

  (row >> (4 * columns)) | (row <<% ((32 - 4 * columns) & 31))
}

fn read_cell_by_cell(image: Image, x: Int, y: Int) -> Block {
  claim overlaps(result, image, x, y)

  var rows: Block = [0; side]
  for row in max(-y, 0)..min(image.height - y, side) { rows[row] = read_row(image, x, y + row) }

  rows
}

inline fn read_row(image: Image, x: Int, y: Int) -> u32 {
  claim every k in 0..8 {
    if 0 <= x + k < image.width { color_in_row(result, k) == image.cell(x + k, y) }
  }

  var row: u32 = 0
  for column in max(-x, 0)..min(image.width - x, side) {
    invariant every k in 0..8 {
      color_in_row(row, k) == if -x <= k < column { image.cell(x + k, y) } else { 0 }
    }

    row = with_color(row, column, image.color_at(x + column, y))
  }

  row
}

// Sets a cell that's still 0.
inline fn with_color(row: u32, x: Offset, color: Color) -> u32 {
  proved require color_in_row(row, x) == 0
  claim every k in 0..8 {
    color_in_row(result, k) == if k == x { color } else { color_in_row(row, k) }
  } by bits

  row | (u32(color) << (4 * x))
}

// Returns a mask of the cells of a block that are in an area.
pub inline fn covered_by(area: Area, square: Square) -> Block {
  claim every y in 0..8 {
    every x in 0..8 {
      color_in(result, x, y) == if area.has(square.x + x, square.y + y) { 15 } else { 0 }
    }
  }

  (left, right) = ((area.left - square.x).clamp(0, side), (area.right - square.x).clamp(0, side))
  (top, bottom) = (i32(area.top - square.y), i32(area.bottom - square.y))
  columns = columns_between(left, right)
  var mask: Block = [0; side]
  for k in 0..side {
    mask[k] = if (top <= i32(k)) & (i32(k) < bottom) { columns } else { 0 }
  }

  mask
}

inline fn columns_between(left: Int, right: Int) -> u32 {
  proved require 0 <= left <= right <= side
  claim every x in 0..8 {
    color_in_row(result, x) == if left <= x < right { 15 } else { 0 }
  } by bits

  u32.wrap((u64(1) << (4 * right)) -% (u64(1) << (4 * left)))
}

// Returns a mask of the cells of a block that are on a line.
pub inline fn crossed_by(line: Line, square: Square) -> Block {
  claim every y in 0..8 {
    every x in 0..8 {
      (column, row) = (square.x + x, square.y + y)
      color_in(result, x, y)
        == if line.area.has(column, row) and line.band_has(column, row) { 15 } else { 0 }
    }
  }

  var mask = covered_by(line.area, square)
  for k in 0..side {
    invariant every y in 0..8 {
      every x in 0..8 {
        (column, row) = (square.x + x, square.y + y)
        color_in(mask, x, y)
          == if line.area.has(column, row) and (y >= k or line.band_has(column, row)) {
            15
          } else {
            0
          }
      }
    }

    mask[k] = in_both(mask[k], row_in_band(line, square.x, square.y + k))
  }

  mask
}

inline fn in_both(mask: u32, other: u32) -> u32 {
  claim every x in 0..8 {
    color_in_row(result, x) == color_in_row(mask, x) & color_in_row(other, x)
  } by bits

  mask & other
}

inline fn row_in_band(line: Line, x: Int, y: Int) -> u32 {
  claim every k in 0..8 {
    color_in_row(result, k) == if line.band_has(x + k, y) { 15 } else { 0 }
  }

  var row: u32 = 0
  for column in 0..side {
    invariant every k in 0..8 {
      color_in_row(row, k) == if k < column and line.band_has(x + k, y) { 15 } else { 0 }
    }

    row = with_color(row, column, if line.band_has(x + column, y) { 15 } else { 0 })
  }

  row
}

// Takes the cells that have one color out of a mask.
pub inline fn without_color(mask: Block, cells: Block, color: Color) -> Block {
  claim every y in 0..8 {
    every x in 0..8 {
      color_in(result, x, y)
        == if color_in(cells, x, y) == color { 0 } else { color_in(mask, x, y) }
    }
  }

  var rest: Block = [0; side]
  for k in 0..side { rest[k] = row_without_color(mask[k], cells[k], color) }
  rest
}

inline fn row_without_color(mask: u32, cells: u32, color: Color) -> u32 {
  claim every x in 0..8 {
    color_in_row(result, x)
      == if color_in_row(cells, x) == color { 0 } else { color_in_row(mask, x) }
  } by bits

  difference = cells ^ (u32(color) * each_cell)
  halves = difference | (difference >> 2)
  differs = (halves | (halves >> 1)) & each_cell
  mask & ((differs <<% 4) -% differs)
}

// Returns a block's leaves, in the order of a node's children.
pub inline fn leaves_of(rows: Block) -> [Leaf; 4] {
  claim every y in 0..8 {
    every x in 0..8 {
      leaf.color_at(result[y / 4 * 2 + x / 4], x % 4, y % 4) == color_in(rows, x, y)
    }
  } by bits

  var bytes = [u8(0); 32], ordered = [u8(0); 32], leaves = [Leaf(0); 4]
  for k in 0..32 { bytes[k] = u8.wrap(rows[k / 4] >> (8 * (k % 4))) }
  for k in 0..32 {
    ordered[k] = bytes[k / 16 * 16 + k % 8 / 2 * 4 + k / 8 % 2 * 2 + k % 2]
  }

  for q in 0..4 { leaves[q] = ordered.load_le64(8 * q) }
  leaves
}

pub proof fn offsets_in(square: Square) {
  require square.is_aligned(), square.level == level
  claim square.x % side == 0, square.y % side == 0
}
