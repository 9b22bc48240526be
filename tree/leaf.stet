// The smallest square that the pool stores: 4 by 4 cells, in one 64-bit word.
import ../image { cell_in }

// An index into a palette of 16 colors. What each one looks like is up to the caller.
pub type Color = u8 where it < 16

// A square at level n has 2^n cells on a side.
pub const level = 2
pub const side = 1 << level

// The cells go row by row from the top left, four bits each, starting at the lowest bits.
pub type Leaf = u64

// A column or a row within a leaf.
pub type Offset = Int where 0 <= it < side

pub inline fn solid(color: Color) -> Leaf {
  claim every x in 0..4 {
    every y in 0..4 { color_at(result, x, y) == color }
  } by bits

  u64(color) * 0x1111_1111_1111_1111
}

pub inline fn color_at(cells: Leaf, x: Offset, y: Offset) -> Color {
  u8((cells >> shift_of(x, y)) & 0xf)
}

pub inline fn with_color(cells: Leaf, x: Offset, y: Offset, color: Color) -> Leaf {
  // The cell reads back as painted, and the other 15 keep their colors.
  claim every column in 0..4 {
    every row in 0..4 {
      color_at(result, column, row)
        == if column == x and row == y { color } else { color_at(cells, column, row) }
    }
  } by bits

  shift = shift_of(x, y)
  (cells & ~(u64(0xf) << shift)) | (u64(color) << shift)
}

// Takes a cell from `over` where the mask has 15, and from `under` where it has 0.
pub inline fn blend(under: Leaf, over: Leaf, mask: Leaf) -> Leaf {
  claim every x in 0..4 {
    every y in 0..4 {
      (color_at(mask, x, y) != 15 or color_at(result, x, y) == color_at(over, x, y))
        and (color_at(mask, x, y) != 0 or color_at(result, x, y) == color_at(under, x, y))
    }
  } by bits

  under ^ ((under ^ over) & mask)
}

inline fn shift_of(x: Offset, y: Offset) -> Int { 4 * (side * y + x) }

// Returns the 4 by 4 cells that start `columns` into `left`, and go on into the leaf beside it.
pub inline fn slide_right(left: Leaf, right: Leaf, columns: Offset) -> Leaf {
  claim every x in 0..4 {
    every y in 0..4 {
      color_at(result, x, y)
        == color_at(if x + columns < 4 { left } else { right }, (x + columns) % 4, y)
    }
  } by bits

  from_left = (u64(0xffff) >> (4 * columns)) * 0x0001_0001_0001_0001
  ((left >> (4 * columns)) & from_left) | ((right <<% (16 - 4 * columns)) & ~from_left)
}

// Returns the 4 by 4 cells that start `rows` into `top`, and go on into the leaf below it.
pub inline fn slide_down(top: Leaf, bottom: Leaf, rows: Offset) -> Leaf {
  claim every x in 0..4 {
    every y in 0..4 {
      color_at(result, x, y) == color_at(if y + rows < 4 { top } else { bottom }, x, (y + rows) % 4)
    }
  } by bits

  (top >> (16 * rows)) | ((bottom <<% 16) <<% (48 - 16 * rows))
}

// Writes leaves that are side by side as 4 rows of cells, which start `stride` apart. `corner` is
// the column and the row of `start`.
pub inline fn unpack<n>(
  leaves: [Leaf; n],
  edit out: [Color],
  start: Size,
  stride: Size,
  corner: ProofOnly<(Int, Int)>,
) {
  require n % 8 == 0, start + 3 * stride + side * n <= out.size
  proved require start == corner.1 * stride + corner.0, 0 <= corner.0 <= stride - side * n
  claim has_unpacked(out, old out, stride, leaves, corner, side)

  bytes = bytes_of(leaves)
  for row in 0..side {
    spec earlier = out
    pairs = spread_row(bytes, row, proof_only(leaves))
    for k in 0..side * n {
      invariant every i in 0..out.size {
        at = i - start - row * stride
        out[i] == if 0 <= at < k { color_at(leaves[at / 4], at % 4, row) } else { earlier[i] }
      }

      out[start + row * stride + k] = color_in_pair(pairs[k / 2], k % 2)
    }

    prove every y: Size {
      every x in 0..stride {
        at = x - corner.0
        cell_in(out, stride, x, y)
          == if y == corner.1 + row and 0 <= at < side * n {
            color_at(leaves[at / 4], at % 4, row)
          } else {
            cell_in(earlier, stride, x, y)
          }
      }
    } by {
      prove (0 <= y * stride + x - start - row * stride < side * n)
        == (y == corner.1 + row and 0 <= x - corner.0 < side * n)
      unfold cell_in(out, stride, x, y)
      unfold cell_in(earlier, stride, x, y)
    }
  }
}

// The first rows of some leaves are in `out`, and its other cells are as they were.
pub spec fn has_unpacked(
  out: [Color],
  earlier: [Color],
  stride: Int,
  leaves: [Leaf],
  corner: (Int, Int),
  rows: Int,
) -> Bool {
  every y: Size {
    every x in 0..stride {
      (column, row) = (x - corner.0, y - corner.1)
      cell_in(out, stride, x, y)
        == if 0 <= column < side * leaves.size and 0 <= row < min(rows, side) {
          color_at(leaves[column / 4], column % 4, row)
        } else {
          cell_in(earlier, stride, x, y)
        }
    }
  }
}

inline fn bytes_of<n>(leaves: [Leaf; n]) -> [u8; 8 * n] {
  require n % 8 == 0
  claim are_bytes_of(result, leaves, 8 * n)

  var bytes = [u8(0); 8 * n]
  for part in 0..n / 8 {
    for k in 0..64 {
      bytes[64 * part + k] = byte_of(leaves[8 * part + k / 8], k % 8)
    }
  }

  bytes
}

spec fn are_bytes_of(bytes: [u8], leaves: [Leaf], count: Int) -> Bool {
  count <= bytes.size
    and count <= 8 * leaves.size
    and (every k in 0..count { bytes[k] == byte_of(leaves[k / 8], k % 8) })
}

inline fn byte_of(cells: Leaf, at: Int) -> u8 {
  require 0 <= at < 8

  u8.wrap(cells >> (8 * at))
}

// Each byte has two cells, which are spread out to a byte each.
inline fn spread_row<n>(
  bytes: [u8; 8 * n],
  row: Offset,
  leaves: ProofOnly<[Leaf; n]>,
) -> [u16; 2 * n] {
  proved require are_bytes_of(bytes, leaves, 8 * n)
  claim every k in 0..side * n {
    color_in_pair(result[k / 2], k % 2) == color_at(leaves[k / 4], k % 4, row)
  } by {
    prove bytes[k / 2 / 2 * 8 + 2 * row + k / 2 % 2] == byte_of(leaves[k / 4], 2 * row + k % 4 / 2)
    spreads_a_cell(leaves[k / 4], k % 4, row)
  }

  var pairs = [u16(0); 2 * n]
  for k in 0..2 * n { pairs[k] = bytes[k / 2 * 8 + 2 * row + k % 2] }
  for k in 0..2 * n { pairs[k] = spread(pairs[k]) }
  pairs
}

inline fn spread(pair: u16) -> u16 { pair | (pair <<% 4) }

inline fn color_in_pair(pair: u16, at: Int) -> Color {
  require 0 <= at < 2

  u8((pair >> (8 * at)) & 0xf)
}

proof fn spreads_a_cell(cells: Leaf, x: Offset, y: Offset) {
  claim color_in_pair(spread(byte_of(cells, 2 * y + x / 2)), x % 2) == color_at(cells, x, y) by bits
}

// A cell that has a different color in each of two leaves.
pub spec fn difference(a: Leaf, b: Leaf) -> (Offset, Offset) {
  opaque

  require a != b
  claim color_at(a, result.0, result.1) != color_at(b, result.0, result.1) by bits

  cell = (a ^ b).trailing_zeros() / 4
  (cell % side, cell / side)
}
