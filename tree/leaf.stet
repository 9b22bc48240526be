// The smallest square that the pool stores: 4 by 4 cells, in one 64-bit word.

// An index into a palette of 16 colors. What each one looks like is up to the caller.
pub type Color = u8 where it < 16

// A square at level n has 2^n cells on a side.
pub const level = 2
pub const side = 1 << level

// The cells go row by row from the top left, four bits each, starting at the lowest bits.
pub type Leaf = u64

// A column or a row within a leaf.
pub type Offset = Int where 0 <= it < side

pub inline fn solid(color: Color) -> Leaf {
  claim every x in 0..4 {
    every y in 0..4 { color_at(result, x, y) == color }
  } by bits

  u64(color) * 0x1111_1111_1111_1111
}

pub inline fn color_at(cells: Leaf, x: Offset, y: Offset) -> Color {
  u8((cells >> shift_of(x, y)) & 0xf)
}

pub inline fn with_color(cells: Leaf, x: Offset, y: Offset, color: Color) -> Leaf {
  // The cell reads back as painted, and the other 15 keep their colors.
  claim every column in 0..4 {
    every row in 0..4 {
      color_at(result, column, row)
        == if column == x and row == y { color } else { color_at(cells, column, row) }
    }
  } by bits

  shift = shift_of(x, y)
  (cells & ~(u64(0xf) << shift)) | (u64(color) << shift)
}

// Takes a cell from `over` where the mask has 15, and from `under` where it has 0.
pub inline fn blend(under: Leaf, over: Leaf, mask: Leaf) -> Leaf {
  claim every x in 0..4 {
    every y in 0..4 {
      (color_at(mask, x, y) != 15 or color_at(result, x, y) == color_at(over, x, y))
        and (color_at(mask, x, y) != 0 or color_at(result, x, y) == color_at(under, x, y))
    }
  } by bits

  under ^ ((under ^ over) & mask)
}

inline fn shift_of(x: Offset, y: Offset) -> Int { 4 * (side * y + x) }

// Returns the 4 by 4 cells that start `columns` into `left`, and go on into the leaf beside it.
pub inline fn slide_right(left: Leaf, right: Leaf, columns: Offset) -> Leaf {
  from_left = (u64(0xffff) >> (4 * columns)) * 0x0001_0001_0001_0001
  ((left >> (4 * columns)) & from_left) | ((right <<% (16 - 4 * columns)) & ~from_left)
}

// Returns the 4 by 4 cells that start `rows` into `top`, and go on into the leaf below it.
pub inline fn slide_down(top: Leaf, bottom: Leaf, rows: Offset) -> Leaf {
  (top >> (16 * rows)) | ((bottom <<% 16) <<% (48 - 16 * rows))
}

// Writes leaves that are side by side as 4 rows of cells, which start `stride` apart.
pub inline fn unpack<n>(leaves: [Leaf; n], edit out: [Color], start: Size, stride: Size) {
  require n % 8 == 0, start + 3 * stride + side * n <= out.size

  var bytes = [u8(0); 8 * n]
  for part in 0..n / 8 {
    for k in 0..64 {
      bytes[64 * part + k] = u8.wrap(leaves[8 * part + k / 8] >> (8 * (k % 8)))
    }
  }

  for row in 0..side {
    // Each byte has two cells, which are spread out to a byte each.
    var pairs = [u16(0); 2 * n]
    for k in 0..2 * n { pairs[k] = bytes[k / 2 * 8 + 2 * row + k % 2] }
    for k in 0..2 * n { pairs[k] |= pairs[k] <<% 4 }
    for k in 0..side * n {
      out[start + row * stride + k] = u8((pairs[k / 2] >> (8 * (k % 2))) & 0xf)
    }
  }
}

// A cell that has a different color in each of two leaves.
pub spec fn difference(a: Leaf, b: Leaf) -> (Offset, Offset) {
  opaque

  require a != b
  claim color_at(a, result.0, result.1) != color_at(b, result.0, result.1) by bits

  cell = (a ^ b).trailing_zeros() / 4
  (cell % side, cell / side)
}
