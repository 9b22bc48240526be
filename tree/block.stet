// An 8 by 8 square of cells, which is the unit that areas are drawn in. It fits in one vector.
import ../image { Image }
import ./geometry { Area, Square }
import ./leaf { Color, Leaf }

pub const level = leaf.level + 1
pub const side = 1 << level

// A word for each row, with four bits for each cell, starting with the leftmost in the lowest bits.
// In a mask, each cell is 0 or 15.
pub type Block = [u32; side]

const each_cell: u32 = 0x1111_1111

pub inline fn solid(color: Color) -> Block { [u32(color) * each_cell; side] }

// Returns the cells of an image that start at (x, y).
pub inline fn read(image: Image, x: Int, y: Int) -> Block {
  (start, stride) = (y * image.width + x, image.width)
  source = image.cells[start..start + (side - 1) * stride + side]
  var cells = [u8(0); 64], pairs = [u16(0); 32], packed = [u8(0); 32], rows: Block = [0; side]
  for row in 0..side {
    for column in 0..side { cells[side * row + column] = source[row * stride + column] }
  }

  for k in 0..32 { pairs[k] = cells.load_le16(2 * k) }
  for k in 0..32 { packed[k] = u8.wrap(pairs[k] | (pairs[k] >> 4)) }
  for row in 0..side { rows[row] = packed.load_le32(4 * row) }
  rows
}

// Like `read`, but the block may hang over the image's edges, where its cells mean nothing.
pub inline fn read_overhanging(image: Image, x: Int, y: Int) -> Block {
  if min(image.width, image.height) < side { return read_cell_by_cell(image, x, y) }

  // The nearest block that's all in the image is read, and rotated into place.
  (near_x, near_y) = (x.clamp(0, image.width - side), y.clamp(0, image.height - side))
  near = read(image, near_x, near_y)
  (columns, rows) = (u32((x - near_x) & 7), u32((y - near_y) & 7))
  var moved: Block = [0; side]
  for k in 0..side { moved[k] = near[(u32(k) + rows) & 7] }
  for k in 0..side {
    moved[k] = (moved[k] >> (4 * columns)) | (moved[k] <<% ((32 - 4 * columns) & 31))
  }

  moved
}

fn read_cell_by_cell(image: Image, x: Int, y: Int) -> Block {
  var rows: Block = [0; side]
  for row in max(-y, 0)..min(image.height - y, side) {
    for column in max(-x, 0)..min(image.width - x, side) {
      rows[row] |= u32(image.color_at(x + column, y + row)) << (4 * column)
    }
  }

  rows
}

// Returns a mask of the cells of a block that are in an area.
pub inline fn covered_by(area: Area, square: Square) -> Block {
  (left, right) = ((area.left - square.x).clamp(0, side), (area.right - square.x).clamp(0, side))
  (top, bottom) = (i32(area.top - square.y), i32(area.bottom - square.y))
  columns = u32.wrap((u64(1) << (4 * right)) -% (u64(1) << (4 * left)))
  var mask: Block = [0; side]
  for k in 0..side {
    mask[k] = if (top <= i32(k)) & (i32(k) < bottom) { columns } else { 0 }
  }

  mask
}

// Takes the cells that have one color out of a mask.
pub inline fn without_color(mask: Block, cells: Block, color: Color) -> Block {
  var rest: Block = [0; side]
  for k in 0..side {
    difference = cells[k] ^ (u32(color) * each_cell)
    halves = difference | (difference >> 2)
    differs = (halves | (halves >> 1)) & each_cell
    rest[k] = mask[k] & ((differs <<% 4) -% differs)
  }

  rest
}

// Returns a block's leaves, in the order of a node's children.
pub inline fn leaves_of(rows: Block) -> [Leaf; 4] {
  var bytes = [u8(0); 32], ordered = [u8(0); 32], leaves = [Leaf(0); 4]
  for k in 0..32 { bytes[k] = u8.wrap(rows[k / 4] >> (8 * (k % 4))) }
  for k in 0..32 {
    ordered[k] = bytes[k / 16 * 16 + k % 8 / 2 * 4 + k / 8 % 2 * 2 + k % 2]
  }

  for q in 0..4 { leaves[q] = ordered.load_le64(8 * q) }
  leaves
}
