// Remembers the squares that an area's sides pass through, while it's tiled or filled.
//
// A side may be a million cells long, but the same few squares usually come up all along it. They
// include nodes that no root reaches yet, so this mustn't be kept across a sweep.
import ./geometry { Area, Square, side_at }
import ./layer { Layer, wrapped }
import ./pool { NodeId, Pool }

part proofs/borders

// The width or the height of a pattern, or of as much of it as an area has room for.
pub type Period = u32 where 1 <= it <= geometry.side

pub type Borders {
  pub readonly width: Period,
  pub readonly height: Period,
  is_used: Bool,
  nodes: Map<u64, NodeId> = Map(),
}

// Smaller squares are about as quick to draw again, and along a shorter side few of them repeat.
const min_border_level = 5
const min_border_length = 128

pub fn Borders.new(area: Area, width: Period, height: Period) -> Borders {
  claim result.is_new(width, height)

  Borders { width, height, is_used: max(area.width(), area.height()) >= min_border_length }
}

// Returns what decides a square on the border: the node that was there, which side of the area it's
// on, and how far into the pattern it starts along that side. Returns none for any other square.
pub inline fn Borders.key_of(self, area: Area, before: NodeId, square: Square) -> u64? {
  claim if result is some(key) { is_key(key, @width, @height, area, before, square) }

  if not @is_used or square.level < min_border_level { return none }

  // These are measured from the area's top left cell, as the pattern is.
  (x, y) = (square.x - area.left, square.y - area.top)
  has_all_columns = 0 <= x <= area.width() - square.side()
  has_all_rows = 0 <= y <= area.height() - square.side()

  // There's only one square on each corner, so it isn't worth remembering.
  if has_all_columns == has_all_rows { return none }

  (along, is_first) = if has_all_columns {
    (u32(x) % @width, y < 0)
  } else {
    (u32(y) % @height, x < 0)
  }

  pack(along, has_all_columns, is_first, before)
}

inline fn pack(along: u32, has_all_columns: Bool, is_first: Bool, before: NodeId) -> u64 {
  claim result >> 18 == along, u16.wrap(result) == before
  claim has_bit(result, 17) == has_all_columns, has_bit(result, 16) == is_first

  (u64(along) << 18) | (u64(has_all_columns) << 17) | (u64(is_first) << 16) | u64(before)
}

pub inline fn Borders.recall(self, key: u64?) -> NodeId? { @nodes.get(try key) }

pub inline fn Borders.remember(edit self, key: u64?, node: NodeId) {
  claim @has_added(old self, key, node)

  if key is some(known) { @nodes[known] = node }
}
