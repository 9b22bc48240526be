// Remembers the squares that an area's sides pass through, while it's tiled or filled.
//
// A side may be a million cells long, but the same few squares usually come up all along it. They
// include nodes that no root reaches yet, so this mustn't be kept across a sweep.
import ./geometry { Area, Square, side_at }
import ./layer { Layer, wrapped }
import ./pool { NodeId, Pool }

// The width or the height of a pattern, or of as much of it as an area has room for.
pub type Period = u32 where it >= 1

pub type Borders {
  pub readonly width: Period,
  pub readonly height: Period,
  is_used: Bool,
  nodes: Map<u64, NodeId> = Map(),
}

// Smaller squares are about as quick to draw again, and along a shorter side few of them repeat.
const min_border_level = 5
const min_border_length = 128

pub fn Borders.new(area: Area, width: Period, height: Period) -> Borders {
  claim result.is_new(width, height)

  Borders { width, height, is_used: max(area.width(), area.height()) >= min_border_length }
}

// Returns what decides a square on the border: the node that was there, which side of the area it's
// on, and how far into the pattern it starts along that side. Returns none for any other square.
pub inline fn Borders.key_of(self, area: Area, before: NodeId, square: Square) -> u64? {
  claim if result is some(key) { is_key(key, @width, @height, area, before, square) }

  if not @is_used or square.level < min_border_level { return none }

  // These are measured from the area's top left cell, as the pattern is.
  (x, y) = (square.x - area.left, square.y - area.top)
  has_all_columns = 0 <= x <= area.width() - square.side()
  has_all_rows = 0 <= y <= area.height() - square.side()

  // There's only one square on each corner, so it isn't worth remembering.
  if has_all_columns == has_all_rows { return none }

  (along, is_first) = if has_all_columns {
    (u32(x) % @width, y < 0)
  } else {
    (u32(y) % @height, x < 0)
  }

  prove along == if has_all_columns { wrapped(x, @width) } else { wrapped(y, @height) }
  pack(along, has_all_columns, is_first, before)
}

inline fn pack(along: u32, has_all_columns: Bool, is_first: Bool, before: NodeId) -> u64 {
  claim result >> 18 == along, u16.wrap(result) == before
  claim has_bit(result, 17) == has_all_columns, has_bit(result, 16) == is_first

  (u64(along) << 18) | (u64(has_all_columns) << 17) | (u64(is_first) << 16) | u64(before)
}

pub inline fn Borders.recall(self, key: u64?) -> NodeId? { @nodes.get(try key) }

pub inline fn Borders.remember(edit self, key: u64?, node: NodeId) {
  claim @has_added(old self, key, node)

  if key is some(known) { @nodes[known] = node }
}

pub spec fn Borders.is_new(self, width: Int, height: Int) -> Bool {
  @width == width and @height == height and @nodes.is_empty()
}

// Each node that's remembered is right for every square that has its key.
pub spec fn Borders.is_sound(self, nodes: Pool, drawn: Layer) -> Bool {
  opaque
  drawn.repeats(@width, @height)
    and (every key: u64 {
      if @nodes.get(key) is some(node) { suits(node, key, @width, @height, nodes, drawn) }
    })
}

spec fn suits(
  node: NodeId,
  key: u64,
  width: Period,
  height: Period,
  nodes: Pool,
  drawn: Layer,
) -> Bool {
  opaque
  before = u16.wrap(key)
  nodes.level_of(before) != pool.unused
    and (every square: Square {
      if drawn.area.touches(square)
          and square.level == nodes.level_of(before)
          and is_key(key, width, height, drawn.area, before, square) {
        drawn.is_on_square(nodes, before, node, square)
      }
    })
}

spec fn is_key(
  key: u64,
  width: Period,
  height: Period,
  area: Area,
  before: NodeId,
  square: Square,
) -> Bool {
  opaque
  (x, y) = (square.x - area.left, square.y - area.top)
  has_all_columns = 0 <= x <= area.width() - side_at(square.level)
  has_all_rows = 0 <= y <= area.height() - side_at(square.level)
  has_all_columns != has_all_rows
    and u16.wrap(key) == before
    and has_bit(key, 17) == has_all_columns
    and has_bit(key, 16) == (min(x, y) < 0)
    and key >> 18 == if has_all_columns { wrapped(x, width) } else { wrapped(y, height) }
}

spec fn Borders.has_added(self, earlier: Borders, key: u64?, node: NodeId) -> Bool {
  @width == earlier.width
    and @height == earlier.height
    and (every other: u64 {
      if other == key {
        @nodes.get(other) == node
      } else {
        @nodes.get(other) == earlier.nodes.get(other)
      }
    })
}

pub proof fn start_sound(borders: Borders, width: Int, height: Int, nodes: Pool, drawn: Layer) {
  require borders.is_new(width, height), drawn.repeats(width, height)
  claim borders.is_sound(nodes, drawn)
}

pub proof fn stay_sound(borders: Borders, nodes: Pool, earlier: Pool, drawn: Layer) {
  require borders.is_sound(earlier, drawn), nodes.extends(earlier)

  about borders.is_sound(earlier, drawn), borders.is_sound(nodes, drawn)
  claim borders.is_sound(nodes, drawn)

  unfold borders.is_sound(earlier, drawn)
  unfold borders.is_sound(nodes, drawn)
  prove every key: u64 {
    every node: NodeId {
      if suits(node, key, borders.width, borders.height, earlier, drawn) {
        suits(node, key, borders.width, borders.height, nodes, drawn)
      }
    }
  } by {
    unfold suits(node, key, borders.width, borders.height, earlier, drawn)
    unfold suits(node, key, borders.width, borders.height, nodes, drawn)
  }
}

pub proof fn recall_is_right(
  borders: Borders,
  key: u64?,
  nodes: Pool,
  drawn: Layer,
  before: NodeId,
  square: Square,
) {
  require borders.is_sound(nodes, drawn), drawn.can_go_on(nodes, before, square)
  require if key is some(known) {
    is_key(known, borders.width, borders.height, drawn.area, before, square)
  }

  claim if borders.recall(key) is some(node) { drawn.is_on_square(nodes, before, node, square) }

  unfold borders.is_sound(nodes, drawn)
  if key is some(known) and borders.nodes.get(known) is some(node) {
    unfold suits(node, known, borders.width, borders.height, nodes, drawn)
  }
}

pub proof fn remembering_is_sound(
  borders: Borders,
  earlier: Borders,
  key: u64?,
  node: NodeId,
  nodes: Pool,
  drawn: Layer,
  before: NodeId,
  square: Square,
) {
  require earlier.is_sound(nodes, drawn), borders.has_added(earlier, key, node)
  require drawn.area.touches(square), drawn.is_on_square(nodes, before, node, square)
  require if key is some(known) {
    is_key(known, borders.width, borders.height, drawn.area, before, square)
  }

  claim borders.is_sound(nodes, drawn)

  (width, height) = (borders.width, borders.height)
  unfold earlier.is_sound(nodes, drawn)
  unfold borders.is_sound(nodes, drawn)
  if key is some(known) {
    prove u16.wrap(known) == before by {
      unfold is_key(known, width, height, drawn.area, before, square)
    }

    prove every other: Square {
      if drawn.area.touches(other)
          and other.level == square.level
          and is_key(known, width, height, drawn.area, before, other) {
        drawn.is_on_square(nodes, before, node, other)
      }
    } by {
      same_key_lies_alike(known, width, height, drawn.area, before, square, other)
      layer.draws_alike(drawn, width, height, nodes, node, before, square, before, other)
    }

    unfold suits(node, known, width, height, nodes, drawn)
  }
}

proof fn same_key_lies_alike(
  key: u64,
  width: Period,
  height: Period,
  area: Area,
  before: NodeId,
  a: Square,
  b: Square,
) {
  require area.touches(a), area.touches(b), a.level == b.level
  require is_key(key, width, height, area, before, a), is_key(key, width, height, area, before, b)
  claim layer.lie_alike(a.x - area.left, b.x - area.left, side_at(a.level), area.width(), width)
  claim layer.lie_alike(a.y - area.top, b.y - area.top, side_at(a.level), area.height(), height)

  unfold is_key(key, width, height, area, before, a)
  unfold is_key(key, width, height, area, before, b)

  // Squares of one level don't overlap, so only one row or column of them lies across each side.
  geometry.same_start(a.level, min(a.x, b.x), max(a.x, b.x))
  geometry.same_start(a.level, min(a.y, b.y), max(a.y, b.y))
}
