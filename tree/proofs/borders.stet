// Why a remembered square is right wherever its key comes up again.
part of borders

pub spec fn Borders.is_new(self, width: Int, height: Int) -> Bool {
  @width == width and @height == height and @nodes.is_empty()
}

// Each node that's remembered is right for every square that has its key.
pub spec fn Borders.is_sound(self, nodes: Pool, drawn: Layer) -> Bool {
  opaque
  drawn.repeats(@width, @height)
    and (every key: u64 {
      if @nodes.get(key) is some(node) { suits(node, key, @width, @height, nodes, drawn) }
    })
}

spec fn suits(
  node: NodeId,
  key: u64,
  width: Period,
  height: Period,
  nodes: Pool,
  drawn: Layer,
) -> Bool {
  opaque
  before = u16.wrap(key)
  nodes.level_of(before) != pool.unused
    and (every square: Square {
      if drawn.area.touches(square)
          and square.level == nodes.level_of(before)
          and is_key(key, width, height, drawn.area, before, square) {
        drawn.is_on_square(nodes, before, node, square)
      }
    })
}

spec fn is_key(
  key: u64,
  width: Period,
  height: Period,
  area: Area,
  before: NodeId,
  square: Square,
) -> Bool {
  opaque
  (x, y) = (square.x - area.left, square.y - area.top)
  has_all_columns = 0 <= x <= area.width() - side_at(square.level)
  has_all_rows = 0 <= y <= area.height() - side_at(square.level)
  has_all_columns != has_all_rows
    and u16.wrap(key) == before
    and has_bit(key, 17) == has_all_columns
    and has_bit(key, 16) == (min(x, y) < 0)
    and key >> 18 == if has_all_columns { wrapped(x, width) } else { wrapped(y, height) }
}

spec fn Borders.has_added(self, earlier: Borders, key: u64?, node: NodeId) -> Bool {
  @width == earlier.width
    and @height == earlier.height
    and (every other: u64 {
      if other == key {
        @nodes.get(other) == node
      } else {
        @nodes.get(other) == earlier.nodes.get(other)
      }
    })
}

pub proof fn start_sound(borders: Borders, width: Int, height: Int, nodes: Pool, drawn: Layer) {
  require borders.is_new(width, height), drawn.repeats(width, height)
  claim borders.is_sound(nodes, drawn)
}

pub proof fn stay_sound(borders: Borders, nodes: Pool, earlier: Pool, drawn: Layer) {
  require borders.is_sound(earlier, drawn), nodes.extends(earlier)

  about borders.is_sound(earlier, drawn), borders.is_sound(nodes, drawn)
  claim borders.is_sound(nodes, drawn)
}

pub proof fn recall_is_right(
  borders: Borders,
  key: u64?,
  nodes: Pool,
  drawn: Layer,
  before: NodeId,
  square: Square,
) {
  require borders.is_sound(nodes, drawn), drawn.can_go_on(nodes, before, square)
  require if key is some(known) {
    is_key(known, borders.width, borders.height, drawn.area, before, square)
  }

  claim if borders.recall(key) is some(node) { drawn.is_on_square(nodes, before, node, square) }
}

pub proof fn remembering_is_sound(
  borders: Borders,
  earlier: Borders,
  key: u64?,
  node: NodeId,
  nodes: Pool,
  drawn: Layer,
  before: NodeId,
  square: Square,
) {
  require earlier.is_sound(nodes, drawn), borders.has_added(earlier, key, node)
  require drawn.area.touches(square), drawn.is_on_square(nodes, before, node, square)
  require if key is some(known) {
    is_key(known, borders.width, borders.height, drawn.area, before, square)
  }

  claim borders.is_sound(nodes, drawn)

  (width, height) = (borders.width, borders.height)
  if key is some(known) {
    prove every other: Square {
      if drawn.area.touches(other)
          and other.level == square.level
          and is_key(known, width, height, drawn.area, before, other) {
        drawn.is_on_square(nodes, before, node, other)
      }
    } by {
      same_key_lies_alike(known, width, height, drawn.area, before, square, other)
      layer.draws_alike(drawn, width, height, nodes, node, before, square, before, other)
    }
  }
}

proof fn same_key_lies_alike(
  key: u64,
  width: Period,
  height: Period,
  area: Area,
  before: NodeId,
  a: Square,
  b: Square,
) {
  require area.touches(a), area.touches(b), a.level == b.level
  require is_key(key, width, height, area, before, a), is_key(key, width, height, area, before, b)
  claim layer.lie_alike(a.x - area.left, b.x - area.left, side_at(a.level), area.width(), width)
  claim layer.lie_alike(a.y - area.top, b.y - area.top, side_at(a.level), area.height(), height)

  // Squares of one level don't overlap, so only one row or column of them lies across each side.
  geometry.same_start(a.level, min(a.x, b.x), max(a.x, b.x))
  geometry.same_start(a.level, min(a.y, b.y), max(a.y, b.y))
}
