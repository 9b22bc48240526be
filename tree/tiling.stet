// Covers an area with copies of a pattern.
//
// The area may have a trillion cells, so they can't be visited one by one. Instead each different
// square is built once, and remembered for the places where it comes up again. What's remembered
// includes nodes that no root reaches yet, so it mustn't be kept across a sweep.
// layout.stet says which squares are the same.
import ../image { Image }
import ./block
import ./borders { Borders, Period }
import ./extension { Extension }
import ./geometry { Area, Square }
import ./layer { Edit, Layer, wrapped }
import ./layout { Layout }
import ./pool { NodeId, Pool, no_node }
import ./rebuilding { Painter }
import ./sprite { Sprite }

part proofs/tiling

// The pattern starts at the area's top left.
pub data Tile { area: Area, pattern: read Image } where not pattern.cells.is_empty()

pub Tile is Edit {
  spec fn intent(self) -> Layer { Layer { area: @area, ink: :tiles(@pattern) } }

  simd fn build(self, edit nodes: Pool, root: NodeId) -> NodeId? {
    if @area.width() == 0 or @area.height() == 0 { return root }

    var tiling = Tiling.new(@area, @pattern)
    rebuilding.around(edit tiling, edit nodes, root)
  }
}

type Tiling {
  pattern: ProofOnly<Image>,
  extended: Image,
  layout: Layout,

  // The squares that are wholly inside the area, by their places in the layout. A place holds
  // `no_node` until its square is built.
  inside: List<NodeId>,
  borders: Borders,
}

fn Tiling.new(area: Area, pattern: Image) -> Tiling {
  claim result.layout.area == area, identical(result.pattern, pattern), result.is_set_up()
  claim result.borders.is_new(result.layout.width, result.layout.height),
    every node in result.inside { node == no_node }

  var layout = Layout.new(area, pattern)
  (width, height) = (layout.width, layout.height)
  var extension = Extension.new(width, height)
  if layout.wants_sprite() {
    // Both take in each row while it's in the cache. A second pass is 10 to 20% slower.
    var sprite = Sprite.empty(pattern, width, height)
    for y in 0..Int(height) {
      extension.take_in(pattern, y)
      sprite.take_in(pattern, y)
    }

    layout.use_sprite_if_better(sprite, proof_only(pattern))
  } else {
    for y in 0..Int(height) { extension.take_in(pattern, y) }
  }

  Tiling {
    pattern: proof_only(pattern),
    extended: extension.finish(proof_only(pattern)),
    inside: List.filled(layout.size, no_node),
    layout,
    borders: Borders.new(area, width, height),
  }
}

Tiling is Painter {
  spec fn layer(self) -> Layer { @layout.tiled_with(@pattern) }

  spec fn is_sound(self, nodes: Pool) -> Bool {
    @is_set_up()
      and @borders.is_sound(nodes, @layer())
      and are_drawn(@inside, @layout, nodes, @layer())
  }

  inline fn area(self) -> Area { @layout.area }

  inline fn draw(edit self, edit nodes: Pool, before: NodeId, square: Square) -> NodeId? {
    place = @layout.place_of(square)
    if place is some(at) and @inside[at] != no_node { return @inside[at] }

    node = try if square.level > block.level {
      // allow(may-not-terminate): each call is for a square one level down.
      rebuilding.draw_children(edit self, edit nodes, before, square)
    } else {
      @draw_block(edit nodes, before, square)
    }

    if place is some(at) {
      spec earlier = @inside
      @inside[at] = node
      proof filling_a_place(self, earlier, nodes, node, square)
    }

    node
  }

  inline fn borders(self) -> read Borders? { @borders }
  inline fn remember_border(edit self, key: u64?, node: NodeId) { @borders.remember(key, node) }
}

inline fn Tiling.draw_block(self, edit nodes: Pool, before: NodeId, square: Square) -> NodeId? {
  proved require @is_sound(nodes),
    @layer().can_go_on(nodes, before, square),
    square.level == block.level
  claim nodes.is_valid(), nodes.extends(old nodes)
  claim if result is some(after) { @layer().is_on_square(nodes, before, after, square) }
  claim @is_sound(nodes)

  proof block.offsets_in(square)
  rebuilding.paint_block(
    edit nodes,
    before,
    @cells_at(square),
    block.covered_by(@layout.area, square),
  )
}

inline fn Tiling.cells_at(self, square: Square) -> block.Block {
  proved require @is_set_up()
  claim every row: block.Offset {
    every column: block.Offset {
      if @layer().color(square.x + column, square.y + row) is some(color) {
        block.color_in(result, column, row) == color
      }
    }
  } by {
    layer.wraps_on(square.x - @layout.area.left, column, @layout.width)
    layer.wraps_on(square.y - @layout.area.top, row, @layout.height)
  }

  block.read(
    @extended,
    phase(square.x - @layout.area.left, @layout.width),
    phase(square.y - @layout.area.top, @layout.height),
  )
}

// Returns how far into a pattern a block starts. It may start up to 7 cells before the area does.
inline fn phase(offset: Int, period: Period) -> Int {
  claim result == wrapped(offset, period)

  u32(offset + block.side * Int(period)) % period
}
