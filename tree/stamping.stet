// Draws an image once.
import ../image { Image }
import ./block
import ./geometry { Area, Square }
import ./layer { Edit, Layer }
import ./leaf { Color }
import ./pool { NodeId, Pool }
import ./rebuilding { Painter }

// An image and the area that it's to cover.
pub data Stamp { image: read Image, area: Area, transparent: Color? }
  where image.width == area.width() and image.height == area.height()

pub Stamp is Edit {
  spec fn intent(self) -> Layer { Layer { area: @area, ink: :stamp(@image, @transparent) } }

  simd fn build(self, edit nodes: Pool, root: NodeId) -> NodeId? {
    var painter = copy self
    rebuilding.around(edit painter, edit nodes, root, @area)
  }
}

Stamp is Painter {
  spec fn layer(self) -> Layer { @intent() }

  // A stamp remembers nothing.
  spec fn is_sound(self, _nodes: Pool) -> Bool { true }

  inline fn draw(edit self, edit nodes: Pool, before: NodeId, square: Square) -> NodeId? {
    // allow(may-not-terminate): each call is for a square one level down.
    if square.level > block.level { return @draw_children(edit nodes, before, square) }

    cells = block.read_overhanging(@image, square.x - @area.left, square.y - @area.top)
    var mask = block.covered_by(@area, square)
    if @transparent is some(color) { mask = block.without_color(mask, cells, color) }
    proof block.offsets_in(square)
    rebuilding.paint_block(edit nodes, before, cells, mask)
  }
}

simd fn Stamp.draw_children(
  edit self,
  edit nodes: Pool,
  before: NodeId,
  square: Square,
) -> NodeId? {
  proved require @is_sound(nodes),
    @layer().can_go_on(nodes, before, square),
    square.level > block.level
  claim nodes.is_valid(), nodes.extends(old nodes), identical(@layer(), (old self).layer())
  claim if result is some(after) {
    @is_sound(nodes) and @layer().is_on_square(nodes, before, after, square)
  }

  rebuilding.children(edit self, edit nodes, before, square, @area.quadrants_in(square))
}
