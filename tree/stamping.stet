// Draws an image once.
import ../image { Image }
import ./block
import ./geometry { Area, Square }
import ./layer { Edit, Layer }
import ./leaf { Color }
import ./pool { NodeId, Pool }
import ./rebuilding { Painter }

// An image and the area that it's to cover.
pub data Stamp { image: read Image, area: Area, transparent: Color? }
  where image.width == area.width() and image.height == area.height()

pub Stamp is Edit {
  spec fn intent(self) -> Layer { Layer { area: @area, ink: :stamp(@image, @transparent) } }

  simd fn build(self, edit nodes: Pool, root: NodeId) -> NodeId? {
    var painter = copy self
    rebuilding.around(edit painter, edit nodes, root)
  }
}

Stamp is Painter {
  spec fn layer(self) -> Layer { @intent() }

  // A stamp remembers nothing.
  spec fn is_sound(self, _nodes: Pool) -> Bool { true }

  inline fn area(self) -> Area { @area }

  inline fn draw(edit self, edit nodes: Pool, before: NodeId, square: Square) -> NodeId? {
    if square.level > block.level {
      // allow(may-not-terminate): each call is for a square one level down.
      return rebuilding.draw_children(edit self, edit nodes, before, square)
    }

    cells = block.read_overhanging(@image, square.x - @area.left, square.y - @area.top)
    var mask = block.covered_by(@area, square)
    if @transparent is some(color) { mask = block.without_color(mask, cells, color) }
    proof block.offsets_in(square)
    rebuilding.paint_block(edit nodes, before, cells, mask)
  }
}
