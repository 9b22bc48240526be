// Draws a straight line. Only the squares that it passes through are visited.
import ./block
import ./geometry { Square }
import ./layer { Edit, Layer }
import ./leaf { Color }
import ./line { Line }
import ./pool { NodeId, Pool }
import ./rebuilding { Painter }

pub data Trace { line: Line, color: Color }

pub Trace is Edit {
  spec fn intent(self) -> Layer { Layer { area: @line.area, ink: :line(@line, @color) } }

  simd fn build(self, edit nodes: Pool, root: NodeId) -> NodeId? {
    var painter = copy self
    rebuilding.around(edit painter, edit nodes, root, @line.area)
  }
}

Trace is Painter {
  spec fn layer(self) -> Layer { @intent() }

  // A trace remembers nothing.
  spec fn is_sound(self, _nodes: Pool) -> Bool { true }

  inline fn draw(edit self, edit nodes: Pool, before: NodeId, square: Square) -> NodeId? {
    if @line.misses(square) { return before }

    // allow(may-not-terminate): each call is for a square one level down.
    if square.level > block.level { return @draw_children(edit nodes, before, square) }

    proof block.offsets_in(square)
    rebuilding.paint_block(edit nodes, before, block.solid(@color), block.crossed_by(@line, square))
  }
}

simd fn Trace.draw_children(
  edit self,
  edit nodes: Pool,
  before: NodeId,
  square: Square,
) -> NodeId? {
  proved require @is_sound(nodes),
    @layer().can_go_on(nodes, before, square),
    square.level > block.level
  claim nodes.is_valid(), nodes.extends(old nodes), identical(@layer(), (old self).layer())
  claim if result is some(after) {
    @is_sound(nodes) and @layer().is_on_square(nodes, before, after, square)
  }

  rebuilding.children(edit self, edit nodes, before, square, @line.area.quadrants_in(square))
}
