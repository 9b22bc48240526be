// Draws a straight line. Only the squares that it passes through are visited.
import ./block
import ./geometry { Area, Square }
import ./layer { Edit, Layer }
import ./leaf { Color }
import ./line { Line }
import ./pool { NodeId, Pool }
import ./rebuilding { Painter }

pub data Trace { line: Line, color: Color }

pub Trace is Edit {
  spec fn intent(self) -> Layer { Layer { area: @line.area, ink: :line(@line, @color) } }

  simd fn build(self, edit nodes: Pool, root: NodeId) -> NodeId? {
    var painter = copy self
    rebuilding.around(edit painter, edit nodes, root)
  }
}

Trace is Painter {
  spec fn layer(self) -> Layer { @intent() }

  // A trace remembers nothing.
  spec fn is_sound(self, _nodes: Pool) -> Bool { true }

  inline fn area(self) -> Area { @line.area }

  inline fn draw(edit self, edit nodes: Pool, before: NodeId, square: Square) -> NodeId? {
    if @line.misses(square) { return before }

    if square.level > block.level {
      // allow(may-not-terminate): each call is for a square one level down.
      return rebuilding.draw_children(edit self, edit nodes, before, square)
    }

    proof block.offsets_in(square)
    rebuilding.paint_block(edit nodes, before, block.solid(@color), block.crossed_by(@line, square))
  }
}
