// A canvas of 1,048,576 by 1,048,576 cells in 16 colors, which is held in less than a megabyte.
//
// The picture is a quadtree whose identical squares share a node, so what matters is how many
// different squares it has, and not how much of the canvas it covers.

pub module

import ./tree/drawing
import ./tree/geometry { Coordinate }
import ./tree/leaf
import ./tree/pool { Capacity, NodeId, Pool }
import ./tree/reading

// The canvas's width and height. Cell (0, 0) is at the top left.
pub const side = geometry.side

// A number from 0 to 15. A new canvas has color 0 throughout.
pub type Color = leaf.Color

// A call that fails leaves the picture as it was.
pub type CanvasError = off_canvas | pool_full

CanvasError is Shown {
  fn text(self) -> Text {
    match self {
      :off_canvas => "that reaches outside the canvas"
      :pool_full => "the picture would have more distinct squares than the pool can hold"
    }
  }
}

pub type Canvas { nodes: Box<Pool>, root: NodeId }

pub fn Canvas.new() -> Canvas { Canvas.with_capacity(pool.max_capacity) }

fn Canvas.with_capacity(capacity: Capacity) -> Canvas {
  Canvas { nodes: Pool.new(capacity), root: pool.blank(pool.root_level) }
}

pub fn Canvas.color_at(self, x: Int, y: Int) -> Color fails CanvasError {
  reading.color_at(@nodes.value, @root, coordinate(x), coordinate(y))
}

pub fn Canvas.paint(edit self, x: Int, y: Int, color: Color) fails CanvasError {
  (column, row) = (coordinate(x), coordinate(y))
  @root =
    drawing.paint(edit @nodes.value, @root, column, row, color) else fail CanvasError.pool_full
}

fn coordinate(n: Int) -> Coordinate { Coordinate.of(n) else fail CanvasError.off_canvas }
