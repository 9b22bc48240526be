// Covers an area with copies of a pattern.
//
// The area may have a trillion cells, so they can't be visited one by one. Instead each different
// square is built once, and remembered for the places where it comes up again.
import ../image { Image }
import ./geometry { Area, Square, whole_canvas }
import ./leaf { Leaf }
import ./pool { Level, NodeId, Pool, no_node, root_level }

// Returns the new root, or none if the pool runs out. The pattern starts at the area's top left.
pub fn tile(edit nodes: Pool, root: NodeId, area: Area, pattern: Image) -> NodeId? {
  require not pattern.cells.is_empty()

  var tiling = Tiling { area, pattern, inside: inside_grids(area, pattern), border: Map() }
  tiling.draw(edit nodes, root, whole_canvas)
}

// This holds the ids of nodes that no root reaches yet, so it mustn't be kept across a sweep.
type Tiling {
  area: Area,
  pattern: read Image,

  // The squares that are wholly inside the area, by level, starting with the leaves.
  inside: List<Grid>,

  // The squares that one of the area's sides passes through.
  border: Map<BorderKey, NodeId>,
}

// At any one level, the squares inside the area repeat every so many columns and rows. This has a
// place for each square of one such repeat, which holds `no_node` until the square is built.
type Grid { columns: Int, rows: Int, nodes: List<NodeId> }

// What decides a square on the border: the node that was there, which side of the area it's on, and
// how far into the pattern it starts along that side.
type BorderKey { before: NodeId, side: Side, phase: u32 }
type Side = top | bottom | left | right

fn inside_grids(area: Area, pattern: Image) -> List<Grid> {
  var grids = List<Grid>()
  for level in leaf.level..=root_level {
    columns = min(repeat_length(pattern.width, level), area.width() >> level)
    rows = min(repeat_length(pattern.height, level), area.height() >> level)
    if columns == 0 or rows == 0 { break }
    grids.push(Grid { columns, rows, nodes: List.filled(columns * rows, no_node) })
  }

  grids
}

// Returns how many squares in a line it takes to get back to the same place in the pattern. That's
// the pattern's length, divided by the largest factor that it shares with the squares' side.
fn repeat_length(length: Size, level: Level) -> Int {
  length >> min(length.trailing_zeros(), level)
}

fn Tiling.draw(edit self, edit nodes: Pool, before: NodeId, square: Square) -> NodeId? {
  if not @area.touches(square) { return before }

  // These are measured from the area's top left cell, as the pattern is.
  (x, y) = (square.x - @area.left, square.y - @area.top)
  has_all_columns = 0 <= x <= @area.width() - square.side()
  has_all_rows = 0 <= y <= @area.height() - square.side()

  if has_all_columns and has_all_rows {
    @draw_inside(edit nodes, square)
  } else if has_all_columns {
    side: Side = if y < 0 { :top } else { :bottom }
    @draw_border(edit nodes, BorderKey { before, side, phase: u32(x % @pattern.width) }, square)
  } else if has_all_rows {
    side: Side = if x < 0 { :left } else { :right }
    @draw_border(edit nodes, BorderKey { before, side, phase: u32(y % @pattern.height) }, square)
  } else {
    // There's only one square on each corner, so it isn't worth remembering.
    @build(edit nodes, before, square)
  }
}

inline fn Tiling.draw_inside(edit self, edit nodes: Pool, square: Square) -> NodeId? {
  grid = @inside[square.level - leaf.level]
  column = ((square.x - @area.left) >> square.level) % grid.columns
  row = ((square.y - @area.top) >> square.level) % grid.rows
  place = row * grid.columns + column
  if grid.nodes[place] != no_node { return grid.nodes[place] }

  // Every cell is painted over, so what was there before doesn't matter.
  // allow(may-not-terminate): each call is for a square one level down, so there are 19 at most.
  node = try @build(edit nodes, pool.blank(square.level), square)
  @inside[square.level - leaf.level].nodes[place] = node
  node
}

inline fn Tiling.draw_border(
  edit self,
  edit nodes: Pool,
  key: BorderKey,
  square: Square,
) -> NodeId? {
  if @border.get(key) is some(known) { return known }

  node = try @build(edit nodes, key.before, square)
  @border[key] = node
  node
}

simd fn Tiling.build(edit self, edit nodes: Pool, before: NodeId, square: Square) -> NodeId? {
  if square.level == leaf.level { return nodes.leaf(@paint_leaf(nodes.cells(before), square)) }

  var children = nodes.children(before)
  for quadrant in 0..4 {
    children[quadrant] = try @draw(edit nodes, children[quadrant], square.child(quadrant))
  }

  nodes.branch(pool.pack(children))
}

fn Tiling.paint_leaf(self, before: Leaf, square: Square) -> Leaf {
  var cells = before
  @area.each_cell_in(square, (column, row) => {
    x = (square.x + column - @area.left) % @pattern.width
    y = (square.y + row - @area.top) % @pattern.height
    cells = leaf.with_color(cells, column, row, @pattern.color_at(x, y))
  })

  cells
}
