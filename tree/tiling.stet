// Covers an area with copies of a pattern.
//
// The area may have a trillion cells, so they can't be visited one by one. Instead each different
// square is built once, and remembered for the places where it comes up again. What's remembered
// includes nodes that no root reaches yet, so it mustn't be kept across a sweep.
import ../image { Image }
import ./block
import ./borders { Borders, Period }
import ./geometry { Area, Square }
import ./layer { Layer }
import ./leaf { Color }
import ./pool { Level, NodeId, Pool, no_node, root_level }
import ./rebuilding { Painter }

// Returns the new root, or none if the pool runs out. The pattern starts at the area's top left.
pub simd fn tile(edit nodes: Pool, root: NodeId, area: Area, pattern: Image) -> NodeId? {
  require not pattern.cells.is_empty()

  if area.width() == 0 or area.height() == 0 { return root }

  var tiling = Tiling.new(area, pattern)
  rebuilding.around(edit tiling, edit nodes, root, area)
}

type Tiling {
  area: Area,
  pattern: ProofOnly<Image>,
  width: Period,
  height: Period,

  // The pattern, continued for 7 more columns and rows, so that no block has to wrap around it.
  extended: Image,

  // The squares that are wholly inside the area. Each level's grid has a run of places here, which
  // hold `no_node` until their squares are built.
  inside: List<NodeId>,
  grids: [Grid; root_level + 1],
  borders: Borders,
}

// At any one level, the squares inside the area repeat every so many columns and rows.
data Grid { start: Int = 0, columns: Period = 1, rows: Period = 1 }

fn Tiling.new(area: Area, pattern: Image) -> Tiling {
  (width, height) = (min(pattern.width, area.width()), min(pattern.height, area.height()))
  var grids = [Grid {}; root_level + 1], size = 0
  for level in block.level..=root_level {
    columns = min(repeat_length(width, level), area.width() >> level)
    rows = min(repeat_length(height, level), area.height() >> level)
    if columns == 0 or rows == 0 { break }
    grids[level] = Grid { start: size, columns: u32(columns), rows: u32(rows) }
    size += columns * rows
  }

  Tiling {
    area,
    pattern: proof_only(pattern),
    width: u32(width),
    height: u32(height),
    extended: extend(pattern, width, height),
    inside: List.filled(size, no_node),
    grids,
    borders: Borders.new(area, u32(width), u32(height)),
  }
}

// Returns how many squares in a line it takes to get back to the same place in the pattern. That's
// the pattern's length, divided by the largest factor that it shares with the squares' side.
fn repeat_length(length: Size, level: Level) -> Int {
  length >> min(length.trailing_zeros(), level)
}

// Repeats the top left of a pattern, as far as a block that starts in it can reach.
fn extend(pattern: Image, width: Size, height: Size) -> Image {
  margin = block.side - 1
  stride = width + margin
  var cells: List<Color> = List.filled(stride * (height + margin), 0)
  for y in 0..height {
    edit row = cells[y * stride..][..stride]
    row[..width].copy_from(pattern.row(y)[..width])
    for x in 0..margin { row[width + x] = row[x] }
  }

  for y in 0..margin { cells.copy_items(y * stride, (height + y) * stride, stride) }
  image.of_cells(stride, height + margin, cells)
}

Tiling is Painter {
  spec fn layer(self) -> Layer { Layer { area: @area, ink: :tiles(@pattern) } }

  spec fn is_sound(self, _nodes: Pool) -> Bool { true }

  inline fn draw(edit self, edit nodes: Pool, before: NodeId, square: Square) -> NodeId? {
    place = @place_of(square)
    if place is some(at) and @inside[at] != no_node { return @inside[at] }

    node = try if square.level > block.level {
      @draw_children(edit nodes, before, square)
    } else {
      @draw_block(edit nodes, before, square)
    }

    if place is some(at) { @inside[at] = node }
    node
  }
}

simd fn Tiling.draw_children(
  edit self,
  edit nodes: Pool,
  before: NodeId,
  square: Square,
) -> NodeId? {
  key = @borders.key_of(@area, before, square)
  if @borders.recall(key) is some(known) { return known }

  node = try rebuilding.children(edit self, edit nodes, before, square, @area.quadrants_in(square))
  @borders.remember(key, node)
  node
}

inline fn Tiling.draw_block(self, edit nodes: Pool, before: NodeId, square: Square) -> NodeId? {
  (x, y) = (phase(square.x - @area.left, @width), phase(square.y - @area.top, @height))
  mask = block.covered_by(@area, square)
  rebuilding.paint_block(edit nodes, before, block.read(@extended, x, y), mask)
}

// Returns a square's place in `inside`, or none if it isn't wholly inside the area.
inline fn Tiling.place_of(self, square: Square) -> Int? {
  if not @area.covers(square) { return none }

  grid = @grids[square.level]
  column = u32((square.x - @area.left) >> square.level) % grid.columns
  row = u32((square.y - @area.top) >> square.level) % grid.rows
  grid.start + Int(row) * grid.columns + column
}

// Returns how far into a pattern a block starts. It may start up to 7 cells before the area does.
inline fn phase(offset: Int, period: Period) -> Int {
  u32(offset + block.side * Int(period)) % period
}
