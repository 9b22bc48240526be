// Covers an area with one color, or with copies of a pattern.
//
// The area may have a trillion cells, so they can't be visited one by one. Instead each different
// square is built once, and remembered for the places where it comes up again. What's remembered
// includes nodes that no root reaches yet, so it mustn't be kept across a sweep.
import ../image { Image }
import ./block
import ./geometry { Area, Square }
import ./leaf { Color }
import ./pool { Level, NodeId, Pool, no_node, root_level }
import ./rebuilding

// Returns the new root, or none if the pool runs out.
pub simd fn fill(edit nodes: Pool, root: NodeId, area: Area, color: Color) -> NodeId? {
  var filling = Filling { area, color, borders: Borders.new(area, 1, 1) }
  rebuilding.around(edit nodes, root, area, (edit into, before, square) => {
    filling.draw(edit into, before, square)
  })
}

type Filling {
  area: Area,
  color: Color,

  // The square of each level that has only this color, once it has been built.
  solids: [NodeId; root_level + 1] = [no_node; root_level + 1],
  borders: Borders,
}

simd fn Filling.draw(edit self, edit nodes: Pool, before: NodeId, square: Square) -> NodeId? {
  key = @borders.key_of(@area, before, square)
  if @borders.recall(key) is some(known) { return known }

  touched = @area.quadrants_in(square)
  node = try rebuilding.children(
    edit nodes,
    before,
    square,
    touched,
    (edit into, old_child, child) => {
      if @area.covers(child) {
        known = @solids[child.level]
        if known != no_node { known } else { @build_solid(edit into, child.level) }
      } else if child.level > block.level {
        // allow(may-not-terminate): each call is for a square one level down.
        @draw(edit into, old_child, child)
      } else {
        rebuilding.paint_block(
          edit into,
          old_child,
          block.solid(@color),
          block.covered_by(@area, child),
        )
      }
    },
  )

  @borders.remember(key, node)
  node
}

simd fn Filling.build_solid(edit self, edit nodes: Pool, level: Level) -> NodeId? {
  if @solids[leaf.level] == no_node { @solids[leaf.level] = try nodes.leaf(leaf.solid(@color)) }
  for above in leaf.level + 1..=level {
    if @solids[above] == no_node {
      @solids[above] = try nodes.branch(pool.pack([@solids[above - 1]; 4]))
    }
  }

  @solids[level]
}

// Returns the new root, or none if the pool runs out. The pattern starts at the area's top left.
pub simd fn tile(edit nodes: Pool, root: NodeId, area: Area, pattern: Image) -> NodeId? {
  require not pattern.cells.is_empty()

  rebuilding.around(edit nodes, root, area, (edit into, before, square) => {
    var tiling = Tiling.new(area, pattern)
    tiling.draw(edit into, before, square)
  })
}

// The width or the height of as much of a pattern as an area has room for.
type Period = u32 where it >= 1

type Tiling {
  area: Area,
  width: Period,
  height: Period,

  // The pattern, continued for 7 more columns and rows, so that no block has to wrap around it.
  extended: Image,

  // The squares that are wholly inside the area. Each level's grid has a run of places here, which
  // hold `no_node` until their squares are built.
  inside: List<NodeId>,
  grids: [Grid; root_level + 1],
  borders: Borders,
}

// At any one level, the squares inside the area repeat every so many columns and rows.
data Grid { start: Int = 0, columns: Period = 1, rows: Period = 1 }

fn Tiling.new(area: Area, pattern: Image) -> Tiling {
  (width, height) = (min(pattern.width, area.width()), min(pattern.height, area.height()))
  var grids = [Grid {}; root_level + 1], size = 0
  for level in block.level..=root_level {
    columns = min(repeat_length(width, level), area.width() >> level)
    rows = min(repeat_length(height, level), area.height() >> level)
    if columns == 0 or rows == 0 { break }
    grids[level] = Grid { start: size, columns: u32(columns), rows: u32(rows) }
    size += columns * rows
  }

  Tiling {
    area,
    width: u32(width),
    height: u32(height),
    extended: extend(pattern, width, height),
    inside: List.filled(size, no_node),
    grids,
    borders: Borders.new(area, u32(width), u32(height)),
  }
}

// Returns how many squares in a line it takes to get back to the same place in the pattern. That's
// the pattern's length, divided by the largest factor that it shares with the squares' side.
fn repeat_length(length: Size, level: Level) -> Int {
  length >> min(length.trailing_zeros(), level)
}

// Repeats the top left of a pattern, as far as a block that starts in it can reach.
fn extend(pattern: Image, width: Size, height: Size) -> Image {
  margin = block.side - 1
  stride = width + margin
  var cells: List<Color> = List.filled(stride * (height + margin), 0)
  for y in 0..height {
    edit row = cells[y * stride..][..stride]
    row[..width].copy_from(pattern.row(y)[..width])
    for x in 0..margin { row[width + x] = row[x] }
  }

  for y in 0..margin { cells.copy_items(y * stride, (height + y) * stride, stride) }
  image.of_cells(stride, height + margin, cells)
}

simd fn Tiling.draw(edit self, edit nodes: Pool, before: NodeId, square: Square) -> NodeId? {
  key = @borders.key_of(@area, before, square)
  if @borders.recall(key) is some(known) { return known }

  touched = @area.quadrants_in(square)
  node = try rebuilding.children(
    edit nodes,
    before,
    square,
    touched,
    (edit into, old_child, child) => {
      place = @place_of(child)
      if place is some(at) and @inside[at] != no_node { return @inside[at] }

      // allow(may-not-terminate): each call is for a square one level down.
      drawn = try if child.level > block.level {
        @draw(edit into, old_child, child)
      } else {
        cells = block.read(
          @extended,
          phase(child.x - @area.left, @width),
          phase(child.y - @area.top, @height),
        )
        rebuilding.paint_block(edit into, old_child, cells, block.covered_by(@area, child))
      }

      if place is some(at) { @inside[at] = drawn }
      drawn
    },
  )

  @borders.remember(key, node)
  node
}

// Returns a square's place in `inside`, or none if it isn't wholly inside the area.
inline fn Tiling.place_of(self, square: Square) -> Int? {
  if not @area.covers(square) { return none }

  grid = @grids[square.level]
  column = u32((square.x - @area.left) >> square.level) % grid.columns
  row = u32((square.y - @area.top) >> square.level) % grid.rows
  grid.start + Int(row) * grid.columns + column
}

// Returns how far into a pattern a block starts. It may start up to 7 cells before the area does.
inline fn phase(offset: Int, period: Period) -> Int {
  u32(offset + block.side * Int(period)) % period
}

// Remembers the squares that one of an area's sides passes through.
type Borders { width: Period, height: Period, is_used: Bool, nodes: Map<u64, NodeId> = Map() }

// Smaller squares are about as quick to draw again, and along a shorter side few of them repeat.
const min_border_level = 5
const min_border_length = 128

fn Borders.new(area: Area, width: Period, height: Period) -> Borders {
  Borders { width, height, is_used: max(area.width(), area.height()) >= min_border_length }
}

// Returns what decides a square on the border: the node that was there, which side of the area it's
// on, and how far into the pattern it starts along that side. Returns none for any other square.
inline fn Borders.key_of(self, area: Area, before: NodeId, square: Square) -> u64? {
  if not @is_used or square.level < min_border_level { return none }

  // These are measured from the area's top left cell, as the pattern is.
  (x, y) = (square.x - area.left, square.y - area.top)
  has_all_columns = 0 <= x <= area.width() - square.side()
  has_all_rows = 0 <= y <= area.height() - square.side()

  // There's only one square on each corner, so it isn't worth remembering.
  if has_all_columns == has_all_rows { return none }

  (along, is_first) = if has_all_columns {
    (u32(x) % @width, y < 0)
  } else {
    (u32(y) % @height, x < 0)
  }

  (u64(along) << 18) | (u64(has_all_columns) << 17) | (u64(is_first) << 16) | u64(before)
}

inline fn Borders.recall(self, key: u64?) -> NodeId? { @nodes.get(try key) }

inline fn Borders.remember(edit self, key: u64?, node: NodeId) {
  if key is some(known) { @nodes[known] = node }
}
