// Covers an area with copies of a pattern.
//
// The area may have a trillion cells, so they can't be visited one by one. Instead each different
// square is built once, and remembered for the places where it comes up again. What's remembered
// includes nodes that no root reaches yet, so it mustn't be kept across a sweep.
import ../image { Image }
import ./block
import ./borders { Borders, Period }
import ./geometry { Area, Coordinate, Square, side_at }
import ./layer { Edit, Layer, wrapped }
import ./leaf { Color }
import ./pool { Level, NodeId, Pool, no_node, root_level }
import ./rebuilding { Painter }
import ./sprite { Span, Sprite }

part proofs/tiling

// The pattern starts at the area's top left.
pub data Tile { area: Area, pattern: read Image } where not pattern.cells.is_empty()

pub Tile is Edit {
  spec fn intent(self) -> Layer { Layer { area: @area, ink: :tiles(@pattern) } }

  simd fn build(self, edit nodes: Pool, root: NodeId) -> NodeId? {
    if @area.width() == 0 or @area.height() == 0 { return root }

    var tiling = Tiling.new(@area, @pattern)
    rebuilding.around(edit tiling, edit nodes, root)
  }
}

type Tiling {
  area: Area,
  pattern: ProofOnly<Image>,
  width: Period,
  height: Period,

  // The pattern, continued for 7 more columns and rows, so that no block has to wrap around it.
  extended: Image,

  // Only a large pattern that's mostly plain has one.
  sprite: Sprite?,

  // The squares that are wholly inside the area. Each level's grid has a run of places here, which
  // hold `no_node` until their squares are built.
  inside: List<NodeId>,
  grids: Grids,
  borders: Borders,
}

// At any one level, the squares inside the area repeat every so many columns and rows. If it makes
// the grid smaller, there's instead a column for each way that a square can overlap the sprite's
// columns, and one for all the squares that miss them. The same goes for rows.
data Grid { start: Size = 0, columns: Period = 1, rows: Period = 1 }

type Grids = [Grid; root_level + 1]

// Returns each level's grid, and how many places they have in all.
fn lay_out(area: Area, width: Period, height: Period, sprite: Sprite?) -> (Grids, Size) {
  claim are_laid_out(result.0, area, width, height, sprite)

  var grids = [Grid {}; root_level + 1], size = 0
  for level in block.level..root_level + 1 {
    invariant are_laid_out_below(level, grids, area, width, height, sprite)
    invariant every lower in block.level..level { grids[lower].end() <= size }

    if min(area.width(), area.height()) >> level == 0 {
      proof none_fit_above(min(area.width(), area.height()), level)
      break
    }

    columns = grid_length(area.width(), width, sprite?.columns, level)
    rows = grid_length(area.height(), height, sprite?.rows, level)
    grids[level] = Grid { start: size, columns: u32(columns), rows: u32(rows) }
    size += columns * rows
  }

  (grids, size)
}

fn Tiling.new(area: Area, pattern: Image) -> Tiling {
  claim result.area == area, identical(result.pattern, pattern), result.is_set_up()
  claim result.borders.is_new(result.width, result.height),
    every node in result.inside { node == no_node }

  width: Period = u32(min(pattern.width, area.width()))
  height: Period = u32(min(pattern.height, area.height()))
  block_places = count_block_places(area, width, height, none)
  var sprite: Sprite? = none
  if block_places > max_unsearched_places { sprite = Sprite.empty(pattern, width, height) }
  extended = extend(pattern, width, height, edit sprite)

  // A square's place takes longer to find with a sprite, so it has to save at least half of them.
  if sprite is not none and 2 * count_block_places(area, width, height, sprite) > block_places {
    sprite = none
  }

  (grids, size) = lay_out(area, width, height, sprite)
  Tiling {
    area,
    pattern: proof_only(pattern),
    width,
    height,
    extended,
    sprite,
    inside: List.filled(size, no_node),
    grids,
    borders: Borders.new(area, width, height),
  }
}

// If the blocks' grid has no more places than this, a tiling is quick whatever its pattern has, and
// looking for a sprite would only slow it.
const max_unsearched_places = 1 << 16

inline fn count_block_places(area: Area, width: Period, height: Period, sprite: Sprite?) -> Int {
  grid_length(area.width(), width, sprite?.columns, block.level)
    * grid_length(area.height(), height, sprite?.rows, block.level)
}

// Returns how many squares in a row it takes to get back to the same place in the pattern. That's
// the pattern's length, divided by the largest factor that it shares with the squares' side.
fn repeat_length(period: Period, level: Level) -> Int {
  period >> min(period.trailing_zeros(), level)
}

// A grid needs no more columns or rows than its area has room for.
fn grid_length(length: Size, period: Period, span: Span?, level: Level) -> Int {
  count = min(repeat_length(period, level), length >> level)
  if span is some(known) { min(count, known.overlap_count(level) + 1) } else { count }
}

// Repeats the top left of a pattern, as far as a block that starts in it can reach. A sprite
// takes in each row meanwhile, which costs little while the row is in the cache.
fn extend(pattern: Image, width: Size, height: Size, edit sprite: Sprite?) -> Image {
  require width > 0, height > 0
  proved require encloses(sprite, pattern, width, height, 0)
  claim encloses(sprite, pattern, width, height, height)
  claim continues(result.cells, result.width, height + margin, pattern, width, height)

  stride = width + margin
  var cells: List<Color> = List.filled(stride * (height + margin), 0)
  for y in 0..height + margin {
    invariant encloses(sprite, pattern, width, height, min(y, height))

    if y < height {
      extend_row(edit cells, pattern, width, y)
      if edit sprite is some(found) { found.take_in(pattern, y) }
    } else {
      proof layer.wraps_whole_turns(y - height, 1, height)
      copy_row(edit cells, stride, y - height, y)
    }
  }

  image.of_cells(stride, height + margin, cells)
}

const margin = block.side - 1

inline fn extend_row(edit cells: [Color], pattern: Image, width: Size, y: Size) {
  proved require width > 0
  claim image.has_rows_of(cells, old cells, width + margin, y)
  claim every x in 0..width + margin {
    image.cell_in(cells, width + margin, x, y) == pattern.cell(wrapped(x, width), y)
  }

  start = y * (width + margin)
  cells[start..start + width].copy_from(pattern.row(y)[..width])
  for x in width..width + margin {
    invariant cells.size == (old cells).size,
      start + x <= cells.size,
      every i in 0..start { cells[i] == (old cells)[i] }
    invariant every done in 0..x { cells[start + done] == pattern.cell(wrapped(done, width), y) }

    cells[start + x] = cells[start + x - width]
  }
}

inline fn copy_row(edit cells: [Color], stride: Size, from: Size, to: Size) {
  claim image.has_rows_of(cells, old cells, stride, to)
  claim every x in 0..stride {
    image.cell_in(cells, stride, x, to) == image.cell_in(old cells, stride, x, from)
  }

  cells.copy_items(from * stride, to * stride, stride)
}

Tiling is Painter {
  spec fn layer(self) -> Layer { Layer { area: @area, ink: :tiles(@pattern) } }

  spec fn is_sound(self, nodes: Pool) -> Bool {
    @is_set_up()
      and @borders.is_sound(nodes, @layer())
      and are_drawn(@inside, @grids, @sprite, nodes, @layer())
  }

  inline fn area(self) -> Area { @area }

  inline fn draw(edit self, edit nodes: Pool, before: NodeId, square: Square) -> NodeId? {
    place = @place_of(square)
    if place is some(at) and @inside[at] != no_node { return @inside[at] }

    node = try if square.level > block.level {
      // allow(may-not-terminate): each call is for a square one level down.
      rebuilding.draw_children(edit self, edit nodes, before, square)
    } else {
      @draw_block(edit nodes, before, square)
    }

    if place is some(at) {
      spec earlier = @inside
      @inside[at] = node
      proof filling_a_place(
        @inside,
        earlier,
        @grids,
        @width,
        @height,
        @sprite,
        nodes,
        @layer(),
        before,
        node,
        square,
      )
    }

    node
  }

  inline fn borders(self) -> read Borders? { @borders }
  inline fn remember_border(edit self, key: u64?, node: NodeId) { @borders.remember(key, node) }
}

inline fn Tiling.draw_block(self, edit nodes: Pool, before: NodeId, square: Square) -> NodeId? {
  proved require @is_sound(nodes),
    @layer().can_go_on(nodes, before, square),
    square.level == block.level
  claim nodes.is_valid(), nodes.extends(old nodes)
  claim if result is some(after) { @layer().is_on_square(nodes, before, after, square) }
  claim @is_sound(nodes)

  proof block.offsets_in(square)
  rebuilding.paint_block(edit nodes, before, @cells_at(square), block.covered_by(@area, square))
}

inline fn Tiling.cells_at(self, square: Square) -> block.Block {
  proved require @is_set_up()
  claim every row: block.Offset {
    every column: block.Offset {
      if @layer().color(square.x + column, square.y + row) is some(color) {
        block.color_in(result, column, row) == color
      }
    }
  } by {
    layer.wraps_on(square.x - @area.left, column, @width)
    layer.wraps_on(square.y - @area.top, row, @height)
  }

  block.read(@extended, phase(square.x - @area.left, @width), phase(square.y - @area.top, @height))
}

// Returns a square's place in `inside`, or none if it isn't wholly inside the area.
inline fn Tiling.place_of(self, square: Square) -> Int? {
  claim if result is some(at) {
    @area.covers(square) and at == place_in(@grids, @area, @sprite, square)
  }

  if not @area.covers(square) { return none }

  grid = @grids[square.level]
  column = index_of(square.x - @area.left, square.level, @sprite?.columns, grid.columns)
  row = index_of(square.y - @area.top, square.level, @sprite?.rows, grid.rows)
  grid.start + Int(row) * grid.columns + column
}

// Returns which of a grid's `count` columns or rows has the squares that start at an offset.
inline fn index_of(offset: Coordinate, level: Level, span: Span?, count: Period) -> u32 {
  claim result == index_in(offset, level, span, count)

  if span is some(known) and count > known.overlap_count(level) {
    return known.overlap_of(offset, level)
  }

  u32(offset >> level) % count
}

// Returns how far into a pattern a block starts. It may start up to 7 cells before the area does.
inline fn phase(offset: Int, period: Period) -> Int {
  claim result == wrapped(offset, period)

  u32(offset + block.side * Int(period)) % period
}
