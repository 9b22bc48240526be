// Decides which of the squares inside a tiling's area share a place, and so are built only once.
//
// Each level has a grid of places. Two squares share a place when they have the same level, and
// the same column and row in its grid. They have the same column when either of these holds, and
// the same goes for rows:
// - They start at the same column of the pattern.
// - The grid's columns go by the pattern's sprite, and both squares miss the sprite's columns.
//
// So they either start at the same cell of the pattern, or have only the sprite's ground color.
import ../image { Image }
import ./block
import ./borders { Period }
import ./geometry { Area, Coordinate, Square, side_at }
import ./layer { Layer, wrapped }
import ./pool { Level, NodeId, Pool, root_level }
import ./sprite { Span, Sprite }

part proofs/layout

pub type Layout {
  pub readonly area: Area,

  // The size of the pattern, or of as much of it as the area has room for.
  pub readonly width: Period,
  pub readonly height: Period,

  // Only a large pattern that's mostly plain has one.
  sprite: Sprite?,
  grids: [Grid; root_level + 1] = [Grid {}; root_level + 1],

  // How many places the grids have in all.
  pub readonly size: Size = 0,
}

// A level's places are numbered row by row, from `start`.
data Grid { start: Size = 0, columns: Period = 1, rows: Period = 1 }

// Lays out an area, which mustn't be empty, by the pattern's size alone.
pub inline fn Layout.new(area: Area, pattern: Image) -> Layout {
  claim result.area == area, result.suits(pattern)

  (width, height) = (min(pattern.width, area.width()), min(pattern.height, area.height()))
  var layout = Layout { area, width: u32(width), height: u32(height), sprite: none }
  layout.make_grids()
  layout
}

// If the blocks' grid has no more places than this, a tiling is quick whatever its pattern has, and
// looking for a sprite would only slow it.
const max_unsearched_places = 1 << 16

pub inline fn Layout.wants_sprite(self) -> Bool { @block_places() > max_unsearched_places }

// Lays the area out again by the pattern's sprite. A square's place takes longer to find that way,
// so the new layout is only kept if it saves at least half of the blocks' places.
pub fn Layout.use_sprite_if_better(edit self, sprite: Sprite, pattern: ProofOnly<Image>) {
  proved require @suits(pattern), @has_sprite_in(pattern, sprite)
  claim @suits(pattern), @area == old @area, @width == old @width, @height == old @height

  var other = Layout { area: @area, width: @width, height: @height, sprite }
  other.make_grids()
  if 2 * other.block_places() <= @block_places() { self = other }
}

inline fn Layout.block_places(self) -> Int {
  Int(@grids[block.level].columns) * @grids[block.level].rows
}

fn Layout.make_grids(edit self) {
  claim @has_grids(), identical(self, Layout { ..old self, grids: @grids, size: @size })

  shortest = min(@area.width(), @area.height())
  for level in block.level..root_level + 1 {
    invariant every lower in block.level..level {
      @has_grid(lower) and @grids[lower].end() <= @size
    }

    if shortest >> level == 0 { break }

    (columns, rows) = (@column_count(level), @row_count(level))
    @grids[level] = Grid { start: @size, columns: u32(columns), rows: u32(rows) }
    @size += columns * rows
  }
}

inline fn Layout.column_count(self, level: Level) -> Int {
  grid_length(@area.width(), @width, @sprite?.columns, level)
}

inline fn Layout.row_count(self, level: Level) -> Int {
  grid_length(@area.height(), @height, @sprite?.rows, level)
}

// A grid has a column for each square until the pattern comes round again, or the area ends. It
// goes by the sprite if that takes no more: a column for each way that a square can overlap the
// sprite's columns, and one for all the squares that miss them.
fn grid_length(length: Size, period: Period, span: Span?, level: Level) -> Int {
  count = min(repeat_length(period, level), length >> level)
  if span is some(known) { min(count, known.overlap_count(level) + 1) } else { count }
}

// Returns how many squares it takes to get back to the same column or row of the pattern. That's
// the pattern's length, divided by the largest factor that it shares with the squares' side.
fn repeat_length(period: Period, level: Level) -> Int {
  period >> min(period.trailing_zeros(), level)
}

// Returns a square's place, or none if it isn't wholly inside the area.
pub inline fn Layout.place_of(self, square: Square) -> Int? {
  claim if result is some(at) { @area.covers(square) and at == @place(square) }

  if not @area.covers(square) { return none }

  grid = @grids[square.level]
  column = index_of(square.x - @area.left, square.level, @sprite?.columns, grid.columns)
  row = index_of(square.y - @area.top, square.level, @sprite?.rows, grid.rows)
  grid.start + Int(row) * grid.columns + column
}

// Returns which of a grid's `count` columns or rows has the squares that start at an offset.
inline fn index_of(offset: Coordinate, level: Level, span: Span?, count: Period) -> u32 {
  claim result == index_in(offset, level, span, count)

  if span is some(known) and count > known.overlap_count(level) {
    return known.overlap_of(offset, level)
  }

  u32(offset >> level) % count
}
