// Positions on the canvas, and how they map onto the quadtree. The origin is the top left cell.
import ./pool { Level, root_level }

pub const side = 1 << root_level

// A column or a row of the canvas.
pub type Coordinate = Int where 0 <= it < side

// Returns which child of a square at this level holds the cell.
pub inline fn quadrant_of(level: Level, x: Coordinate, y: Coordinate) -> Int {
  ((x >> (level - 1)) & 1) + 2 * ((y >> (level - 1)) & 1)
}
