// The part of a pattern that isn't plain.
//
// A large pattern may meet the tree in hundreds of millions of ways. If it's a small sprite on a
// plain ground, nearly all of those miss the sprite, and a tiling needn't tell them apart.
import ../image { Image }
import ./borders { Period }
import ./geometry { Coordinate, side_at }
import ./layer { wrapped }
import ./leaf { Color }
import ./pool { Level }

part proofs/sprite

// A rectangle of a pattern, outside which every cell has the `ground` color.
pub data Sprite { columns: Span, rows: Span, ground: Color }

// Some of a pattern's columns or rows, of which there are `period` in all.
pub data Span { start: u32, size: u32, period: Period }

// Returns a sprite with no cells, which is to take in each row of the top left of a pattern.
pub fn Sprite.empty(pattern: Image, width: Period, height: Period) -> Sprite {
  // If either side is over 64, a sprite of 32 by 32 can cover only one of these three cells, so
  // the other two have the ground. A wrong guess only makes the sprite larger.
  (first, last) = (pattern.color_at(0, 0), pattern.color_at(width - 1, height - 1))
  Sprite {
    columns: Span { start: 0, size: 0, period: width },
    rows: Span { start: 0, size: 0, period: height },
    ground: if first == last { first } else { pattern.color_at(width / 2, height / 2) },
  }
}

// Grows the sprite, as little as it can, to enclose one more row of a pattern.
pub simd fn Sprite.take_in(edit self, pattern: Image, y: Size) {
  claim @columns.period == old @columns.period, @rows.period == old @rows.period
  claim if (old self).encloses(pattern, y) { @encloses(pattern, y + 1) }

  (first, last) = find_ends(pattern.row(y)[..@columns.period], @ground) else return
  @columns = @columns.including(first, last)
  @rows = @rows.including(y, y)
}

// Returns where the first and the last cells are that don't have the ground color.
inline fn find_ends(row: [Color], ground: Color) -> (Int, Int)? {
  claim every x, color in row {
    color == ground or (result is some((first, last)) and first <= x <= last)
  }

  (try row.find_where(color => color != ground), try row.find_last_where(color => color != ground))
}

inline fn Span.including(self, first: Int, last: Int) -> Span {
  start = if @size == 0 { first } else { min(@start, first) }
  Span { ..self, start: u32(start), size: u32(max(@start + @size, last + 1) - start) }
}

// Returns in how many ways a square of this level can overlap the span.
pub inline fn Span.overlap_count(self, level: Level) -> Int {
  claim result == @overlaps_at(level)

  @size + (1 << level) - 1
}

// Returns in which of those ways a square overlaps the span, counting from 0, if it starts `offset`
// cells into a tiling. Every square that misses the span gets the next number.
pub fn Span.overlap_of(self, offset: Coordinate, level: Level) -> u32 {
  claim result == @overlap_at(offset, level)

  // In the first way, the square's last column or row is the span's first.
  last = offset + (1 << level) - 1
  min(u32(last - @start + @period) % @period, u32(@overlap_count(level)))
}
