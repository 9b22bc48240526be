// Why the squares that overlap a span in the same way can share a place in a tiling's grid.
part of sprite

// The first rows of a pattern have only the ground color outside the sprite.
pub spec fn Sprite.encloses(self, pattern: Image, row_count: Int) -> Bool {
  every y in 0..row_count {
    every x in 0..Int(@columns.period) {
      (@columns.has(x) and @rows.has(y)) or pattern.cell(x, y) == @ground
    }
  }
}

pub spec fn Span.has(self, at: Int) -> Bool { @start <= at < Int(@start) + @size }

pub spec fn Span.overlaps_at(self, level: Level) -> Int { @size + side_at(level) - 1 }

pub spec fn Span.overlap_at(self, offset: Int, level: Level) -> Int {
  min(wrapped(offset + side_at(level) - 1 - @start, @period), @overlaps_at(level))
}

// No column or row of a square is in the span.
pub spec fn Span.is_missed_by(self, offset: Int, level: Level) -> Bool {
  every at in offset..offset + side_at(level) { not @has(wrapped(at, @period)) }
}

// Two squares with the same number both miss the span, or start equally far into the pattern.
pub proof fn same_overlap(span: Span, a: Int, b: Int, level: Level) {
  require span.overlap_at(a, level) == span.overlap_at(b, level)
  claim (span.is_missed_by(a, level) and span.is_missed_by(b, level))
    or wrapped(a, span.period) == wrapped(b, span.period)

  // The last number is for the squares that miss.
  if span.overlap_at(a, level) != span.overlaps_at(level) {
    shift = side_at(level) - 1 - span.start
    layer.wraps_on(a + shift, -shift, span.period)
    layer.wraps_on(b + shift, -shift, span.period)
  }
}
