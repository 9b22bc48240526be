// The terms that the claims in canvas.stet use, and two lemmas about them. A caller's own claims
// and proofs can use these too.
part of canvas

// The color that a cell has, which is what `color_at` and `view` are proved to read.
pub spec fn Canvas.cell(self, x: Coordinate, y: Coordinate) -> Color {
  stroke.last_color(@pending.dots(), x, y) else @nodes.color(@root, x, y)
}

// The same for a snapshot, or none if the canvas has no such snapshot.
pub spec fn Canvas.saved_cell(self, snapshot: Snapshot, x: Coordinate, y: Coordinate) -> Color? {
  @nodes.color(try @snapshots.root_of(snapshot), x, y)
}

pub spec fn Canvas.has(self, snapshot: Snapshot) -> Bool {
  @snapshots.root_of(snapshot) is not none
}

pub spec fn Canvas.has_released(self, snapshot: Snapshot) -> Bool {
  claim if result { not @has(snapshot) }

  @snapshots.is_released(snapshot)
}

// No snapshot that was released has come back.
pub spec fn Canvas.has_releases_of(self, earlier: Canvas) -> Bool {
  every snapshot: Snapshot {
    if earlier.has_released(snapshot) { @has_released(snapshot) }
  }
}

pub spec fn Canvas.has_picture_of(self, earlier: Canvas) -> Bool {
  every x: Coordinate {
    every y: Coordinate { @cell(x, y) == earlier.cell(x, y) }
  }
}

pub spec fn Canvas.has_snapshots_of(self, earlier: Canvas) -> Bool {
  identical(@snapshots, earlier.snapshots)
    and (every snapshot: Snapshot { @agrees_on(snapshot, earlier) })
}

pub spec fn Canvas.agrees_on(self, snapshot: Snapshot, earlier: Canvas) -> Bool {
  every x: Coordinate {
    every y: Coordinate {
      @saved_cell(snapshot, x, y) == earlier.saved_cell(snapshot, x, y)
    }
  }
}

// The bytes meet all the rules in FORMAT.md.
pub spec fn is_save(bytes: [u8]) -> Bool { encoding.is_save(bytes) }

// How many pictures a save has: the canvas's own, and one for each listed snapshot.
pub spec fn picture_count(bytes: [u8]) -> Int { encoding.pictures_in(bytes).size }

// The color that FORMAT.md gives a cell in one of a save's pictures. The canvas's own is number 0.
pub spec fn cell_in_save(bytes: [u8], picture: Int, x: Coordinate, y: Coordinate) -> Color {
  contents.cell(encoding.squares_in(bytes), encoding.pictures_in(bytes), picture, x, y)
}

// The snapshots show a save's pictures, from the `first` to the last.
pub spec fn Canvas.agrees_with_save(self, kept: [Snapshot], bytes: [u8], first: Int) -> Bool {
  first + kept.size == picture_count(bytes)
    and (every i, snapshot in kept {
      every x: Coordinate {
        every y: Coordinate {
          @saved_cell(snapshot, x, y) == cell_in_save(bytes, first + i, x, y)
        }
      }
    })
}

// These snapshots are new and all different, and every other is as it was.
pub spec fn Canvas.has_gained(self, added: [Snapshot], earlier: Canvas) -> Bool {
  are_distinct(added)
    and (every snapshot in added { not earlier.has(snapshot) })
    and (every other: Snapshot { added.has(other) or @agrees_on(other, earlier) })
}

pub spec fn are_distinct(kept: [Snapshot]) -> Bool {
  every j in 0..kept.size {
    every i in 0..j { kept[i] != kept[j] }
  }
}

pub spec fn is_in(region: Region, x: Int, y: Int) -> Bool {
  0 <= x - region.x < region.width and 0 <= y - region.y < region.height
}

pub spec fn is_on_canvas(region: Region) -> Bool {
  0 <= region.x <= region.x + region.width <= side
    and 0 <= region.y <= region.y + region.height <= side
}

// The cell at (column, row) is on the line from (x, y) to (to_x, to_y), by the rule on lines in
// NOTES.md.
pub spec fn is_on_line(
  x: Coordinate,
  y: Coordinate,
  to_x: Coordinate,
  to_y: Coordinate,
  column: Coordinate,
  row: Coordinate,
) -> Bool {
  line.is_between(x, y, to_x, to_y, column, row)
}

// It's the same line whichever end comes first.
pub proof fn line_is_reversible(x: Coordinate, y: Coordinate, to_x: Coordinate, to_y: Coordinate) {
  claim every column: Coordinate {
    every row: Coordinate {
      is_on_line(x, y, to_x, to_y, column, row) == is_on_line(to_x, to_y, x, y, column, row)
    }
  } by {
    line.is_same_from_either_end(x, y, to_x, to_y, column, row)
  }
}

// No two of a canvas's nodes describe the same square.
pub proof fn stores_each_square_once(art: Canvas, a: NodeId, b: NodeId) {
  claim if art.nodes.level_of(a) != pool.unused and art.nodes.look_alike(a, b) { a == b }

  pool.stores_each_square_once(art.nodes.value, a, b)
}
