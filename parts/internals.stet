// The private steps that the calls in canvas.stet are made of.
part of canvas

const blank_root = pool.blank(pool.root_level)

// Makes an edit. Its tree is built beside the old one, and the root is switched last.
inline fn Canvas.apply(edit self, change: any Edit) {
  claim if fails { fails :pool_full and @has_picture_of(old self) }
  claim if succeeds {
    every x: Coordinate {
      every y: Coordinate {
        @cell(x, y) == (change.intent().color(x, y) else (old self).cell(x, y))
      }
    }
  }

  @settle()

  // With less room than a single cell can take, an attempt would nearly always be wasted.
  if @nodes.room() >= stroke.nodes_per_dot
      and change.build(edit @nodes.value, @root) is some(root) {
    return @set_root(root)
  }

  // An edit only sweeps here, outside any attempt, so no node can be taken from under `build`. The
  // sweep frees what a first attempt made, and this one starts again from the old root.
  @sweep()
  @set_root(change.build(edit @nodes.value, @root) else fail CanvasError.pool_full)
}

// Moves the pending cells into the tree.
inline fn Canvas.settle(edit self) {
  claim @is_settled(old self)

  // There's always room for them.
  claim no_room_for_pending never called

  if @pending.is_empty() { return }

  root = stroke.paint(edit @nodes.value, @root, @pending.dots()) else no_room_for_pending()
  @pending.clear()
  @set_root(root)
}

fn no_room_for_pending() -> never { panic("a cell is only left pending if there's room for it") }

// The picture is as it was, and all of it is in the tree.
spec fn Canvas.is_settled(self, earlier: Canvas) -> Bool {
  @pending.is_empty()
    and @has_picture_of(earlier)
    and (every x: Coordinate {
      every y: Coordinate { @nodes.color(@root, x, y) == earlier.cell(x, y) }
    })
}

inline fn Canvas.sweep(edit self) {
  proved require @pending.is_empty()
  claim @is_settled(old self)

  @nodes.sweep()
}

// Replaces the whole picture.
fn Canvas.set_root(edit self, root: NodeId) {
  proved require @nodes.has_root(root)
  claim @pending.is_empty(), @nodes.keeps_nodes_of(old @nodes)
  claim every x: Coordinate {
    every y: Coordinate { @cell(x, y) == (old @nodes).color(root, x, y) }
  }

  @pending.clear()
  @nodes.hold(root)
  @nodes.release(replace(edit @root, root))
}

// Returns the roots of a save's pictures. If they don't fit, it sweeps, which frees all that it
// made.
fn Canvas.try_unpack(edit self, saved: Contents) -> List<NodeId>? {
  proved require @pending.is_empty(), contents.follows_rules(saved.squares, saved.pictures)
  claim @is_settled(old self)
  claim if result is some(roots) {
    contents.shows_all(@nodes.value, roots, saved.squares, saved.pictures)
  }

  roots = unpacking.unpack(edit @nodes.value, saved)
  if roots is none { @sweep() }
  roots
}

// Takes a snapshot of each of these pictures.
fn Canvas.keep_all(edit self, roots: [NodeId]) -> List<Snapshot> {
  proved require every root in roots { @nodes.has_root(root) }
  claim @has_picture_of(old self), @has_releases_of(old self), @has_gained(result, old self)
  claim @nodes.keeps_nodes_of(old @nodes), result.size == roots.size
  claim every i, snapshot in result { @snapshots.root_of(snapshot) == roots[i] }

  var kept = List<Snapshot>()
  for i, root in roots {
    invariant kept.size == i, are_distinct(kept)
    invariant every k, snapshot in kept {
      @snapshots.root_of(snapshot) == roots[k] and (old @snapshots).root_of(snapshot) is none
    }

    invariant every other: Snapshot {
      kept.has(other) or @snapshots.root_of(other) == (old @snapshots).root_of(other)
    }

    kept.push(@snapshots.add(edit @nodes.value, root))
  }

  kept
}

fn Canvas.root_of(self, snapshot: Snapshot) -> NodeId {
  claim if succeeds { @nodes.has_root(result) }

  @snapshots.root_of(snapshot) else fail CanvasError.unknown_snapshot
}

fn contents_of(bytes: [u8]) -> Contents { encoding.decode(bytes) else fail CanvasError.damaged }

fn coordinate(n: Int) -> Coordinate { Coordinate.of(n) else fail CanvasError.off_canvas }

fn area_of(region: Region) -> Area { Area.of(region) else fail CanvasError.off_canvas }

fn viewport_area(region: Region, max_cells: Int) -> Area {
  area = area_of(region)
  if area.width() * area.height() > max_cells { fail CanvasError.too_large }
  area
}
