// Covers an area with one color.
import ./block
import ./borders { Borders }
import ./geometry { Area, Square }
import ./layer { Layer }
import ./leaf { Color }
import ./pool { Level, NodeId, Pool, no_node, root_level }
import ./rebuilding { Painter }

// Returns the new root, or none if the pool runs out.
pub simd fn fill(edit nodes: Pool, root: NodeId, area: Area, color: Color) -> NodeId? {
  var filling = Filling { area, color, borders: Borders.new(area, 1, 1) }
  rebuilding.around(edit filling, edit nodes, root, area)
}

type Filling {
  area: Area,
  color: Color,

  // The square of each level that has only this color, once it has been built.
  solids: [NodeId; root_level + 1] = [no_node; root_level + 1],
  borders: Borders,
}

Filling is Painter {
  spec fn layer(self) -> Layer { Layer { area: @area, ink: :solid(@color) } }

  spec fn is_sound(self, _nodes: Pool) -> Bool { true }

  inline fn draw(edit self, edit nodes: Pool, before: NodeId, square: Square) -> NodeId? {
    if @area.covers(square) {
      known = @solids[square.level]
      if known != no_node { known } else { @build_solid(edit nodes, square.level) }
    } else if square.level > block.level {
      @draw_children(edit nodes, before, square)
    } else {
      mask = block.covered_by(@area, square)
      rebuilding.paint_block(edit nodes, before, block.solid(@color), mask)
    }
  }
}

simd fn Filling.draw_children(
  edit self,
  edit nodes: Pool,
  before: NodeId,
  square: Square,
) -> NodeId? {
  key = @borders.key_of(@area, before, square)
  if @borders.recall(key) is some(known) { return known }

  node = try rebuilding.children(edit self, edit nodes, before, square, @area.quadrants_in(square))
  @borders.remember(key, node)
  node
}

// Solid squares are only built as they're needed, since the finished tree may have none.
simd fn Filling.build_solid(edit self, edit nodes: Pool, level: Level) -> NodeId? {
  if @solids[leaf.level] == no_node { @solids[leaf.level] = try nodes.leaf(leaf.solid(@color)) }
  for above in leaf.level + 1..=level {
    if @solids[above] == no_node {
      @solids[above] = try nodes.branch(pool.pack([@solids[above - 1]; 4]))
    }
  }

  @solids[level]
}
