// Covers an area with one color.
import ./block
import ./borders { Borders }
import ./geometry { Area, Coordinate, Square }
import ./layer { Edit, Layer }
import ./leaf { Color }
import ./pool { Level, NodeId, Pool, no_node, root_level }
import ./rebuilding { Painter }

pub data Fill { area: Area, color: Color }

pub Fill is Edit {
  spec fn intent(self) -> Layer { Layer { area: @area, ink: :solid(@color) } }

  simd fn build(self, edit nodes: Pool, root: NodeId) -> NodeId? {
    var filling = Filling { area: @area, color: @color, borders: Borders.new(@area, 1, 1) }
    rebuilding.around(edit filling, edit nodes, root)
  }
}

type Filling {
  area: Area,
  color: Color,
  solids: Solids = [no_node; root_level + 1],
  borders: Borders,
}

// The square of each level that has only one color, once it has been built.
type Solids = [NodeId; root_level + 1]

Filling is Painter {
  spec fn layer(self) -> Layer { Layer { area: @area, ink: :solid(@color) } }

  spec fn is_sound(self, nodes: Pool) -> Bool {
    are_solid(@solids, nodes, @color)
      and @borders.is_sound(nodes, @layer())
      and @borders.width == 1
      and @borders.height == 1
  }

  inline fn area(self) -> Area { @area }

  inline fn draw(edit self, edit nodes: Pool, before: NodeId, square: Square) -> NodeId? {
    node = if @area.covers(square) {
      known = @solids[square.level]
      if known != no_node { return known }
      build_solid(edit @solids, edit nodes, @color, square.level)
    } else {
      if square.level > block.level {
        // allow(may-not-terminate): each call is for a square one level down.
        return rebuilding.draw_children(edit self, edit nodes, before, square)
      }

      proof block.offsets_in(square)
      rebuilding.paint_block(
        edit nodes,
        before,
        block.solid(@color),
        block.covered_by(@area, square),
      )
    }

    node
  }

  inline fn borders(self) -> read Borders? { @borders }
  inline fn remember_border(edit self, key: u64?, node: NodeId) { @borders.remember(key, node) }
}

// Solid squares are only built as they're needed, since the finished tree may have none.
simd fn build_solid(edit solids: Solids, edit nodes: Pool, color: Color, level: Level) -> NodeId? {
  proved require nodes.is_valid(), are_solid(solids, nodes, color)
  claim nodes.is_valid(), nodes.extends(old nodes)
  claim if result is some(id) {
    are_solid(solids, nodes, color) and nodes.level_of(id) == level and nodes.is_solid(id, color)
  }

  if solids[leaf.level] == no_node { solids[leaf.level] = try solid_leaf(edit nodes, color) }
  for above in leaf.level + 1..level + 1 {
    invariant nodes.is_valid(),
      nodes.extends(old nodes),
      are_solid(solids, nodes, color),
      solids[above - 1] != no_node

    if solids[above] == no_node { solids[above] = try four_of(edit nodes, solids[above - 1]) }
  }

  solids[level]
}

spec fn are_solid(solids: Solids, nodes: Pool, color: Color) -> Bool {
  every level: Level {
    solids[level] == no_node
      or (nodes.level_of(solids[level]) == level and nodes.is_solid(solids[level], color))
  }
}

inline fn solid_leaf(edit nodes: Pool, color: Color) -> NodeId? {
  proved require nodes.is_valid()
  claim nodes.is_valid(), nodes.extends(old nodes)
  claim if result is some(id) {
    id != no_node and nodes.level_of(id) == leaf.level and nodes.is_solid(id, color)
  }

  id = try nodes.leaf(leaf.solid(color))
  prove every x: Coordinate {
    every y: Coordinate { nodes.color(id, x, y) == color }
  } by {
    prove leaf.color_at(leaf.solid(color), x % 4, y % 4) == color
  }

  id
}

inline fn four_of(edit nodes: Pool, child: NodeId) -> NodeId? {
  proved require nodes.is_valid(), leaf.level <= nodes.level_of(child) < root_level
  claim nodes.is_valid(), nodes.extends(old nodes)
  claim if result is some(id) {
    id != no_node
      and nodes.level_of(id) == nodes.level_of(child) + 1
      and (every x: Coordinate {
        every y: Coordinate { nodes.color(id, x, y) == (old nodes).color(child, x, y) }
      })
  }

  id = try nodes.branch(pool.pack([child; 4]))
  proof pool.parts_of(nodes, id)
  proof pool.colors_of(nodes, nodes.word(id), nodes.level_of(id))
  id
}
