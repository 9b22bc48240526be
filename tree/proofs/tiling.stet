// Why a square that was built for one place in a tiling is right wherever that place comes up.
part of tiling

spec fn Tiling.is_set_up(self) -> Bool {
  @layout.suits(@pattern)
    and @borders.width == @layout.width
    and @borders.height == @layout.height
    and extension.continues(@extended, @pattern, @layout.width, @layout.height)
}

// Each node in `inside` is right for every square that has its place.
spec fn are_drawn(inside: [NodeId], places: Layout, nodes: Pool, drawn: Layer) -> Bool {
  opaque
  every square: Square {
    node = inside.get(places.place(square)) else no_node
    if places.has(square) and node != no_node { drawn.is_shown_by(nodes, node, square) }
  }
}

proof fn stay_drawn(inside: [NodeId], places: Layout, nodes: Pool, earlier: Pool, drawn: Layer) {
  require are_drawn(inside, places, earlier, drawn), nodes.extends(earlier)

  about are_drawn(inside, places, earlier, drawn), are_drawn(inside, places, nodes, drawn)
  claim are_drawn(inside, places, nodes, drawn)
}

proof fn filling_a_place(
  tiling: Tiling,
  earlier: [NodeId],
  nodes: Pool,
  node: NodeId,
  square: Square,
) {
  spec places = tiling.layout
  spec drawn = places.tiled_with(tiling.pattern)
  spec place = places.place(square)

  require places.suits(tiling.pattern), are_drawn(earlier, places, nodes, drawn)
  require places.has(square), drawn.is_shown_by(nodes, node, square)
  require 0 <= place < earlier.size, tiling.inside == earlier.with_item_at(place, node)

  claim are_drawn(tiling.inside, places, nodes, drawn)

  prove every other: Square {
    if places.has(other) and places.place(other) == place { drawn.is_shown_by(nodes, node, other) }
  } by {
    layout.same_place_same_cells(places, tiling.pattern, nodes, node, square, other)
  }
}
