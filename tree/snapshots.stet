// Keeps earlier versions of the picture. A version is just a root that's held in the pool.
import ./pool { NodeId, Pool }

// Names a version of a picture. It belongs to the canvas that took it, and to any copy that's made
// while the canvas has it.
pub type Snapshot { name: Name, slot: Int }

pub Snapshot is Equal

// The number tells one canvas's snapshots apart for certain, and the random mark tells them from
// other canvases'. Each snapshot draws its own mark, since a canvas's would be copied with it.
data Name { number: Int, mark: Int }

type Slot = kept(Name, NodeId) | vacant(Int?)

pub type Snapshots {
  // A slot has a snapshot's name and root, or else links to the next vacant slot.
  slots: List<Slot> = [],
  first_vacant: Int? = none,

  // Numbers aren't reused, so a snapshot that has been released can't lead to a later picture.
  next_number: Int = 0,

  // The pool counts holds in a u16, and there's no limit on the snapshots of one picture. So those
  // beyond `max_holds` are counted here instead.
  extra_holds: Map<NodeId, Int> = Map(),
}
  // A root that has any snapshots has a hold in the pool.
  claim every root: NodeId {
    if @extra_holds.get(root) is some(extra) { 0 < extra < count_of(@slots, root) }
  }
  claim every slot in @slots {
    if slot is :kept(name, _) { name.number < @next_number }
  }

spec fn count_of(slots: [Slot], root: NodeId) -> Int {
  slots.count(slot => slot is :kept(_, id) and id == root)
}

// How many of the pool's holds on a root belong to the snapshots.
pub spec fn Snapshots.holds(self, root: NodeId) -> Int {
  opaque

  claim result >= 0
  claim every snapshot: Snapshot { @root_of(snapshot) != root or result > 0 }

  count_of(@slots, root) - (@extra_holds.get(root) else 0)
}

// The snapshot's number has been given out, and nothing is kept under its name.
pub spec fn Snapshots.is_released(self, snapshot: Snapshot) -> Bool {
  snapshot.name.number < @next_number and @root_of(snapshot) is none
}

// This leaves the canvas room for its own holds.
const max_holds = 60_000

pub fn Snapshots.new() -> Snapshots {
  claim every id: NodeId { result.holds(id) == 0 }
  claim every snapshot: Snapshot { result.root_of(snapshot) is none }

  Snapshots {}
}

pub fn Snapshots.add(edit self, edit nodes: Pool, root: NodeId) -> Snapshot {
  proved require nodes.has_root(root), nodes.holds(root) - @holds(root) < max_holds
  claim nodes.is_valid(), nodes.keeps_nodes_of(old nodes), nodes.room() == (old nodes).room()
  claim every id: NodeId {
    nodes.holds(id) - @holds(id) == (old nodes).holds(id) - (old self).holds(id)
  }

  claim @root_of(result) == root, (old self).root_of(result) is none
  claim every other: Snapshot {
    other == result or @root_of(other) == (old self).root_of(other)
  }

  claim every other: Snapshot {
    if (old self).is_released(other) { @is_released(other) }
  }

  // No other snapshot, of any canvas, has more than 1 chance in 2^60 of being equal to this one.
  claim any Random.below(choices) returned mark { choices >= 1 << 60 and result.name.mark == mark }

  if nodes.holds_on(root) < max_holds { nodes.hold(root) } else { @extra_holds.increment(root) }

  name = Name { number: @next_number, mark: Random.below(Int.max_value()) }
  @next_number += 1
  slot = @first_vacant else {
    @slots.push(:kept(name, root))
    return Snapshot { name, slot: @slots.size - 1 }
  }

  :vacant(next) =
    replace(edit @slots[slot], :kept(name, root)) else panic("only vacant slots are linked")
  @first_vacant = next
  Snapshot { name, slot }
}

pub fn Snapshots.root_of(self, snapshot: Snapshot) -> NodeId? {
  :kept(name, root) = try @slots.get(snapshot.slot) else return none
  if name == snapshot.name { root } else { none }
}

// Returns false if there's no such snapshot.
pub fn Snapshots.remove(edit self, edit nodes: Pool, snapshot: Snapshot) -> Bool {
  proved require nodes.is_valid(), every id: NodeId { nodes.holds(id) >= @holds(id) }
  claim nodes.is_valid(), nodes.keeps_nodes_of(old nodes), nodes.room() == (old nodes).room()
  claim every id: NodeId {
    nodes.holds(id) - @holds(id) == (old nodes).holds(id) - (old self).holds(id)
  }

  claim result == ((old self).root_of(snapshot) is not none), @root_of(snapshot) is none
  claim every other: Snapshot {
    other == snapshot or @root_of(other) == (old self).root_of(other)
  }

  claim if result { @is_released(snapshot) } else { identical(self, old self) }
  claim every other: Snapshot {
    if (old self).is_released(other) { @is_released(other) }
  }

  root = @root_of(snapshot) else return false
  @slots[snapshot.slot] = :vacant(replace(edit @first_vacant, snapshot.slot))

  if edit @extra_holds.get(root) is some(count) {
    count -= 1
    if count == 0 { _ = @extra_holds.swap_remove(root) }
  } else {
    nodes.release(root)
  }

  true
}
