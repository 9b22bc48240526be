// Keeps earlier versions of the picture. A version is just a root that's held in the pool.
import ./pool { NodeId, Pool }

// Names a version of a canvas's picture. Nothing ties it to one canvas, so use it only with the
// canvas that it came from.
pub type Snapshot { number: Int }

pub Snapshot is Equal

pub type Snapshots {
  roots: Map<Int, NodeId> = Map(),

  // Numbers aren't reused, so a snapshot that has been released can't lead to a later picture.
  next_number: Int = 0,

  // How many snapshots have each root. They share one hold on it, since the pool counts holds in a
  // u16, and there's no limit on the snapshots of one picture.
  counts: Map<NodeId, Int> = Map(),
}

pub fn Snapshots.new() -> Snapshots { Snapshots {} }

pub fn Snapshots.add(edit self, edit nodes: Pool, root: NodeId) -> Snapshot {
  edit count = @counts.get_or_insert(root, 0)
  if count == 0 { nodes.hold(root) }
  count += 1

  number = @next_number
  @next_number += 1
  @roots[number] = root
  Snapshot { number }
}

pub fn Snapshots.root_of(self, snapshot: Snapshot) -> NodeId? { @roots.get(snapshot.number) }

// Returns false if there's no such snapshot.
pub fn Snapshots.remove(edit self, edit nodes: Pool, snapshot: Snapshot) -> Bool {
  root = @roots.swap_remove(snapshot.number) else return false
  edit count = @counts.get(root) else panic("every snapshot's root is counted")
  count -= 1
  if count == 0 {
    _ = @counts.swap_remove(root)
    nodes.release(root)
  }

  true
}
