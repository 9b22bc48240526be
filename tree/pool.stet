// A fixed pool of quadtree nodes, in which each distinct square is stored once.
//
// A node is one 64-bit word, which holds either a leaf's cells or the ids of four children. It
// never changes once it's made. Every node is looked up before it's made, so two squares look the
// same exactly when their ids are equal.
//
// A node that nothing reaches stays in the table, where it can be found and used again, until a
// sweep frees it. The sweep goes by reference counts, which are exact because a tree has no cycles.
// So its work depends on how much it frees. Marking all the live nodes instead would cost as much
// to free twenty nodes as to free them all, and a nearly full pool is swept on nearly every edit.
import masks
import ./leaf { Leaf }
import ./lookup { Lookup }

pub type NodeId = u16

// A square at level n has 2^n cells on a side, and its children are at level n - 1.
pub const root_level = 20
pub type Level = Int where leaf.level <= it <= root_level

// In the order top left, top right, bottom left, bottom right.
pub type Children = [NodeId; 4]
pub type Quadrant = Int where 0 <= it < 4

// Each array has an entry for every u16, so looking up an id needs no range check.
const slot_count = 1 << 16

// This id is never given to a node.
pub const no_node: NodeId = 0

// Slots are handed out and checked for garbage in groups of 64, which have a word in each bitmap.
const group_count = slot_count / 64
type Group = Int where 0 <= it < group_count
type GroupSet = [u64; group_count / 64]

// A sweep frees this many nodes at a time, so that their reads of memory overlap.
const batch_size = 64

// The sweep starts on fewer than two batches of nodes. Each of the 18 generations below those has
// no more than one batch's children waiting, since the youngest are freed first.
const max_waiting = 2 * batch_size + 18 * 4 * batch_size

// A blank square of each level is always in the pool.
pub const blank_count = root_level - leaf.level + 1
pub const max_capacity = slot_count - 1
pub type Capacity = Int where blank_count <= it <= max_capacity

pub type Pool {
  words: [u64; slot_count] = [0; slot_count],

  // How many nodes have this one as a child, or for a root, how many holds it has. A parent counts
  // once even if it has the same child several times, which is why a u16 is enough.
  references: [u16; slot_count] = [0; slot_count],

  // A large Box starts on a cache line, and so do the table's buckets while this comes next.
  table: Lookup = Lookup {},

  // A bit for each free slot, apart from those in `ready`, and how many there are.
  free: [u64; group_count] = [0; group_count],
  free_count: Int = 0,

  // A bit for each word of `free` that isn't 0.
  groups_with_room: GroupSet = [0; group_count / 64],

  // The free slots of the group that's being handed out. The groups before it have none.
  ready: u64 = 0,
  ready_group: Group = 0,

  // A bit for each group in which a node has been made or released since the last sweep. A node
  // with no references is always in one of these.
  suspects: GroupSet = [0; group_count / 64],

  // A sweep's stack of nodes to free.
  waiting: [NodeId; max_waiting] = [no_node; max_waiting],
  capacity: Capacity = max_capacity,
}

pub fn Pool.new(capacity: Capacity) -> Box<Pool> {
  var pool = Box.of(Pool {})
  pool.set_up(capacity)
  pool
}

fn Pool.set_up(edit self, capacity: Capacity) {
  for group in 0..=capacity / 64 {
    @free[group] = u64.max_value() >> max(64 * group + 63 - capacity, 0)
  }

  @free[0] &= ~1
  (@capacity, @free_count) = (capacity, capacity)
  @find_groups_with_room()

  // Slots that aren't to be used have a reference, so that a sweep doesn't take them for garbage.
  @references[no_node] = 1
  for id in capacity + 1..(capacity + 1).round_up(64) { @references[id] = 1 }

  // The slots are handed out in order, which gives the ids that `blank` expects.
  _ = @leaf(0)
  for level in leaf.level + 1..=root_level { _ = @branch(pack([blank(level - 1); 4])) }
  @hold(blank(root_level))
}

// Returns the square that has color 0 throughout.
pub inline fn blank(level: Level) -> NodeId { u16(level - leaf.level + 1) }

// Returns how many more nodes can be made before a sweep.
pub inline fn Pool.room(self) -> Int { @free_count + @ready.count_ones() }

pub inline fn Pool.used(self) -> Int { @capacity - @room() }

pub inline fn Pool.word(self, id: NodeId) -> u64 { @words[id] }

pub inline fn Pool.child(self, id: NodeId, quadrant: Quadrant) -> NodeId {
  child_in(@words[id], quadrant)
}

pub inline fn Pool.children(self, id: NodeId) -> Children { unpack(@words[id]) }

pub inline fn child_in(word: u64, quadrant: Quadrant) -> NodeId {
  u16.wrap(word >> (16 * quadrant))
}

pub inline fn with_child(word: u64, quadrant: Quadrant, child: NodeId) -> u64 {
  (word & ~(u64(0xffff) << (16 * quadrant))) | (u64(child) << (16 * quadrant))
}

pub inline fn pack(children: Children) -> u64 {
  [a, b, c, d] = children
  u64(a) | (u64(b) << 16) | (u64(c) << 32) | (u64(d) << 48)
}

inline fn unpack(word: u64) -> Children {
  [u16.wrap(word), u16.wrap(word >> 16), u16.wrap(word >> 32), u16.wrap(word >> 48)]
}

// Starts to fetch the part of the table that a lookup of this word will need.
pub inline fn Pool.prefetch(self, word: u64) { @table.prefetch(word) }

// Returns the node with these cells, or none if it's new and there's no room for it.
pub inline fn Pool.leaf(edit self, cells: Leaf) -> NodeId? {
  key = lookup.key_of(cells, is_leaf: true)
  @table.find(key, id => @words[id] == cells) else @add(key, cells)
}

// Returns the node with these packed children, or none if it's new and there's no room for it.
pub inline fn Pool.branch(edit self, word: u64) -> NodeId? {
  key = lookup.key_of(word, is_leaf: false)
  if @table.find(key, id => @words[id] == word) is some(existing) { return existing }

  id = try @add(key, word)

  // All four counts are read before any is written, so a child that's repeated counts once.
  [a, b, c, d] = unpack(word)
  counts = [Int(@references[a]), Int(@references[b]), Int(@references[c]), Int(@references[d])]
  @references[a] = u16(counts[0] + 1)
  @references[b] = u16(counts[1] + 1)
  @references[c] = u16(counts[2] + 1)
  @references[d] = u16(counts[3] + 1)
  id
}

inline fn Pool.add(edit self, key: lookup.Key, word: u64) -> NodeId? {
  if @ready == 0 and not @open_next_group() { return none }

  id = u16(64 * @ready_group + @ready.trailing_zeros())
  @ready = masks.clear_first_set_bit(@ready)
  @words[id] = word
  @table.insert(key, id)
  id
}

// Returns false if there are no free slots.
simd fn Pool.open_next_group(edit self) -> Bool {
  if @free_count == 0 { return false }

  var i = @ready_group / 64
  while @groups_with_room[i] == 0 { i += 1 }
  @ready_group = 64 * i + @groups_with_room[i].trailing_zeros()
  @groups_with_room[i] = masks.clear_first_set_bit(@groups_with_room[i])
  @ready = replace(edit @free[@ready_group], 0)
  @free_count -= @ready.count_ones()
  @suspect(@ready_group)
  true
}

// Keeps a root, and all that it reaches, from being swept until it has been released.
pub inline fn Pool.hold(edit self, root: NodeId) { @references[root] += 1 }

pub inline fn Pool.holds_on(self, root: NodeId) -> Int { @references[root] }

pub inline fn Pool.release(edit self, root: NodeId) {
  @references[root] -= 1
  @suspect(root / 64)
}

inline fn Pool.suspect(edit self, group: Group) { @suspects[group / 64] |= u64(1) << (group % 64) }

// Frees every node that no held root reaches. Any other id that the caller has is then invalid.
pub simd fn Pool.sweep(edit self) {
  @free[@ready_group] |= @ready
  @free_count += @ready.count_ones()
  (@ready, @ready_group) = (0, 0)

  var count = 0
  for i in 0..@suspects.size {
    each_bit(replace(edit @suspects[i], 0), bit => {
      group: Group = 64 * i + bit
      unreferenced = masks.bitmask_x64(k => @references[64 * group + k] == 0)
      each_bit(unreferenced & ~@free[group], k => {
        @waiting[count] = u16(64 * group + k)
        count += 1
      })

      if count >= batch_size { @free_waiting(replace(edit count, 0)) }
    })
  }

  @free_waiting(count)
  @find_groups_with_room()
}

simd fn Pool.find_groups_with_room(edit self) {
  for i in 0..@groups_with_room.size {
    @groups_with_room[i] = masks.bitmask_x64(k => @free[64 * i + k] != 0)
  }
}

// Frees the first nodes in `waiting`, and any of their descendants that nothing else refers to.
// Which nodes are branches and which children die can't be predicted, so each is written to a list
// regardless, and the list only grows if it belongs there.
simd fn Pool.free_waiting(edit self, first_count: Size) {
  var count = first_count, branches = [no_node; batch_size], children = [no_node; 4 * batch_size]
  while count > 0 {
    size = min(count, batch_size)
    count -= size
    @free_count += size

    batch = @waiting[count..count + size]
    for id in batch {
      @table.prefetch(@words[id])
      @free[id / 64] |= u64(1) << (id % 64)
    }

    var branch_count = 0
    for id in batch {
      branches[branch_count] = id
      branch_count += Int(@table.remove(@words[id], id))
    }

    for i in 0..branch_count by 4 {
      var words = [u64(0); 4], ids = [no_node; 16]
      for k in 0..4 { words[k] = @words[branches[i + k]] }
      for k in 0..16 { ids[k] = u16.wrap(words[k / 4] >> (16 * (k % 4))) }
      distinct = without_repeats(ids)
      for k in 0..16 { children[4 * i + k] = distinct[k] }
    }

    // The repeats count down from here, and never reach 0.
    @references[no_node] = 4 * batch_size
    edit dead = @waiting[count..count + 4 * branch_count]
    var dead_count = 0
    for child in children[..4 * branch_count] {
      remaining = Int(@references[child]) - 1
      @references[child] = u16(remaining)
      dead[dead_count] = child
      dead_count += Int(remaining == 0)
    }

    count += dead_count
  }
}

// Takes four branches' children, and replaces each that's like an earlier sibling with `no_node`.
inline fn without_repeats(ids: [NodeId; 16]) -> [NodeId; 16] {
  var distinct = copy ids
  for back in 1..4 {
    var earlier = [no_node; 16]
    for k in 0..16 {
      earlier[k] = if k % 4 >= back { ids[k - back] } else { no_node }
    }

    for k in 0..16 {
      distinct[k] = if ids[k] == earlier[k] { no_node } else { distinct[k] }
    }
  }

  distinct
}

inline fn each_bit(mask: u64, visit: fn(Int)) {
  var rest = mask
  while rest != 0 {
    visit(rest.trailing_zeros())
    rest = masks.clear_first_set_bit(rest)
  }
}
