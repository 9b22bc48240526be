import bytes

fn Pool.new_leaf(edit self, cells: Leaf) -> NodeId { @leaf(cells) else panic("the pool is full") }

fn Pool.new_branch(edit self, children: Children) -> NodeId {
  @branch(pack(children)) else panic("the pool is full")
}

fn Pool.find_leaf(self, cells: Leaf) -> NodeId? {
  @table.find(lookup.key_of(@table.seed, cells, is_leaf: true), id => @words[id] == cells)
}

// Returns leaves that all hash to the same bucket.
fn Pool.colliding_leaves(self, count: Size) -> List<Leaf> {
  var found = List<Leaf>(), cells: Leaf = 1
  while found.size < count {
    if lookup.home_of(@table.seed, cells) == lookup.home_of(@table.seed, 1) { found.push(cells) }
    cells += 1
  }

  found
}

test "the pool and its table fit in a megabyte" {
  expect bytes.memory_size(Pool.new(max_capacity)) is some(size) and size <= 1_000_000
}

test "a new pool has a blank square of each level" {
  pool = Pool.new(blank_count)
  expect pool.used() == blank_count and pool.word(blank(leaf.level)) == 0
  for level in 3..=root_level { expect pool.children(blank(level)) == [blank(level - 1); 4] }
}

test "a square that's made twice is stored once" {
  var pool = Pool.new(100)
  dot = pool.new_leaf(7)
  corner = pool.new_branch([dot, blank(2), blank(2), blank(2)])
  expect pool.leaf(7) == dot
  expect pool.branch(pack([dot, blank(2), blank(2), blank(2)])) == corner
  expect pool.used() == blank_count + 2
  expect pool.branch(pack([blank(2), dot, blank(2), blank(2)])) != corner
}

test "a leaf isn't mistaken for a branch with the same bits" {
  var pool = Pool.new(100)
  expect pool.new_leaf(pool.words[blank(3)]) != blank(3)
}

test "squares in the same bucket are told apart" {
  var pool = Pool.new(100)
  leaves = pool.colliding_leaves(3)
  ids = leaves.map(cells => pool.new_leaf(cells))
  expect ids.map(id => pool.word(id)) == leaves
  expect leaves.map(cells => pool.new_leaf(cells)) == ids
}

test "a full pool refuses a new square, and still finds the old ones" {
  var pool = Pool.new(max_capacity)
  for n in 1..=max_capacity - blank_count { _ = pool.new_leaf(u64(n)) }
  expect pool.leaf(u64.max_value()) is none
  for n in 1..=max_capacity - blank_count { expect pool.word(pool.new_leaf(u64(n))) == u64(n) }
  expect pool.used() == max_capacity
}

// Returns a root whose top left leaf has these cells, and which is blank elsewhere.
fn Pool.new_tree(edit self, cells: Leaf) -> NodeId {
  var node = @new_leaf(cells)
  for level in 3..=root_level {
    node = @new_branch([node, blank(level - 1), blank(level - 1), blank(level - 1)])
  }

  node
}

test "a sweep frees a tree once its last hold has been released" {
  var pool = Pool.new(100)
  root = pool.new_tree(1)
  pool.hold(root)
  pool.hold(root)
  _ = pool.new_tree(2)

  pool.release(root)
  pool.sweep()
  expect pool.used() == blank_count + 19 and pool.new_tree(1) == root

  pool.release(root)
  pool.sweep()
  expect pool.used() == blank_count
}

test "a released tree that's found again before a sweep is kept whole" {
  var pool = Pool.new(100)
  root = pool.new_tree(1)
  pool.hold(root)
  pool.release(root)
  pool.hold(pool.new_tree(1))
  pool.sweep()
  expect pool.used() == blank_count + 19 and pool.new_tree(1) == root
}

test "freeing a square leaves the others in its bucket" {
  var pool = Pool.new(100)
  leaves = pool.colliding_leaves(3)
  roots = leaves.map(cells => pool.new_tree(cells))
  dropped = each(0..3)
  for i, root in roots {
    if i != dropped { pool.hold(root) }
  }

  pool.sweep()
  for i, cells in leaves { expect (pool.find_leaf(cells) is none) == (i == dropped) }
}

test "a parent counts once, in however many quadrants it has the child" {
  var pool = Pool.new(100)
  leaves = [pool.new_leaf(1), pool.new_leaf(2), pool.new_leaf(3), pool.new_leaf(4)]
  children = [leaves[0], leaves[each(0..2)], leaves[each(0..3)], leaves[each(0..4)]]
  _ = pool.new_branch(children)
  for id in leaves {
    expect pool.references[id] == if children.has(id) { 1 } else { 0 }
  }

  pool.sweep()
  expect pool.used() == blank_count
}

test "a leaf can be in most quadrants of nearly every node in the pool" {
  var pool = Pool.new(max_capacity)
  common = pool.new_leaf(u64.max_value())
  for n in 1..=13_000 {
    other = pool.new_leaf(u64(n))
    for quadrant in 0..4 {
      var children = [common; 4]
      children[quadrant] = other
      _ = pool.new_branch(children)
    }
  }

  expect pool.references[common] == 52_000
  pool.sweep()
  expect pool.used() == blank_count
}

test "replacing a child gives the same node as building the branch whole" {
  var pool = Pool.new(100), children = [blank(2); 4]
  quadrant = each(0..4)
  children[quadrant] = pool.new_leaf(7)
  replaced = pool.branch(with_child(pool.word(blank(3)), quadrant, children[quadrant]))
  expect pool.branch(pack(children)) == replaced
  expect pool.branch(with_child(pool.word(blank(3)), quadrant, children[quadrant])) == replaced
  expect pool.used() == blank_count + 2
}

test "a sweep frees a tree in which nearly every node has four children of its own" {
  var pool = Pool.new(max_capacity)
  var row = List.filled_by(1 << 14, n => pool.new_leaf(u64(n + 1)))
  while row.size > 1 {
    row = List.filled_by(row.size / 4, i => {
      pool.new_branch([row[4 * i], row[4 * i + 1], row[4 * i + 2], row[4 * i + 3]])
    })
  }

  pool.hold(row[0])
  pool.sweep()
  expect pool.used() == blank_count + 21_845
  pool.release(row[0])
  pool.sweep()
  expect pool.used() == blank_count
}

test "a pool holds exactly its capacity, before and after a sweep" {
  capacity = each(19, 62, 63, 64, 65, 127, 128)
  var pool = Pool.new(capacity)
  for _ in 0..2 {
    for n in 1..=capacity - blank_count { _ = pool.new_leaf(u64(n)) }
    expect pool.leaf(u64.max_value()) is none
    pool.sweep()
    expect pool.used() == blank_count
  }
}

// An 860 by 860 image has this many leaves. If they're noise, the longest search is of 1 or 2
// buckets.
const leaves_in_image = 46_225
const max_search = 6

fn longest_search_among(leaves: [Leaf]) -> Int {
  var pool = Pool.new(max_capacity)
  for cells in leaves { _ = pool.new_leaf(cells) }
  lookup.longest_search(pool.table)
}

test "leaves that crowd one pool's table are spread out in the next one's" {
  set_time_limit(120s)

  // This knows nothing of the hash. It watches which leaves land in the first 100 buckets, until it
  // has twice as many as they hold.
  var watched = Pool.new(max_capacity), crowd = List<Leaf>(), cells: Leaf = 0
  step: u64 = each(1, 1 << 40, 0xd6e8_feb8_6659_fd93)
  while crowd.size < 4000 {
    for _ in 0..leaves_in_image {
      cells = cells +% step
      _ = watched.new_leaf(cells)
    }

    for bucket in 0..100 {
      for id in lookup.ids_in(watched.table, bucket) { crowd.push(watched.word(id)) }
    }

    watched.sweep()
  }

  expect longest_search_among(crowd) <= max_search
}

// A hash can be secret and still crowd these in about one pool in a hundred.
test "evenly spaced leaves are spread out in every pool" {
  set_time_limit(120s)
  factor: u64 = each(1, 0x1_0000_0001, 0x0001_0001_0001_0001, 0xf1de_83e1_9937_733d)
  for shift in 0..=48 {
    leaves = List.filled_by(leaves_in_image, n => (u64(n) *% factor) <<% shift)
    expect longest_search_among(leaves) <= max_search
  }
}
