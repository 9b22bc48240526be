import bytes

fn Pool.new_leaf(edit self, cells: Leaf) -> NodeId { @leaf(cells) else panic("the pool is full") }

fn Pool.new_branch(edit self, level: Level, children: Children) -> NodeId {
  @branch(level, children) else panic("the pool is full")
}

// Returns leaves that all hash to the same bucket.
fn colliding_leaves(count: Size) -> List<Leaf> {
  var found = List<Leaf>(), cells: Leaf = 1
  while found.size < count {
    if bucket_of(cells) == bucket_of(1) { found.push(cells) }
    cells += 1
  }

  found
}

test "the pool and its table fit in a megabyte" {
  expect bytes.memory_size(Pool.new(max_capacity)) is some(size) and size <= 1_000_000
}

test "a new pool has a blank square of each level" {
  pool = Pool.new(blank_count)
  expect pool.used == blank_count and pool.cells(blank(leaf.level)) == 0
  for level in 3..=root_level { expect pool.children(blank(level)) == [blank(level - 1); 4] }
}

test "a square that's made twice is stored once" {
  var pool = Pool.new(100)
  dot = pool.new_leaf(7)
  corner = pool.new_branch(3, [dot, blank(2), blank(2), blank(2)])
  expect pool.leaf(7) == dot
  expect pool.branch(3, [dot, blank(2), blank(2), blank(2)]) == corner
  expect pool.used == blank_count + 2
  expect pool.branch(3, [blank(2), dot, blank(2), blank(2)]) != corner
}

test "a leaf isn't mistaken for a branch with the same bits" {
  var pool = Pool.new(100)
  expect pool.new_leaf(pool.words[blank(3)]) != blank(3)
}

test "squares in the same bucket are told apart" {
  var pool = Pool.new(100)
  leaves = colliding_leaves(3)
  ids = leaves.map(cells => pool.new_leaf(cells))
  expect ids.map(id => pool.cells(id)) == leaves
  expect leaves.map(cells => pool.new_leaf(cells)) == ids
}

test "a full pool refuses a new square, and still finds the old ones" {
  var pool = Pool.new(max_capacity)
  for n in 1..=max_capacity - blank_count { _ = pool.new_leaf(u64(n)) }
  expect pool.leaf(u64.max_value()) is none
  for n in 1..=max_capacity - blank_count { expect pool.cells(pool.new_leaf(u64(n))) == u64(n) }
  expect pool.used == max_capacity
}
