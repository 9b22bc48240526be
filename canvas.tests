const last = side - 1

test "a cell reads back as last painted, and its neighbors stay blank" {
  var art = Canvas.new()
  x = each(1, 3, 4, side / 2 - 1, side / 2, last - 1)
  y = each(1, 4, side / 2, last - 1)
  art.paint(x, y, 3)
  art.paint(x, y, 12)
  for row in y - 1..=y + 1 {
    for column in x - 1..=x + 1 {
      expect art.color_at(column, row) == if column == x and row == y { 12 } else { 0 }
    }
  }
}

test "the four corners are different cells" {
  var art = Canvas.new()
  corners = [(0, 0), (last, 0), (0, last), (last, last)]
  for i, (x, y) in corners { art.paint(x, y, u8(i + 1)) }
  for i, (x, y) in corners { expect art.color_at(x, y) == i + 1 }
}

test "a cell outside the canvas is refused" {
  var art = Canvas.new()
  n = each(-1, side, Int.min_value(), Int.max_value())
  expect art.paint(n, 0, 1) fails :off_canvas
  expect art.paint(0, n, 1) fails :off_canvas
  expect art.color_at(n, 0) fails :off_canvas
  expect art.color_at(0, n) fails :off_canvas
}

test "the same picture has the same root, however it was drawn" {
  var art = Canvas.new()
  art.paint(5, 5, 1)
  one_dot = art.root
  art.paint(900_000, 17, 2)
  art.paint(900_000, 17, 0)
  expect art.root == one_dot
}

test "a cell that doesn't fit leaves the picture as it was" {
  // A lone cell takes one node at each of the 19 levels.
  var art = Canvas.with_capacity(pool.blank_count + 19)
  art.paint(5, 5, 1)
  expect art.paint(6, 5, 2) fails :pool_full
  expect art.color_at(5, 5) == 1 and art.color_at(6, 5) == 0
}

test "a pool with room for two versions of a picture takes any number of edits" {
  var art = Canvas.with_capacity(pool.blank_count + 2 * 19)
  for n in 0..1000 {
    art.paint(n % 4, 0, u8(n % 15 + 1))
    expect art.color_at(n % 4, 0) == n % 15 + 1
  }

  expect art.count_live_nodes() == pool.blank_count + 19
}

test "clearing works when the pool is full, and makes room" {
  var art = Canvas.with_capacity(pool.blank_count + 19)
  art.paint(5, 5, 1)
  expect art.paint(last, last, 2) fails :pool_full
  art.clear()
  art.paint(last, last, 2)
  expect art.color_at(5, 5) == 0 and art.color_at(last, last) == 2
}

fn region(x: Int, y: Int, width: Int, height: Int) -> Region { Region { x, y, width, height } }

test "a viewport shows the cells in it, at any alignment" {
  var art = Canvas.new()
  (x, y) = (each(1, 2, side / 2 - 2, side - 4), each(1, 3, side / 2 - 1, side - 3))
  art.paint(x, y, 1)
  art.paint(x + 2, y + 1, 15)
  art.paint(x - 1, y, 7)
  art.paint(x, y + 2, 7)
  expect "{art.view(region(x, y, 3, 2))}" == "1..\n..f"
}

test "a viewport can be empty, but can't leave the canvas" {
  art = Canvas.new()
  expect art.view(region(side, side, 0, 0)).cells.is_empty()
  expect art.view(region(last, last, 1, 1)).cells == [0]

  (start, size) = each((-1, 2), (last, 2), (5, -1), (1, Int.max_value()), (Int.min_value(), 1))
  expect art.view(region(start, 0, size, 1)) fails :off_canvas
  expect art.view(region(0, start, 1, size)) fails :off_canvas
}
