// Gives `open` and `import_save` bytes that no save could have given.
import canvas { Canvas, Image, Region, Snapshot, everywhere, side }
import clock { FakeRandom }
import crc
import random { Rng }
import ../support/samples { checkered_save }

// A small canvas that tries the imports, with a snapshot, and a cell that's still waiting.
data Victim { art: Canvas, kept: Snapshot }

fn Victim.new() -> Victim {
  var art = Canvas.with_capacity(76)
  art.paint(0, 0, 5)
  kept = art.snapshot()
  art.paint(0, 0, 6)
  Victim { art, kept }
}

fn Victim.expect_damaged(edit self, bytes: [u8]) {
  expect Canvas.open(bytes) fails :damaged
  expect Canvas.open(bytes, 19) fails :damaged
  expect @art.import_save(bytes) fails :damaged
}

fn Victim.expect_unharmed(edit self) {
  var fresh = Victim.new()
  expect @art.save([@kept]) == fresh.art.save([fresh.kept])
  expect @art.count_live_nodes() == 57
}

test "a save that's cut short, added to or changed in any one byte is refused" {
  set_time_limit(120s)
  var victim = Victim.new()
  saved = checkered_save()
  expect Canvas.open(saved, 19) fails :pool_full

  for size in 0..saved.size { victim.expect_damaged(saved[..size]) }
  victim.expect_damaged(saved + [0])
  for at in 0..saved.size {
    var changed = copy saved
    for flipped in 1..256 {
      changed[at] = saved[at] ^ u8(flipped)
      victim.expect_damaged(changed)
    }
  }

  victim.expect_unharmed()
}

// A save's fields, which needn't make sense. Each square is a level and a word.
data Forgery { squares: List<(u8, u64)>, pictures: List<u16>, version: u32 = 1 }

fn header(version: u32, square_count: u32, listed_count: u64) -> List<u8> {
  concat(["TCCANVAS", version.le_bytes(), square_count.le_bytes(), listed_count.le_bytes()])
}

fn with_checksum(bytes: [u8]) -> List<u8> { concat([bytes, crc.crc32(0, bytes).le_bytes()]) }

fn Forgery.bytes(self) -> List<u8> {
  var bytes = header(@version, u32(@squares.size), u64(@pictures.size - 1))
  for (level, word) in @squares { bytes += concat([[level], word.le_bytes()]) }
  for number in @pictures { bytes.put_le16(number) }
  with_checksum(bytes)
}

fn parts(a: Int, b: Int = 0, c: Int = 0, d: Int = 0) -> u64 {
  u64(a) | (u64(b) << 16) | (u64(c) << 32) | (u64(d) << 48)
}

// Puts a picture's other 17 levels above one square of level 3, which is the last of these.
fn topped_off(lowest: List<(u8, u64)>) -> Forgery {
  var squares = copy lowest
  for level in 4..=20 { squares.push((u8(level), parts(squares.size))) }
  Forgery { squares, pictures: [u16(squares.size)] }
}

// The picture has 1 at (0, 0) and 2 at (4, 0).
fn honest() -> Forgery { topped_off([(2, 1), (2, 2), (3, parts(1, 2))]) }

fn honest_with(number: Int, level: u8, word: u64) -> Forgery {
  var forgery = honest()
  forgery.squares[number - 1] = (level, word)
  forgery
}

test "the forger's bytes are a true save until it lies" {
  var art = Canvas.new()
  art.stamp(0, 0, Image.parse("1...2"))
  expect honest().bytes() == art.save()
}

table Lie {
  contains_itself
  part_is_too_small
  part_is_its_own_size
  part_is_missing
  leaf_given_twice
  branch_given_twice
  blank_leaf_is_listed
  blank_branch_is_listed
  unused_leaf
  unused_picture
  leaves_out_of_order
  levels_out_of_order
  level_is_too_low
  level_is_too_high
  picture_is_too_small
  picture_is_missing
  other_version
}

// Where it can, each breaks just one of the format's rules.
fn forge(lie: Lie) -> Forgery {
  Forgery { squares, .. } = honest()
  match lie {
    :contains_itself => honest_with(4, 4, parts(3, 4))
    :part_is_too_small => honest_with(4, 4, parts(3, 0, 0, 1))
    :part_is_its_own_size => topped_off([(2, 1), (3, parts(1)), (3, parts(1, 2))])
    :part_is_missing => honest_with(4, 4, parts(3, 0, each(21, 65_535)))
    :leaf_given_twice => honest_with(2, 2, 1)
    :branch_given_twice => Forgery { squares: squares + [squares[19]], pictures: [20, 21] }
    :blank_leaf_is_listed => honest_with(1, 2, 0)
    :blank_branch_is_listed => topped_off([(3, 0)])
    :unused_leaf => honest_with(3, 3, parts(each(1, 2)))
    :unused_picture => Forgery { squares, pictures: [0] }
    :leaves_out_of_order => topped_off([(2, 2), (2, 1), (3, parts(2, 1))])
    :levels_out_of_order => {
      var forgery = topped_off([(2, 1), (3, parts(1)), (2, 2), (3, parts(3))])
      forgery.squares[4] = (4, parts(2, 4))
      forgery
    }
    :level_is_too_low => topped_off([(each(0, 1), 1), (2, 1), (3, parts(2))])
    :level_is_too_high => Forgery {
      squares: squares + [(each(21, 255), parts(20))],
      pictures: [21],
    }
    :picture_is_too_small => Forgery { squares, pictures: [20, 19] }
    :picture_is_missing => Forgery { squares, pictures: [20, each(21, 65_535)] }
    :other_version => Forgery { ..honest(), version: each(0, 2) }
  }
}

test "a forged save is refused, though its checksum is right" {
  var victim = Victim.new()
  victim.expect_damaged(forge(each(Lie.all)).bytes())
  victim.expect_unharmed()
}

test "a vast count with nothing after it is refused" {
  var victim = Victim.new()
  counts: [(u32, u64); 5] = [
    (4_000_000_000, 0),
    (0, 4_000_000_000),
    (u32.max_value(), u64.max_value()),
    // In 64 bits, the sizes that these call for would wrap around to the sizes that they have.
    (0, u64.max_value()),
    (0, 1 << 63),
  ]

  for (square_count, listed_count) in counts {
    bytes = header(1, square_count, listed_count)
    victim.expect_damaged(bytes)
    victim.expect_damaged(with_checksum(bytes))
    victim.expect_damaged(with_checksum(bytes + [0, 0]))
  }

  victim.expect_unharmed()
}

// Returns a save with this many squares, which follows every other rule. Each level up to 19 has 16
// squares, and the pictures make up the rest.
fn with_square_count(count: Int) -> Forgery {
  var squares = List<(u8, u64)>()
  for cells in 1..=16 { squares.push((2, u64(cells))) }
  for level in 3..20 {
    below = squares.size - 16
    for n in 1..=16 { squares.push((u8(level), parts(below + n))) }
  }

  // Sixteen squares make 65,536 different pictures.
  (below, first) = (squares.size - 15, squares.size + 1)
  for n in 0..count - squares.size {
    word = parts(below + n % 16, below + n / 16 % 16, below + n / 256 % 16, below + n / 4096)
    squares.push((20, word))
  }

  Forgery { squares, pictures: List.filled_by(count + 1 - first, n => u16.wrap(first + n)) }
}

test "a save may fill the whole pool, and one with more squares is damaged" {
  set_time_limit(120s)
  fullest = with_square_count(65_516).bytes()
  var (art, listed) = Canvas.open(fullest)
  expect art.count_live_nodes() == 65_535 and art.save(listed) == fullest
  expect Canvas.open(fullest, 65_534) fails :pool_full

  var victim = Victim.new()
  for count in [65_517, 65_535, 65_536] { victim.expect_damaged(with_square_count(count).bytes()) }
  victim.expect_unharmed()
}

with Random = FakeRandom.new()

test "whatever opens is just what saving it gives" (seed: u32) {
  set_time_limit(120s)
  var rng = random.new(seed), art = Canvas.new(), listed = List<Snapshot>()
  for _ in 0..3 {
    listed.push(art.snapshot())
    art.paint([0, 5, side - 1][rng.below(3)], rng.below(8), u8(rng.below(3)))
  }

  saved = art.save(listed)
  for _ in 0..100 {
    // Small steps often lead to another true save, or to one that's only just wrong.
    var body = copy saved[..saved.size - 4]
    for _ in 0..1 + rng.below(2) {
      at = rng.below(body.size)
      body[at] = body[at] +% u8.wrap(rng.between(-2, 2))
    }

    forged = with_checksum(body)
    var (opened, snapshots) = Canvas.open(forged) catch :damaged { continue }
    expect opened.save(snapshots) == forged
  }
}
