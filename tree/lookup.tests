const test_seed: u64 = 0x0123_4567_89ab_cdef

// Returns words that all belong in one bucket.
fn words_at_home(bucket: Bucket, count: Size) -> List<u64> {
  var found = List<u64>(), word: u64 = 0
  while found.size < count {
    if home_of(test_seed, word) == bucket { found.push(word) }
    word += 1
  }

  found
}

fn Lookup.has(self, word: u64, id: u16) -> Bool {
  @find(key_of(@seed, word, is_leaf: id % 2 == 0), other => other == id) is not none
}

test "entries that overflow a bucket are found, whichever others are removed" {
  // These take up three buckets. From the last one, they wrap around to the first.
  home: Bucket = each(7, bucket_count - 1)
  words = words_at_home(home, 50)
  var table = Box.of(Lookup { seed: test_seed })
  for i, word in words {
    table.insert(key_of(test_seed, word, is_leaf: i % 2 == 1), u16(i + 1))
  }

  var is_removed = [false; 50]
  for step in 0..50 {
    gone = step * 7 % 50
    expect table.remove(words[gone], u16(gone + 1)) == (gone % 2 == 0)
    is_removed[gone] = true
    for i, word in words { expect table.has(word, u16(i + 1)) != is_removed[i] }
  }

  expect table.buckets == Lookup {}.buckets
}

test "a leaf and a branch never have the same tag, and neither looks vacant" (
  seed: u64,
  word: u64,
) {
  (of_leaf, of_branch) = (key_of(seed, word, is_leaf: true), key_of(seed, word, is_leaf: false))
  expect of_leaf.tag != of_branch.tag and of_leaf.tag != vacant and of_branch.tag != vacant
}
