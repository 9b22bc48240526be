// The pool's lookup table, which finds a node's id from its word.
//
// Entries are kept in buckets of 20. Each has a tag of one byte from its hash, so one vector
// comparison searches a bucket, and the pool's words are seldom read except to confirm a match. An
// entry whose bucket is full goes in the next one that has room.
import masks

part proofs/lookup

// With every node in use, a bucket has 13 entries on average.
pub const bucket_count = 5070
const bucket_size = 20

type Bucket = Int where 0 <= it < bucket_count
type Slot = Int where 0 <= it < bucket_size

// A leaf's cells can have the same bits as a branch's children, so they're told apart by their
// tags. A leaf's is even, and a branch's is odd.
const vacant: u8 = 0

// A bucket fills one cache line. It starts with its tags, and ends with its ids. Between them is
// a count of the entries that had to go past it, since a search can stop where none has.
pub type BucketBytes = [u8; 64]
const passed_at = bucket_size
const ids_at = 64 - 2 * bucket_size
const all_slots: u32 = (1 << bucket_size) - 1

// This is `data` so that the pool can zero it in place. A value that came from a function would be
// copied from 324,000 zeros in the program's file.
pub data Lookup {
  buckets: [BucketBytes; bucket_count] = [[0; 64]; bucket_count],

  // A secret that decides where each word belongs. It can only be set while the table is empty.
  seed: u64 = 0,
  entries: ProofOnly<[Entry; id_count]> = proof_only([Entry {}; id_count]),
}

const id_count = 1 << 16

// Where an id is kept, and under which key. The tag is `vacant` if it isn't in the table.
pub data Entry { key: Key = Key { home: 0, tag: vacant }, bucket: Bucket = 0, slot: Slot = 0 }

pub data Key { home: Bucket, tag: u8 }

pub inline fn key_of(seed: u64, word: u64, is_leaf: Bool) -> Key {
  claim result.home == home_of(seed, word), result.tag != vacant, (result.tag & 1 == 0) == is_leaf

  byte = u8.wrap(hash_of(seed, word) >> 43)
  Key { home: home_of(seed, word), tag: if is_leaf { max(byte & 0xfe, 2) } else { byte | 1 } }
}

// This is 2^64 over the golden ratio.
const hash_factor: u64 = 0x9e37_79b9_7f4a_7c15

// One multiplication isn't enough, even with a secret. It leaves evenly spaced words evenly spaced,
// and under some seeds they then share a few buckets. Folding its two halves together breaks that.
inline fn hash_of(seed: u64, word: u64) -> u64 {
  hidden = word ^ seed
  ((hidden *% hash_factor) ^ hidden.mul_high(hash_factor)) *% hash_factor
}

pub inline fn home_of(seed: u64, word: u64) -> Bucket {
  Int(hash_of(seed, word).mul_high(bucket_count))
}

inline fn next_after(bucket: Bucket) -> Bucket {
  if bucket == bucket_count - 1 { 0 } else { bucket + 1 }
}

// Returns a bit for each slot that has a tag.
inline fn tagged(bytes: BucketBytes, tag: u8) -> u32 {
  claim every k in 0..32 {
    has_bit32(result, k) == (k < bucket_size and tag_in(bytes, k) == tag)
  }

  masks.bitmask_x32(k => bytes[k] == tag) & all_slots
}

// Returns a bit for each slot that has an id.
inline fn holding(bytes: BucketBytes, id: u16) -> u32 {
  claim every k in 0..32 {
    has_bit32(result, k) == (k < bucket_size and id_in(bytes, k) == id)
  }

  var halves = [u16(0); 32]
  for k in 0..32 { halves[k] = bytes.load_le16(2 * k) }
  masks.bitmask_x32(k => halves[k] == id) >> (ids_at / 2)
}

inline fn read_id(bytes: BucketBytes, slot: Slot) -> u16 {
  claim result == id_in(bytes, slot)

  bytes.load_le16(ids_at + 2 * slot)
}

inline fn read_passed(bytes: BucketBytes) -> u16 {
  claim result == passed_in(bytes)

  bytes.load_le16(passed_at)
}

// Returns the tag that the slot had.
inline fn write_slot(edit bytes: BucketBytes, slot: Slot, tag: u8, id: u16) -> u8 {
  claim result == tag_in(old bytes, slot), passed_in(bytes) == passed_in(old bytes)
  claim every k: Slot {
    tag_in(bytes, k) == if k == slot { tag } else { tag_in(old bytes, k) }
  }

  claim every k: Slot {
    id_in(bytes, k) == if k == slot { id } else { id_in(old bytes, k) }
  }

  bytes.store_le16(ids_at + 2 * slot, id)
  replace(edit bytes[slot], tag)
}

inline fn write_passed(edit bytes: BucketBytes, count: u16) {
  claim passed_in(bytes) == count, has_same_slots(bytes, old bytes)

  bytes.store_le16(passed_at, count)
}

pub inline fn Lookup.prefetch(self, word: u64) { @buckets[home_of(@seed, word)].prefetch(0) }

// Returns the first id under a key that `is_match` accepts.
pub inline fn Lookup.find(self, key: Key, is_match: fn(u16) -> Bool) -> u16? {
  proved require @is_valid(), key.tag != vacant
  claim if result is some(id) { @entries[id].key.tag == key.tag and is_match(id) }
  claim if result is none {
    every id: u16 { @entries[id].key != key or not is_match(id) }
  }

  var bucket = key.home
  for steps in 0..bucket_count {
    invariant steps == bucket_count or distance(key.home, bucket) == steps
    invariant every id: u16 {
      if @entries[id].key == key and is_match(id) {
        distance(key.home, @entries[id].bucket) >= steps
      }
    }

    var candidates = tagged(@buckets[bucket], key.tag)
    while candidates != 0 {
      invariant every k in 0..32 {
        if has_bit32(candidates, k) { k < bucket_size and tag_in(@buckets[bucket], k) == key.tag }
      }

      invariant every id: u16 {
        if @entries[id].key == key and is_match(id) and @entries[id].bucket == bucket {
          has_bit32(candidates, @entries[id].slot)
        }
      }

      id = read_id(@buckets[bucket], candidates.trailing_zeros())
      if is_match(id) { return id }
      candidates &= candidates - 1
    }

    proof none_passes(@entries, bucket)
    if read_passed(@buckets[bucket]) == 0 { break }
    bucket = next_after(bucket)
  }

  none
}

// The table has more slots than the pool has ids, so there's always a vacancy. No id is 0.
pub inline fn Lookup.insert(edit self, key: Key, id: u16) {
  proved require @is_valid(), key.tag != vacant, id != 0, not @has_id(id)
  claim @is_valid(), @seed == old @seed, @entries[id].key == key
  claim every other: u16 { other == id or @entries[other] == (old @entries)[other] }

  spec open = @open_bucket()
  var bucket = key.home
  loop {
    invariant distance(key.home, bucket) <= distance(key.home, open)
    invariant has_counted(@buckets, old @buckets, key.home, bucket, 1)

    vacancies = tagged(@buckets[bucket], vacant)
    if vacancies != 0 {
      slot: Slot = vacancies.trailing_zeros()
      _ = write_slot(edit @buckets[bucket], slot, key.tag, id)
      @entries = proof_only(with_entry(@entries, id, Entry { key, bucket, slot }))
      return
    }

    write_passed(edit @buckets[bucket], read_passed(@buckets[bucket]) + 1)
    bucket = next_after(bucket)
  }
}

// Removes a node that's in the table, and returns whether it was a branch.
pub inline fn Lookup.remove(edit self, word: u64, id: u16) -> Bool {
  proved require @is_valid(), @has_id(id), @entries[id].key.home == home_of(@seed, word)
  claim @is_valid(), @seed == old @seed
  claim not @has_id(id), result == ((old @entries)[id].key.tag & 1 == 1)
  claim every other: u16 { other == id or @entries[other] == (old @entries)[other] }
  claim never panics

  spec entry = @entries[id]
  var bucket = home_of(@seed, word)
  loop {
    invariant distance(entry.key.home, bucket) <= distance(entry.key.home, entry.bucket)
    invariant has_counted(@buckets, old @buckets, entry.key.home, bucket, -1)

    found = holding(@buckets[bucket], id)
    if found != 0 {
      prove bucket == entry.bucket and found.trailing_zeros() == entry.slot
      @entries = proof_only(with_entry(@entries, id, Entry {}))
      return write_slot(edit @buckets[bucket], found.trailing_zeros(), vacant, 0) & 1 == 1
    }

    proof none_passes(@entries, bucket)
    write_passed(edit @buckets[bucket], read_passed(@buckets[bucket]) - 1)
    bucket = next_after(bucket)
  }
}
