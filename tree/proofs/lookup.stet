// What makes the table's bytes agree with its list of entries.
part of lookup

pub spec fn Lookup.has_id(self, id: u16) -> Bool { @entries[id].key.tag != vacant }

pub spec fn Lookup.is_valid(self) -> Bool {
  opaque
  @keeps_each_entry() and @has_only_entries() and @counts_passes()
}

spec fn Lookup.keeps_each_entry(self) -> Bool {
  every id: u16 {
    Entry { key, bucket, slot } = @entries[id]
    if @has_id(id) {
      id != 0 and tag_in(@buckets[bucket], slot) == key.tag and id_in(@buckets[bucket], slot) == id
    }
  }
}

spec fn Lookup.has_only_entries(self) -> Bool {
  every bucket: Bucket {
    every slot: Slot {
      id = id_in(@buckets[bucket], slot)
      if tag_in(@buckets[bucket], slot) == vacant {
        id == 0
      } else {
        @has_id(id) and @entries[id].bucket == bucket and @entries[id].slot == slot
      }
    }
  }
}

spec fn Lookup.counts_passes(self) -> Bool {
  every bucket: Bucket { passed_in(@buckets[bucket]) == pass_count(@entries, bucket) }
}

spec fn tag_in(bytes: BucketBytes, slot: Slot) -> u8 {
  opaque
  bytes[slot]
}

spec fn id_in(bytes: BucketBytes, slot: Slot) -> u16 {
  opaque
  bytes.load_le16(ids_at + 2 * slot)
}

spec fn passed_in(bytes: BucketBytes) -> u16 {
  opaque
  bytes.load_le16(passed_at)
}

spec fn has_same_slots(bytes: BucketBytes, earlier: BucketBytes) -> Bool {
  (every k: Slot { tag_in(bytes, k) == tag_in(earlier, k) })
    and (every k: Slot { id_in(bytes, k) == id_in(earlier, k) })
}

// How many steps a search takes from one bucket to another.
spec fn distance(from: Bucket, to: Bucket) -> Int {
  if from <= to { to - from } else { to - from + bucket_count }
}

spec fn passes(entry: Entry, bucket: Bucket) -> Bool {
  entry.key.tag != vacant
    and distance(entry.key.home, bucket) < distance(entry.key.home, entry.bucket)
}

spec fn pass_count(entries: [Entry; id_count], bucket: Bucket) -> Int {
  opaque
  entries.count(entry => passes(entry, bucket))
}

// Only the counts from `home` up to `end` have changed, and each by this much.
spec fn has_counted(
  buckets: [BucketBytes; bucket_count],
  earlier: [BucketBytes; bucket_count],
  home: Bucket,
  end: Bucket,
  change: Int,
) -> Bool {
  every bucket: Bucket {
    has_same_slots(buckets[bucket], earlier[bucket])
      and passed_in(buckets[bucket]) - passed_in(earlier[bucket])
        == if distance(home, bucket) < distance(home, end) { change } else { 0 }
  }
}

spec fn with_entry(entries: [Entry; id_count], id: u16, entry: Entry) -> [Entry; id_count] {
  opaque

  claim every other: u16 {
    result[other] == if other == id { entry } else { entries[other] }
  }

  claim every bucket: Bucket {
    pass_count(result, bucket)
      == pass_count(entries, bucket) - Int(passes(entries[id], bucket)) + Int(passes(entry, bucket))
  }

  var changed = entries
  changed[id] = entry
  changed
}

proof fn none_passes(entries: [Entry; id_count], bucket: Bucket) {
  claim every id: u16 {
    if passes(entries[id], bucket) { pass_count(entries, bucket) > 0 }
  }
}

// Some bucket has a vacancy, or there would be more ids than a u16 has values.
spec fn Lookup.open_bucket(self) -> Bucket {
  opaque

  require @is_valid()
  claim any slot: Slot { tag_in(@buckets[result], slot) == vacant }

  places = range_list(0, bucket_count * bucket_size)
  if places.find_where(place => @id_at(place) == 0) is some(place) {
    prove tag_in(@buckets[place / bucket_size], place % bucket_size) == vacant
    return place / bucket_size
  }

  prove every place in places {
    @entries[@id_at(place)].bucket * bucket_size + @entries[@id_at(place)].slot == place
  }

  proof pigeonhole_in_range(places, place => Int(@id_at(place)), 0, id_count)
  never
}

spec fn Lookup.id_at(self, place: Int) -> u16 {
  if 0 <= place < bucket_count * bucket_size {
    id_in(@buckets[place / bucket_size], place % bucket_size)
  } else {
    0
  }
}

pub spec fn Lookup.is_zeroed(self) -> Bool {
  (every bucket: Bucket { @buckets[bucket] == [0; 64] }) and (every id: u16 { not @has_id(id) })
}

pub proof fn starts_valid(table: Lookup) {
  require table.is_zeroed()
  claim table.is_valid()
}
