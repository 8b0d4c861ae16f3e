// Callers may own an entry, and may borrow one from its map. Packing the entries into shared
// buffers would save memory, but one of these would stop compiling.

import rangemap { Entry, KeyRange, RangeMap }

fn first_entry(map: RangeMap) -> read Entry { map.entry_at(0) }

fn first_key(map: RangeMap) -> [u8] { map.entry_at(0).key }

test "an entry can be borrowed, or kept after it's removed" {
  var map = RangeMap.new(), kept = List<Entry>()
  map.put("pear", "green")
  expect first_entry(map).value == "green".bytes and first_key(map) == "pear".bytes

  for entry in map.entries(KeyRange.all()) { kept.push(entry) }
  for entry in kept { map.remove(entry.key) }
  expect map.size() == 0 and kept[0].value == "green".bytes
}
