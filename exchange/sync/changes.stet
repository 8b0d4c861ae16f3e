// What a sync says has to be done to a map.

import bytes { Bytes }
import sha256
import ../../map/range_map { RangeMap, differ_only_at }
import ../differences { are_ascending }

part proofs/changes

// A key and its new value, which is none for a removal.
pub data Change { key: List<u8>, value: List<u8>? }

// A sync's result, or as much as it has so far. It owns its bytes, so it can be saved, and applied
// later.
pub type Changes { pub readonly is_merge: Bool, pub readonly list: List<Change> }
  claim every at in 1..@list.size { @list[at - 1].key < @list[at].key }

pub Changes is Bytes

const checksum_size = 8

// Returns bytes to save, which `from_checked_bytes` reads back. They're a checksum, and then what
// `bytes.encode` gives. If it came last, a copy that was cut short could pass for the latter.
pub fn Changes.to_checked_bytes(self) -> List<u8> {
  var saved = List.filled(checksum_size, u8(0))
  bytes.encode_to(self, edit saved)
  saved.store_le64(0, checksum(saved[checksum_size..]))
  saved
}

// Returns the changes that `to_checked_bytes` was given, or none if its bytes have been damaged.
pub fn Changes.from_checked_bytes(saved: [u8]) -> Changes? {
  claim if result is not none { saved.le64(0) == checksum(saved[checksum_size..]) }

  expected = try saved.le64(0)
  encoded = saved[checksum_size..]
  if checksum(encoded) != expected { return none }
  bytes.try_decode<Changes>(encoded)
}

fn checksum(encoded: [u8]) -> u64 { sha256.sha256(encoded).load_le64(0) }

// `theirs` has what the other map had under each key, or for a leader, nothing.
pub fn changes_for(
  is_merge: Bool,
  map: RangeMap,
  keys: [List<u8>],
  take theirs: List<List<u8>?>,
) -> Changes {
  proved require are_ascending(keys) and theirs.size <= keys.size
  claim result.is_merge == is_merge and are_drawn_from(result.list, is_merge, map, keys, old theirs)

  var list = List<Change>()
  for at, value in take theirs {
    // The list has the changes that the keys so far call for, and no others.
    invariant are_drawn_from(list, is_merge, map, keys, (old theirs)[..at]) and are_in_order(list)

    if would_alter(map, keys[at], value, is_merge) { list.push(Change { key: keys[at], value }) }
  }

  Changes { is_merge, list }
}

// Does what `changes_for` does, but leaves the values where they are. `theirs` may stop short of
// the last key. The two loops stay apart for speed and memory: that one copies no value, and this
// one only copies those that the map needs.
pub fn copied_changes_for(
  is_merge: Bool,
  map: RangeMap,
  keys: [List<u8>],
  theirs: [List<u8>?],
) -> Changes {
  proved require are_ascending(keys) and theirs.size <= keys.size
  claim result.is_merge == is_merge and are_drawn_from(result.list, is_merge, map, keys, theirs)

  var list = List<Change>()
  for at, value in theirs {
    if would_alter(map, keys[at], value, is_merge) { list.push(Change { key: keys[at], value }) }
  }

  Changes { is_merge, list }
}

pub fn no_changes(is_merge: Bool) -> Changes { Changes { is_merge, list: [] } }

// Returns those of the changes that would still alter the map.
internal fn Changes.needed_by(self, map: RangeMap) -> Changes {
  claim result.is_merge == @is_merge and are_needed(result.list, @is_merge, map)
  claim every change in result.list { @list.has(change) }
  claim if are_needed(@list, @is_merge, map) { result.list == @list }

  list = @list.filter(change => would_alter(map, change.key, change.value, @is_merge))
  Changes { is_merge: @is_merge, list }
}

// Makes the changes, except a merge's that the map has overtaken. A second call does nothing.
pub fn Changes.apply_to(self, edit map: RangeMap) {
  claim terminates
  claim are_made(@list, @is_merge, old map, map)

  // A merge never removes a key or lowers its value.
  claim if @is_merge {
    every key: List<u8> {
      if value_in(old map, key) is some(held) { value_in(map, key) is some(now) and now >= held }
    }
  }

  proof neighbors_give_order(@list)
  for at, change in @list {
    invariant are_made(@list[..at], @is_merge, old map, map)

    if not would_alter(map, change.key, change.value, @is_merge) { continue }
    spec before = map
    if change.value is some(value) { map.put(change.key, value) } else { map.remove(change.key) }
    proof value_is_known(map, change.key, change.value)
    proof others_are_kept(before, map, change.key)
  }
}

inline fn would_alter(map: RangeMap, key: [u8], theirs: [u8]?, is_merge: Bool) -> Bool {
  spec held = value_in(map, key)
  claim result == (settled(is_merge, held, theirs) != held)

  mine = map.get(key)
  replaces(theirs, mine, is_merge)
}

// Returns whether what the other map has under a key should take the place of what this one has.
fn replaces(theirs: [u8]?, mine: [u8]?, is_merge: Bool) -> Bool {
  claim settled(is_merge, mine, theirs) == if result { theirs } else { mine }
  claim if result { theirs != mine }

  if not is_merge { return theirs != mine }
  offered = theirs else return false
  held = mine else return true
  offered > held
}
