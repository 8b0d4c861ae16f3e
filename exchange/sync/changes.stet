// What a sync says has to be done to a map.

import bytes { Bytes }
import ../../map/range_map { RangeMap }

// A key and its new value, which is none for a removal.
pub data Change { key: List<u8>, value: List<u8>? }

// A sync's result. It owns its bytes, so it can be saved, and applied later.
pub type Changes { pub readonly is_merge: Bool, pub readonly list: List<Change> }
  claim every at in 1..@list.size { @list[at - 1].key < @list[at].key }

pub Changes is Bytes

// `theirs` has what the other map had under each key, or for a leader, nothing.
pub fn changes_for(
  is_merge: Bool,
  map: RangeMap,
  keys: [List<u8>],
  take theirs: List<List<u8>?>,
) -> Changes {
  var list = List<Change>()
  for at, value in take theirs {
    if replaces(value, map.get(keys[at]), is_merge) { list.push(Change { key: keys[at], value }) }
  }

  Changes { is_merge, list }
}

// Makes the changes, except a merge's that the map has overtaken. A second call does nothing.
pub fn Changes.apply_to(self, edit map: RangeMap) {
  for change in @list {
    if not replaces(change.value, map.get(change.key), @is_merge) { continue }
    if change.value is some(value) { map.put(change.key, value) } else { map.remove(change.key) }
  }
}

// Returns whether what the other map has under a key should take the place of what this one has.
fn replaces(theirs: [u8]?, mine: [u8]?, is_merge: Bool) -> Bool {
  if not is_merge { return theirs != mine }
  offered = theirs else return false
  held = mine else return true
  offered > held
}
