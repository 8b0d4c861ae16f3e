// What an exchange finds.

import ../map/entry { Entry }
import ../map/key_range { KeyRange }
import ../map/range_map { RangeMap }

// The keys on which two maps disagree, as one side sees them. Each list is in order.
pub data Differences {
  only_here: List<List<u8>> = [],   // This side has the key, and the other doesn't.
  only_there: List<List<u8>> = [],  // The other side has the key, and this one doesn't.
  different: List<List<u8>> = [],   // Both have the key, with different values.
}

pub fn Differences.size(self) -> Int { @only_here.size + @only_there.size + @different.size }

// Returns the same differences as the other side sees them.
pub fn Differences.mirrored(take self) -> Differences {
  Differences { only_here: @only_there, only_there: @only_here, different: @different }
}

internal fn Differences.append(edit self, take more: Differences) {
  append_keys(edit @only_here, more.only_here)
  append_keys(edit @only_there, more.only_there)
  append_keys(edit @different, more.different)
}

// A new device gets all its keys in one list, which needn't be moved.
fn append_keys(edit keys: List<List<u8>>, take more: List<List<u8>>) {
  if keys.is_empty() { keys = more } else { keys.append(more) }
}

internal fn Differences.sort(edit self) {
  @only_here.sort()
  @only_there.sort()
  @different.sort()
}

pub spec fn Differences.are_real(self, here: RangeMap, there: RangeMap) -> Bool {
  (every key in @only_here { not here.lacks(key) and there.lacks(key) })
    and (every key in @only_there { here.lacks(key) and not there.lacks(key) })
    and every key in @different { values_differ(here, there, key) }
}

pub spec fn values_differ(here: RangeMap, there: RangeMap, key: [u8]) -> Bool {
  any mine in here.contents() {
    any theirs in there.contents() {
      mine.key == key and theirs.key == key and mine.value != theirs.value
    }
  }
}

// They include each key of the range that one side lacks, or whose entries' fingerprints differ.
pub spec fn Differences.cover(self, range: KeyRange, here: RangeMap, there: RangeMap) -> Bool {
  has_all_lacked(@only_here, here.contents_in(range), there)
    and has_all_lacked(@only_there, there.contents_in(range), here)
    and every mine in here.contents_in(range) {
      every theirs in there.contents_in(range) {
        mine.key != theirs.key
          or mine.fingerprint() == theirs.fingerprint()
          or @different.has(mine.key)
      }
    }
}

spec fn has_all_lacked(keys: [List<u8>], entries: [Entry], map: RangeMap) -> Bool {
  every entry in entries {
    if map.lacks(entry.key) { keys.has(entry.key) }
  }
}
