// What an exchange finds.

import ../map/range_map { RangeMap }

// The keys on which two maps disagree, as one side sees them. Each list is in order.
pub data Differences {
  only_here: List<List<u8>> = [],   // This side has the key, and the other doesn't.
  only_there: List<List<u8>> = [],  // The other side has the key, and this one doesn't.
  different: List<List<u8>> = [],   // Both have the key, with different values.
}

// The keys are in order, and none is there twice.
pub spec fn are_ascending(keys: [List<u8>]) -> Bool {
  every j in 0..keys.size {
    every i in 0..j { keys[i] < keys[j] }
  }
}

internal spec type Way = only_here | only_there | different

internal spec fn Way.mirrored(self) -> Way {
  match self {
    :only_here => :only_there
    :only_there => :only_here
    :different => :different
  }
}

internal spec fn Differences.has(self, way: Way, key: [u8]) -> Bool {
  opaque

  match way {
    :only_here => @only_here.has(key)
    :only_there => @only_there.has(key)
    :different => @different.has(key)
  }
}

pub fn Differences.size(self) -> Int { @only_here.size + @only_there.size + @different.size }

// Returns the same differences as the other side sees them.
pub fn Differences.mirrored(take self) -> Differences {
  claim every way: Way {
    every key: List<u8> { result.has(way, key) == @has(way.mirrored(), key) }
  }

  Differences { only_here: @only_there, only_there: @only_here, different: @different }
}

internal fn Differences.append(edit self, take more: Differences) {
  claim every way: Way {
    every key: List<u8> {
      @has(way, key) == ((old self).has(way, key) or more.has(way, key))
    }
  }

  append_keys(edit @only_here, more.only_here)
  append_keys(edit @only_there, more.only_there)
  append_keys(edit @different, more.different)
}

// A new device gets all its keys in one list, which needn't be moved.
fn append_keys(edit keys: List<List<u8>>, take more: List<List<u8>>) {
  if keys.is_empty() { keys = more } else { keys.append(more) }
}

internal fn Differences.sort(edit self) {
  claim every way: Way {
    every key: List<u8> { @has(way, key) == (old self).has(way, key) }
  }

  @only_here.sort()
  @only_there.sort()
  @different.sort()
}

pub spec fn Differences.are_real(self, here: RangeMap, there: RangeMap) -> Bool {
  (every key in @only_here { not here.lacks(key) and there.lacks(key) })
    and (every key in @only_there { here.lacks(key) and not there.lacks(key) })
    and every key in @different { values_differ(here, there, key) }
}

pub spec fn values_differ(here: RangeMap, there: RangeMap, key: [u8]) -> Bool {
  any mine in here.contents() {
    any theirs in there.contents() {
      mine.key == key and theirs.key == key and mine.value != theirs.value
    }
  }
}

// They include each key that one side lacks, or whose values differ.
pub spec fn Differences.are_complete(self, here: RangeMap, there: RangeMap) -> Bool {
  (every entry in here.contents() {
    if there.lacks(entry.key) { @only_here.has(entry.key) }
  })
    and (every entry in there.contents() {
      if here.lacks(entry.key) { @only_there.has(entry.key) }
    })
    and every entry in here.contents() {
      if values_differ(here, there, entry.key) { @different.has(entry.key) }
    }
}
