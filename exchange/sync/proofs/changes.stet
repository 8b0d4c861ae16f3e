// What changes mean, key by key.

part of changes

// What `map.get(key)` returns.
pub spec fn value_in(map: RangeMap, key: [u8]) -> [u8]? {
  opaque

  claim if result is some(value) { map.holds(key, value) } else { map.lacks(key) }

  at = map.contents().find_where(entry => entry.key == key) else return none
  map.contents()[at].value
}

pub proof fn value_is_known(map: RangeMap, key: [u8], value: [u8]?) {
  require if value is some(bytes) { map.holds(key, bytes) } else { map.lacks(key) }
  claim value_in(map, key) == value
}

proof fn others_are_kept(before: RangeMap, after: RangeMap, key: [u8]) {
  require differ_only_at(before, after, key)
  claim every other: List<u8> {
    other == key or value_in(after, other) == value_in(before, other)
  }
}

// What a follower, or a side that merges, should end up with under a key.
pub spec fn settled(is_merge: Bool, mine: [u8]?, theirs: [u8]?) -> [u8]? {
  if is_merge and mine is some(held) {
    if theirs is some(offered) and held < offered { theirs } else { mine }
  } else {
    theirs
  }
}

pub spec fn is_named(list: [Change], key: [u8]) -> Bool {
  any change in list { change.key == key }
}

pub spec fn are_in_order(list: [Change]) -> Bool {
  every j in 0..list.size {
    every i in 0..j { list[i].key < list[j].key }
  }
}

// One map is the other with these changes made, and no others.
pub spec fn are_made(list: [Change], is_merge: Bool, before: RangeMap, after: RangeMap) -> Bool {
  (every change in list {
    value_in(after, change.key) == settled(is_merge, value_in(before, change.key), change.value)
  })
    and every key: List<u8> {
      is_named(list, key) or value_in(after, key) == value_in(before, key)
    }
}

// Each of them would alter the map, and in a merge none is a removal.
pub spec fn are_needed(list: [Change], is_merge: Bool, map: RangeMap) -> Bool {
  every change in list {
    settled(is_merge, value_in(map, change.key), change.value) != value_in(map, change.key)
  }
}

// They're just those of the other map's values that this one needs, each under its own key.
pub spec fn are_drawn_from(
  list: [Change],
  is_merge: Bool,
  map: RangeMap,
  keys: [List<u8>],
  theirs: [List<u8>?],
) -> Bool {
  theirs.size <= keys.size
    and are_needed(list, is_merge, map)
    and (every change in list {
      any at in 0..theirs.size { change.key == keys[at] and change.value == theirs[at] }
    })
    and every at in 0..theirs.size {
      is_named(list, keys[at])
        or settled(is_merge, value_in(map, keys[at]), theirs[at]) == value_in(map, keys[at])
    }
}

proof fn neighbors_give_order(list: [Change]) {
  require every at in 1..list.size { list[at - 1].key < list[at].key }
  claim are_in_order(list)
  decreases list.size

  if list.size > 0 { neighbors_give_order(list[..list.size - 1]) }
}
