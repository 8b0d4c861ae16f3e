import ../../map/key_range { KeyRange }
import ../../tests/sync_helpers { put, removal }

fn text_of(map: RangeMap) -> Text {
  map.entries(KeyRange.all())
    .map(entry => "{entry.key.utf8_lossy()}={entry.value.utf8_lossy()}")
    .join(" ")
}

fn fruit() -> RangeMap {
  var map = RangeMap.new()
  for key in ["apple", "fig", "kiwi", "plum"] { map.put(key, "m") }
  map
}

fn changes_to_fruit(is_merge: Bool) -> Changes {
  Changes {
    is_merge,
    list: [put("apple", "a"), removal("fig"), put("kiwi", "ma"), removal("lime"), put("pear", "")],
  }
}

test "a follower's changes are all made, however often they're applied" {
  var map = fruit()
  for _ in 0..each(1, 2) { changes_to_fruit(is_merge: false).apply_to(edit map) }
  expect text_of(map) == "apple=a kiwi=ma pear= plum=m"
}

test "a merge's changes only add keys and raise values, however often they're applied" {
  var map = fruit()
  for _ in 0..each(1, 2) { changes_to_fruit(is_merge: true).apply_to(edit map) }
  expect text_of(map) == "apple=m fig=m kiwi=ma pear= plum=m"
}

test "in a merge, bytes are unsigned, and the first that differs counts for more than the size" {
  expect replaces(theirs: [u8(128)], mine: [u8(127), 255], is_merge: true)
  expect not replaces(theirs: [u8(127), 255], mine: [u8(128)], is_merge: true)
}

test "encoded changes read back the same, with an empty value still not a removal" {
  changes = changes_to_fruit(is_merge: each(true, false))
  expect bytes.try_decode<Changes>(bytes.encode(changes)) == changes
}

test "encoded changes that are out of order aren't read back" {
  var saved = bytes.encode(Changes { is_merge: false, list: [removal("apple"), removal("fig")] })
  saved[try saved.find_bytes("apple")] = 'z'
  expect bytes.try_decode<Changes>(saved) is none
}
