import codec
import random
import rangemap { KeyRange, RangeMap }
import ./helpers { Word, WordPairs, map_of, model_of, spell }

test "a range is like a map of just its entries" (pairs: WordPairs, start: Word, end: Word?) {
  var model = model_of(pairs)
  map = map_of(model)
  range = KeyRange { start: spell(start), end: end.map(word => spell(word)) }
  model.retain((key, _) => key >= spell(start))
  if end is some(word) { model.retain((key, _) => key < spell(word)) }

  expect map.count(range) == model.size
  expect map.fingerprint(range) == map_of(model).fingerprint(KeyRange.all())
  expect map.entries(range).map(entry => copy entry.key) == model.keys().sorted()
  expect map.entries(range).all(entry => model.get(entry.key) == entry.value)
}

test "an empty range has no entries, and the fingerprint of an empty map, wherever it is" {
  var map = RangeMap.new()
  for (key, value) in [("apple", "red"), ("fig", ""), ("pear", "green")] { map.put(key, value) }

  (range, position) = each(
    (KeyRange.between("pear", "apple"), 2),
    (KeyRange.between("fig", "fig"), 1),
    (KeyRange.less_than(""), 0),
  )

  expect map.count(range) == 0 and map.entries(range).count() == 0
  expect codec.hex(map.fingerprint(range)) == "2c34ce1df23b838c5abf2a7f6437cca3"
  expect map.positions(range) == (position, position)
}

test "a map's history doesn't show in its fingerprints" (seed: u64, start: u8, end: u8) {
  var in_order = RangeMap.new(), churned = RangeMap.new(), rng = random.new(seed)
  for key in 0..256 by 2 { in_order.put([u8(key)], "final") }

  var keys = List.filled_by(256, key => u8(key))
  rng.shuffle(edit keys)
  for key in keys { churned.put([key], "draft") }
  rng.shuffle(edit keys)
  for key in keys {
    if key % 2 == 0 { churned.put([key], "final") } else { churned.remove([key]) }
  }

  range = KeyRange.between([min(start, end)], [max(start, end)])
  expect churned.fingerprint(range) == in_order.fingerprint(range)
  expect churned.fingerprint(KeyRange.all()) == in_order.fingerprint(KeyRange.all())
}

type Change = add | overwrite | remove

test "a change shows in exactly the ranges that have its key" {
  var before = RangeMap.new()
  for key in ["a", "c", "e", "g"] { before.put(key, "old") }

  var after = copy before
  change = each(Change.all)
  key = if change == :add { "d" } else { "c" }
  if change == :remove { after.remove(key) } else { after.put(key, "new") }

  for start in "abcdefgh".bytes {
    for end in "abcdefgh".bytes {
      range = KeyRange.between([start], [end])
      expect (after.fingerprint(range) != before.fingerprint(range)) == (start <= key[0] < end)
    }
  }
}
