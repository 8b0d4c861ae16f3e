fn map_of(pairs: [(Str, Str)]) -> RangeMap {
  var map = RangeMap.new()
  for (key, value) in pairs { map.put(key, value) }
  map
}

test "a comparison finds each kind of difference, inside its range only" {
  here = map_of([("a", "outside"), ("b", "same"), ("c", "old"), ("d", "mine")])
  there = map_of([("b", "same"), ("c", "new"), ("e", "theirs"), ("f", "outside")])
  range = KeyRange.between("b", "f")
  expect compare(here, range, list(there, range))
    == Differences { only_here: ["d".bytes], only_there: ["e".bytes], different: ["c".bytes] }
}

test "an empty value isn't a missing key" {
  here = map_of([("", "")])
  found = compare(here, KeyRange.all(), list(RangeMap.new(), KeyRange.all()))
  expect found == Differences { only_here: ["".bytes] }
}
