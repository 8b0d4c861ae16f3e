test "a cut is as short as it can be" {
  var map = RangeMap.new()
  for key in ["", "app", "apple", "apricot", "banana"] { map.put(key, "") }
  cuts = List.filled_by(map.size() - 1, at => cut_before(map, at + 1).utf8_lossy())
  expect cuts == ["a", "appl", "apr", "b"]
}

test "a split shares out the entries, and has each part's fingerprint" {
  var map = RangeMap.new()
  for key in 0..200 { map.put([u8(key), 7], "") }

  size = each(16, 17, 33, 47, 48, 150)
  range = KeyRange.between([10], [u8(10 + size)])
  split = Split.of(map, range)
  var covered = 0
  for number, fingerprint in split.fingerprints {
    part = part_of(range, split.cuts, number)
    expect fingerprint == map.fingerprint(part)
    expect size / 16 <= map.count(part) <= size.ceil_div(16)
    covered += map.count(part)
  }

  expect covered == size
}

test "cuts have to be in order and inside the range" {
  range = KeyRange.between("b", "f")
  expect divides(["c".bytes, "d".bytes], range)
  expect not divides(["d".bytes, "c".bytes], range) and not divides(["c".bytes, "c".bytes], range)
  expect not divides(["a".bytes], range) and not divides(["f".bytes], range)
}
