// Tests of README.md's example of keeping the latest write.
// They call that example's own code, so test/added.sh adds them to it and runs them there.

fn merge(edit phone: RangeMap, edit laptop: RangeMap) {
  (started, opening) = rangemap.Sync.start(phone, :merge, 1200, id: 1)
  var on_phone = started, on_laptop = rangemap.Sync.join(:merge, 1200, id: 1)
  var to_laptop = opening
  while on_laptop.receive(laptop, to_laptop) is some(to_phone) {
    to_laptop = on_phone.receive(phone, to_phone) else break
  }

  (on_phone.changes() else panic("the phone has finished")).apply_to(edit phone)
  (on_laptop.changes() else panic("the laptop has finished")).apply_to(edit laptop)
}

test "the latest write or deletion wins on both devices" {
  var phone = RangeMap.new(), laptop = RangeMap.new()
  write(edit phone, "apple", 100, "red")
  write(edit laptop, "apple", 300, "green")
  write(edit laptop, "pear", 100, "green")
  delete(edit phone, "pear", 200)

  merge(edit phone, edit laptop)
  for map in [phone, laptop] {
    expect contents_of(map, "apple") == "green".bytes and contents_of(map, "pear") is none
  }
}

test "a merge may bring values that aren't in the example's form, which have no contents" {
  var phone = RangeMap.new(), laptop = RangeMap.new()
  laptop.put("apple", "red")
  laptop.put("fig", "")
  laptop.put("kiwi", "12345678")
  write(edit laptop, "lime", 100, "")
  write(edit laptop, "pear", 100, "green")
  delete(edit laptop, "plum", 100)

  merge(edit phone, edit laptop)
  for key in ["apple", "fig", "kiwi", "plum"] {
    expect phone.has(key) and contents_of(phone, key) is none
  }

  expect contents_of(phone, "lime") == "".bytes and contents_of(phone, "pear") == "green".bytes
}

type Short = List<u8> where it.size <= 8

test "only a whole time and a 1 are followed by contents" (start: Short, mark: u8, rest: List<u8>) {
  var map = RangeMap.new()
  map.put("short", start)
  map.put("long", concat([start, List.filled(8 - start.size, u8(0)), [mark], rest]))
  expect contents_of(map, "short") is none
  expect contents_of(map, "long") == if mark == 1 { some(rest) } else { none }
}

test "any write reads back" (time: u64, contents: Text) {
  var map = RangeMap.new()
  write(edit map, "key", time, contents)
  expect contents_of(map, "key") == contents.bytes
}
