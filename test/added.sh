#!/bin/sh
# Adds the package to a new program, as a user would, and runs the demo and README.md's examples
# there. Some mistakes only show then, such as an import from the root, which becomes that program's.
set -eu

package=$PWD
work=$(mktemp -d)
trap 'rm -rf "$work"' EXIT

# With its `must` line, adding the package takes a minute of proofs. slow/released.sh keeps the line.
mkdir "$work/package" "$work/program" "$work/program/src"
cp -R ./*.stet exchange map plain tests "$work/package"
sed '/^must /d' rangemap.stet > "$work/package/rangemap.stet"
cp package.stet "$work/program"
sed 's|^import rangemap|import local/rangemap|' demo/main.stet > "$work/program/src/main.stet"

cd "$work/program"
stet add ../package local/rangemap
stet run src/main.stet > printed.txt

tail -n 4 printed.txt > found.txt
diff - found.txt <<END
put photo/000042: original
put photo/031415: cropped
remove photo/100000
equal after those changes: true
END

# Each of README.md's examples is a test.
awk '/^```$/ { file = "" } file { print > file } /^```stet$/ { file = "src/example" ++count ".tests" }' \
  "$package/README.md"
test -s src/example6.tests

# The example of keeping the latest write also has to cope with values that it didn't write.
cat >> "$(grep -l '^fn contents_of' src/example*.tests)" <<'END'

test "a merge may bring values that aren't in the example's form, which have no contents" {
  var phone = RangeMap.new(), laptop = RangeMap.new()
  laptop.put("apple", "red")
  laptop.put("fig", "")
  laptop.put("kiwi", "12345678")
  write(edit laptop, "lime", 100, "")
  write(edit laptop, "pear", 100, "green")
  delete(edit laptop, "plum", 100)

  (started, opening) = Sync.start(phone, :merge, 1200, new_id())
  var on_phone = started, on_laptop = Sync.join(:merge, 1200, new_id()), to_laptop = opening
  while on_laptop.receive(laptop, to_laptop) is some(to_phone) {
    to_laptop = on_phone.receive(phone, to_phone) else break
  }

  (try on_phone.changes()).apply_to(edit phone)
  for key in ["apple", "fig", "kiwi", "plum"] {
    expect phone.has(key) and contents_of(phone, key) is none
  }

  expect contents_of(phone, "lime") == "".bytes and contents_of(phone, "pear") == "green".bytes
}

type Short = List<u8> where it.size <= 8

test "only a whole time and a 1 are followed by contents" (start: Short, mark: u8, rest: List<u8>) {
  var map = RangeMap.new()
  map.put("short", start)
  map.put("long", concat([start, List.filled(8 - start.size, u8(0)), [mark], rest]))
  expect contents_of(map, "short") is none
  expect contents_of(map, "long") == if mark == 1 { some(rest) } else { none }
}

test "any write reads back" (time: u64, contents: Text) {
  var map = RangeMap.new()
  write(edit map, "key", time, contents)
  expect contents_of(map, "key") == contents.bytes
}
END

# The example of several maps is the only other one that reads a peer's bytes for itself.
cat >> "$(grep -l '^fn route' src/example*.tests)" <<'END'

test "any packet that isn't a labeled message is dropped or refused" (packet: List<u8>) {
  var phone = Channels()
  follow(edit phone, photos, RangeMap.new())
  expect (route(edit phone, packet) catch :damaged { none }) is none
}
END

stet test
