// The ordered map.

import ./entry { Entry, Fingerprint, fingerprint, is_ascending, total, total_of_joined }
import ./key_range { KeyRange }
import ./tree { Tree }

// A map from bytes to bytes, with its keys in byte order.
pub type RangeMap { root: Tree }
  claim tree.is_sound(@root) and is_ascending(tree.row(@root))

// All the entries, in the order of their keys.
pub spec fn RangeMap.contents(self) -> [Entry] { tree.row(@root) }

// The entries whose keys are in a range.
pub spec fn RangeMap.contents_in(self, range: KeyRange) -> [Entry] {
  @contents().filter(entry => range.has(entry.key))
}

// Whether the map has this value under this key.
pub spec fn RangeMap.holds(self, key: [u8], value: [u8]) -> Bool {
  any entry in @contents() { entry.key == key and entry.value == value }
}

pub spec fn RangeMap.lacks(self, key: [u8]) -> Bool {
  every entry in @contents() { entry.key != key }
}

pub fn RangeMap.new() -> RangeMap {
  claim result.contents().size == 0

  RangeMap { root: none }
}

pub fn RangeMap.size(self) -> Size {
  claim result == @contents().size

  tree.count(@root)
}

// Returns how many keys are less than `key`, which is its position if the map has it.
pub fn RangeMap.rank(self, key: [u8]) -> Size {
  claim result <= @contents().size
  claim every at, entry in @contents() { (at < result) == (entry.key < key) }

  tree.rank(@root, key)
}

// Returns the entry that has `position` others before it.
pub fn RangeMap.entry_at(self, position: Int) -> read Entry {
  require 0 <= position < @size()
  claim result == @contents()[position]

  tree.entry_at(@root, position)
}

pub fn RangeMap.get(self, key: [u8]) -> [u8]? {
  from self
  claim if result is some(value) { @holds(key, value) } else { @lacks(key) }

  entry = try @entry_if_at(@rank(key), key)
  entry.value
}

pub fn RangeMap.has(self, key: [u8]) -> Bool {
  claim result == not @lacks(key)

  @get(key) is not none
}

// Stores a copy of the key and the value, and returns the value that the key had before.
pub fn RangeMap.put(edit self, key: [u8], value: [u8]) -> ignorable List<u8>? {
  claim @holds(key, value) and differ_only_at(old self, self, key)
  claim if result is some(previous) {
    (old self).holds(key, previous)
  } else {
    (old self).lacks(key)
  }

  at = @rank(key)
  entry = Entry.new(key, value)
  if @entry_if_at(at, key) is not none { return tree.overwrite(edit @root, at, entry).value }
  tree.insert(edit @root, at, entry)
  none
}

// Removes a key, and returns the value that it had.
pub fn RangeMap.remove(edit self, key: [u8]) -> ignorable List<u8>? {
  claim @lacks(key) and differ_only_at(old self, self, key)
  claim if result is some(previous) {
    (old self).holds(key, previous)
  } else {
    (old self).lacks(key)
  }

  at = @rank(key)
  if @entry_if_at(at, key) is none { return none }
  tree.remove(edit @root, at).value
}

// Returns how many keys are in a range.
pub fn RangeMap.count(self, range: KeyRange) -> Size {
  claim result == @contents_in(range).size

  (start, end) = @positions(range)
  end - start
}

// Returns a fingerprint of the entries in a range, which depends on nothing else.
pub fn RangeMap.fingerprint(self, range: KeyRange) -> Fingerprint {
  claim result == fingerprint(@contents_in(range).size, total(@contents_in(range)))

  (start, end) = @positions(range)
  proof total_of_joined(@contents()[..start], @contents()[start..end])
  fingerprint(end - start, tree.sum_before(@root, end).minus(tree.sum_before(@root, start)))
}

// Returns the position of a range's first entry, and the position after its last.
pub fn RangeMap.positions(self, range: KeyRange) -> (Size, Size) {
  claim result.0 <= result.1 <= @contents().size
  claim every at, entry in @contents() { range.has(entry.key) == (result.0 <= at < result.1) }
  claim @contents()[result.0..result.1] == @contents_in(range)

  start = @rank(range.start)
  end = if range.end is some(key) { max(start, @rank(key)) } else { @size() }
  proof filter_is_slice(@contents(), range, start, end)
  (start, end)
}

proof fn filter_is_slice(entries: [Entry], range: KeyRange, start: Int, end: Int) {
  require 0 <= start <= end <= entries.size
  require every at, entry in entries { range.has(entry.key) == (start <= at < end) }
  claim entries.filter(entry => range.has(entry.key)) == entries[start..end]

  last = entries.size - 1
  if last >= 0 {
    filter_is_slice(entries[..last], range, min(start, last), min(end, last))
  }
}

// Returns the entry at a position, if there is one and it has this key.
fn RangeMap.entry_if_at(self, position: Size, key: [u8]) -> read Entry? {
  from self

  if position >= @size() { return none }
  entry = @entry_at(position)
  if entry.key == key { entry } else { none }
}

pub spec fn differ_only_at(one: RangeMap, other: RangeMap, key: [u8]) -> Bool {
  (every entry in one.contents() { entry.key == key or other.contents().has(entry) })
    and every entry in other.contents() { entry.key == key or one.contents().has(entry) }
}
