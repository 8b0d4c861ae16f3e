// The ordered map.

import ./entry { Entry, Fingerprint, Total, is_ascending, sum_of }
import ./key_range { KeyRange }
import ./tree as trees { Entries, Tree }

// A map from bytes to bytes, with its keys in byte order.
pub type RangeMap { tree: Tree }

// All the entries, in the order of their keys.
pub spec fn RangeMap.contents(self) -> [Entry] {
  claim is_ascending(result) by { trees.row_is_ascending(@tree) }

  @tree.row()
}

// The entries whose keys are in a range.
pub spec fn RangeMap.contents_in(self, range: KeyRange) -> [Entry] {
  @contents().filter(entry => range.has(entry.key))
}

// Whether the map has this value under this key.
pub spec fn RangeMap.holds(self, key: [u8], value: [u8]) -> Bool {
  any entry in @contents() { entry.key == key and entry.value == value }
}

pub spec fn RangeMap.lacks(self, key: [u8]) -> Bool {
  every entry in @contents() { entry.key != key }
}

pub fn RangeMap.new() -> RangeMap {
  claim result.contents().size == 0

  RangeMap { tree: Tree.new() }
}

pub fn RangeMap.size(self) -> Size {
  claim never panics
  claim result == @contents().size

  @tree.count()
}

// Returns how many keys are less than `key`, which is its position if the map has it.
pub fn RangeMap.rank(self, key: [u8]) -> Size {
  claim terminates
  claim never panics
  claim result <= @contents().size
  claim every at, entry in @contents() { (at < result) == (entry.key < key) }

  @tree.totals_before([key])[0].count
}

// Returns the entry that has `position` others before it.
pub fn RangeMap.entry_at(self, position: Int) -> read Entry {
  require 0 <= position < @size()
  claim never panics
  claim result == @contents()[position]

  @tree.entry_at(position)
}

pub fn RangeMap.get(self, key: [u8]) -> [u8]? {
  from self
  claim terminates
  claim never panics
  claim if result is some(value) { @holds(key, value) } else { @lacks(key) }

  entry = try @tree.entry_for(key)
  entry.value
}

pub fn RangeMap.has(self, key: [u8]) -> Bool {
  claim terminates
  claim never panics
  claim result == not @lacks(key)

  @tree.entry_for(key) is not none
}

// Stores a copy of the key and the value, and returns the value that the key had before.
pub fn RangeMap.put(edit self, key: [u8], value: [u8]) -> ignorable List<u8>? {
  claim terminates
  claim @holds(key, value) and differ_only_at(old self, self, key)
  claim if result is some(previous) {
    (old self).holds(key, previous)
  } else {
    (old self).lacks(key)
  }

  @tree.put(key, value)
}

// Removes a key, and returns the value that it had.
pub fn RangeMap.remove(edit self, key: [u8]) -> ignorable List<u8>? {
  claim terminates
  claim @lacks(key) and differ_only_at(old self, self, key)
  claim if result is some(previous) {
    (old self).holds(key, previous)
  } else {
    (old self).lacks(key)
  }

  @tree.remove(key)
}

// Returns how many keys are in a range.
pub fn RangeMap.count(self, range: KeyRange) -> Size {
  claim never panics
  claim result == @contents_in(range).size

  (start, end) = @positions(range)
  end - start
}

// Returns a fingerprint of the entries in a range, which depends on nothing else.
pub fn RangeMap.fingerprint(self, range: KeyRange) -> Fingerprint {
  claim terminates
  claim never panics
  claim result
    == Total { count: @contents_in(range).size, sum: sum_of(@contents_in(range)) }.fingerprint()

  (start, end) = @tree.totals_around(range.start, range.end)
  proof filter_is_slice(@contents(), range, start.count, end.count)
  proof trees.total_between(@tree, start, end)
  end.minus(start).fingerprint()
}

// Returns an iterator over the entries in a range, in the order of their keys.
pub fn RangeMap.entries(self, range: KeyRange) -> Entries {
  from self
  claim never panics
  claim result.remaining() == @contents_in(range)

  (start, end) = @positions(range)
  @tree.iterate(start, end)
}

// Returns the position of a range's first entry, and the position after its last.
pub fn RangeMap.positions(self, range: KeyRange) -> (Size, Size) {
  claim never panics
  claim result.0 <= result.1 <= @contents().size
  claim every at, entry in @contents() { range.has(entry.key) == (result.0 <= at < result.1) }

  claim @contents()[result.0..result.1] == @contents_in(range)

  (start, end) = @tree.totals_around(range.start, range.end)
  proof filter_is_slice(@contents(), range, start.count, end.count)
  (start.count, end.count)
}

// Lets an exchange read the tree. It isn't a method, since callers of the package get those.
pub fn tree_of(map: RangeMap) -> read Tree { map.tree }

pub spec fn differ_only_at(one: RangeMap, other: RangeMap, key: [u8]) -> Bool {
  (every entry in one.contents() { entry.key == key or other.contents().has(entry) })
    and every entry in other.contents() { entry.key == key or one.contents().has(entry) }
}

pub proof fn filter_is_slice(entries: [Entry], range: KeyRange, start: Int, end: Int) {
  require 0 <= start <= end <= entries.size
  require every at, entry in entries { range.has(entry.key) == (start <= at < end) }
  claim entries.filter(entry => range.has(entry.key)) == entries[start..end]

  last = entries.size - 1
  if last >= 0 {
    filter_is_slice(entries[..last], range, min(start, last), min(end, last))
  }
}
