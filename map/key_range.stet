// Ranges of keys.

// The keys from `start` up to but not including `end`. With no end it runs past every key, and if
// its end isn't after its start it's empty.
pub data KeyRange { start: List<u8>, end: List<u8>? }

pub fn KeyRange.all() -> KeyRange {
  claim every key: List<u8> { result.has(key) }

  KeyRange { start: [], end: none }
}

pub fn KeyRange.at_least(start: [u8]) -> KeyRange {
  claim every key: List<u8> { result.has(key) == (start <= key) }

  KeyRange { start, end: none }
}

pub fn KeyRange.less_than(end: [u8]) -> KeyRange {
  claim every key: List<u8> { result.has(key) == (key < end) }

  KeyRange { start: [], end }
}

pub fn KeyRange.between(start: [u8], end: [u8]) -> KeyRange {
  claim every key: List<u8> { result.has(key) == (start <= key < end) }

  KeyRange { start, end }
}

pub fn KeyRange.has(self, key: [u8]) -> Bool {
  if @end is some(end) { @start <= key < end } else { @start <= key }
}

expect KeyRange.between("b", "d").has("b") and not KeyRange.between("b", "d").has("d")
expect KeyRange.at_least("b").has("z") and not KeyRange.at_least("b").has("az")
expect KeyRange.less_than("b").has("") and not KeyRange.less_than("b").has("b")
