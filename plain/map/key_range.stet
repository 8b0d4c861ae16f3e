// Ranges of keys.

// The keys from `start` up to but not including `end`. With no end it runs past every key.
pub data KeyRange { start: List<u8> = [], end: List<u8>? = none }

pub fn KeyRange.all() -> KeyRange { KeyRange {} }

pub fn KeyRange.less_than(end: [u8]) -> KeyRange { KeyRange { end } }

pub fn KeyRange.between(start: [u8], end: [u8]) -> KeyRange { KeyRange { start, end } }

pub fn KeyRange.has(self, key: [u8]) -> Bool {
  if key < @start { return false }
  end = @end else return true
  key < end
}
