// Entries, their hashes, and the fingerprint of a set of them.

import sha256

// Stands for a set of entries. Equal sets have equal fingerprints, on every device.
pub type Fingerprint = [u8; 16]

// The hash of one entry, or the sum of several. Each word wraps on its own. Addition doesn't care
// how its terms are grouped, which is why a tree's shape never shows in a fingerprint.
pub data Hash { a: u64, b: u64, c: u64, d: u64 }

pub const zero = Hash { a: 0, b: 0, c: 0, d: 0 }

pub fn Hash.plus(self, other: Hash) -> Hash {
  Hash { a: @a +% other.a, b: @b +% other.b, c: @c +% other.c, d: @d +% other.d }
}

pub fn Hash.minus(self, other: Hash) -> Hash {
  Hash { a: @a -% other.a, b: @b -% other.b, c: @c -% other.c, d: @d -% other.d }
}

// A key and its value. Callers borrow these and copy them, so each has to own its bytes.
pub type Entry { pub readonly key: List<u8>, pub readonly value: List<u8> }

internal fn Entry.new(take key: List<u8>, take value: List<u8>) -> Entry {
  claim result.key == old key and result.value == old value

  Entry { key, value }
}

internal fn Entry.replace_value(edit self, take value: List<u8>) -> List<u8> {
  replace(edit @value, value)
}

internal fn Entry.into_value(take self) -> List<u8> { @value }

// Returns the fingerprint of a range that has only this entry.
pub fn Entry.fingerprint(self) -> Fingerprint {
  Total { count: 1, sum: hash_entry(@key, @value) }.fingerprint()
}

// The key's size goes first, or ("ab", "c") would hash like ("a", "bc").
internal fn hash_entry(key: [u8], value: [u8]) -> Hash {
  claim never panics
  claim terminates

  // A short entry is quicker to hash in one piece.
  var joined = [u8(0); 256]
  size = 8 + key.size + value.size
  digest = if size <= joined.size {
    joined.store_le64(0, u64(key.size))
    joined[8..8 + key.size].copy_from(key)
    joined[8 + key.size..size].copy_from(value)
    sha256.sha256(joined[..size])
  } else {
    var hasher = sha256.Sha256.new()
    hasher.add(u64(key.size).le_bytes())
    hasher.add(key)
    hasher.digest_with(value)
  }

  Hash {
    a: digest.load_le64(0),
    b: digest.load_le64(8),
    c: digest.load_le64(16),
    d: digest.load_le64(24),
  }
}

// The number of some entries, and the sum of their hashes.
pub data Total { count: Size = 0, sum: Hash = zero }

pub inline fn Total.minus(self, part: Total) -> Total {
  require part.count <= @count

  Total { count: @count - part.count, sum: @sum.minus(part.sum) }
}

// What's hashed for a fingerprint.
pub inline fn Total.words(self) -> [u64; 5] { [u64(@count), @sum.a, @sum.b, @sum.c, @sum.d] }

pub fn Total.fingerprint(self) -> Fingerprint {
  claim never panics
  claim terminates

  var block = [u8(0); 40]
  for at, word in @words() { block.store_le64(8 * at, word) }
  digest = sha256.sha256(block)
  var short = [u8(0); 16]
  short.copy_from(digest[..16])
  short
}

// The keys are in order, and none is there twice.
pub spec fn is_ascending(entries: [Entry]) -> Bool {
  every j in 0..entries.size {
    every i in 0..j { entries[i].key < entries[j].key }
  }
}

// The key has this value among the entries, or for none, isn't among them.
pub spec fn has_value(entries: [Entry], key: [u8], value: [u8]?) -> Bool {
  if value is some(bytes) {
    any entry in entries { entry.key == key and entry.value == bytes }
  } else {
    every entry in entries { entry.key != key }
  }
}

pub spec fn agree_but_for(one: [Entry], other: [Entry], key: [u8]) -> Bool {
  (every entry in one { entry.key == key or other.has(entry) })
    and every entry in other { entry.key == key or one.has(entry) }
}

// The sum of the entries' hashes.
pub spec fn sum_of(entries: [Entry]) -> Hash {
  last = entries.last() else return zero
  sum_of(entries[..entries.size - 1]).plus(hash_entry(last.key, last.value))
}
