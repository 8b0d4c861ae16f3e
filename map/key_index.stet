// A compact copy of one node's keys, which can be searched without following a pointer to any.
//
// The keys are in order, and each is stored as the number of bytes that it shares with the one
// before, and the rest, which is its suffix. So a prefix that they have in common is stored once,
// and a search reads it once. Only the first `max_indexed` bytes of a key are kept, so longer keys
// can tie, and the caller has to tell those apart.

import masks

pub const max_keys = 63
pub const max_indexed = 255

// A search tests this many keys at once.
const lanes = 64

// Bytes are compared and copied this many at a time, so every buffer ends with that much padding.
const stride = 32

// Where the parts of an index start. For each key, there's the number of bytes that it shares, the
// first byte of its suffix, and a 16-bit offset of its suffix. One more offset ends the last
// suffix. The first two bytes are spare, since `open_slot` reads just before each part.
const shares = 2
const first_bytes = shares + lanes
const offsets = first_bytes + lanes
const suffixes = offsets + 2 * lanes

pub type Slot = Int where 0 <= it <= max_keys
type IndexedSize = Int where 0 <= it <= max_indexed

pub type KeyIndex { bytes: List<u8>, pub readonly count: Slot }
  where bytes.size >= suffixes + stride

// It's the index of these keys.
pub spec fn KeyIndex.stands_for(self, keys: [List<u8>]) -> Bool {
  @count == keys.size
    and @offset(0) == suffixes
    and @offset(@count) + stride == @bytes.size
    and every slot in 0..@count {
      @stores(slot, if slot == 0 { [] } else { keys[slot - 1] }, keys[slot])
    }
}

spec fn KeyIndex.stores(self, slot: Slot, previous: [u8], key: [u8]) -> Bool {
  kept = key.first_items(max_indexed)
  shared = kept.common_prefix(previous).size
  @shared(slot) == shared
    and @bytes.slice(@offset(slot), @offset(slot + 1)) == kept[shared..]
    and (shared == kept.size or @bytes[first_bytes + slot] == kept[shared])
}

// As much of a key as an index keeps.
pub type ShortKey {
  padded: [u8; max_indexed + stride] = [0; max_indexed + stride],
  pub readonly size: IndexedSize = 0,
}

pub inline fn ShortKey.set(edit self, key: [u8]) {
  size = min(key.size, max_indexed)
  @padded[..size].copy_from(key[..size])
  @size = size
}

pub inline fn ShortKey.new(key: [u8] = []) -> ShortKey {
  var short = ShortKey {}
  short.set(key)
  short
}

pub inline fn ShortKey.bytes(self) -> [u8] { @padded[..@size] }

pub inline fn ShortKey.count_shared(self, other: ShortKey) -> IndexedSize {
  count_common(@padded, other.padded, min(@size, other.size))
}

// Where a key is in an index, or would go.
pub data Place {
  slot: Slot = 0,                  // How many keys are less.
  is_match: Bool = false,          // Whether the key in that slot is equal.
  shared_before: IndexedSize = 0,  // How many bytes it shares with the key before that slot.
  shared_after: IndexedSize = 0,   // The same for the key in that slot, if that's more.
}

// Returns the place after the last of `count` keys, for a key that shares some bytes with that one.
pub fn Place.at_end(count: Slot, shared: Size) -> Place {
  indexed = min(shared, max_indexed)
  Place { slot: count, shared_before: indexed, shared_after: indexed }
}

pub fn KeyIndex.new() -> KeyIndex {
  var bytes = List.filled(suffixes + stride, u8(0))
  bytes.store_le16(offsets, suffixes)
  KeyIndex { bytes, count: 0 }
}

// A search reads only a few suffixes, so if they're long, fetching them all would cost more.
pub inline fn KeyIndex.prefetch(self) {
  for at in 0..min(@bytes.size, 2048) by 64 { @bytes.prefetch(at) }
}

// Returns how many bytes the key in a slot shares with the one before.
pub inline fn KeyIndex.shared(self, slot: Slot) -> u8 { @bytes[shares + slot] }

inline fn KeyIndex.offset(self, slot: Slot) -> u16 { @bytes.load_le16(offsets + 2 * slot) }

pub inline fn KeyIndex.search(self, key: ShortKey) -> Place { @search_from(key, 0, 0) }

// Searches for a key that's greater than all those before slot `first`, and shares `known` bytes
// with the last of them.
pub inline fn KeyIndex.search_from(self, key: ShortKey, first: Slot, known: IndexedSize) -> Place {
  var slot = first, matched = known
  loop {
    // The first key is stored whole, so it's simply compared.
    if slot > 0 or @count == 0 {
      (next, may_match) = @skip_less(slot, matched, key.padded[matched])
      slot = next
      if not may_match {
        return Place { slot, shared_before: matched, shared_after: matched }
      }
    }

    start = Int(@offset(slot))
    size = @offset(slot + 1) - start
    left = key.size - matched
    common = count_common(@bytes[start..], key.padded[matched..], min(size, left))
    if (common == left)
        | ((common < size) & (@bytes[start + common] > key.padded[matched + common])) {
      return Place {
        slot,
        is_match: common == size,
        shared_before: matched,
        shared_after: matched + common,
      }
    }

    matched += common
    slot += 1
  }
}

// Skips the keys that are plainly less than one which shares `matched` bytes with the key before
// `slot`, and then has `byte`. Returns the slot after those, and false if it's plainly greater.
inline fn KeyIndex.skip_less(self, slot: Slot, matched: IndexedSize, byte: u8) -> (Slot, Bool) {
  // A key that shares more than `matched` with the one before is less, like that one, and a key
  // that shares fewer is greater. For the others, the first byte of the suffix may decide.
  sharing_fewer = masks.bitmask_x64(k => @bytes[shares + k] < u8(matched))
  sharing_as_many = masks.bitmask_x64(k => @bytes[shares + k] == u8(matched))
  byte_not_less = masks.bitmask_x64(k => @bytes[first_bytes + k] >= byte)
  byte_equal = masks.bitmask_x64(k => @bytes[first_bytes + k] == byte)
  end = u64(1) << @count
  stops = (sharing_fewer | (sharing_as_many & byte_not_less) | end) & (~u64(0) <<% slot)
  next = masks.first_set_bit(stops)
  (next, ((sharing_as_many & byte_equal & (end - 1)) >> next) & 1 == 1)
}

// Returns how many of the first `limit` bytes are the same in two padded buffers.
inline fn count_common(one: [u8], other: [u8], limit: Int) -> Int {
  var at = 0
  loop {
    block = one[at..at + stride]
    other_block = other[at..at + stride]
    same = (~masks.bitmask_x32(k => block[k] == other_block[k])).trailing_zeros()
    at += same
    if (same < stride) | (at >= limit) { return min(at, limit) }
  }
}

// Turns the key before a slot into the key in that slot.
pub inline fn KeyIndex.decode_next(self, slot: Slot, edit key: ShortKey) {
  shared = Int(@shared(slot))
  start = Int(@offset(slot))
  size = @offset(slot + 1) - start
  var at = 0
  loop {
    key.padded[shared + at..shared + at + stride].copy_from(@bytes[start + at..start + at + stride])
    at += stride
    if at >= size { break }
  }

  key.size = shared + size
}

// Adds a key at the place that a search found for it.
pub inline fn KeyIndex.insert(edit self, place: Place, key: ShortKey) {
  // The new key takes over the bytes that it shares with the next key's suffix.
  slot = place.slot
  taken_over = place.shared_after - place.shared_before
  added = key.bytes()[place.shared_after..]
  start = @offset(slot) + taken_over
  old_size = @bytes.size
  @make_room(added.size)
  @bytes.grow_by(added.size, 0)
  @bytes.copy_items(start, start + added.size, old_size - start)
  @bytes[start..start + added.size].copy_from(added)

  @open_slot(slot, added.size)
  @count += 1
  @describe(slot, place.shared_before, @offset(slot))
  @describe(slot + 1, @shared(slot + 1) + taken_over, start + added.size)
}

pub inline fn KeyIndex.remove(edit self, slot: Slot) {
  // The next key takes over the bytes that it shares with this one's suffix.
  shared = Int(@shared(slot))
  next_shared = if slot + 1 < @count { Int(@shared(slot + 1)) } else { 0 }
  start = @offset(slot) + max(next_shared - shared, 0)
  end = Int(@offset(slot + 1))
  @bytes.remove_range(start, end)

  @close_slot(slot, end - start)
  @count -= 1
  @describe(slot, min(shared, next_shared), @offset(slot))
}

// Removes the keys from a slot on, and returns them.
pub fn KeyIndex.split_off(edit self, slot: Slot) -> KeyIndex {
  var rest = KeyIndex.new()
  rest.append_from(self, slot)
  @bytes.truncate(@offset(slot) + stride)
  @bytes.shrink_to_fit()
  @count = slot
  rest
}

// Adds another index's keys from a slot on, none of which is less than any here.
pub simd fn KeyIndex.append_from(edit self, other: KeyIndex, first: Slot) {
  var key = ShortKey.new()
  for slot in 0..=first { other.decode_next(slot, edit key) }
  start = Int(other.offset(first + 1))
  end = Int(other.offset(other.count))
  @make_room(key.size + end - start)
  @insert(@search(key), key)

  // The others follow the same key as they did, so they're stored as they were.
  moved_by = @offset(@count) - start
  @bytes.truncate(@offset(@count))
  @bytes.extend(other.bytes[start..end + stride])
  for slot in first + 1..other.count {
    @describe(@count, other.shared(slot), other.offset(slot) + moved_by)
    @count += 1
  }

  @describe(@count, 0, end + moved_by)
}

inline fn KeyIndex.describe(edit self, slot: Slot, shared: Int, offset: Int) {
  @bytes[shares + slot] = u8(shared)
  @bytes[first_bytes + slot] = @bytes[offset]
  @bytes.store_le16(offsets + 2 * slot, u16(offset))
}

// Moves what's known of each key from `slot` on up by one, and its suffix `distance` further on.
// All the lanes are worked on, which takes no branch. Those past the last key hold nothing of use.
inline fn KeyIndex.open_slot(edit self, slot: Slot, distance: IndexedSize) {
  for start in [shares, first_bytes] {
    var row = [u8(0); lanes], moved = [u8(0); lanes]
    for k in 0..lanes { row[k] = @bytes[start + k] }
    for k in 0..lanes { moved[k] = @bytes[start + k - 1] }
    for k in 0..lanes {
      row[k] = if u8(k) > u8(slot) { moved[k] } else { row[k] }
    }

    for k in 0..lanes { @bytes[start + k] = row[k] }
  }

  var row = [u16(0); lanes], moved = [u16(0); lanes]
  for k in 0..lanes { row[k] = @bytes.load_le16(offsets + 2 * k) }
  for k in 0..lanes {
    moved[k] = @bytes.load_le16(offsets + 2 * k - 2) +% u16(distance)
  }

  for k in 0..lanes {
    row[k] = if u16(k) > u16(slot) { moved[k] } else { row[k] }
  }

  for k in 0..lanes { @bytes.store_le16(offsets + 2 * k, row[k]) }
}

// Undoes `open_slot`.
inline fn KeyIndex.close_slot(edit self, slot: Slot, distance: Int) {
  later = @count - slot - 1
  @bytes.copy_items(shares + slot + 1, shares + slot, later)
  @bytes.copy_items(first_bytes + slot + 1, first_bytes + slot, later)
  for at in slot + 1..@count {
    @bytes.store_le16(offsets + 2 * at, u16(@offset(at + 1) - distance))
  }
}

// A list that doubled would leave a third of its memory unused.
inline fn KeyIndex.make_room(edit self, more: Int) {
  @bytes.reserve_exact((@bytes.size + more).round_up(128) - @bytes.size)
}
