// A compact copy of one node's keys, which can be searched without following a pointer to any.
//
// The keys are in order, and each is stored as the number of bytes that it shares with the one
// before, and the rest, which is its suffix. So a prefix that they have in common is stored once,
// and a search reads it once. Only the first `max_indexed` bytes of a key are kept, so longer keys
// can tie, and the caller has to tell those apart.

import masks

part proofs/key_index

pub const max_keys = 63
pub const max_indexed = 255

// A search tests this many keys at once.
const lanes = 64

// Bytes are compared and copied this many at a time, so every buffer ends with that much padding.
const stride = 32

// Where the parts of an index start. For each key, there's the number of bytes that it shares, the
// first byte of its suffix, and a 16-bit offset of its suffix. One more offset ends the last
// suffix. The first two bytes are spare, since `open_slot` reads just before each part.
const shares = 2
const first_bytes = shares + lanes
const offsets = first_bytes + lanes
const suffixes = offsets + 2 * lanes

pub type Slot = Int where 0 <= it <= max_keys
type IndexedSize = Int where 0 <= it <= max_indexed

pub type KeyIndex {
  bytes: List<u8>,
  pub readonly count: Slot,
  pub readonly keys: ProofOnly<List<List<u8>>>,  // What the bytes stand for.
} where bytes.size >= suffixes + stride

// The part of a key that an index keeps.
pub spec fn indexed(key: [u8]) -> [u8] { key[..min(key.size, max_indexed)] }

// `low` isn't greater than `high`, and they have exactly their first `shared` bytes in common.
pub spec fn precedes(low: [u8], high: [u8], shared: Int) -> Bool {
  opaque

  0 <= shared <= min(low.size, high.size)
    and low[..shared] == high[..shared]
    and (shared == low.size or (shared < high.size and low[shared] < high[shared]))
}

pub spec fn KeyIndex.key_before(self, slot: Int) -> [u8] {
  if 0 < slot <= @keys.size { @keys[slot - 1] } else { [] }
}

// Only keys that were cut short may tie.
pub spec fn KeyIndex.may_add(self, key: [u8]) -> Bool {
  key.size == max_indexed or every known in @keys { known != key }
}

// A key that's added at this place leaves the keys in order.
pub spec fn KeyIndex.has_room_at(self, place: Place, key: [u8]) -> Bool {
  taken_over = place.shared_after - place.shared_before
  place.slot <= @keys.size
    and precedes(@key_before(place.slot), key, place.shared_before)
    and (taken_over == 0
      or (taken_over > 0
        and place.slot < @keys.size
        and @shared(place.slot) == place.shared_before))
    and (place.slot == @keys.size
      or precedes(key, @keys[place.slot], @shared(place.slot) + taken_over))
}

// It's the place that a search should find.
pub spec fn KeyIndex.is_place_of(self, place: Place, key: [u8]) -> Bool {
  opaque

  @has_room_at(place, key)
    and (place.slot == 0 or place.shared_before < key.size)
    and place.is_match == (place.slot < @keys.size and @keys[place.slot] == key)
}

// As much of a key as an index keeps.
pub type ShortKey {
  padded: [u8; max_indexed + stride] = [0; max_indexed + stride],
  pub readonly size: IndexedSize = 0,
}

pub inline fn ShortKey.set(edit self, key: [u8]) {
  claim @bytes() == indexed(key)

  size = min(key.size, max_indexed)
  @padded[..size].copy_from(key[..size])
  @size = size
}

pub inline fn ShortKey.new(key: [u8] = []) -> ShortKey {
  claim result.bytes() == indexed(key)

  var short = ShortKey {}
  short.set(key)
  short
}

pub inline fn ShortKey.bytes(self) -> [u8] { @padded[..@size] }

pub inline fn ShortKey.count_shared(self, other: ShortKey) -> IndexedSize {
  claim if @bytes() <= other.bytes() { precedes(@bytes(), other.bytes(), result) }
  claim if other.bytes() <= @bytes() { precedes(other.bytes(), @bytes(), result) }

  shared = count_common(@padded, other.padded, min(@size, other.size))
  proof one_precedes(@bytes(), other.bytes(), shared)
  shared
}

// Where a key is in an index, or would go.
pub data Place {
  slot: Slot = 0,                  // How many keys are less.
  is_match: Bool = false,          // Whether the key in that slot is equal.
  shared_before: IndexedSize = 0,  // How many bytes it shares with the key before that slot.
  shared_after: IndexedSize = 0,   // The same for the key in that slot, if that's more.
}

// Returns the place after the last of `count` keys, for a key that shares some bytes with that one.
pub fn Place.at_end(count: Slot, shared: Size) -> Place {
  kept = min(shared, max_indexed)
  Place { slot: count, shared_before: kept, shared_after: kept }
}

pub fn KeyIndex.new() -> KeyIndex {
  claim result.is_sound() and result.count == 0

  var bytes = List.filled(suffixes + stride, u8(0))
  bytes.store_le16(offsets, suffixes)
  KeyIndex { bytes, count: 0, keys: proof_only([]) }
}

// A search reads only a few suffixes, so if they're long, fetching them all would cost more.
pub inline fn KeyIndex.prefetch(self) {
  for at in 0..min(@bytes.size, 2048) by 64 { @bytes.prefetch(at) }
}

// Returns how many bytes the key in a slot shares with the one before.
pub inline fn KeyIndex.shared(self, slot: Slot) -> u8 { @bytes[shares + slot] }

inline fn KeyIndex.offset(self, slot: Slot) -> u16 { @bytes.load_le16(offsets + 2 * slot) }

pub inline fn KeyIndex.search(self, key: ShortKey) -> Place {
  proved require @is_sound()
  claim @is_place_of(result, key.bytes())

  @search_from(key, 0, 0)
}

// Searches for a key that's greater than all those before slot `first`, and shares `known` bytes
// with the last of them.
pub inline fn KeyIndex.search_from(self, key: ShortKey, first: Slot, known: IndexedSize) -> Place {
  proved require @is_sound() and @is_past(key.bytes(), first, known)
  claim @is_place_of(result, key.bytes())

  var slot = first, matched = known
  loop {
    invariant @is_past(key.bytes(), slot, matched)
    decreases max_keys - slot

    // The first key is stored whole, so it's simply compared.
    if slot > 0 or @count == 0 {
      (next, may_match) = @skip_less(slot, matched, key.padded[matched])
      proof skipped_keys_are_less(self, key.bytes(), slot, next, matched)
      slot = next
      if not may_match {
        proof stops_at_greater(self, key.bytes(), slot, matched)
        return Place { slot, shared_before: matched, shared_after: matched }
      }
    }

    prove slot < @count and @shared(slot) == matched and @is_past(key.bytes(), slot, matched)
    proof slot_is_stored(self, slot)
    start = Int(@offset(slot))
    size = @offset(slot + 1) - start
    left = key.size - matched
    common = count_common(@bytes[start..], key.padded[matched..], min(size, left))
    spec other = @keys[slot]
    prove every i in 0..matched { other[i] == key.bytes()[i] }

    if (common == left)
        | ((common < size) & (@bytes[start + common] > key.padded[matched + common])) {
      return Place {
        slot,
        is_match: common == size,
        shared_before: matched,
        shared_after: matched + common,
      }
    }

    matched += common
    slot += 1
  }
}

// Skips the keys that are plainly less than one which shares `matched` bytes with the key before
// `slot`, and then has `byte`. Returns the slot after those, and false if it's plainly greater.
inline fn KeyIndex.skip_less(self, slot: Slot, matched: IndexedSize, byte: u8) -> (Slot, Bool) {
  proved require slot <= @count
  claim slot <= result.0 <= @count
  claim every k in slot..result.0 { @is_skipped(k, matched, byte) }
  claim result.0 == @count or not @is_skipped(result.0, matched, byte)
  claim result.1
    == (result.0 < @count and @shared(result.0) == matched and @first_byte(result.0) == byte)

  // A key that shares more than `matched` with the one before is less, like that one, and a key
  // that shares fewer is greater. For the others, the first byte of the suffix may decide.
  sharing_fewer = masks.bitmask_x64(k => @bytes[shares + k] < u8(matched))
  sharing_as_many = masks.bitmask_x64(k => @bytes[shares + k] == u8(matched))
  byte_not_less = masks.bitmask_x64(k => @bytes[first_bytes + k] >= byte)
  byte_equal = masks.bitmask_x64(k => @bytes[first_bytes + k] == byte)
  end = u64(1) << @count
  stops = (sharing_fewer | (sharing_as_many & byte_not_less) | end) & (~u64(0) <<% slot)
  next = masks.first_set_bit(stops)
  proof bits_of_stops(sharing_fewer, sharing_as_many, byte_not_less, @count, slot)

  (next, ((sharing_as_many & byte_equal & (end - 1)) >> next) & 1 == 1)
}

// Returns how many of the first `limit` bytes are the same in two padded buffers.
inline fn count_common(one: [u8], other: [u8], limit: Int) -> Int {
  proved require 0 <= limit and limit + stride <= one.size and limit + stride <= other.size
  claim 0 <= result <= limit and every i in 0..result { one[i] == other[i] }
  claim result == limit or one[result] != other[result]

  var at = 0
  loop {
    decreases limit - at

    block = one[at..at + stride]
    other_block = other[at..at + stride]
    equal = masks.bitmask_x32(k => block[k] == other_block[k])
    same = (~equal).trailing_zeros()

    at += same
    if (same < stride) | (at >= limit) { return min(at, limit) }
  }
}

// Turns the key before a slot into the key in that slot.
pub inline fn KeyIndex.decode_next(self, slot: Slot, edit key: ShortKey) {
  proved require @is_sound() and slot < @count and (slot == 0 or key.bytes() == @keys[slot - 1])
  claim key.bytes() == @keys[slot]

  spec whole = @keys[slot]
  shared = Int(@shared(slot))
  start = Int(@offset(slot))
  size = @offset(slot + 1) - start

  var at = 0
  loop {
    invariant 0 <= at <= size and every i in 0..shared + at { key.padded[i] == whole[i] }
    decreases size - at

    key.padded[shared + at..shared + at + stride].copy_from(@bytes[start + at..start + at + stride])
    at += stride
    if at >= size { break }
  }

  key.size = shared + size
}

// Turns the key before slot `first` into the key before slot `end`.
pub inline fn KeyIndex.decode_between(self, first: Slot, end: Slot, edit key: ShortKey) {
  proved require @is_sound()
    and first <= end <= @count
    and (first == 0 or key.bytes() == @keys[first - 1])
  claim end == 0 or key.bytes() == @keys[end - 1]

  for slot in first..end { @decode_next(slot, edit key) }
}

// Adds a key at the place that a search found for it.
pub inline fn KeyIndex.insert(edit self, place: Place, key: ShortKey) {
  proved require @is_sound() and @count < max_keys and @has_room_at(place, key.bytes())
  proved require @may_add(key.bytes())
  claim @is_sound() and @count == old @count + 1
  claim @keys == (old @keys)[..place.slot] + [key.bytes()] + (old @keys)[place.slot..]

  spec before = self
  proof offsets_ascend(self)
  proof taken_over_fits(self, place, key.bytes())

  // The new key takes over the bytes that it shares with the next key's suffix.
  slot = place.slot
  taken_over = place.shared_after - place.shared_before
  added = key.bytes()[place.shared_after..]
  start = @offset(slot) + taken_over
  @splice_in(start, added)

  @open_slot(slot, added.size)
  @count += 1
  @describe(slot, place.shared_before, @offset(slot))
  @describe(slot + 1, @shared(slot + 1) + taken_over, start + added.size)
  @keys = proof_only(@keys[..slot] + [key.bytes()] + @keys[slot..])
  proof insertion_is_sound(before, self, place, key.bytes())
}

inline fn KeyIndex.splice_in(edit self, start: Int, added: [u8]) {
  proved require suffixes <= start <= @bytes.size and @bytes.size + added.size < 1 << 16
  claim @bytes == (old @bytes)[..start] + added + (old @bytes)[start..]
  claim @has_table_of(old self, 0, lanes)

  old_size = @bytes.size
  @make_room(added.size)
  @bytes.grow_by(added.size, 0)
  @bytes.copy_items(start, start + added.size, old_size - start)
  @bytes[start..start + added.size].copy_from(added)
}

pub inline fn KeyIndex.remove(edit self, slot: Slot) {
  proved require @is_sound() and slot < @count
  claim @is_sound() and @count == old @count - 1
  claim @keys == (old @keys)[..slot] + (old @keys)[slot + 1..]

  spec before = self
  proof offsets_ascend(self)

  // The next key takes over the bytes that it shares with this one's suffix.
  shared = Int(@shared(slot))
  next_shared = if slot + 1 < @count { Int(@shared(slot + 1)) } else { 0 }
  start = @offset(slot) + max(next_shared - shared, 0)
  end = Int(@offset(slot + 1))
  @bytes.remove_range(start, end)

  @close_slot(slot, end - start)
  @count -= 1
  @describe(slot, min(shared, next_shared), @offset(slot))
  @keys = proof_only(@keys[..slot] + @keys[slot + 1..])
  proof removal_is_sound(before, self, slot, start)
}

// Removes the keys from a slot on, and returns them.
pub fn KeyIndex.split_off(edit self, slot: Slot) -> KeyIndex {
  proved require @is_sound() and slot < @count
  claim @is_sound() and @keys == (old @keys)[..slot]
  claim result.is_sound() and result.keys == (old @keys)[slot..]

  proof offsets_ascend(self)
  var rest = KeyIndex.new()
  rest.append_from(self, slot)
  @bytes.truncate(@offset(slot) + stride)
  @bytes.shrink_to_fit()
  @count = slot
  @keys = proof_only(@keys[..slot])
  rest
}

// Adds another index's keys from a slot on, none of which is less than any here.
pub simd fn KeyIndex.append_from(edit self, other: KeyIndex, first: Slot) {
  proved require @is_sound() and other.is_sound() and first < other.count
  proved require @count + other.count - first <= max_keys
  proved require @may_add(other.keys[first]) and every known in @keys { known <= other.keys[first] }
  claim @is_sound() and @keys == old @keys + other.keys[first..]

  var key = ShortKey.new()
  other.decode_between(0, first + 1, edit key)
  proof offsets_ascend(self)
  start = Int(other.offset(first + 1))
  end = Int(other.offset(other.count))
  @make_room(key.size + end - start)
  place = @search(key)
  proof ties_go_anywhere(self, place, key.bytes(), @count)
  @insert(place, key)
  @append_as_stored(other, first + 1)
}

// The keys from `first` on follow the same key as they did, so they're stored as they were.
inline fn KeyIndex.append_as_stored(edit self, other: KeyIndex, first: Slot) {
  proved require @is_sound() and other.is_sound() and 0 < first <= other.count
  proved require @count + other.count - first <= max_keys
  proved require @key_before(@count) == other.key_before(first)
  claim @is_sound() and @keys == old @keys + other.keys[first..]

  spec before = self
  proof offsets_ascend(other)
  proof offsets_ascend(self)
  start = Int(other.offset(first))
  end = Int(other.offset(other.count))
  moved_by = @offset(@count) - start
  @bytes.truncate(@offset(@count))
  @bytes.extend(other.bytes[start..end + stride])
  spec joined = @bytes
  for slot in first..other.count {
    invariant @count == before.count + slot - first and @bytes.size == joined.size
    invariant @bytes[suffixes..] == joined[suffixes..] and @has_table_of(before, 0, before.count)
    invariant @has_moved_table(other, before.count, @count, first - before.count, moved_by)

    @describe(@count, other.shared(slot), other.offset(slot) + moved_by)
    @count += 1
  }

  @describe(@count, 0, end + moved_by)
  @keys = proof_only(@keys + other.keys[first..])
  proof appending_is_sound(before, other, self, first)
}

inline fn KeyIndex.describe(edit self, slot: Slot, shared: Int, offset: Int) {
  proved require 0 <= shared <= max_indexed and suffixes <= offset < min(@bytes.size, 1 << 16)
  claim @has_suffixes_of(old self)
  claim @has_table_of(old self, 0, slot) and @has_table_of(old self, slot + 1, lanes)
  claim @shared(slot) == shared and @offset(slot) == offset and @first_byte(slot) == @bytes[offset]

  @bytes[shares + slot] = u8(shared)
  @bytes[first_bytes + slot] = @bytes[offset]
  @bytes.store_le16(offsets + 2 * slot, u16(offset))
}

// Moves what's known of each key from `slot` on up by one, and its suffix `distance` further on.
// All the lanes are worked on, which takes no branch. Those past the last key hold nothing of use.
inline fn KeyIndex.open_slot(edit self, slot: Slot, distance: IndexedSize) {
  claim @has_suffixes_of(old self) and @has_table_of(old self, 0, slot + 1)
  claim every k in slot + 1..lanes {
    @shared(k) == (old self).shared(k - 1)
      and @first_byte(k) == (old self).first_byte(k - 1)
      and @offset(k) == (old self).offset(k - 1) +% u16(distance)
  }

  @open_bytes(shares, slot)
  @open_bytes(first_bytes, slot)
  @open_offsets(slot, distance)
}

inline fn KeyIndex.open_bytes(edit self, start: Int, slot: Slot) {
  proved require start == shares or start == first_bytes
  claim @bytes.size == old @bytes.size
  claim every i in 0..@bytes.size {
    @bytes[i] == (old @bytes)[if start + slot < i < start + lanes { i - 1 } else { i }]
  }

  var row = [u8(0); lanes], moved = [u8(0); lanes]
  for k in 0..lanes { row[k] = @bytes[start + k] }
  for k in 0..lanes { moved[k] = @bytes[start + k - 1] }
  for k in 0..lanes {
    row[k] = if u8(k) > u8(slot) { moved[k] } else { row[k] }
  }

  for k in 0..lanes { @bytes[start + k] = row[k] }
}

inline fn KeyIndex.open_offsets(edit self, slot: Slot, distance: IndexedSize) {
  claim @has_suffixes_of(old self) and every i in 0..offsets { @bytes[i] == (old @bytes)[i] }
  claim every k in 0..lanes {
    @offset(k)
      == if k > slot { (old self).offset(k - 1) +% u16(distance) } else { (old self).offset(k) }
  }

  var row = [u16(0); lanes], moved = [u16(0); lanes]
  for k in 0..lanes { row[k] = @bytes.load_le16(offsets + 2 * k) }
  for k in 0..lanes {
    moved[k] = @bytes.load_le16(offsets + 2 * k - 2) +% u16(distance)
  }

  for k in 0..lanes {
    row[k] = if u16(k) > u16(slot) { moved[k] } else { row[k] }
  }

  for k in 0..lanes {
    invariant every done in 0..k { @offset(done) == row[done] }

    @bytes.store_le16(offsets + 2 * k, row[k])
  }
}

// Undoes `open_slot`.
inline fn KeyIndex.close_slot(edit self, slot: Slot, distance: Int) {
  proved require slot < @count and distance >= 0
  proved require every k in slot + 1..=@count { @offset(k) >= distance }
  claim @has_suffixes_of(old self) and @has_table_of(old self, 0, slot)
  claim @offset(slot) == (old self).offset(slot)
  claim every k in slot + 1..@count { @offset(k) == (old self).offset(k + 1) - distance }
  claim every k in slot..@count - 1 {
    @shared(k) == (old self).shared(k + 1) and @first_byte(k) == (old self).first_byte(k + 1)
  }

  later = @count - slot - 1
  @bytes.copy_items(shares + slot + 1, shares + slot, later)
  @bytes.copy_items(first_bytes + slot + 1, first_bytes + slot, later)
  for at in slot + 1..@count {
    invariant every k in 0..lanes {
      @offset(k)
        == if slot < k < at { (old self).offset(k + 1) - distance } else { (old self).offset(k) }
    }

    @bytes.store_le16(offsets + 2 * at, u16(@offset(at + 1) - distance))
  }
}

// A list that doubled would leave a third of its memory unused.
inline fn KeyIndex.make_room(edit self, more: Int) {
  proved require 0 <= more < 1 << 16 and @bytes.size < 1 << 16
  claim identical(self, old self)

  @bytes.reserve_exact((@bytes.size + more).round_up(128) - @bytes.size)
}
