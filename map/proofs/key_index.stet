// What a KeyIndex's bytes stand for, and why each of its edits keeps that true.

part of key_index

// The bytes spell out `keys`, which are in order.
pub spec fn KeyIndex.is_sound(self) -> Bool { @count == @keys.size and @spells_keys() }

spec fn KeyIndex.spells_keys(self) -> Bool {
  opaque

  @offset(0) == suffixes
    and @offset(@count) + stride == @bytes.size
    and every slot in 0..@count { @stores(slot) }
}

spec fn KeyIndex.stores(self, slot: Int) -> Bool {
  opaque

  if not 0 <= slot < min(@count, @keys.size) { return false }
  key = @keys[slot]
  shared = Int(@shared(slot))
  start = Int(@offset(slot))
  end = Int(@offset(slot + 1))
  precedes(@key_before(slot), key, shared)
    and shared <= key.size <= max_indexed
    and (slot == 0 or shared < key.size or shared == max_indexed)
    and suffixes <= start
    and end == start + key.size - shared
    and end + stride <= @bytes.size
    and @bytes[start..end] == key[shared..]
    and (shared == key.size or @first_byte(slot) == key[shared])
}

spec fn KeyIndex.first_byte(self, slot: Slot) -> u8 { @bytes[first_bytes + slot] }

// The table says the same as another's about some slots.
spec fn KeyIndex.has_table_of(self, other: KeyIndex, first: Int, end: Int) -> Bool {
  every k in max(first, 0)..min(end, lanes) {
    @shared(k) == other.shared(k)
      and @first_byte(k) == other.first_byte(k)
      and @offset(k) == other.offset(k)
  }
}

// It says of some slots what another's says `later` slots on, but for where their suffixes are.
spec fn KeyIndex.has_moved_table(
  self,
  other: KeyIndex,
  first: Int,
  end: Int,
  later: Int,
  distance: Int,
) -> Bool {
  every k in first..end {
    0 <= k < lanes
      and 0 <= k + later < lanes
      and @shared(k) == other.shared(k + later)
      and @offset(k) == other.offset(k + later) + distance
      and @offset(k) < @bytes.size
      and (other.offset(k + later) == other.offset(min(k + later + 1, max_keys))
        or @first_byte(k) == @bytes[@offset(k)])
  }
}

spec fn KeyIndex.has_suffixes_of(self, other: KeyIndex) -> Bool {
  @bytes.size == other.bytes.size
    and every i in suffixes..@bytes.size { @bytes[i] == other.bytes[i] }
}

// The key is greater than all those before a slot, and shares `matched` bytes with the last.
pub spec fn KeyIndex.is_past(self, key: [u8], slot: Int, matched: Int) -> Bool {
  0 <= slot <= @keys.size
    and precedes(@key_before(slot), key, matched)
    and (slot == 0 or matched < key.size)
}

spec fn KeyIndex.is_skipped(self, slot: Slot, matched: Int, byte: u8) -> Bool {
  @shared(slot) > matched or (@shared(slot) == matched and @first_byte(slot) < byte)
}

pub proof fn precedes_in_order(low: [u8], high: [u8], shared: Int) {
  require precedes(low, high, shared)
  claim 0 <= shared <= min(low.size, high.size) and low[..shared] == high[..shared]
  claim low <= high and (low == high) == (shared == high.size)
}

pub proof fn precedes_by_least(low: [u8], middle: [u8], high: [u8], below: Int, above: Int) {
  require precedes(low, middle, below) and precedes(middle, high, above)
  claim precedes(low, high, min(below, above))
}

pub proof fn one_precedes(one: [u8], other: [u8], shared: Int) {
  require 0 <= shared <= min(one.size, other.size) and one[..shared] == other[..shared]
  require shared == min(one.size, other.size) or one[shared] != other[shared]
  claim (one <= other) == precedes(one, other, shared)
}

pub proof fn indexed_precedes(low: [u8], high: [u8], shared: Int) {
  require precedes(low, high, shared)
  claim precedes(indexed(low), indexed(high), min(shared, max_indexed))
}

// Cutting keys short never turns their order around, and only long ones can come to tie.
pub proof fn indexed_keeps_order(low: [u8], high: [u8]) {
  claim if low <= high { indexed(low) <= indexed(high) }
  claim if indexed(low) == indexed(high) and min(low.size, high.size) < max_indexed { low == high }

  if low <= high {
    shared = range_list(0, min(low.size, high.size)).find_where(i => low[i] != high[i])
      else min(low.size, high.size)
    indexed_precedes(low, high, shared)
  }
}

proof fn slot_is_stored(index: KeyIndex, slot: Slot) {
  require index.is_sound() and slot < index.count

  spec key = index.keys[slot]
  spec shared = Int(index.shared(slot))
  spec start = Int(index.offset(slot))
  spec end = Int(index.offset(slot + 1))
  claim precedes(index.key_before(slot), key, shared)
  claim shared <= key.size <= max_indexed and shared <= index.key_before(slot).size
  claim suffixes <= start and end == start + key.size - shared and end + stride <= index.bytes.size
  claim index.bytes[start..end] == key[shared..]
  claim slot == 0 or shared < key.size or shared == max_indexed
  claim shared == key.size or index.first_byte(slot) == key[shared]
}

pub proof fn shares_with_last(index: KeyIndex, slot: Slot) {
  require index.is_sound() and slot < index.count
  claim precedes(index.key_before(slot), index.keys[slot], index.shared(slot))
}

proof fn two_slots_ascend(index: KeyIndex, low: Slot, high: Slot) {
  require index.is_sound() and low <= high <= index.count
  claim 0 <= index.offset(high) - index.offset(low) <= max_indexed * (high - low)
  claim high == index.count or index.keys[low] <= index.keys[high]
  decreases high

  if low < high {
    two_slots_ascend(index, low, high - 1)
    if high < index.count { slot_is_stored(index, high) }
  }
}

proof fn offsets_ascend(index: KeyIndex) {
  require index.is_sound()
  claim index.offset(0) == suffixes and index.offset(index.count) + stride == index.bytes.size
  claim every slot in 0..=index.count {
    suffixes <= index.offset(slot) <= suffixes + max_indexed * slot
      and 0 <= index.offset(index.count) - index.offset(slot) <= max_indexed * (index.count - slot)
  } by {
    two_slots_ascend(index, slot, index.count)
  }

  claim every high in 0..=index.count {
    every low in 0..=high { index.offset(low) <= index.offset(high) }
  }
}

// The keys before a place aren't greater than its key, and those from there on aren't less.
proof fn room_is_in_order(index: KeyIndex, place: Place, key: [u8]) {
  require index.is_sound() and index.has_room_at(place, key)
  claim every slot in 0..place.slot { index.keys[slot] <= index.key_before(place.slot) <= key } by {
    two_slots_ascend(index, slot, place.slot - 1)
    precedes_in_order(index.key_before(place.slot), key, place.shared_before)
  }

  claim every slot in place.slot..index.count {
    key <= index.keys[place.slot] <= index.keys[slot]
  } by {
    two_slots_ascend(index, place.slot, slot)
    precedes_in_order(
      key,
      index.keys[place.slot],
      index.shared(place.slot) + place.shared_after - place.shared_before,
    )
  }
}

pub proof fn place_is_rank(index: KeyIndex, place: Place, key: [u8]) {
  require index.is_sound() and index.is_place_of(place, key)
  claim index.has_room_at(place, key) and index.is_past(key, place.slot, place.shared_before)
  claim every slot in 0..index.count { (slot < place.slot) == (index.keys[slot] < key) }
  claim place.is_match == (place.slot < index.count and index.keys[place.slot] == key)

  room_is_in_order(index, place, key)
}

// Among keys that tie, it makes no difference where another is added.
pub proof fn ties_go_anywhere(index: KeyIndex, place: Place, key: [u8], at: Int) {
  require index.is_sound() and 0 <= at <= index.count
  require index.is_place_of(place, key) or index.has_room_at(place, key)
  require every slot in 0..index.count {
    if slot < at { index.keys[slot] <= key } else { key <= index.keys[slot] }
  }

  claim index.has_room_at(place, key)
  claim index.keys[..place.slot] + [key] + index.keys[place.slot..]
    == index.keys[..at] + [key] + index.keys[at..]

  room_is_in_order(index, place, key)
}

pub proof fn later_key_is_past(index: KeyIndex, key: [u8], place: Place, later: [u8], shared: Int) {
  require index.is_past(key, place.slot, place.shared_before) and precedes(key, later, shared)
  claim index.is_past(later, place.slot, min(place.shared_before, shared))
}

proof fn skipped_keys_are_less(index: KeyIndex, key: [u8], first: Slot, next: Slot, matched: Int) {
  require index.is_sound() and index.is_past(key, first, matched) and first <= next <= index.count
  require first > 0 or index.count == 0
  require first == 0
    or (0 <= matched < key.size
      and every k in first..next { index.is_skipped(k, matched, key[matched]) })
  claim index.is_past(key, next, matched)
  decreases next

  if first < next {
    last = next - 1
    skipped_keys_are_less(index, key, first, last, matched)
  }
}

proof fn stops_at_greater(index: KeyIndex, key: [u8], slot: Slot, matched: IndexedSize) {
  require index.is_sound() and index.is_past(key, slot, matched) and key.size <= max_indexed
  require slot == index.count
    or (slot > 0
      and (index.shared(slot) < matched
        or (index.shared(slot) == matched and index.first_byte(slot) > key[matched])))
  claim index.is_place_of(Place { slot, shared_before: matched, shared_after: matched }, key)
}

proof fn bits_of_stops(fewer: u64, as_many: u64, not_less: u64, count: Slot, slot: Slot) {
  claim every k in 0..64 {
    has_bit((fewer | (as_many & not_less) | (u64(1) << count)) & (~u64(0) <<% slot), k)
      == (k >= slot
        and (k == count or has_bit(fewer, k) or (has_bit(as_many, k) and has_bit(not_less, k))))
  } by bits
}

proof fn taken_over_fits(index: KeyIndex, place: Place, key: [u8]) {
  require index.is_sound() and index.has_room_at(place, key)

  spec taken_over = place.shared_after - place.shared_before
  claim place.shared_before <= place.shared_after <= key.size
  claim index.shared(place.slot) + taken_over <= max_indexed
  claim index.offset(place.slot) + taken_over <= index.offset(min(place.slot + 1, index.count))
}

// A key is still stored if its suffix and its row of the table have moved together.
proof fn move_keeps_key(before: KeyIndex, from: Slot, after: KeyIndex, to: Slot) {
  require before.is_sound()
    and from < before.count
    and to < after.count
    and after.count == after.keys.size
  require after.keys[to] == before.keys[from] and after.key_before(to) == before.key_before(from)
  require after.shared(to) == before.shared(from) and (to == 0 or from > 0)
  require after.offset(to + 1) - after.offset(to) == before.offset(from + 1) - before.offset(from)
  require suffixes <= after.offset(to) and after.offset(to + 1) + stride <= after.bytes.size
  require before.offset(from + 1) <= before.bytes.size
  require every i in Int(after.offset(to))..Int(after.offset(to + 1)) {
    after.bytes[i] == before.bytes[i - after.offset(to) + before.offset(from)]
  }

  require after.offset(to + 1) == after.offset(to)
    or after.first_byte(to) == before.first_byte(from)
    or after.first_byte(to) == after.bytes[after.offset(to)]
  claim after.stores(to)
}

proof fn front_is_kept(before: KeyIndex, after: KeyIndex, count: Slot) {
  require before.is_sound()
    and count <= min(before.count, after.count)
    and after.count == after.keys.size
  require after.keys[..count] == before.keys[..count] and after.has_table_of(before, 0, count)
  require after.offset(count) == before.offset(count)
    and before.offset(count) + stride <= min(after.bytes.size, before.bytes.size)
  require every i in suffixes..Int(before.offset(count)) { after.bytes[i] == before.bytes[i] }
  claim after.offset(0) == suffixes
  claim every slot in 0..count { after.stores(slot) }

  offsets_ascend(before)
}

proof fn insertion_is_sound(before: KeyIndex, after: KeyIndex, place: Place, key: [u8]) {
  spec slot = place.slot
  spec taken_over = place.shared_after - place.shared_before
  spec start = before.offset(slot) + taken_over
  spec added = key.size - place.shared_after

  require before.is_sound() and before.has_room_at(place, key) and key.size <= max_indexed
  require before.may_add(key)
  require after.count == before.count + 1
    and after.keys == before.keys[..slot] + [key] + before.keys[slot..]
  require added >= 0
    and taken_over >= 0
    and start + stride <= before.bytes.size
    and after.bytes.size == before.bytes.size + added
  require every i in suffixes..after.bytes.size {
    after.bytes[i]
      == if i < start {
        before.bytes[i]
      } else if i < start + added {
        key[place.shared_after + i - start]
      } else {
        before.bytes[i - added]
      }
  }

  require after.has_table_of(before, 0, slot)
  require after.shared(slot) == place.shared_before and after.offset(slot) == before.offset(slot)
  require after.shared(slot + 1) == before.shared(slot) + taken_over
    and after.offset(slot + 1) == start + added
  require after.first_byte(slot) == after.bytes[before.offset(slot)]
    and after.first_byte(slot + 1) == after.bytes[start + added]
  require every k in slot + 2..=after.count {
    after.shared(k) == before.shared(k - 1)
      and after.first_byte(k) == before.first_byte(k - 1)
      and after.offset(k) == before.offset(k - 1) + added
  }

  claim after.is_sound()

  offsets_ascend(before)
  front_is_kept(before, after, slot)
  if slot < before.count { slot_is_stored(before, slot) }

  prove every k in slot + 2..after.count { after.stores(k) } by {
    move_keeps_key(before, k - 1, after, k)
  }
}

proof fn removal_is_sound(before: KeyIndex, after: KeyIndex, slot: Slot, start: Int) {
  require before.is_sound() and slot < before.count

  spec next_shared = if slot + 1 < before.count { Int(before.shared(slot + 1)) } else { 0 }
  spec removed = before.offset(slot + 1) - start

  require start == before.offset(slot) + max(next_shared - before.shared(slot), 0) and removed >= 0
  require after.count == before.count - 1
    and after.keys == before.keys[..slot] + before.keys[slot + 1..]
  require after.bytes.size == before.bytes.size - removed and start + stride <= after.bytes.size
  require every i in suffixes..after.bytes.size {
    after.bytes[i] == before.bytes[if i < start { i } else { i + removed }]
  }

  require after.has_table_of(before, 0, slot) and after.offset(slot) == before.offset(slot)
  require after.shared(slot) == min(Int(before.shared(slot)), next_shared)
    and after.first_byte(slot) == after.bytes[before.offset(slot)]
  require every k in slot + 1..=after.count { after.offset(k) == before.offset(k + 1) - removed }
  require every k in slot + 1..after.count {
    after.shared(k) == before.shared(k + 1) and after.first_byte(k) == before.first_byte(k + 1)
  }

  claim after.is_sound()

  offsets_ascend(before)
  front_is_kept(before, after, slot)
  if slot < after.count {
    key = before.keys[slot]
    next = before.keys[slot + 1]
    precedes_by_least(before.key_before(slot), key, next, before.shared(slot), next_shared)
  }

  prove every k in slot + 1..after.count { after.stores(k) } by {
    move_keeps_key(before, k + 1, after, k)
  }
}

proof fn appending_is_sound(before: KeyIndex, other: KeyIndex, after: KeyIndex, first: Slot) {
  spec moved_by = before.offset(before.count) - other.offset(first)
  spec later = first - before.count

  require before.is_sound() and other.is_sound() and 0 < first <= other.count
  require before.key_before(before.count) == other.key_before(first)
  require after.count == other.count - later and after.keys == before.keys + other.keys[first..]
  require after.bytes.size == other.bytes.size + moved_by
    and before.offset(before.count) + stride == before.bytes.size
  require every i in suffixes..after.bytes.size {
    after.bytes[i]
      == if i < before.offset(before.count) { before.bytes[i] } else { other.bytes[i - moved_by] }
  }

  require after.has_table_of(before, 0, before.count)
    and after.has_moved_table(other, before.count, after.count, later, moved_by)
  require after.offset(after.count) == other.offset(other.count) + moved_by

  claim after.is_sound()

  offsets_ascend(other)

  prove every k in before.count..after.count { after.stores(k) } by {
    move_keeps_key(other, k + later, after, k)
  }
}
