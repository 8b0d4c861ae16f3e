// A hash table from keys to the ids of their entries, so that a lookup needn't search the tree.
//
// It's only a shortcut. A key may be in either of two buckets, and if there's no room in those it's
// left out, and the caller has to search for it. So keys that collide can't make any call slow.
// The table grows by splitting one bucket at a time (linear hashing).

import ./pile { Pile }

part proofs/finder

const bucket_size = 8

// The table has a bucket for this many ids, and a few to spare, since a small one fills unevenly.
const ids_per_bucket = 5
const spare_buckets = 8

// A hash of a key. A slot whose tag is 0 is empty.
pub type Tag = u32

// A bucket is one cache line. Each of its tags is in the form that leads here.
type Bucket {
  tags: [u32; bucket_size] = [0; bucket_size],
  ids: [u32; bucket_size] = [0; bucket_size],
}

pub type Finder {
  buckets: Pile<Bucket> = Pile.new(),
  count: Size = 0,
  left_out: Size = 0,

  // Each id that has been added has a tag, and either has a seat or is missing.
  pub readonly tags: ProofOnly<SpecMap<Int, Tag>> = proof_only(SpecMap<Int, Tag>()),
  seats: ProofOnly<SpecMap<Int, Seat>> = proof_only(SpecMap<Int, Seat>()),
  missing: ProofOnly<SpecSet<Int>> = proof_only(SpecSet<Int>()),
}

pub fn Finder.new() -> Finder {
  claim result.is_sound() and result.tags.size() == 0

  Finder {}
}

// Returns whether a key that isn't found is certainly absent.
pub fn Finder.is_complete(self) -> Bool { @left_out == 0 }

pub inline fn tag_of(key: [u8]) -> Tag {
  claim result != 0
  claim terminates
  claim never panics

  var state = u64(key.size), at = 0
  while at < key.size - 16 {
    state = mix(state, key.load_le64(at), key.load_le64(at + 8))
    at += 16
  }

  state = if key.size >= 8 {
    mix(state, key.load_le64(max(key.size - 16, 0)), key.load_le64(key.size - 8))
  } else {
    mix(state, key.load_le64_padded(), 0)
  }

  max(u32.wrap(mix(0, state, 0)), 1)
}

inline fn mix(state: u64, one: u64, other: u64) -> u64 {
  x = one ^ 0xa076_1d64_78bd_642f
  y = other ^ state ^ 0xe703_7ed1_a0b4_28db
  (x *% y) ^ x.mul_high(y)
}

// A tag has two forms, which lead to its two buckets. The factors are inverses, so a second call
// undoes the first. Without them, the two buckets' numbers would have bits in common, and crowd.
inline fn other_form(tag: Tag) -> Tag { (tag *% 0x9e37_79b1).rotate_left(16) *% 0x0e8b_2f51 }

// Returns the bit of a tag that the next bucket will be split by, in a table of this many.
inline fn split_bit(size: Size) -> Int { 1 << (max(size, 1).bit_width() - 1) }

inline fn home_of(tag: Tag, size: Size) -> Size {
  claim result < max(size, 1)

  home = Int(tag) & (2 * split_bit(size) - 1)
  home - split_bit(size) * Int(home >= max(size, 1))
}

inline fn Finder.home(self, tag: Tag) -> Size { home_of(tag, @buckets.size) }

// Returns a mask of the slots that have a tag.
inline fn Bucket.slots_with(self, tag: Tag) -> u32 {
  claim result < 1 << bucket_size
  claim every k in 0..8 { has_bit(result, k) == (@tags[k] == tag) }

  var slots: u32 = 0
  for k in 0..bucket_size {
    slots |= if @tags[k] == tag { u32(1) << k } else { 0 }
  }

  slots
}

pub inline fn Finder.prefetch(self, tag: Tag) {
  if @buckets.size == 0 { return }
  @buckets.prefetch(@home(tag))
  @buckets.prefetch(@home(other_form(tag)))
}

// Returns an id that has this tag, and that `is_wanted` accepts.
pub inline fn Finder.find(self, tag: Tag, is_wanted: fn(Size) -> Bool) -> Size? {
  proved require @is_sound() and tag != 0
  claim if result is some(id) { @tags.has(id) and is_wanted(id) }
  claim if result is none and @is_complete() {
    every id: Size {
      if @tags.get(id) == tag { not is_wanted(id) }
    }
  }

  if @buckets.size == 0 { return none }

  // Choosing between the buckets by an index, and not a branch, lets lookups overlap.
  homes = [@home(tag), @home(other_form(tag))]
  var slots = @buckets.at(homes[0]).slots_with(tag)
    | (@buckets.at(homes[1]).slots_with(other_form(tag)) << bucket_size)

  spec all = slots
  prove every k in 0..8 {
    has_bit(all, k) == (@buckets.at(homes[0]).tags[k] == tag)
      and has_bit(all, k + 8) == (@buckets.at(homes[1]).tags[k] == other_form(tag))
  }

  proof forms_pair_up(tag)
  prove every id: Size {
    if @seats.get(id) is some(seat) {
      (seat.form != tag or (has_bit(all, seat.slot) and @id_at(homes[0], seat.slot) == id))
        and (seat.form != other_form(tag)
          or (has_bit(all, seat.slot + 8) and @id_at(homes[1], seat.slot) == id))
    }
  }

  while slots != 0 {
    invariant slots < 1 << 16 and every k in 0..16 {
      if has_bit(slots, k) { has_bit(all, k) }
    }

    invariant every id: Size {
      if @seats.get(id) is some(seat) {
        (seat.form != tag or has_bit(slots, seat.slot) or not is_wanted(id))
          and (seat.form != other_form(tag) or has_bit(slots, seat.slot + 8) or not is_wanted(id))
      }
    }

    slot = slots.trailing_zeros()
    proof lowest_bit_goes(slots)
    prove @tag_at(homes[slot / bucket_size], slot % bucket_size) != 0
    prove @seats.has(@id_at(homes[slot / bucket_size], slot % bucket_size))
    id = Int(@buckets.at(homes[slot / bucket_size]).ids[slot % bucket_size])
    if is_wanted(id) { return id }
    slots &= slots - 1
  }

  proof none_is_missing(self)
  none
}

pub inline fn Finder.add(edit self, tag: Tag, id: Size) {
  proved require @is_sound() and tag != 0 and not @tags.has(id)
  claim @is_sound() and identical(@tags, (old @tags).with_entry(id, tag))

  proof forms_pair_up(tag)
  @tags = proof_only(@tags.with_entry(id, tag))
  @count += 1
  if @count > ids_per_bucket * (@buckets.size - spare_buckets) { @split_next() }

  forms = [tag, other_form(tag)]
  rooms = [@room_for(forms[0]), @room_for(forms[1])]
  is_added = u32.of(id) is some(short_id)
    and (@place(forms[Int(rooms[1] > rooms[0])], short_id)
      or @displace(forms[0], short_id)
      or @displace(forms[1], short_id))

  if not is_added {
    @left_out += 1
    @missing = proof_only(@missing.with_key(id))
  }
}

inline fn Finder.room_for(self, tag: Tag) -> Int {
  proved require @buckets.size > 0

  @buckets.at(@home(tag)).slots_with(0).count_ones()
}

// Returns false if the tag's bucket is full.
inline fn Finder.place(edit self, tag: Tag, id: u32) -> Bool {
  proved require @buckets.size > 0 and tag != 0
  claim @buckets.size == old @buckets.size
  claim if result {
    @seats.get(id) is some(seat)
      and seat.form == tag
      and identical(@seats, (old @seats).with_entry(id, seat))
      and (old self).tag_at(@home(tag), seat.slot) == 0
      and @has_written(old self, @home(tag), seat.slot, tag, id)
  } else {
    identical(self, old self)
  }

  home = @home(tag)
  edit bucket = @buckets.at(home)
  slot = bucket.slots_with(0).trailing_zeros()
  if slot >= bucket_size { return false }
  bucket.tags[slot] = tag
  bucket.ids[slot] = id
  @seats = proof_only(@seats.with_entry(id, Seat { form: tag, slot }))
  true
}

// Takes a slot in a full bucket, if the id that's there can move to its other one.
fn Finder.displace(edit self, tag: Tag, id: u32) -> Bool {
  proved require @is_seated() and @buckets.size > 0 and @can_seat(tag, id)
  claim @buckets.size == old @buckets.size
  claim if result { @has_seated(old self, id) } else { identical(self, old self) }

  home = @home(tag)
  for slot in 0..bucket_size {
    invariant identical(self, old self)

    form = @buckets.at(home).tags[slot]
    proof forms_pair_up(form)
    proof forms_pair_up(@tags.get(@id_at(home, slot)) else 0)
    spec moved = @id_at(home, slot)
    prove if form != 0 {
      @seats.get(moved) == Seat { form, slot }
        and @is_form_for(other_form(form), moved)
        and moved != id
    }

    if form != 0 and @place(other_form(form), @buckets.at(home).ids[slot]) {
      spec placed = self
      @buckets.at(home).tags[slot] = tag
      @buckets.at(home).ids[slot] = id
      @seats = proof_only(@seats.with_entry(id, Seat { form: tag, slot }))
      prove @has_written(placed, home, slot, tag, id)
      prove @slots_agree()
      return true
    }
  }

  false
}

simd fn Finder.split_next(edit self) {
  proved require @is_seated()
  claim @is_seated() and @buckets.size > 0

  if @buckets.size == 0 { return @buckets.push(Bucket {}) }
  bit = split_bit(@buckets.size)
  home = @buckets.size - bit
  edit bucket = @buckets.at(home)
  var added = copy bucket
  for k in 0..bucket_size {
    moves = bucket.tags[k] & u32.wrap(bit) != 0
    added.tags[k] = if moves { added.tags[k] } else { 0 }
    bucket.tags[k] = if moves { 0 } else { bucket.tags[k] }
  }

  @buckets.push(added)
  prove every tag: Tag {
    @home(tag)
      == if (old self).home(tag) == home and tag & u32.wrap(bit) != 0 {
        home + bit
      } else {
        (old self).home(tag)
      }
  } by {
    only_split_tags_move(tag, old @buckets.size)
  }
}

// Removes an id that was added with this tag.
pub fn Finder.remove(edit self, tag: Tag, id: Size) {
  proved require @is_sound() and @tags.get(id) == tag and tag != 0
  claim @is_sound() and identical(@tags, (old @tags).without(id))

  proof forms_pair_up(tag)
  @tags = proof_only(@tags.without(id))
  @count -= 1
  if @clear(tag, id) or @clear(other_form(tag), id) { return }
  prove @missing.has(id)
  @left_out -= 1
  @missing = proof_only(@missing.without(id))
}

// Empties an id's slot, if it's there under this form of its tag.
inline fn Finder.clear(edit self, form: Tag, id: Size) -> Bool {
  proved require @buckets.size > 0 and form != 0 and @slots_agree()
  claim result == ((old @seats).get(id)?.form == form)
  claim if result {
    @slots_agree() and identical(@seats, (old @seats).without(id)) and @buckets.size > 0
  } else {
    identical(self, old self)
  }

  home = @home(form)
  slot = @buckets.at(home).slot_of(form, id) else return false
  @buckets.at(home).tags[slot] = 0
  @seats = proof_only(@seats.without(id))
  true
}

inline fn Bucket.slot_of(self, form: Tag, id: Size) -> Int? {
  claim if result is some(slot) {
    0 <= slot < bucket_size and @tags[slot] == form and @ids[slot] == id
  } else {
    every slot in 0..bucket_size { @tags[slot] != form or @ids[slot] != id }
  }

  for slot in 0..bucket_size {
    if @tags[slot] == form and @ids[slot] == id { return slot }
  }

  none
}
