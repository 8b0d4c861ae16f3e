// A hash table from keys to the ids of their entries, so that a lookup needn't search the tree.
//
// It's only a shortcut. A key may be in either of two buckets, and if there's no room in those it's
// left out, and the caller has to search for it. So keys that collide can't make any call slow.
// The table grows by splitting one bucket at a time (linear hashing).

import ./pile { Pile }

const bucket_size = 8

// The table has a bucket for this many ids, and a few to spare, since a small one fills unevenly.
const ids_per_bucket = 5
const spare_buckets = 8

// A hash of a key. A slot whose tag is 0 is empty.
pub type Tag = u32

// A bucket is one cache line. Each of its tags is in the form that leads here.
type Bucket {
  tags: [u32; bucket_size] = [0; bucket_size],
  ids: [u32; bucket_size] = [0; bucket_size],
}

pub type Finder { buckets: Pile<Bucket> = Pile.new(), count: Size = 0, left_out: Size = 0 }

pub fn Finder.new() -> Finder { Finder {} }

// Returns whether a key that isn't found is certainly absent.
pub fn Finder.is_complete(self) -> Bool { @left_out == 0 }

// Each of these ids is where a search for its tag will look, or else is counted as left out.
pub spec fn Finder.stands_for(self, tagged: [(Tag, Size)]) -> Bool {
  @buckets.is_sound()
    and @count == tagged.size
    and @left_out == tagged.count(((tag, id)) => @find(tag, other => other == id) is none)
    and range_list(0, @buckets.size).sum(at => @buckets.at(at).tags.count(tag => tag != 0))
      == @count - @left_out
}

pub inline fn tag_of(key: [u8]) -> Tag {
  var state = u64(key.size), at = 0
  while at < key.size - 16 {
    state = mix(state, key.load_le64(at), key.load_le64(at + 8))
    at += 16
  }

  state = if key.size >= 8 {
    mix(state, key.load_le64(max(key.size - 16, 0)), key.load_le64(key.size - 8))
  } else {
    mix(state, key.load_le64_padded(), 0)
  }

  max(u32.wrap(mix(0, state, 0)), 1)
}

inline fn mix(state: u64, one: u64, other: u64) -> u64 {
  x = one ^ 0xa076_1d64_78bd_642f
  y = other ^ state ^ 0xe703_7ed1_a0b4_28db
  (x *% y) ^ x.mul_high(y)
}

// A tag has two forms, which lead to its two buckets. The factors are inverses, so a second call
// undoes the first. Without them, the two buckets' numbers would have bits in common, and crowd.
inline fn other_form(tag: Tag) -> Tag { (tag *% 0x9e37_79b1).rotate_left(16) *% 0x0e8b_2f51 }

// Returns the bit of a tag that the next bucket will be split by.
inline fn Finder.split_bit(self) -> Int { 1 << (max(@buckets.size, 1).bit_width() - 1) }

inline fn Finder.home(self, tag: Tag) -> Size {
  home = Int(tag) & (2 * @split_bit() - 1)
  home - @split_bit() * Int(home >= @buckets.size)
}

// Returns a mask of the slots that have a tag.
inline fn Bucket.slots_with(self, tag: Tag) -> u32 {
  var slots: u32 = 0
  for k in 0..bucket_size {
    slots |= if @tags[k] == tag { u32(1) << k } else { 0 }
  }

  slots
}

pub inline fn Finder.prefetch(self, tag: Tag) {
  if @buckets.size == 0 { return }
  @buckets.prefetch(@home(tag))
  @buckets.prefetch(@home(other_form(tag)))
}

// Returns an id that has this tag, and that `is_wanted` accepts.
pub inline fn Finder.find(self, tag: Tag, is_wanted: fn(Size) -> Bool) -> Size? {
  if @buckets.size == 0 { return none }

  // Choosing between the buckets by an index, and not a branch, lets lookups overlap.
  homes = [@home(tag), @home(other_form(tag))]
  var slots = @buckets.at(homes[0]).slots_with(tag)
    | (@buckets.at(homes[1]).slots_with(other_form(tag)) << bucket_size)

  while slots != 0 {
    slot = slots.trailing_zeros()
    id = Int(@buckets.at(homes[slot / bucket_size]).ids[slot % bucket_size])
    if is_wanted(id) { return id }
    slots &= slots - 1
  }

  none
}

pub inline fn Finder.add(edit self, tag: Tag, id: Size) {
  @count += 1
  if @count > ids_per_bucket * (@buckets.size - spare_buckets) { @split_next() }

  forms = [tag, other_form(tag)]
  rooms = [@room_for(forms[0]), @room_for(forms[1])]
  is_added = u32.of(id) is some(short_id)
    and (@place(forms[Int(rooms[1] > rooms[0])], short_id)
      or @displace(forms[0], short_id)
      or @displace(forms[1], short_id))

  if not is_added { @left_out += 1 }
}

inline fn Finder.room_for(self, tag: Tag) -> Int {
  @buckets.at(@home(tag)).slots_with(0).count_ones()
}

// Returns false if the tag's bucket is full.
inline fn Finder.place(edit self, tag: Tag, id: u32) -> Bool {
  home = @home(tag)
  edit bucket = @buckets.at(home)
  slot = bucket.slots_with(0).trailing_zeros()
  if slot >= bucket_size { return false }
  bucket.tags[slot] = tag
  bucket.ids[slot] = id
  true
}

// Takes a slot in a full bucket, if the id that's there can move to its other one.
fn Finder.displace(edit self, tag: Tag, id: u32) -> Bool {
  home = @home(tag)
  for slot in 0..bucket_size {
    if @place(other_form(@buckets.at(home).tags[slot]), @buckets.at(home).ids[slot]) {
      @buckets.at(home).tags[slot] = tag
      @buckets.at(home).ids[slot] = id
      return true
    }
  }

  false
}

simd fn Finder.split_next(edit self) {
  if @buckets.size == 0 { return @buckets.push(Bucket {}) }
  bit = @split_bit()
  home = @buckets.size - bit
  edit bucket = @buckets.at(home)
  var added = copy bucket
  for k in 0..bucket_size {
    moves = bucket.tags[k] & u32.wrap(bit) != 0
    added.tags[k] = if moves { added.tags[k] } else { 0 }
    bucket.tags[k] = if moves { 0 } else { bucket.tags[k] }
  }

  @buckets.push(added)
}

// Removes an id that was added with this tag.
pub fn Finder.remove(edit self, tag: Tag, id: Size) {
  @count -= 1
  for form in [tag, other_form(tag)] {
    home = @home(form)
    edit bucket = @buckets.at(home)
    for slot in 0..bucket_size {
      if bucket.tags[slot] == form and bucket.ids[slot] == id {
        bucket.tags[slot] = 0
        return
      }
    }
  }

  @left_out -= 1
}
