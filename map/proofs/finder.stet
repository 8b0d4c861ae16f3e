// What a Finder's buckets hold, for its proofs.

part of finder

// Where an id is: in a slot of the bucket that this form of its tag leads to.
data Seat { form: Tag, slot: Int } where 0 <= slot < bucket_size

// Each id that has been added is where a search will look, or else is counted as left out.
pub spec fn Finder.is_sound(self) -> Bool {
  @is_seated()
    and @count == @tags.size()
    and @left_out == @missing.size()
    and (@count == 0 or @buckets.size > 0)
    and every id: Int {
      @tags.has(id) == (@seats.has(id) or @missing.has(id))
        and not (@seats.has(id) and @missing.has(id))
    }
}

spec fn Finder.tag_at(self, home: Int, slot: Int) -> Tag {
  if 0 <= home < @buckets.size and 0 <= slot < bucket_size {
    @buckets.at(home).tags[slot]
  } else {
    0
  }
}

spec fn Finder.id_at(self, home: Int, slot: Int) -> u32 {
  if 0 <= home < @buckets.size and 0 <= slot < bucket_size {
    @buckets.at(home).ids[slot]
  } else {
    0
  }
}

// Each seat is under a form of its id's tag.
spec fn Finder.is_seated(self) -> Bool {
  @slots_agree() and every id: Int {
    if @seats.get(id) is some(seat) { @is_form_for(seat.form, id) }
  }
}

spec fn Finder.is_form_for(self, form: Tag, id: Int) -> Bool {
  @tags.get(id) is some(tag) and form != 0 and (form == tag or form == other_form(tag))
}

// The slots that are in use are exactly the seats.
spec fn Finder.slots_agree(self) -> Bool {
  (every id: Int {
    if @seats.get(id) is some(seat) {
      seat.form != 0
        and @tag_at(@home(seat.form), seat.slot) == seat.form
        and @id_at(@home(seat.form), seat.slot) == id
    }
  })
    and every home in 0..@buckets.size {
      every slot in 0..bucket_size {
        form = @tag_at(home, slot)
        form == 0 or (@home(form) == home and @seats.get(@id_at(home, slot)) == Seat { form, slot })
      }
    }
}

spec fn Finder.can_seat(self, form: Tag, id: Int) -> Bool {
  @is_form_for(form, id) and not @seats.has(id)
}

spec fn Finder.has_seated(self, before: Finder, id: Int) -> Bool {
  @is_seated() and every other: Int {
    @seats.has(other) == (other == id or before.seats.has(other))
  }
}

// The buckets are as they were, but for one slot.
spec fn Finder.has_written(self, before: Finder, home: Int, slot: Int, form: Tag, id: u32) -> Bool {
  every at in 0..@buckets.size {
    every k in 0..bucket_size {
      @tag_at(at, k) == (if at == home and k == slot { form } else { before.tag_at(at, k) })
        and @id_at(at, k) == if at == home and k == slot { id } else { before.id_at(at, k) }
    }
  }
}

proof fn none_is_missing(finder: Finder) {
  require finder.is_sound()
  claim every id: Size {
    if finder.is_complete() and finder.tags.has(id) { finder.seats.has(id) }
  }
}

proof fn forms_pair_up(tag: Tag) {
  claim other_form(other_form(tag)) == tag
  claim (other_form(tag) == 0) == (tag == 0)

  turned = (tag *% 0x9e37_79b1).rotate_left(16)
  prove turned.rotate_left(16) == tag *% 0x9e37_79b1 by { turns_back(tag *% 0x9e37_79b1) }
}

proof fn turns_back(word: u32) { claim word.rotate_left(16).rotate_left(16) == word by bits }

proof fn lowest_bit_goes(slots: u32) {
  require 0 < slots < 1 << 16
  claim slots.trailing_zeros() < 16 and has_bit(slots, slots.trailing_zeros())
  claim every k in 0..16 {
    has_bit(slots & (slots - 1), k) == (has_bit(slots, k) and k != slots.trailing_zeros())
  }
}

proof fn wider_mask(tag: Tag, width: Int) {
  require 0 <= width <= 57
  claim Int(tag) & ((2 << width) - 1)
    == (Int(tag) & ((1 << width) - 1))
      + if tag & u32.wrap(1 << width) != 0 { 1 << width } else { 0 }
}

proof fn only_split_tags_move(tag: Tag, size: Size) {
  require 0 < size < 1 << 56

  spec moves = home_of(tag, size) == size - split_bit(size) and tag & u32.wrap(split_bit(size)) != 0
  claim home_of(tag, size + 1) == if moves { size } else { home_of(tag, size) }

  width = size.bit_width() - 1
  prove split_bit(size) == 1 << width
  prove split_bit(size + 1) == if size + 1 == 2 << width { 2 << width } else { 1 << width }
  wider_mask(tag, width)
}
