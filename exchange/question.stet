// The questions that this side has asked, and which answers to them make sense.

// Messages come from outside, so no index or sum may be left to fail at run time.
must only panic explicitly

import ../map/key_range { KeyRange }
import ./answer { PartNumber, part_count }
import ./differences { Differences }
import ./wire { Heard, HeardEntry, HeardSplit }

// A KeyRange that borrows its ends.
pub data Span { start: [u8] = [], end: [u8]? = none }

pub fn Span.of(range: KeyRange) -> Span { Span { start: range.start, end: range.end } }

pub fn Span.owned(self) -> KeyRange { KeyRange { start: @start, end: @end } }

// Returns one of the parts that a split makes of this range.
pub fn Span.part(self, split: HeardSplit, number: PartNumber) -> Span {
  Span {
    start: if number == 0 { @start } else { split.cuts[number - 1] },
    end: if number == part_count - 1 { @end } else { split.cuts[number] },
  }
}

// "This is what I have in the range. What do you have?"
pub data Question { range: Span, description: Description }

pub type Description = nothing | fingerprint | listing(List<HeardEntry>)

// A description that this side has sent, as it was sent. A listing asks one question, and a split
// asks one about each part, of which the first `answered` are done with.
pub data Asked { range: KeyRange, record: List<u8>, is_split: Bool, answered: PartNumber = 0 }

// Every exchange begins as if this had been asked of the side that starts it.
pub fn Asked.opening() -> Asked { Asked { range: KeyRange.all(), record: [], is_split: false } }

// Returns the first question that's still open.
pub fn Asked.question(self) -> Question {
  range = Span.of(@range)
  match take wire.read(@record) {
    some(:split(split)) => Question {
      range: range.part(split, @answered),
      description: :fingerprint,
    }
    some(:listing(listing)) => Question { range, description: :listing(listing) }
    else => Question { range, description: :nothing }
  }
}

// Returns whether an answer makes sense. A faulty peer could otherwise have a key reported twice,
// have this side told something false about its own map, or keep a range from ever narrowing.
pub fn Question.accepts(self, answer: Heard) -> Bool {
  if @description is :listing(listing) {
    return answer is :findings(found) and fit(found, @range, listing)
  }

  match answer {
    :same => @description is :fingerprint
    :split(split) => ascend_within(split.cuts.size, at => split.cuts[at], @range)
    :listing(listing) => ascend_within(listing.size, at => listing[at].key, @range)
    :findings(_) => false
  }
}

// Returns whether the other side could have found these by comparing its map with a listing.
fn fit(found: Differences, range: Span, listing: [HeardEntry]) -> Bool {
  ascend_within(found.only_here.size, at => found.only_here[at][..], range)
    and ascend_within(found.only_there.size, at => found.only_there[at][..], range)
    and ascend_within(found.different.size, at => found.different[at][..], range)
    and found.only_here.all(key => not has_key(listing, key))
    and found.only_there.all(key => has_key(listing, key))
    and found.different.all(key => has_key(listing, key) and not found.only_there.has(key))
}

fn has_key(listing: [HeardEntry], key: [u8]) -> Bool { listing.any(listed => listed.key == key) }

inline fn ascend_within(count: Size, key_at: fn(Int) -> [u8], range: Span) -> Bool {
  if count == 0 { return true }
  for at in 1..count {
    if key_at(at - 1) >= key_at(at) { return false }
  }

  range.start <= key_at(0) and if range.end is some(end) { key_at(count - 1) < end } else { true }
}
