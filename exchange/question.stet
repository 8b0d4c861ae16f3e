// The questions that this side has asked, and which answers to them make sense.

import ../map/key_range { KeyRange }
import ./answer { PartNumber, part_count }
import ./differences { Differences }
import ./said as meaning {
  Bounds, Note, Query, Said, are_findings, bounds_of, is_description, is_listed, keys_of, raised,
}
import ./wire { Heard, HeardEntry, HeardSplit, mentions_in, spells }

// A KeyRange that borrows its ends.
pub data Span { start: [u8] = [], end: [u8]? = none }

pub spec fn Span.bounds(self) -> Bounds { Bounds { start: @start, end: @end } }

pub fn Span.of(range: KeyRange) -> Span { Span { start: range.start, end: range.end } }

pub fn Span.owned(self) -> KeyRange {
  claim bounds_of(result) == @bounds()

  KeyRange { start: @start, end: @end }
}

// Returns one of the parts that a split makes of this range.
pub fn Span.part(self, split: HeardSplit, number: PartNumber) -> Span {
  claim result.bounds() == @bounds().part(split.cuts, number)

  Span {
    start: if number == 0 { @start } else { split.cuts[number - 1] },
    end: if number == part_count - 1 { @end } else { split.cuts[number] },
  }
}

// "This is what I have in the range. What do you have?"
pub data Question { range: Span, description: Description }

pub type Description = nothing | fingerprint | listing(List<HeardEntry>)

// It's that question, though it doesn't keep a fingerprint.
pub spec fn Question.is_about(self, query: Query) -> Bool {
  @range.bounds() == query.range and match @description {
    :nothing => query.about is :nothing
    :fingerprint => query.about is :fingerprint(_)
    :listing(listing) => query.about == :listing(mentions_in(listing))
  }
}

// A description that this side has sent, as it was sent. A listing asks one question, and a split
// asks one about each part, of which the first `answered` are done with.
pub data Asked {
  range: KeyRange,
  record: List<u8>,
  is_split: Bool,
  answered: PartNumber = 0,
  said: ProofOnly<Said> = proof_only(:same),
}

pub spec fn Asked.is_sound(self) -> Bool {
  opaque

  @is_split == (@said is :split(_))
    and (@is_split or @answered == 0)
    and if @said is :same {
      @record.is_empty() and bounds_of(@range) == Bounds {}
    } else {
      spells(@record, @said) and is_description(bounds_of(@range), @said)
    }
}

// Its questions that are still open.
pub spec fn Asked.queries(self) -> [Query] {
  if @said is :same { return [Query {}] }
  all = raised(bounds_of(@range), @said)
  all[min(@answered, all.size)..]
}

// Every exchange begins as if this had been asked of the side that starts it.
pub fn Asked.opening() -> Asked {
  claim result.is_sound() and result.queries() == [Query {}]

  Asked { range: KeyRange.all(), record: [], is_split: false }
}

// Returns the first question that's still open.
pub fn Asked.question(self) -> Question {
  proved require @is_sound()
  claim @queries().size > 0 and result.is_about(@queries()[0])

  range = Span.of(@range)
  match take wire.read(@record, @said) {
    some(:split(split)) => Question {
      range: range.part(split, @answered),
      description: :fingerprint,
    }
    some(:listing(listing)) => Question { range, description: :listing(listing) }
    else => Question { range, description: :nothing }
  }
}

// Returns whether an answer makes sense. A faulty peer could otherwise have a key reported twice,
// have this side told something false about its own map, or keep a range from ever narrowing.
pub fn Question.accepts(self, answer: Heard) -> Bool {
  claim every query: Query {
    if @is_about(query) { result == Note { query, said: answer.said() }.makes_sense() }
  }

  if @description is :listing(listing) {
    return answer is :findings(found) and fit(found, @range, listing)
  }

  match answer {
    :same => @description is :fingerprint
    :split(split) =>
      ascend_within(split.cuts.size, at => split.cuts[at], @range, proof_only(split.cuts))
    :listing(listing) => ascend_within(
      listing.size,
      at => listing[at].key,
      @range,
      proof_only(keys_of(mentions_in(listing))),
    )
    :findings(_) => false
  }
}

// Returns how many of these keys, from the first, could begin an answer's list of those that only
// the other side has. `accepts` can't check them until the whole answer has arrived.
pub fn Question.count_possible(self, keys: [List<u8>]) -> Size {
  claim result <= keys.size

  :listing(listing) = @description else return 0
  for at, key in keys {
    if has_key(listing, key) or not are_in_order(keys[max(at - 1, 0)..at + 1], @range) { return at }
  }

  keys.size
}

// Returns whether the other side could have found these by comparing its map with a listing.
fn fit(found: Differences, range: Span, listing: [HeardEntry]) -> Bool {
  claim result == are_findings(found, range.bounds(), mentions_in(listing))

  are_in_order(found.only_here, range)
    and are_in_order(found.only_there, range)
    and are_in_order(found.different, range)
    and found.only_here.all(key => not has_key(listing, key))
    and found.only_there.all(key => has_key(listing, key))
    and found.different.all(key => has_key(listing, key) and not found.only_there.has(key))
}

fn has_key(listing: [HeardEntry], key: [u8]) -> Bool {
  claim result == is_listed(mentions_in(listing), key)
  claim never panics

  listing.any(listed => listed.key == key)
}

inline fn are_in_order(keys: [List<u8>], range: Span) -> Bool {
  claim result == range.bounds().has_in_order(keys)

  ascend_within(keys.size, at => keys[at][..], range, proof_only(keys))
}

inline fn ascend_within(
  count: Size,
  key_at: fn(Int) -> [u8],
  range: Span,
  keys: ProofOnly<List<List<u8>>>,
) -> Bool {
  proved require keys.size == count and every at in 0..count { key_at(at) == keys[at] }
  claim result == range.bounds().has_in_order(keys)

  if count == 0 { return true }
  for at in 1..count {
    invariant every j in 0..at {
      every i in 0..j { keys[i] < keys[j] }
    }

    if key_at(at - 1) >= key_at(at) { return false }
  }

  range.start <= key_at(0) and if range.end is some(end) { key_at(count - 1) < end } else { true }
}
