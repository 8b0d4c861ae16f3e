// The rules of an exchange. One side asks about a range and the other answers. An answer that
// describes the range raises new questions, which the first side answers in its turn.

import bytes { Bytes }
import ../map/entry as hashing { Fingerprint }
import ../map/key_range { KeyRange }
import ../map/range_map { RangeMap }
import ./differences { Differences }
import ./listing as listings { Listing, compare, list, max_listed }
import ./split as splits { Split, divides, part_count, part_of }

// "This is what I have in the range. What do you have?"
pub data Question { range: KeyRange, description: Description }

pub type Description = nothing | fingerprint(Fingerprint) | listing(Listing)

// Only answers are sent. They name no range, since both sides work out the same questions.
pub type Answer =
  | same
  | split(Split)
  | listing(Listing)
  | findings(Differences)  // These are as the side that answers sees them.

pub Answer is Bytes

// Every exchange begins as if this had been asked of the side that starts it.
pub fn Question.opening() -> Question { Question { range: KeyRange.all(), description: :nothing } }

pub fn Question.answer(self, map: RangeMap) -> Answer {
  match @description {
    :listing(theirs) => :findings(compare(map, @range, theirs))
    :fingerprint(theirs) if theirs == map.fingerprint(@range) => :same
    :fingerprint(_) | :nothing => describe(map, @range)
  }
}

fn describe(map: RangeMap, range: KeyRange) -> Answer {
  if map.count(range) <= max_listed {
    :listing(list(map, range))
  } else {
    :split(Split.of(map, range))
  }
}

// Returns the questions that an answer to this one raises.
pub fn Question.follow_ups(self, answer: Answer) -> List<Question> {
  match answer {
    :same | :findings(_) => []
    :listing(listing) => [Question { range: @range, description: :listing(listing) }]
    :split(split) => List.filled_by(part_count, number => Question {
      range: part_of(@range, split.cuts, number),
      description: :fingerprint(split.fingerprints[number]),
    })
  }
}

// Returns whether an answer makes sense. A faulty peer could otherwise have a key reported twice,
// have this side told something false about its own map, or keep a range from ever narrowing.
pub fn Question.accepts(self, answer: Answer) -> Bool {
  if @description is :listing(listing) {
    return answer is :findings(found) and fit(found, @range, listing.map(listed => listed.key))
  }

  match answer {
    :same => @description is :fingerprint(_)
    :split(split) => divides(split.cuts, @range)
    :listing(listing) => ascend_within(listing.map(listed => listed.key), @range)
    :findings(_) => false
  }
}

// Returns whether the other side could have found these by comparing its map with a listing.
fn fit(found: Differences, range: KeyRange, listed: [List<u8>]) -> Bool {
  ascend_within(found.only_here, range)
    and ascend_within(found.only_there, range)
    and ascend_within(found.different, range)
    and found.only_here.all(key => not listed.has(key))
    and found.only_there.all(key => listed.has(key))
    and found.different.all(key => listed.has(key) and not found.only_there.has(key))
}

fn ascend_within(keys: [List<u8>], range: KeyRange) -> Bool {
  keys.all(key => range.has(key)) and every at in 1..keys.size { keys[at - 1] < keys[at] }
}
