// Laws about a whole exchange. This file is only here for its proofs.
//
// `settle` plays both sides with the real rules, but it hands each answer over directly. That
// Exchange gets the same result through its queue and its messages is only tested.

import ../map/entry as hashing { Entry }
import ../../map/key_range { KeyRange }
import ../map/range_map { RangeMap, members_of_range }
import ./differences { Differences }
import ./listing as listings { lists, max_listed }
import ./question as questions { Question }
import ./split as splits { part_count, part_of, parts_tile_the_range }

// Returns how `first` differs from `second`.
pub fn settle_all(first: RangeMap, second: RangeMap) -> Differences {
  claim terminates
  claim result.are_real(first, second)
  claim if never_collide(first, second) { result.cover(KeyRange.all(), first, second) }

  settle(Question.opening(), first, second)
}

// Has `here` answer a question from `there`, and settles all the questions that follow from it.
fn settle(question: Question, here: RangeMap, there: RangeMap) -> Differences {
  proved require is_true_of(question, there)
  claim terminates
  claim result.are_real(here, there)
  claim if never_collide(here, there) { result.cover(question.range, here, there) }
  decreases work_left(question, here, there)

  (findings, raised) = step(question, here, there)
  var found = findings
  for at, next in raised {
    // All that's been found is real, and nothing is missing from the ranges settled so far.
    invariant found.are_real(here, there)
      and if never_collide(here, there) {
        every i in 0..at { found.cover(raised[i].range, here, there) }
      }

    // allow(deep-input): each split leaves a side about a sixteenth of its entries.
    found = joined(found, settle(next, there, here), here, there)
  }

  prove if never_collide(here, there) and raised.size > 0 {
    found.cover(question.range, here, there)
  } by {
    covering_parts_covers_all(found, question.range, raised, here, there)
  }

  found
}

// Returns what one answer finds, and the questions that it raises.
fn step(question: Question, here: RangeMap, there: RangeMap) -> (Differences, List<Question>) {
  proved require is_true_of(question, there)
  claim result.0.are_real(here, there)
  claim if result.1.size == 0 and never_collide(here, there) {
    result.0.cover(question.range, here, there)
  }

  claim if result.1.size > 0 { span(result.1, question.range) }
  claim every next in result.1 { is_true_of(next, here) }
  claim every next in result.1 {
    work_left(next, there, here) < work_left(question, here, there)
  }

  answer = question.answer(here)
  raised = question.follow_ups(answer)
  match answer {
    :findings(found) => return (found, raised)
    :same => {
      prove if never_collide(here, there) {
        (Differences {}).cover(question.range, here, there)
      } by {
        equal_ranges_hide_nothing(question.range, here, there)
      }
    }
    :listing(_) => {}
    :split(split) => {
      proof parts_span(question.range, split.cuts, raised)
      prove every next in raised {
        there.contents_in(next.range).size <= there.contents_in(question.range).size
      } by {
        part_has_no_more(there.contents(), next.range, question.range)
      }
    }
  }

  (Differences {}, raised)
}

// Adds what the other side has found.
fn joined(mine: Differences, theirs: Differences, here: RangeMap, there: RangeMap) -> Differences {
  claim if mine.are_real(here, there) and theirs.are_real(there, here) {
    result.are_real(here, there)
  }

  claim every range: KeyRange {
    if mine.cover(range, here, there) or theirs.cover(range, there, here) {
      result.cover(range, here, there)
    }
  }

  var found = mine
  found.append(theirs.mirrored())
  found
}

spec fn is_true_of(question: Question, asker: RangeMap) -> Bool {
  match question.description {
    :nothing => true
    :fingerprint(fingerprint) => fingerprint == asker.fingerprint(question.range)
    :listing(listing) => lists(listing, asker.contents_in(question.range))
  }
}

// No range has the same fingerprint in both maps, unless it has the same entries.
pub spec fn never_collide(one: RangeMap, other: RangeMap) -> Bool {
  every range: KeyRange {
    if one.fingerprint(range) == other.fingerprint(range) {
      one.contents_in(range) == other.contents_in(range)
    }
  }
}

spec fn work_left(question: Question, one: RangeMap, other: RangeMap) -> Int {
  if question.description is :listing(_) { return 0 }
  1 + one.contents_in(question.range).size + other.contents_in(question.range).size
}

// Each key of the range is asked about.
spec fn span(raised: [Question], range: KeyRange) -> Bool {
  every key: List<u8> {
    if range.has(key) {
      any question in raised { question.range.has(key) }
    }
  }
}

proof fn parts_span(range: KeyRange, cuts: [List<u8>], raised: [Question]) {
  require splits.divides(cuts, range) and raised.size == cuts.size + 1
  require every number, next in raised { next.range == part_of(range, cuts, number) }
  claim span(raised, range)

  prove every key: List<u8> {
    if range.has(key) {
      any question in raised { question.range.has(key) }
    }
  } by {
    parts_tile_the_range(range, cuts, key)
  }
}

proof fn part_has_no_more(entries: [Entry], inner: KeyRange, outer: KeyRange) {
  require every entry in entries {
    if inner.has(entry.key) { outer.has(entry.key) }
  }

  claim entries.filter(entry => inner.has(entry.key)).size
    <= entries.filter(entry => outer.has(entry.key)).size
}

proof fn equal_ranges_hide_nothing(range: KeyRange, here: RangeMap, there: RangeMap) {
  require here.contents_in(range) == there.contents_in(range)
  claim (Differences {}).cover(range, here, there)

  members_of_range(here, range)
  members_of_range(there, range)
}

proof fn covering_parts_covers_all(
  found: Differences,
  range: KeyRange,
  raised: [Question],
  here: RangeMap,
  there: RangeMap,
) {
  require span(raised, range)
    and every question in raised { found.cover(question.range, here, there) }
  claim found.cover(range, here, there)

  members_of_range(here, range)
  members_of_range(there, range)
  prove every question in raised {
    (every entry in here.contents() {
      if question.range.has(entry.key) { here.contents_in(question.range).has(entry) }
    })
      and every entry in there.contents() {
        if question.range.has(entry.key) { there.contents_in(question.range).has(entry) }
      }
  }
}
