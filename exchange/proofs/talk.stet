// What follows from two sides having told the truth: they run out of questions, and what they
// report is how their maps differ.

part of laws

// A question about a fingerprint can lead to others only about fewer entries, or about a listing.
spec fn work_left(query: Query, one: [Entry], other: [Entry]) -> Int {
  opaque

  claim result >= 0

  if query.about is :listing(_) { return 0 }
  1 + query.range.entries_of(one).size + query.range.entries_of(other).size
}

// The most answers that a question with this much work left can take, its own included.
spec fn answers_for(work: Int) -> Int {
  opaque

  claim result >= 1

  if work <= 0 { 1 } else { 1 + part_count * answers_for(work - 1) }
}

spec fn max_answers(query: Query, one: [Entry], other: [Entry]) -> Int {
  answers_for(work_left(query, one, other))
}

spec fn max_answers_to(queries: [Query], one: [Entry], other: [Entry]) -> Int {
  opaque

  queries.sum(query => max_answers(query, one, other))
}

// What the question says about the map of the side that asks it is true.
spec fn is_true_of(query: Query, row: [Entry]) -> Bool {
  match query.about {
    :nothing => true
    :fingerprint(fingerprint) => stands_for(fingerprint, query.range.entries_of(row))
    :listing(listing) => lists(listing, query.range.entries_of(row))
  }
}

// All of a finished exchange, as one side sees it.
spec data Talk {
  said: List<Note>,
  heard: List<Note>,
  here: List<Entry>,
  there: List<Entry>,
  is_starter: Bool,
}

spec fn Talk.mirrored(self) -> Talk {
  Talk { said: @heard, heard: @said, here: @there, there: @here, is_starter: not @is_starter }
}

// Each side has answered just the questions that the other raised, and has told the truth.
spec fn Talk.is_whole(self) -> Bool { @is_answered() and @mirrored().is_answered() }

spec fn Talk.is_answered(self) -> Bool {
  queries_of(@said) == opening_if(@is_starter) + raised_by(@heard)
    and is_ascending(@here)
    and every note in @said { note.is_true_of(@here) }
}

spec fn Talk.reports(self, way: Way, key: [u8]) -> Bool {
  reports(@said, way, key) or reports(@heard, way.mirrored(), key)
}

spec fn differ(here: [Entry], there: [Entry], way: Way, key: [u8]) -> Bool {
  match way {
    :only_here => is_held(here, key) and not is_held(there, key)
    :only_there => is_held(there, key) and not is_held(here, key)
    :different => any mine in here {
      any theirs in there {
        mine.key == key and theirs.key == key and mine.value != theirs.value
      }
    }
  }
}

proof fn range_has_its_entries(range: Bounds, row: [Entry]) {
  claim every entry in range.entries_of(row) { range.has(entry.key) and row.has(entry) }
  claim every entry in row {
    if range.has(entry.key) { range.entries_of(row).has(entry) }
  }
}

proof fn part_has_no_more(row: [Entry], inner: Bounds, outer: Bounds) {
  require every entry in row {
    if inner.has(entry.key) { outer.has(entry.key) }
  }

  claim inner.entries_of(row).size <= outer.entries_of(row).size
}

// A true answer only raises true questions, each with less work left.
proof fn answer_raises_less(note: Note, here: [Entry], there: [Entry], number: Int) {
  spec all = raised(note.query.range, note.said)

  require note.is_true_of(here) and 0 <= number < all.size

  claim is_true_of(all[number], here) and all.size <= part_count
  claim work_left(all[number], here, there) < work_left(note.query, here, there)

  range = note.query.range
  unfold note.is_true_of(here)
  if note.said is :split(parts) {
    part_has_no_more(there, range.part(parts.cuts, number), range)
  }
}

proof fn less_work_takes_fewer(less: Int, more: Int) {
  require less <= more
  claim answers_for(less) <= answers_for(more)
  decreases max(more, 0)

  if less > 0 { less_work_takes_fewer(less - 1, more - 1) }
}

proof fn limits_add_up(front: [Query], back: [Query], one: [Entry], other: [Entry]) {
  claim max_answers_to(front + back, one, other)
    == max_answers_to(front, one, other) + max_answers_to(back, one, other)
  claim max_answers_to(back, one, other) >= 0
  claim if back.size == 0 { max_answers_to(back, one, other) == 0 }
  claim if back.size == 1 {
    max_answers_to(back, one, other) == max_answers(back[0], one, other)
  }
}

proof fn limits_are_mutual(queries: [Query], one: [Entry], other: [Entry]) {
  claim max_answers_to(queries, one, other) == max_answers_to(queries, other, one)
}

proof fn answer_uses_one(note: Note, here: [Entry], there: [Entry]) {
  require note.is_true_of(here)
  claim max_answers_to(raised(note.query.range, note.said), here, there)
    < max_answers(note.query, here, there)

  all = raised(note.query.range, note.said)
  work = work_left(note.query, here, there)
  prove every number in 0..all.size {
    max_answers(all[number], here, there) <= answers_for(work - 1)
  } by {
    answer_raises_less(note, here, there, number)
    less_work_takes_fewer(work_left(all[number], here, there), work - 1)
  }

  prove max_answers_to(all, here, there) <= all.size * answers_for(work - 1)
}

proof fn answers_use_one_each(notes: [Note], here: [Entry], there: [Entry]) {
  require every note in notes { note.is_true_of(here) }
  claim notes.size + max_answers_to(raised_by(notes), here, there)
    <= max_answers_to(queries_of(notes), here, there)
  decreases notes.size

  if notes.last() is some(last) {
    front = notes[..notes.size - 1]
    answers_use_one_each(front, here, there)
    answer_uses_one(last, here, there)
    raised_join(front, [last])
  }
}

proof fn answers_stay_within_asked(side: Side, other: Side, one: [Entry], two: [Entry]) {
  require side.is_sound() and are_talking(side, other)
  claim max_answers_to(queries_of(side.said), one, two)
    <= Int(side.is_starter) * max_answers(Query {}, one, two)
      + max_answers_to(raised_by(other.said), one, two)

  questions_arrive(side, other)
  prove other.asked() == queries_of(side.said) + other.asked()[side.said.size..]
  limits_add_up(queries_of(side.said), other.asked()[side.said.size..], one, two)
}

internal proof fn answers_run_out(one: Side, here: [Entry], other: Side, there: [Entry]) {
  require one.is_sound() and other.is_sound() and are_talking(one, other)
  require one.is_truthful(here) and other.is_truthful(there)
  claim one.said.size + other.said.size <= max_answers(Query {}, here, there)

  answers_use_one_each(one.said, here, there)
  answers_use_one_each(other.said, there, here)
  limits_are_mutual(raised_by(other.said), here, there)
  limits_are_mutual(queries_of(other.said), here, there)
  answers_stay_within_asked(one, other, here, there)
  answers_stay_within_asked(other, one, here, there)
}

proof fn raised_are_true(notes: [Note], row: [Entry]) {
  require every note in notes { note.is_true_of(row) }
  claim every query in raised_by(notes) { is_true_of(query, row) }
  decreases notes.size

  if notes.last() is some(last) {
    front = notes[..notes.size - 1]
    raised_are_true(front, row)
    raised_join(front, [last])
  }
}

proof fn question_is_true(talk: Talk, at: Int) {
  require talk.is_whole() and 0 <= at < talk.said.size
  claim is_true_of(talk.said[at].query, talk.there)

  raised_are_true(talk.heard, talk.there)
}

// Findings have just the keys of their range on which the maps differ, unless a collision hides
// one.
proof fn findings_are_exact(note: Note, here: [Entry], there: [Entry], way: Way, key: [u8]) {
  require batches_are_right() and is_ascending(here) and is_ascending(there)
  require note.is_true_of(here) and is_true_of(note.query, there)
  claim if note.said is :findings(found) and found.has(way, key) { differ(here, there, way, key) }
  claim if note.said is :findings(found)
      and never_collide(here, there)
      and note.query.range.has(key)
      and differ(here, there, way, key) {
    found.has(way, key)
  }

  range = note.query.range
  mine = range.entries_of(here)
  theirs = range.entries_of(there)
  if note.said is :findings(found) and note.query.about is :listing(listing) {
    range_has_its_entries(range, here)
    range_has_its_entries(range, there)
    prove is_comparison(found, mine, listing) and lists(listing, theirs)
    prove is_listed(listing, key) == is_held(theirs, key)
    if way is :different
        and mine.first_where(entry => entry.key == key) is some(own)
        and theirs.find_where(entry => entry.key == key) is some(at) {
      prove found.different.has(key) == (fingerprint_of([theirs[at]]) != fingerprint_of([own]))
    }
  }
}

proof fn reports_are_real(talk: Talk, way: Way, key: [u8]) {
  require batches_are_right() and talk.is_whole() and reports(talk.said, way, key)
  claim differ(talk.here, talk.there, way, key)

  if talk.said.find_where(note => note.said is :findings(found) and found.has(way, key))
      is some(at) {
    question_is_true(talk, at)
    findings_are_exact(talk.said[at], talk.here, talk.there, way, key)
  }
}

proof fn differences_are_mutual(here: [Entry], there: [Entry], way: Way, key: [u8]) {
  claim differ(here, there, way, key) == differ(there, here, way.mirrored(), key)
}

proof fn collisions_are_mutual(here: [Entry], there: [Entry]) {
  claim never_collide(here, there) == never_collide(there, here)
}

// The number of the question, among those that an answer raises, whose range has a key.
spec fn home_of(note: Note, key: [u8]) -> Int {
  if note.said is :split(parts) {
    parts.cuts.find_where(cut => key < cut) else parts.cuts.size
  } else {
    0
  }
}

// The position of the answer to one of the questions that this side's answer raised.
spec fn Talk.answer_to(self, at: Int, number: Int) -> Int {
  require 0 <= at <= @said.size

  Int(not @is_starter) + raised_by(@said[..at]).size + number
}

proof fn question_is_answered(talk: Talk, at: Int, number: Int) {
  require talk.is_whole() and 0 <= at < talk.said.size

  spec all = raised(talk.said[at].query.range, talk.said[at].said)

  require 0 <= number < all.size

  claim talk.answer_to(at, number) < talk.heard.size
    and talk.heard[talk.answer_to(at, number)].query == all[number]

  raised_join(talk.said[..at], [talk.said[at]])
  raised_join(talk.said[..at] + [talk.said[at]], talk.said[at + 1..])
}

// A difference in the range of any question is reported.
proof fn difference_is_reported(talk: Talk, at: Int, way: Way, key: [u8]) {
  require batches_are_right() and never_collide(talk.here, talk.there) and talk.is_whole()
  require 0 <= at < talk.said.size
    and talk.said[at].query.range.has(key)
    and differ(talk.here, talk.there, way, key)
  claim talk.reports(way, key)
  decreases work_left(talk.said[at].query, talk.here, talk.there)

  note = talk.said[at]
  range = note.query.range
  question_is_true(talk, at)
  if note.said is :findings(_) {
    findings_are_exact(note, talk.here, talk.there, way, key)
  } else if note.said is :same {
    equal_ranges_hide_nothing(range, talk.here, talk.there, way, key)
  } else {
    number = home_of(note, key)
    question_is_answered(talk, at, number)
    answer_raises_less(note, talk.here, talk.there, number)
    difference_is_reported(talk.mirrored(), talk.answer_to(at, number), way.mirrored(), key)
  }
}

proof fn equal_ranges_hide_nothing(
  range: Bounds,
  here: [Entry],
  there: [Entry],
  way: Way,
  key: [u8],
) {
  require range.entries_of(here) == range.entries_of(there) and range.has(key)
  require is_ascending(here) and is_ascending(there)
  claim not differ(here, there, way, key)

  prove every entry in here { entry.key != key or there.has(entry) }
}

proof fn talk_is_exact(talk: Talk, way: Way, key: [u8]) {
  require batches_are_right() and talk.is_whole()
  claim if talk.reports(way, key) { differ(talk.here, talk.there, way, key) }
  claim if never_collide(talk.here, talk.there) and differ(talk.here, talk.there, way, key) {
    talk.reports(way, key)
  }

  differences_are_mutual(talk.here, talk.there, way, key)
  collisions_are_mutual(talk.here, talk.there)
  if reports(talk.said, way, key) { reports_are_real(talk, way, key) }
  if reports(talk.heard, way.mirrored(), key) {
    reports_are_real(talk.mirrored(), way.mirrored(), key)
  }

  if never_collide(talk.here, talk.there) and differ(talk.here, talk.there, way, key) {
    if talk.is_starter {
      prove queries_of(talk.said)[0] == Query {}
      difference_is_reported(talk, 0, way, key)
    } else {
      prove queries_of(talk.heard)[0] == Query {}
      difference_is_reported(talk.mirrored(), 0, way.mirrored(), key)
    }
  }
}

internal proof fn findings_are_right(side: Side, here: RangeMap, other: Side, there: RangeMap) {
  require side.is_sound() and have_said_all(side, here.contents(), other)
  require other.is_sound() and have_said_all(other, there.contents(), side)
  claim if batches_are_right() { side.found.are_real(here, there) }
  claim if batches_are_right() and never_collide(here.contents(), there.contents()) {
    side.found.are_complete(here, there)
  }

  claim never_collide(here.contents(), there.contents())
    == never_collide(there.contents(), here.contents())

  talk = Talk {
    said: side.said,
    heard: side.heard,
    here: here.contents(),
    there: there.contents(),
    is_starter: side.is_starter,
  }

  found = side.found
  if batches_are_right() {
    prove every way: Way {
      every key: List<u8> {
        if found.has(way, key) { differ(talk.here, talk.there, way, key) }
      }
    } by {
      talk_is_exact(talk, way, key)
    }

    prove every key in found.different { found.has(:different, key) }
    if never_collide(talk.here, talk.there) {
      prove every entry in talk.here {
        if there.lacks(entry.key) { found.has(:only_here, entry.key) }
      } by {
        talk_is_exact(talk, :only_here, entry.key)
      }

      prove every entry in talk.there {
        if here.lacks(entry.key) { found.has(:only_there, entry.key) }
      } by {
        talk_is_exact(talk, :only_there, entry.key)
      }

      prove every entry in talk.here {
        if differences.values_differ(here, there, entry.key) { found.has(:different, entry.key) }
      } by {
        talk_is_exact(talk, :different, entry.key)
      }
    }
  }
}
