// What the questions and answers of an exchange mean. This file is only here for claims.

import ../map/entry { Entry, Total, sum_of }
import ../map/fingerprints { batches_are_right }
import ../map/key_range { KeyRange }
import ./answer as answers { max_listed, part_count }
import ./differences { Differences, Way }

// A KeyRange, with no limit on the size of its ends.
pub spec data Bounds { start: List<u8> = [], end: List<u8>? = none }

pub spec fn bounds_of(range: KeyRange) -> Bounds { Bounds { start: range.start, end: range.end } }

pub spec fn Bounds.has(self, key: [u8]) -> Bool {
  @start <= key and if @end is some(end) { key < end }
}

// One of the parts that some cuts make.
pub spec fn Bounds.part(self, cuts: [List<u8>], number: Int) -> Bounds {
  Bounds {
    start: if 0 < number <= cuts.size { cuts[number - 1] } else { @start },
    end: if 0 <= number < cuts.size { some(cuts[number]) } else { @end },
  }
}

// The keys are in order and in range, and none is there twice.
pub spec fn Bounds.has_in_order(self, keys: [List<u8>]) -> Bool {
  every j in 0..keys.size {
    @has(keys[j]) and every i in 0..j { keys[i] < keys[j] }
  }
}

pub spec fn Bounds.entries_of(self, row: [Entry]) -> [Entry] {
  opaque

  row.filter(entry => @has(entry.key))
}

// An answer, however it's held or spelled.
pub spec type Said = same | split(Parts) | listing(List<Mention>) | findings(Differences)

pub spec data Parts { cuts: List<List<u8>>, fingerprints: List<List<u8>> }
pub spec data Mention { key: List<u8>, fingerprint: List<u8> }

pub spec fn keys_of(listing: [Mention]) -> [List<u8>] {
  claim result.size == listing.size
    and every at in 0..listing.size { result[at] == listing[at].key }

  listing.map(mention => mention.key)
}

pub spec fn is_listed(listing: [Mention], key: [u8]) -> Bool {
  any mention in listing { mention.key == key }
}

pub spec fn is_held(entries: [Entry], key: [u8]) -> Bool {
  any entry in entries { entry.key == key }
}

// A question: "This is what I have in the range. What do you have?"
pub spec data Query { range: Bounds = Bounds {}, about: About = :nothing }

pub spec type About = nothing | fingerprint(List<u8>) | listing(List<Mention>)

// The questions that an answer about a range raises.
pub spec fn raised(range: Bounds, said: Said) -> [Query] {
  opaque

  claim result.size == match said {
    :split(parts) => parts.fingerprints.size
    :listing(_) => 1
    :same | :findings(_) => 0
  }

  claim if said is :listing(listing) { result[0] == Query { range, about: :listing(listing) } }
  claim if said is :split(parts) {
    every number in 0..result.size {
      result[number] == Query {
        range: range.part(parts.cuts, number),
        about: :fingerprint(parts.fingerprints[number]),
      }
    }
  }

  match said {
    :split(parts) => range_list(0, parts.fingerprints.size).map(number => Query {
      range: range.part(parts.cuts, number),
      about: :fingerprint(parts.fingerprints.get(number) else []),
    })
    :listing(listing) => [Query { range, about: :listing(listing) }]
    :same | :findings(_) => []
  }
}

// It's a split or a listing that stays in order, and in its range.
pub spec fn is_description(range: Bounds, said: Said) -> Bool {
  match said {
    :split(parts) => range.has_in_order(parts.cuts)
    :listing(listing) => range.has_in_order(keys_of(listing))
    :same | :findings(_) => false
  }
}

// They could have come from comparing some map with the listing.
pub spec fn are_findings(found: Differences, range: Bounds, listing: [Mention]) -> Bool {
  range.has_in_order(found.only_here)
    and range.has_in_order(found.only_there)
    and range.has_in_order(found.different)
    and (every key in found.only_here { not is_listed(listing, key) })
    and (every key in found.only_there { is_listed(listing, key) })
    and every key in found.different { is_listed(listing, key) and not found.only_there.has(key) }
}

// A question with its answer.
pub spec data Note { query: Query, said: Said }

pub spec fn queries_of(notes: [Note]) -> [Query] {
  claim result.size == notes.size and every at in 0..notes.size { result[at] == notes[at].query }

  notes.map(note => note.query)
}

pub spec fn raised_by(notes: [Note]) -> [Query] {
  opaque

  claim if notes.size == 0 { result.size == 0 }

  notes.flat_map(note => raised(note.query.range, note.said))
}

pub proof fn raised_join(front: [Note], back: [Note]) {
  claim raised_by(front + back) == raised_by(front) + raised_by(back)
  claim if back.size == 1 { raised_by(back) == raised(back[0].query.range, back[0].said) }
}

// One of the answers has this key among its findings.
internal spec fn reports(notes: [Note], way: Way, key: [u8]) -> Bool {
  opaque

  any note in notes { note.said is :findings(found) and found.has(way, key) }
}

// The answer is one that the side that asked has to accept.
pub spec fn Note.makes_sense(self) -> Bool {
  opaque

  if @query.about is :listing(listing) {
    @said is :findings(found) and are_findings(found, @query.range, listing)
  } else {
    (@said is :same and @query.about is :fingerprint(_)) or is_description(@query.range, @said)
  }
}

// The answer is what a map with these entries should say.
pub spec fn Note.is_true_of(self, row: [Entry]) -> Bool {
  opaque

  mine = @query.range.entries_of(row)
  @makes_sense() and match @said {
    :same => @query.about is :fingerprint(theirs) and stands_for(theirs, mine)
    :split(_) | :listing(_) => describes(@query.range, @said, row)
    :findings(found) => @query.about is :listing(listing) and is_comparison(found, mine, listing)
  }
}

pub spec fn describes(range: Bounds, said: Said, row: [Entry]) -> Bool {
  opaque

  mine = range.entries_of(row)
  match said {
    :listing(listing) => lists(listing, mine)
    :split(parts) => mine.size > max_listed
      and parts.cuts.size == part_count - 1
      and parts.fingerprints.size == part_count
      and every number in 0..part_count {
        part = range.part(parts.cuts, number).entries_of(row)
        part.size <= mine.size.ceil_div(part_count) and stands_for(parts.fingerprints[number], part)
      }
    :same | :findings(_) => false
  }
}

pub spec fn lists(listing: [Mention], entries: [Entry]) -> Bool {
  listing.size == entries.size and every at in 0..entries.size {
    listing[at].key == entries[at].key and stands_for(listing[at].fingerprint, [entries[at]])
  }
}

// They're exactly the ways in which some entries differ from a listing.
pub spec fn is_comparison(found: Differences, mine: [Entry], listing: [Mention]) -> Bool {
  (every key in found.only_here { is_held(mine, key) and not is_listed(listing, key) })
    and (every entry in mine {
      is_listed(listing, entry.key) or found.only_here.has(entry.key)
    })
    and (every key in found.only_there { is_listed(listing, key) and not is_held(mine, key) })
    and (every mention in listing {
      is_held(mine, mention.key) or found.only_there.has(mention.key)
    })
    and (every key in found.different { is_held(mine, key) and is_listed(listing, key) })
    and every entry in mine {
      every mention in listing {
        if entry.key == mention.key and batches_are_right() {
          found.different.has(entry.key) == (mention.fingerprint != fingerprint_of([entry]))
        }
      }
    }
}

pub spec fn stands_for(fingerprint: [u8], entries: [Entry]) -> Bool {
  not batches_are_right() or fingerprint == fingerprint_of(entries)
}

// What `RangeMap.fingerprint` returns for a range that has these entries.
pub spec fn fingerprint_of(entries: [Entry]) -> [u8] {
  opaque

  Total { count: min(entries.size, 1 << 56), sum: sum_of(entries) }.fingerprint()
}
