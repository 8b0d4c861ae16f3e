// The rules by which one side answers. A range that matches is confirmed, and one that doesn't is
// listed if it's small, and otherwise split. A listing is answered with what differs.

import ../map/entry { Entry, Fingerprint, Hash, Total, is_ascending, sum_of }
import ../map/fingerprints { batches_are_right, fingerprint_each }
import ../map/key_range { KeyRange }
import ../map/tree as trees { Tree, hash_of }
import ./answer { PartNumber, max_listed, part_count }
import ./differences { Differences, are_ascending }
import ./question { Asked, Span }
import ./said as meaning {
  Bounds, Mention, Note, Parts, Query, Said, are_findings, bounds_of, describes, fingerprint_of,
  is_comparison, is_description, is_held, is_listed, keys_of, lists, queries_of, raised, stands_for,
}
import ./wire {
  HeardEntry, HeardSplit, listing_head, mentions_in, mentions_of, spells, split_head, strings_of,
}

part proofs/rules

// A description that the other side has sent, as it was sent, which has been found to make sense.
// That's a claim of the type, since a program that adds this package can't prove a `proved require`
// inside the closure of a `map`.
pub type Told { range: KeyRange, record: List<u8>, said: ProofOnly<Said> }
  claim spells(@record, @said) and is_description(bounds_of(@range), @said)

pub inline fn Told.new(take range: KeyRange, record: [u8], said: ProofOnly<Said>) -> Told {
  proved require spells(record, said) and is_description(bounds_of(range), said)
  claim result.queries() == raised(bounds_of(old range), said)

  Told { range, record, said }
}

pub spec fn Told.queries(self) -> [Query] { raised(bounds_of(@range), @said) }

// The answers to the questions that one description raises.
pub data Reply { answers: Answers, notes: ProofOnly<List<Note>> }

// For a split, it describes the parts that don't match, each after its number.
pub type Answers = parts(List<(PartNumber, Asked)>) | findings(Differences)

// Its answers are those that its notes have.
pub spec fn Reply.is_sound(self) -> Bool {
  opaque

  match @answers {
    :parts(described) => @notes.size == part_count and are_described(described, @notes)
    :findings(found) => @notes.size == 1 and @notes[0].said == :findings(found)
  }
}

pub spec fn are_described(described: [(PartNumber, Asked)], notes: [Note]) -> Bool {
  (every j in 0..described.size {
    described[j].0 < notes.size
      and is_asked_by(described[j].1, notes[described[j].0])
      and every i in 0..j { described[i].0 < described[j].0 }
  })
    and every number in 0..notes.size {
      notes[number].said is :same or any j in 0..described.size { described[j].0 == number }
    }
}

pub spec fn is_asked_by(asked: Asked, note: Note) -> Bool {
  asked.is_sound()
    and asked.answered == 0
    and asked.said == note.said
    and asked.said is not :same
    and bounds_of(asked.range) == note.query.range
}

pub spec fn Reply.is_true_of(self, row: [Entry]) -> Bool {
  every note in @notes { note.is_true_of(row) }
}

pub fn describe_all(tree: Tree) -> Asked {
  spec note = Note { query: Query {}, said: result.said }
  claim is_asked_by(result, note) and note.is_true_of(tree.row())

  describe(tree, Span {}, Total {}, tree.total())
}

pub fn reply_to(told: Told, tree: Tree) -> Reply {
  claim result.is_sound()
    and queries_of(result.notes) == told.queries()
    and result.is_true_of(tree.row())

  match wire.read(told.record, told.said) {
    some(:split(split)) => describe_mismatches(tree, Span.of(told.range), split)
    some(:listing(listing)) => {
      found = compare(tree, Span.of(told.range), listing)
      notes: ProofOnly<List<Note>> =
        proof_only([Note { query: told.queries()[0], said: :findings(found) }])
      Reply { answers: :findings(found), notes }
    }
    else => never
  }
}

fn describe_mismatches(tree: Tree, range: Span, split: HeardSplit) -> Reply {
  spec queries = raised(range.bounds(), :split(split.parts()))
  proved require range.bounds().has_in_order(split.cuts)
  claim result.is_sound() and queries_of(result.notes) == queries and result.is_true_of(tree.row())

  totals = totals_at_cuts(tree, range, split)
  var described = List<(PartNumber, Asked)>()
  spec var notes: [Note] = []
  for number, mine in fingerprints_between(tree, totals) {
    invariant notes.size == number and are_described(described, notes)

    proof framed_entries(tree, totals[number], totals[number + 1], queries[number].range)
    if mine[..] == split.fingerprints[number] {
      spec notes = notes + [Note { query: queries[number], said: :same }]
      continue
    }

    asked = describe(tree, range.part(split, number), totals[number], totals[number + 1])
    spec notes = notes + [Note { query: queries[number], said: asked.said }]
    described.push((number, asked))
  }

  Reply { answers: :parts(described), notes: proof_only(notes) }
}

// Returns the totals of the entries before each part of a split, and before its end.
inline fn totals_at_cuts(tree: Tree, range: Span, split: HeardSplit) -> [Total; part_count + 1] {
  proved require range.bounds().has_in_order(split.cuts)
  claim every number in 0..part_count {
    frames(tree, result[number], result[number + 1], range.bounds().part(split.cuts, number))
  }

  var bounds = [range.start; part_count + 1]
  for number, cut in split.cuts {
    invariant bounds[0] == range.start
      and every at in 0..number { bounds[at + 1] == split.cuts[at] }

    bounds[number + 1] = cut
  }

  bounds[part_count] = range.end else bounds[part_count - 1]
  var totals = tree.totals_before(bounds)
  if range.end is none { totals[part_count] = tree.total() }
  prove every number in 0..part_count {
    frames(tree, totals[number], totals[number + 1], range.bounds().part(split.cuts, number))
  } by {
    ranks_frame(tree, totals[number], totals[number + 1], range.bounds().part(split.cuts, number))
  }

  totals
}

fn fingerprints_between(_tree: Tree, totals: [Total; part_count + 1]) -> List<Fingerprint> {
  proved require every number in 0..part_count {
    are_totals_of(_tree, totals[number], totals[number + 1])
  }

  claim result.size == part_count
  claim every number in 0..part_count {
    stands_for(result[number], _tree.row()[totals[number].count..totals[number + 1].count])
  }

  var parts = [Total {}; part_count]
  for number in 0..part_count {
    invariant every at in 0..number {
      is_total_of(parts[at], _tree.row()[totals[at].count..totals[at + 1].count])
    }

    proof trees.total_between(_tree, totals[number], totals[number + 1])
    parts[number] = totals[number + 1].minus(totals[number])
  }

  fingerprints_of(parts)
}

inline fn fingerprints_of(totals: [Total]) -> List<Fingerprint> {
  claim result.size == totals.size
  claim if batches_are_right() {
    every at in 0..totals.size { result[at] == totals[at].fingerprint() }
  }

  fingerprint_each(totals)
}

// `start` and `end` are the totals of the entries before the range's two ends.
fn describe(tree: Tree, range: Span, start: Total, end: Total) -> Asked {
  proved require frames(tree, start, end, range.bounds())
  claim result.is_sound() and result.answered == 0 and bounds_of(result.range) == range.bounds()
  claim is_description(range.bounds(), result.said)
    and describes(range.bounds(), result.said, tree.row())

  is_split = end.count - start.count > max_listed
  (record, said) = if is_split {
    split_of(tree, start, end)
  } else {
    listing_of(tree, start.count, end.count)
  }

  proof if said is :split(parts) {
    even_split_describes(tree, start, end, range.bounds(), parts)
  }

  proof if said is :listing(listing) {
    listing_describes(tree, start, end, range.bounds(), listing)
  }

  Asked { range: range.owned(), record, is_split, said }
}

// Splits a range so that its parts have about the same number of this map's entries.
fn split_of(tree: Tree, start: Total, end: Total) -> (List<u8>, ProofOnly<Said>) {
  proved require are_totals_of(tree, start, end) and end.count - start.count > max_listed
  claim spells(result.0, result.1)
    and result.1 is :split(parts)
    and is_even_split(tree, start.count, end.count, parts)

  var positions = [0; part_count - 1]
  for at in 0..part_count - 1 {
    invariant every done in 0..at {
      positions[done] == part_start(start.count, end.count, done + 1)
    }

    proof parts_are_even(start.count, end.count)
    positions[at] = start.count + (end.count - start.count) * (at + 1) / part_count
  }

  proof parts_are_even(start.count, end.count)
  spots = tree.spots_at(positions)
  var totals = [start; part_count + 1]
  for at, spot in spots {
    invariant every done in 0..=at {
      tree.is_total_before(totals[done], part_start(start.count, end.count, done))
    }

    totals[at + 1] = spot.before
  }

  totals[part_count] = end
  prove every at in 0..=part_count {
    tree.is_total_before(totals[at], part_start(start.count, end.count, at))
  }

  var record = List<u8>()
  record.reserve(usual_record_size)
  fingerprints = fingerprints_between(tree, totals)
  wire.begin_split(edit record, fingerprints)
  var cuts: ProofOnly<List<List<u8>>> = proof_only([])
  tree.each_cut(spots, (at, cut) => {
    invariant cuts.size == at and record == split_head(fingerprints) + strings_of(cuts)
    invariant every done in 0..at {
      tree.is_rank(cuts[done], positions[done]) and cuts[done].size <= 1 << 56
    }

    proof wire.string_is_added(cuts, cut)
    cuts = with_key(cuts, cut)
    wire.put_key(edit record, cut)
  })

  said: ProofOnly<Said> = proof_only(:split(Parts { cuts, fingerprints }))
  proof wire.descriptions_spell(said)
  (record, said)
}

inline fn with_key(keys: ProofOnly<List<List<u8>>>, key: [u8]) -> ProofOnly<List<List<u8>>> {
  proof_only(keys + [key])
}

// A record starts with this much room, so that it seldom has to grow.
const usual_record_size = 1300

fn listing_of(tree: Tree, start: Size, end: Size) -> (List<u8>, ProofOnly<Said>) {
  proved require start <= end <= tree.row().size and end - start <= max_listed
  claim spells(result.0, result.1)
    and result.1 is :listing(listing)
    and lists(listing, tree.row()[start..end])

  // Each fingerprint is filled in later, so that they can be worked out together.
  spec mine = tree.row()[start..end]
  spec front = listing_head(end - start)
  spec draft = draft_of(mine)
  var record = List<u8>(), totals = [Total {}; max_listed], ends = [0; max_listed]
  record.reserve(usual_record_size)
  wire.begin_listing(edit record, end - start)
  tree.each_entry(start, end, (position, key, hash) => {
    invariant record == front + mentions_of(draft[..position - start])
    invariant every at in 0..position - start {
      ends[at] == front.size + mentions_of(draft[..at + 1]).size
        and is_total_of(totals[at], [mine[at]])
    }

    proof wire.one_more_mention(draft, position - start)
    proof total_of_one(mine[position - start])
    wire.put_key(edit record, key)
    wire.put_fingerprint(edit record, [0; 16])
    at = position - start
    if not 0 <= at < max_listed { panic("only a small range is listed") }
    totals[at] = Total { count: 1, sum: hash }
    ends[at] = record.size
  })

  fingerprints = fingerprints_of(totals[..end - start])
  spec listing = filled_in(draft, fingerprints)
  prove draft[..end - start] == draft and draft[0..] == draft
  for at, fingerprint in fingerprints {
    invariant record == front + mentions_of(listing[..at]) + mentions_of(draft[at..])
    invariant mentions_of(listing[..at]).size == mentions_of(draft[..at]).size

    proof wire.fingerprint_fills_in(draft, listing, at, front, record)
    record[ends[at] - 16..ends[at]].copy_from(fingerprint)
  }

  prove listing[..end - start] == listing
  proof wire.descriptions_spell(:listing(listing))
  (record, proof_only(:listing(listing)))
}

// A range's entries and a listing, as their keys are matched up.
type Matching {
  found: Differences = Differences {},
  next: Size = 0,  // The first of the listing's keys that hasn't been passed.

  // For each key that both sides have, this side's entry and where the listing has it.
  totals: [Total; max_listed] = [Total {}; max_listed],
  listed_at: [Int; max_listed] = [0; max_listed],
  count: Size = 0,
}

// Returns how a range of this side's map differs from the other side's listing of it.
fn compare(tree: Tree, range: Span, listing: [HeardEntry]) -> Differences {
  spec theirs = mentions_in(listing)
  proved require listing.size <= max_listed and range.bounds().has_in_order(keys_of(theirs))
  claim is_comparison(result, range.bounds().entries_of(tree.row()), theirs)
  claim are_findings(result, range.bounds(), theirs)

  (start, end) = tree.totals_around(range.start, range.end)
  mine: ProofOnly<List<Entry>> = proof_only(tree.row()[start.count..end.count])
  proof framed_entries(tree, start, end, range.bounds())
  var matching = Matching {}
  tree.each_entry(start.count, end.count, (position, key, hash) => {
    invariant matching.has_met(mine, position - start.count, theirs)

    matching.meet(key, hash, listing, mine, position - start.count)
  })

  matching.pass_rest(listing, mine)
  spec matched = matching
  fingerprints = fingerprints_of(matching.totals[..matching.count])
  var found = take matching.found
  for at, fingerprint in fingerprints {
    invariant found.only_here == matched.found.only_here
      and found.only_there == matched.found.only_there
    invariant matched.has_compared(found.different, fingerprints[..at], theirs)

    listed = listing[matching.listed_at[at]]
    spec earlier = found.different
    if fingerprint[..] != listed.fingerprint { found.different.push(listed.key) }
    proof one_more_is_compared(matched, mine, theirs, fingerprints, at, earlier, found.different)
  }

  prove fingerprints[..matched.count] == fingerprints
  proof matching_is_comparison(matched, found, fingerprints, range.bounds(), mine, theirs)
  found
}

// Takes the next of this side's entries, which is `mine[_at]`.
inline fn Matching.meet(
  edit self,
  key: [u8],
  hash: Hash,
  listing: [HeardEntry],
  mine: ProofOnly<List<Entry>>,
  _at: Int,
) {
  spec theirs = mentions_in(listing)
  spec is_next = can_match(mine, theirs)
    and (old self).has_met(mine, _at, theirs)
    and is_entry(mine, _at, key, hash)
  claim if is_next { @has_met(mine, _at + 1, theirs) }

  while @next < listing.size {
    invariant if is_next { @has_met(mine, _at, theirs) }

    spec before = self
    listed = listing[@next].key
    if listed == key {
      if @count >= max_listed { panic("each listed key is met at most once") }
      @totals[@count] = Total { count: 1, sum: hash }
      @listed_at[@count] = @next
      @next += 1
      @count += 1
      proof if is_next {
        total_of_one(mine[_at])
        shared_key_is_met(before, self, mine, _at, theirs)
      }

      return
    }

    if listed > key { break }
    @found.only_there.push(listed)
    @next += 1
    proof if is_next { their_key_is_passed(before, self, mine, _at, theirs) }
  }

  spec before = self
  @found.only_here.push(key)
  proof if is_next { own_key_is_met(before, self, mine, _at, theirs) }
}

inline fn Matching.pass_rest(edit self, listing: [HeardEntry], mine: ProofOnly<List<Entry>>) {
  spec theirs = mentions_in(listing)
  proved require can_match(mine, theirs) and @has_met(mine, mine.size, theirs)
  claim @has_met(mine, mine.size, theirs) and @next == listing.size

  while @next < listing.size {
    @found.only_there.push(listing[@next].key)
    @next += 1
  }
}
