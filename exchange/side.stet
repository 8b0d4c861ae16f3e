// The rules by which one side answers. A range that matches is confirmed, and one that doesn't is
// listed if it's small, and otherwise split. A listing is answered with what differs.

import ../map/entry { Total }
import ../map/fingerprints { fingerprint_each }
import ../map/tree as trees { Tree }
import ./answer { max_listed, part_count }
import ./differences { Differences }
import ./outbox { Outbox }
import ./question { Asked, Span }
import ./wire { Heard, HeardEntry, HeardSplit }

pub data Side {
  outbox: Outbox = Outbox.new(),

  // What the other side has yet to answer, in the order that it will.
  open: Deque<Asked> = Deque(),
  found: Differences = Differences {},
}

pub fn Side.answer_opening(edit self, tree: Tree) {
  @describe(tree, Span {}, Total {}, tree.total())
}

// Answers the questions that the other side's answer about a range raises.
pub fn Side.follow_up(edit self, tree: Tree, range: Span, take answer: Heard) {
  match take answer {
    :same => {}
    :split(split) => @answer_split(tree, range, split)
    :listing(listing) => @answer_listing(tree, range, listing)
    :findings(theirs) => @found.append(theirs.mirrored())
  }
}

fn Side.answer_split(edit self, tree: Tree, range: Span, split: HeardSplit) {
  var bounds = [range.start; part_count + 1]
  for number, cut in split.cuts { bounds[number + 1] = cut }
  bounds[part_count] = range.end else bounds[part_count - 1]
  var totals = tree.totals_before(bounds)
  if range.end is none { totals[part_count] = tree.total() }

  for number, mine in fingerprints_between(totals) {
    if mine[..] == split.fingerprints[number] {
      @outbox.queue(wire.same)
    } else {
      @describe(tree, range.part(split, number), totals[number], totals[number + 1])
    }
  }
}

fn fingerprints_between(totals: [Total; part_count + 1]) -> List<entry.Fingerprint> {
  var parts = [Total {}; part_count]
  for number in 0..part_count { parts[number] = totals[number + 1].minus(totals[number]) }
  fingerprint_each(parts)
}

// `start` and `end` are the totals of the entries before the range's two ends.
fn Side.describe(edit self, tree: Tree, range: Span, start: Total, end: Total) {
  is_split = end.count - start.count > max_listed
  record = if is_split {
    split_of(tree, start, end)
  } else {
    listing_of(tree, start.count, end.count)
  }

  @outbox.queue(record)
  @open.push_back(Asked { range: range.owned(), record, is_split })
}

// Splits a range so that its parts have about the same number of this map's entries.
fn split_of(tree: Tree, start: Total, end: Total) -> List<u8> {
  var positions = [0; part_count - 1]
  for at in 0..part_count - 1 {
    positions[at] = start.count + (end.count - start.count) * (at + 1) / part_count
  }

  spots = tree.spots_at(positions)
  var totals = [start; part_count + 1]
  for at, spot in spots { totals[at + 1] = spot.before }
  totals[part_count] = end

  var record = List<u8>()
  record.reserve(usual_record_size)
  wire.begin_split(edit record, fingerprints_between(totals))
  tree.each_cut(spots, cut => wire.put_key(edit record, cut))
  record
}

const usual_record_size = 1300

fn listing_of(tree: Tree, start: Size, end: Size) -> List<u8> {
  // Each fingerprint is filled in later, so that they can be worked out together.
  var record = List<u8>(), totals = [Total {}; max_listed], ends = [0; max_listed], count = 0
  record.reserve(usual_record_size)
  wire.begin_listing(edit record, end - start)
  tree.each_entry(start, end, (key, hash) => {
    wire.put_key(edit record, key)
    wire.put_fingerprint(edit record, [0; 16])
    totals[count] = Total { count: 1, sum: hash }
    ends[count] = record.size
    count += 1
  })

  for at, fingerprint in fingerprint_each(totals[..count]) {
    record[ends[at] - 16..ends[at]].copy_from(fingerprint)
  }

  record
}

fn Side.answer_listing(edit self, tree: Tree, range: Span, listing: [HeardEntry]) {
  found = compare(tree, range, listing)
  var record = List<u8>()
  wire.begin_findings(edit record, found.only_here.size)
  for key in found.only_here { wire.put_key(edit record, key) }
  wire.end_findings(edit record, found.only_there, found.different)
  @outbox.queue(record)
  @found.append(found)
}

// Returns how a range of this side's map differs from the other side's listing of it.
fn compare(tree: Tree, range: Span, listing: [HeardEntry]) -> Differences {
  (start, end) = tree.totals_around(range.start, range.end)
  var found = Differences {}, next = 0

  // For each key that both sides have, this side's entry and where the listing has it.
  var totals = [Total {}; max_listed], listed_at = [0; max_listed], count = 0
  tree.each_entry(start.count, end.count, (key, hash) => {
    while next < listing.size {
      listed = listing[next].key
      if listed == key {
        totals[count] = Total { count: 1, sum: hash }
        listed_at[count] = next
        count += 1
        next += 1
        return
      }

      if listed > key { break }
      found.only_there.push(listed)
      next += 1
    }

    found.only_here.push(key)
  })

  for listed in listing[next..] { found.only_there.push(listed.key) }
  for at, mine in fingerprint_each(totals[..count]) {
    listed = listing[listed_at[at]]
    if mine[..] != listed.fingerprint { found.different.push(listed.key) }
  }

  found
}
