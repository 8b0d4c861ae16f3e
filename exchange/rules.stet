// The rules by which one side answers. A range that matches is confirmed, and one that doesn't is
// listed if it's small, and otherwise split. A listing is answered with what differs.

import ../map/entry { Fingerprint, Total }
import ../map/fingerprints { fingerprint_each }
import ../map/key_range { KeyRange }
import ../map/tree as trees { Tree }
import ./answer { PartNumber, max_listed, part_count }
import ./differences { Differences }
import ./question { Asked, Span }
import ./wire { HeardEntry, HeardSplit }

// A description that the other side has sent, as it was sent, which has been found to make sense.
pub data Told { range: KeyRange, record: List<u8> }

// The answers to the questions that one description raises. For a split, it describes the parts
// that don't match, each after its number.
pub type Reply = parts(List<(PartNumber, Asked)>) | findings(Differences)

pub fn describe_all(tree: Tree) -> Asked { describe(tree, Span {}, Total {}, tree.total()) }

pub fn reply_to(told: Told, tree: Tree) -> Reply {
  match wire.read(told.record) {
    some(:split(split)) => :parts(describe_mismatches(tree, Span.of(told.range), split))
    some(:listing(listing)) => :findings(compare(tree, Span.of(told.range), listing))
    else => panic("a description is a split or a listing")
  }
}

fn describe_mismatches(tree: Tree, range: Span, split: HeardSplit) -> List<(PartNumber, Asked)> {
  var bounds = [range.start; part_count + 1]
  for number, cut in split.cuts { bounds[number + 1] = cut }
  bounds[part_count] = range.end else bounds[part_count - 1]
  var totals = tree.totals_before(bounds)
  if range.end is none { totals[part_count] = tree.total() }

  var described = List<(PartNumber, Asked)>()
  for number, mine in fingerprints_between(totals) {
    if mine[..] == split.fingerprints[number] { continue }
    described.push(
      (number, describe(tree, range.part(split, number), totals[number], totals[number + 1]))
    )
  }

  described
}

fn fingerprints_between(totals: [Total; part_count + 1]) -> List<Fingerprint> {
  var parts = [Total {}; part_count]
  for number in 0..part_count { parts[number] = totals[number + 1].minus(totals[number]) }
  fingerprint_each(parts)
}

// `start` and `end` are the totals of the entries before the range's two ends.
fn describe(tree: Tree, range: Span, start: Total, end: Total) -> Asked {
  is_split = end.count - start.count > max_listed
  record = if is_split {
    split_of(tree, start, end)
  } else {
    listing_of(tree, start.count, end.count)
  }

  Asked { range: range.owned(), record, is_split }
}

// Splits a range so that its parts have about the same number of this map's entries.
fn split_of(tree: Tree, start: Total, end: Total) -> List<u8> {
  var positions = [0; part_count - 1]
  for at in 0..part_count - 1 {
    positions[at] = start.count + (end.count - start.count) * (at + 1) / part_count
  }

  spots = tree.spots_at(positions)
  var totals = [start; part_count + 1]
  for at, spot in spots { totals[at + 1] = spot.before }
  totals[part_count] = end

  var record = List<u8>()
  record.reserve(usual_record_size)
  wire.begin_split(edit record, fingerprints_between(totals))
  tree.each_cut(spots, (_, cut) => wire.put_key(edit record, cut))
  record
}

// A record starts with this much room, so that it seldom has to grow.
const usual_record_size = 1300

fn listing_of(tree: Tree, start: Size, end: Size) -> List<u8> {
  // Each fingerprint is filled in later, so that they can be worked out together.
  var record = List<u8>(), totals = [Total {}; max_listed], ends = [0; max_listed], count = 0
  record.reserve(usual_record_size)
  wire.begin_listing(edit record, end - start)
  tree.each_entry(start, end, (_, key, hash) => {
    wire.put_key(edit record, key)
    wire.put_fingerprint(edit record, [0; 16])
    totals[count] = Total { count: 1, sum: hash }
    ends[count] = record.size
    count += 1
  })

  for at, fingerprint in fingerprint_each(totals[..count]) {
    record[ends[at] - 16..ends[at]].copy_from(fingerprint)
  }

  record
}

// Returns how a range of this side's map differs from the other side's listing of it.
fn compare(tree: Tree, range: Span, listing: [HeardEntry]) -> Differences {
  (start, end) = tree.totals_around(range.start, range.end)
  var found = Differences {}, next = 0

  // For each key that both sides have, this side's entry and where the listing has it.
  var totals = [Total {}; max_listed], listed_at = [0; max_listed], count = 0
  tree.each_entry(start.count, end.count, (_, key, hash) => {
    while next < listing.size {
      listed = listing[next].key
      if listed == key {
        totals[count] = Total { count: 1, sum: hash }
        listed_at[count] = next
        count += 1
        next += 1
        return
      }

      if listed > key { break }
      found.only_there.push(listed)
      next += 1
    }

    found.only_here.push(key)
  })

  for listed in listing[next..] { found.only_there.push(listed.key) }
  for at, mine in fingerprint_each(totals[..count]) {
    listed = listing[listed_at[at]]
    if mine[..] != listed.fingerprint { found.different.push(listed.key) }
  }

  found
}
