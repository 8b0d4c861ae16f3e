// Splitting a large range into parts, each with its fingerprint.

import ../map/entry as hashing { Fingerprint }
import ../map/key_range { KeyRange }
import ../map/range_map { RangeMap }

// More parts would save messages, and fewer would save bytes.
pub const part_count = 16

// Each cut is where one part ends and the next starts.
pub data Split { cuts: List<List<u8>>, fingerprints: List<Fingerprint> }
  where cuts.size == part_count - 1 and fingerprints.size == part_count

// Splits a range so that its parts have about the same number of this map's entries.
pub fn Split.of(map: RangeMap, range: KeyRange) -> Split {
  proved require map.contents_in(range).size >= part_count
  claim divides(result.cuts, range)
  claim every number in 0..part_count {
    map.contents_in(part_of(range, result.cuts, number)).size
      <= map.contents_in(range).size.ceil_div(part_count)
  }

  claim every number, fingerprint in result.fingerprints {
    fingerprint == map.fingerprint(part_of(range, result.cuts, number))
  }

  cuts = even_cuts(map, range)
  fingerprints = List.filled_by(part_count, number => map.fingerprint(part_of(range, cuts, number)))
  Split { cuts, fingerprints }
}

// Returns one of the parts that the cuts make of a range.
pub fn part_of(range: KeyRange, cuts: [List<u8>], number: Int) -> KeyRange {
  require 0 <= number <= cuts.size

  KeyRange {
    start: if number == 0 { range.start } else { cuts[number - 1] },
    end: if number == cuts.size { range.end } else { cuts[number] },
  }
}

// Returns whether the cuts are in order, and inside the range.
pub fn divides(cuts: [List<u8>], range: KeyRange) -> Bool {
  every j in 0..cuts.size {
    range.has(cuts[j]) and every i in 0..j { cuts[i] < cuts[j] }
  }
}

// A key of the range is in exactly one part, and any other key is in none.
pub proof fn parts_tile_the_range(range: KeyRange, cuts: [List<u8>], key: [u8]) {
  require divides(cuts, range)

  spec home = cuts.find_where(cut => key < cut) else cuts.size
  claim every number in 0..=cuts.size {
    part_of(range, cuts, number).has(key) == (range.has(key) and number == home)
  }
}

fn even_cuts(map: RangeMap, range: KeyRange) -> List<List<u8>> {
  proved require map.contents_in(range).size >= part_count
  claim result.size == part_count - 1 and divides(result, range)
  claim every number in 0..part_count {
    map.contents_in(part_of(range, result, number)).size
      <= map.contents_in(range).size.ceil_div(part_count)
  }

  (start, end) = map.positions(range)
  var cuts = List<List<u8>>()
  for number in 1..part_count {
    cuts.push(cut_before(map, start + (end - start) * number / part_count))
  }

  cuts
}

// Exactly the entries before `position` have keys that are less than the cut.
spec fn is_cut_at(map: RangeMap, cut: [u8], position: Int) -> Bool {
  every at, entry in map.contents() { (at < position) == (entry.key < cut) }
}

// Returns the shortest cut that falls just before an entry, so that a long key isn't sent whole.
fn cut_before(map: RangeMap, position: Int) -> List<u8> {
  proved require 0 < position < map.contents().size
  claim is_cut_at(map, result, position)

  low = map.entry_at(position - 1).key
  high = map.entry_at(position).key
  common = low.common_prefix(high).size
  copy high[..common + 1]
}
