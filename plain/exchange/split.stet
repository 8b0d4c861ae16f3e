// Splitting a large range into parts, each with its fingerprint.

import ../map/entry as hashing { Fingerprint }
import ../map/key_range { KeyRange }
import ../map/range_map { RangeMap }

// More parts would save messages, and fewer would save bytes.
pub const part_count = 16

// Each cut is where one part ends and the next starts.
pub data Split { cuts: List<List<u8>>, fingerprints: List<Fingerprint> }
  where cuts.size == part_count - 1 and fingerprints.size == part_count

// Splits a range so that its parts have about the same number of this map's entries.
pub fn Split.of(map: RangeMap, range: KeyRange) -> Split {
  proved require map.contents_in(range).size >= part_count

  cuts = even_cuts(map, range)
  fingerprints = List.filled_by(part_count, number => map.fingerprint(part_of(range, cuts, number)))
  Split { cuts, fingerprints }
}

// Returns one of the parts that the cuts make of a range.
pub fn part_of(range: KeyRange, cuts: [List<u8>], number: Int) -> KeyRange {
  require 0 <= number <= cuts.size

  KeyRange {
    start: if number == 0 { range.start } else { cuts[number - 1] },
    end: if number == cuts.size { range.end } else { cuts[number] },
  }
}

// Returns whether the cuts are in order, and inside the range.
pub fn divides(cuts: [List<u8>], range: KeyRange) -> Bool {
  every j in 0..cuts.size {
    range.has(cuts[j]) and every i in 0..j { cuts[i] < cuts[j] }
  }
}

fn even_cuts(map: RangeMap, range: KeyRange) -> List<List<u8>> {
  proved require map.contents_in(range).size >= part_count

  (start, end) = map.positions(range)
  var cuts = List<List<u8>>()
  for number in 1..part_count {
    cuts.push(cut_before(map, start + (end - start) * number / part_count))
  }

  cuts
}

// Returns the shortest cut that falls just before an entry, so that a long key isn't sent whole.
fn cut_before(map: RangeMap, position: Int) -> List<u8> {
  proved require 0 < position < map.contents().size

  low = map.entry_at(position - 1).key
  high = map.entry_at(position).key
  common = low.common_prefix(high).size
  copy high[..common + 1]
}
