// Laws about several calls. This file is only here for its proofs.

import ./map/entry { Entry, is_ascending }
import ../map/key_range { KeyRange }
import ./map/range_map { RangeMap }

// Two ranges that hold the same keys and values have the same fingerprint, whatever else is in
// their maps and however those were built.
pub proof fn fingerprint_depends_only_on_entries(
  a: RangeMap,
  in_a: KeyRange,
  b: RangeMap,
  in_b: KeyRange,
) {
  require is_included(a, in_a, b, in_b) and is_included(b, in_b, a, in_a)
  claim a.fingerprint(in_a) == b.fingerprint(in_b)

  same_members_sorted(a.contents_in(in_a), b.contents_in(in_b), (x, y) => x.key < y.key)
}

spec fn is_included(a: RangeMap, in_a: KeyRange, b: RangeMap, in_b: KeyRange) -> Bool {
  every entry in a.contents_in(in_a) { in_b.has(entry.key) and b.holds(entry.key, entry.value) }
}
