// Laws about maps, however they were built. This file is only here for its proofs, as is
// exchange/laws.stet.

import ./exchange/said { bounds_of, fingerprint_of }
import ./map/key_range { KeyRange }
import ./map/range_map { RangeMap, tree_of }
import ./map/tree as trees

// Two ranges that hold the same keys and values have the same fingerprint, whatever else is in
// their maps.
pub proof fn fingerprint_depends_only_on_entries(
  a: RangeMap,
  in_a: KeyRange,
  b: RangeMap,
  in_b: KeyRange,
) {
  require is_included(a, in_a, b, in_b) and is_included(b, in_b, a, in_a)
  claim a.fingerprint(in_a) == b.fingerprint(in_b)

  same_members_sorted(a.contents_in(in_a), b.contents_in(in_b), (x, y) => x.key < y.key)
}

spec fn is_included(a: RangeMap, in_a: KeyRange, b: RangeMap, in_b: KeyRange) -> Bool {
  every entry in a.contents_in(in_a) { in_b.has(entry.key) and b.holds(entry.key, entry.value) }
}

// So the collisions that an exchange's laws allow for are those of the map's own fingerprints.
pub proof fn exchange_has_same_fingerprints(map: RangeMap, range: KeyRange) {
  claim map.fingerprint(range)[..] == fingerprint_of(bounds_of(range).entries_of(map.contents()))
}

// A map of a million entries has at most 7 levels, whatever order its keys came and went in.
pub proof fn tree_is_shallow(map: RangeMap, levels: Int) {
  require levels > 0 and map.size() < 2 * 7.power(levels)
  claim tree_of(map).has_at_most(levels)

  trees.height_is_logarithmic(tree_of(map), levels)
}
