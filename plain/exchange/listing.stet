// Listing a small range's entries outright, and comparing such a list with a map.

import ../map/entry as hashing { Fingerprint }
import ../map/key_range { KeyRange }
import ../map/range_map { RangeMap }
import ./differences { Differences }

// A range with more entries than this is split instead.
pub const max_listed = 32

// An entry's fingerprint stands in for its value, which may be large.
pub data Listed { key: List<u8>, fingerprint: Fingerprint }

pub type Listing = List<Listed> where it.size <= max_listed

pub fn list(map: RangeMap, range: KeyRange) -> Listing {
  proved require map.contents_in(range).size <= max_listed

  (start, end) = map.positions(range)
  var listing = List<Listed>()
  for at in start..end {
    entry = map.entry_at(at)
    listing.push(Listed { key: entry.key, fingerprint: entry.fingerprint() })
  }

  listing
}

// Returns how a range of this side's map differs from the other side's listing of it.
pub fn compare(here: RangeMap, range: KeyRange, listing: Listing) -> Differences {
  (start, end) = here.positions(range)
  var found = Differences {}
  for at in start..end {
    entry = here.entry_at(at)
    match listing.first_where(listed => listed.key == entry.key) {
      none => found.only_here.push(entry.key)
      some(listed) => if listed.fingerprint != entry.fingerprint() {
        found.different.push(entry.key)
      }
    }
  }

  for listed in listing {
    if not here.has(listed.key) { found.only_there.push(listed.key) }
  }

  found
}
