// What the loops in `compare` work out, and why that's the right answer.

part of listing

spec fn is_sorted_out(
  entries: [Entry],
  listing: [Listed],
  unlisted: [List<u8>],
  different: [List<u8>],
) -> Bool {
  (every key in unlisted {
    any entry in entries { entry.key == key and is_unlisted(entry, listing) }
  })
    and (every key in different {
      any entry in entries { entry.key == key and is_listed_otherwise(entry, listing) }
    })
    and (every entry in entries {
      if is_unlisted(entry, listing) {
        unlisted.has(entry.key)
      } else {
        different.has(entry.key) or any listed in listing { stands_for(listed, entry) }
      }
    })
}

spec fn has_lacked(here: RangeMap, listing: [Listed], keys: [List<u8>]) -> Bool {
  (every key in keys {
    here.lacks(key) and any listed in listing { listed.key == key }
  })
    and every listed in listing {
      if here.lacks(listed.key) { keys.has(listed.key) }
    }
}

spec fn is_unlisted(entry: Entry, listing: [Listed]) -> Bool {
  every listed in listing { listed.key != entry.key }
}

spec fn is_listed_otherwise(entry: Entry, listing: [Listed]) -> Bool {
  any listed in listing {
    listed.key == entry.key and listed.fingerprint != entry.fingerprint()
  }
}

proof fn comparison_is_right(
  found: Differences,
  range: KeyRange,
  here: RangeMap,
  there: RangeMap,
  listing: [Listed],
) {
  require lists(listing, there.contents_in(range))
  require is_sorted_out(here.contents_in(range), listing, found.only_here, found.different)
  require has_lacked(here, listing, found.only_there)
  claim found.are_real(here, there)
  claim found.cover(range, here, there)

  members_of_range(here, range)
  members_of_range(there, range)
  prove every entry in here.contents_in(range) {
    is_unlisted(entry, listing) == there.lacks(entry.key)
  }

  prove every mine in here.contents_in(range) {
    if is_listed_otherwise(mine, listing) { values_differ(here, there, mine.key) }
  } by {
    if there.contents_in(range).first_where(
      theirs => theirs.key == mine.key and theirs.fingerprint() != mine.fingerprint()
    ) is some(theirs) {
      equal_entries_match(mine, theirs)
      prove there.contents().has(theirs) and here.contents().has(mine)
    }
  }

  prove every theirs in there.contents_in(range) {
    every listed in listing {
      if listed.key == theirs.key { stands_for(listed, theirs) }
    }
  } by {
    keys_are_unique(there, theirs)
  }
}

proof fn equal_entries_match(one: Entry, other: Entry) {
  claim if one.key == other.key and one.value == other.value {
    one.fingerprint() == other.fingerprint()
  }
}

proof fn keys_are_unique(map: RangeMap, entry: Entry) {
  require map.contents().has(entry)
  claim every other in map.contents() {
    if other.key == entry.key { other == entry }
  }
}
