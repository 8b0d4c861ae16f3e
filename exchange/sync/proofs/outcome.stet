// Why the changes of a finished sync are the right ones.

part of laws

// They suit the role, and unless hashes collide, a key that they leave out needs no change.
pub spec fn are_enough(changes: Changes, role: Role, here: RangeMap, there: RangeMap) -> Bool {
  transfers.suit(changes, role)
    and if batches_are_right() and never_collide(here.contents(), there.contents()) {
      every key: List<u8> {
        is_named(changes.list, key)
          or outcome(role, value_in(here, key), value_in(there, key)) == value_in(here, key)
      }
    }
}

spec fn are_mirrored(one: Differences, other: Differences) -> Bool {
  every way: Way {
    every key: List<u8> { one.has(way, key) == other.has(way.mirrored(), key) }
  }
}

proof fn findings_are_mirrored(one: Exchange, here: RangeMap, other: Exchange, there: RangeMap) {
  require exchange_laws.have_finished(one, here.contents(), other, there.contents())
  claim are_mirrored(one.side.found, other.side.found)
}

// No key is sent with its value, so this is why each value lands under the right one.
proof fn keys_are_the_same(
  found: Differences,
  keys: [List<u8>],
  other: Differences,
  other_keys: [List<u8>],
) {
  require are_mirrored(found, other) and are_keys_of(keys, found) and are_keys_of(other_keys, other)
  claim keys == other_keys
}

proof fn other_key_is_shared(
  found: Differences,
  keys: [List<u8>],
  here: RangeMap,
  there: RangeMap,
  key: [u8],
) {
  require found.are_complete(here, there) and are_keys_of(keys, found) and not keys.has(key)
  claim value_in(here, key) == value_in(there, key)
}

proof fn changes_are_right(one: Sync, here: RangeMap, other: Sync, there: RangeMap) {
  require have_finished(one, here, other, there)
  claim one.changes() is some(changes)
    and are_copied_from(changes, there)
    and are_enough(changes, one.role, here, there)

  exchange_laws.findings_are_right(one.exchange.side, here, other.exchange.side, there)
  if one.transfer is some(mine)
      and batches_are_right()
      and never_collide(here.contents(), there.contents()) {
    prove every key: List<u8> {
      mine.keys.has(key) or value_in(here, key) == value_in(there, key)
    } by {
      if not mine.keys.has(key) {
        other_key_is_shared(one.exchange.side.found, mine.keys, here, there, key)
      }
    }
  }
}

proof fn outcome_is_reached(
  changes: Changes,
  role: Role,
  here: RangeMap,
  there: RangeMap,
  after: RangeMap,
) {
  require are_copied_from(changes, there) and are_enough(changes, role, here, there)
  require are_made(changes.list, changes.is_merge, here, after)
  claim if batches_are_right() and never_collide(here.contents(), there.contents()) {
    is_outcome(after, role, here, there)
  }
}
