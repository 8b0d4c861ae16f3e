// Why what a side has before the end is right, and why keeping it doesn't alter where a sync leads.

part of laws

// This holds of both sides at every turn of an undisturbed sync.
spec fn is_well_informed(one: Sync, here: RangeMap, other: Sync, there: RangeMap) -> Bool {
  exchange_laws.is_well_informed(one.exchange, here.contents(), other.exchange, there.contents())
    and if one.transfer is some(mine) { mine.has_only_values_of(there) }
}

proof fn both_are_well_informed(
  sender: Sync,
  theirs: RangeMap,
  receiver: Sync,
  map: RangeMap,
  message: [u8],
) {
  require are_in_step(sender, theirs, receiver, map, message)
  claim is_well_informed(sender, theirs, receiver, map)
    and is_well_informed(receiver, map, sender, theirs)

  if receiver.transfer is none {
    exchange_laws.both_are_well_informed(
      sender.exchange,
      theirs.contents(),
      receiver.exchange,
      map.contents(),
      message,
    )
  }
}

// Each key is either as it was, or as the whole sync would leave it.
spec fn is_on_the_way(now: RangeMap, role: Role, here: RangeMap, there: RangeMap) -> Bool {
  every key: List<u8> {
    value_in(now, key) == value_in(here, key)
      or value_in(now, key) == outcome(role, value_in(here, key), value_in(there, key))
  }
}

proof fn kept_changes_lead_on(
  changes: Changes,
  role: Role,
  here: RangeMap,
  there: RangeMap,
  now: RangeMap,
) {
  require are_copied_from(changes, there) and transfers.suit(changes, role)
  require identical(now, here) or are_made(changes.list, changes.is_merge, here, now)
  claim is_on_the_way(now, role, here, there)
}
