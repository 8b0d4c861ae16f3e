// Why the differences that a side lists before the end are real.

part of laws

// This holds of both sides at every turn of an undisturbed exchange.
internal spec fn is_well_informed(
  one: Exchange,
  here: [Entry],
  other: Exchange,
  there: [Entry],
) -> Bool {
  are_talking(one.side, other.side)
    and one.side.is_truthful(here)
    and other.side.is_truthful(there)
    and (one.stage == :finished
      or every key in one.inbox.early_keys { reports(other.side.said, :only_here, key) })
}

internal proof fn both_are_well_informed(
  sender: Exchange,
  theirs: [Entry],
  receiver: Exchange,
  row: [Entry],
  message: [u8],
) {
  require are_in_step(sender, theirs, receiver, row, message)
  claim is_well_informed(sender, theirs, receiver, row)
    and is_well_informed(receiver, row, sender, theirs)

  inboxes.early_keys_are_coming(sender.inbox, [], coming_to(sender, receiver))
}

// An answer is to a question that the other side raised, so it doesn't wait on any later one.
proof fn said_is_real(side: Side, here: [Entry], other: Side, there: [Entry], way: Way, key: [u8]) {
  require batches_are_right() and is_ascending(here) and is_ascending(there)
  require side.is_sound()
    and are_talking(side, other)
    and side.is_truthful(here)
    and other.is_truthful(there)
  claim if reports(side.said, way, key) { differ(here, there, way, key) }

  if side.said.find_where(note => note.said is :findings(found) and found.has(way, key))
      is some(at) {
    raised_are_true(side.heard, there)
    findings_are_exact(side.said[at], here, there, way, key)
  }
}

internal proof fn found_so_far_are_real(
  found: Differences,
  one: Exchange,
  here: RangeMap,
  other: Exchange,
  there: RangeMap,
) {
  require is_well_informed(one, here.contents(), other, there.contents())
  require one.side.has_found(found, if one.stage == :finished { [] } else { one.inbox.early_keys })
  claim if batches_are_right() { found.are_real(here, there) }

  if batches_are_right() {
    prove every way: Way {
      every key: List<u8> {
        if found.has(way, key) { differ(here.contents(), there.contents(), way, key) }
      }
    } by {
      said_is_real(one.side, here.contents(), other.side, there.contents(), way, key)
      said_is_real(other.side, there.contents(), one.side, here.contents(), way.mirrored(), key)
      differences_are_mutual(here.contents(), there.contents(), way, key)
    }

    prove every key in found.different { found.has(:different, key) }
  }
}
