// Why two sides stay in step through both halves of a sync, and why they stop together.

part of laws

spec fn coming_from(speaker: Sync, map: RangeMap) -> Coming {
  if speaker.transfer is some(transfer) { transfer.coming(map) } else { Coming {} }
}

// A message is on its way from one side to the other, and nothing else is.
spec fn are_in_step(
  sender: Sync,
  theirs: RangeMap,
  receiver: Sync,
  map: RangeMap,
  message: [u8],
) -> Bool {
  receiver.role == sender.role.partner
    and if receiver.transfer is some(listener) {
      have_compared(sender, theirs, receiver, map)
        and sender.transfer is some(speaker)
        and are_transferring(speaker, theirs, listener, map, message)
    } else {
      sender.is_comparing(theirs)
        and exchange_laws.are_in_step(
          sender.exchange,
          theirs.contents(),
          receiver.exchange,
          map.contents(),
          message,
        )
    }
}

// Both exchanges have finished, and both transfers have the keys that they found.
spec fn have_compared(one: Sync, here: RangeMap, other: Sync, there: RangeMap) -> Bool {
  exchange_laws.have_finished(one.exchange, here.contents(), other.exchange, there.contents())
    and one.transfer is some(mine)
    and other.transfer is some(theirs)
    and mine.keys == theirs.keys
    and are_keys_of(mine.keys, one.exchange.side.found)
    and are_keys_of(theirs.keys, other.exchange.side.found)
}

spec fn are_transferring(
  sender: Transfer,
  theirs: RangeMap,
  receiver: Transfer,
  map: RangeMap,
  message: [u8],
) -> Bool {
  sender.link.is_after(message)
    and sender.link.their_id.bytes_left == 0
    and sender.is_waiting_for(theirs, receiver.coming(map))
    and receiver.expects(message, sender.coming(theirs))
}

spec fn have_finished(one: Sync, here: RangeMap, other: Sync, there: RangeMap) -> Bool {
  other.role == one.role.partner
    and have_compared(one, here, other, there)
    and one.transfer is some(mine)
    and other.transfer is some(theirs)
    and mine.changes() is some(changes)
    and are_drawn_from(changes.list, changes.is_merge, here, mine.keys, theirs.values_in(there))
}

spec fn exchanges_left(one: Sync, other: Sync) -> Int {
  Int(one.transfer is none) + Int(other.transfer is none)
}

spec fn bytes_left(one: Sync, here: RangeMap, other: Sync, there: RangeMap) -> Int {
  if one.transfer is some(mine) and other.transfer is some(theirs) {
    mine.unsent(here).size + theirs.unsent(there).size
  } else {
    exchange_laws.bytes_left(one.exchange, other.exchange)
  }
}

// Each turn finishes an exchange, begins an answer, sends some bytes, or asks for more after taking
// some.
spec fn has_got_further(
  sender: Sync,
  theirs: RangeMap,
  before: Sync,
  map: RangeMap,
  message: [u8],
  after: Sync,
  reply: [u8],
) -> Bool {
  fewer_exchanges = exchanges_left(sender, before) - exchanges_left(sender, after)
  more_answers = after.exchange.side.said.size - before.exchange.side.said.size
  fewer_bytes = bytes_left(sender, theirs, before, map) - bytes_left(sender, theirs, after, map)
  fewer_exchanges > 0
    or (fewer_exchanges == 0
      and (more_answers > 0
        or (more_answers == 0
          and (fewer_bytes > 0 or (fewer_bytes == 0 and pieces_in(reply) < pieces_in(message))))))
}

spec fn looks_forward_to(receiver: Sync, sender: Sync, theirs: RangeMap) -> Bool {
  receiver.coming == coming_from(sender, theirs)
    and receiver.exchange.coming == exchange_laws.coming_to(receiver.exchange, sender.exchange)
}

proof fn message_is_expected(
  sender: Sync,
  theirs: RangeMap,
  receiver: Sync,
  map: RangeMap,
  message: [u8],
) {
  require are_in_step(sender, theirs, receiver, map, message)
    and looks_forward_to(receiver, sender, theirs)
  claim receiver.expects(message)

  if receiver.transfer is none {
    exchange_laws.message_is_expected(
      sender.exchange,
      theirs.contents(),
      receiver.exchange,
      map.contents(),
      message,
    )
  }
}

spec fn is_next_step(
  sender: Sync,
  theirs: RangeMap,
  before: Sync,
  map: RangeMap,
  message: [u8],
  after: Sync,
  reply: [u8]?,
) -> Bool {
  if reply is some(sent) {
    are_in_step(after, map, sender, theirs, sent)
      and has_got_further(sender, theirs, before, map, message, after, sent)
  } else {
    have_finished(after, map, sender, theirs) and have_finished(sender, theirs, after, map)
  }
}

proof fn turn_keeps_step(
  sender: Sync,
  theirs: RangeMap,
  before: Sync,
  map: RangeMap,
  message: [u8],
  after: Sync,
  reply: [u8]?,
) {
  require are_in_step(sender, theirs, before, map, message)
    and looks_forward_to(before, sender, theirs)
  require after.role == before.role and after.has_answered(before, map, message, reply)
  claim is_next_step(sender, theirs, before, map, message, after, reply)

  if before.transfer is none {
    if after.has_gone_on(before, map, message, reply) {
      exchange_laws.turn_keeps_step(
        sender.exchange,
        theirs.contents(),
        before.exchange,
        map.contents(),
        message,
        after.exchange,
        reply,
      )
    } else {
      exchange_laws.turn_keeps_step(
        sender.exchange,
        theirs.contents(),
        before.exchange,
        map.contents(),
        message,
        after.exchange,
        none,
      )
      if after.transfer is some(mine) and sender.transfer is some(other) {
        findings_are_mirrored(after.exchange, map, sender.exchange, theirs)
        keys_are_the_same(
          after.exchange.side.found, mine.keys, sender.exchange.side.found, other.keys,
        )
      }
    }
  }
}
