// Why two sides stay in step through both halves of a sync, and why they stop together.

part of laws

spec fn coming_from(speaker: Sync) -> ComingValues {
  if speaker.transfer is some(transfer) { transfer.coming() } else { ComingValues {} }
}

// A message is on its way from one side to the other, and nothing else is.
spec fn are_in_step(
  sender: Sync,
  theirs: RangeMap,
  receiver: Sync,
  map: RangeMap,
  message: [u8],
) -> Bool {
  receiver.role == sender.role.partner
    and if receiver.transfer is some(listener) {
      have_compared(sender, theirs, receiver, map)
        and sender.transfer is some(speaker)
        and are_transferring(speaker, theirs, listener, message)
    } else {
      sender.is_comparing(theirs)
        and exchange_laws.are_in_step(
          sender.exchange,
          theirs.contents(),
          receiver.exchange,
          map.contents(),
          message,
        )
    }
}

// Both exchanges have finished, and both transfers have the keys that they found. Each has only
// written what its own map has under them.
spec fn have_compared(one: Sync, here: RangeMap, other: Sync, there: RangeMap) -> Bool {
  exchange_laws.have_finished(one.exchange, here.contents(), other.exchange, there.contents())
    and one.transfer is some(mine)
    and other.transfer is some(theirs)
    and mine.keys == theirs.keys
    and are_keys_of(mine.keys, one.exchange.side.found)
    and are_keys_of(theirs.keys, other.exchange.side.found)
    and mine.has_read(here, 0, theirs.written)
    and theirs.has_read(there, 0, mine.written)
}

spec fn are_transferring(
  sender: Transfer,
  theirs: RangeMap,
  receiver: Transfer,
  message: [u8],
) -> Bool {
  sender.link.is_after(message)
    and sender.link.their_id.bytes_left == 0
    and sender.is_waiting_for(theirs, receiver.coming())
    and receiver.expects(message, sender.coming())
}

spec fn have_finished(one: Sync, here: RangeMap, other: Sync, there: RangeMap) -> Bool {
  other.role == one.role.partner
    and have_compared(one, here, other, there)
    and one.transfer is some(mine)
    and other.transfer is some(theirs)
    and mine.changes() is some(changes)
    and theirs.values_left() == 0
    and are_drawn_from(changes.list, changes.is_merge, here, mine.keys, theirs.written)
}

spec fn exchanges_left(one: Sync, other: Sync) -> Int {
  Int(one.transfer is none) + Int(other.transfer is none)
}

spec fn values_left(one: Sync, other: Sync) -> Int {
  if one.transfer is some(mine) and other.transfer is some(theirs) {
    mine.values_left() + theirs.values_left()
  } else {
    0
  }
}

spec fn bytes_left(one: Sync, other: Sync) -> Int {
  if one.transfer is some(mine) and other.transfer is some(theirs) {
    mine.coming().later.size + theirs.coming().later.size
  } else {
    exchange_laws.bytes_left(one.exchange, other.exchange)
  }
}

// Each turn finishes an exchange, begins an answer or a value, sends some bytes, or asks for more
// after taking some.
spec fn has_got_further(
  sender: Sync,
  before: Sync,
  message: [u8],
  after: Sync,
  reply: [u8],
) -> Bool {
  fewer_exchanges = exchanges_left(sender, before) - exchanges_left(sender, after)
  more_answers = after.exchange.side.said.size - before.exchange.side.said.size
  fewer_values = values_left(sender, before) - values_left(sender, after)
  fewer_bytes = bytes_left(sender, before) - bytes_left(sender, after)
  if fewer_exchanges != 0 { return fewer_exchanges > 0 }
  if more_answers != 0 { return more_answers > 0 }
  if fewer_values != 0 { return fewer_values > 0 }
  if fewer_bytes != 0 { return fewer_bytes > 0 }
  pieces_in(reply) < pieces_in(message)
}

spec fn looks_forward_to(receiver: Sync, sender: Sync) -> Bool {
  receiver.coming == coming_from(sender)
    and receiver.exchange.coming == exchange_laws.coming_to(receiver.exchange, sender.exchange)
}

proof fn message_is_expected(
  sender: Sync,
  theirs: RangeMap,
  receiver: Sync,
  map: RangeMap,
  message: [u8],
) {
  require are_in_step(sender, theirs, receiver, map, message) and looks_forward_to(receiver, sender)
  claim receiver.expects(message)

  if receiver.transfer is none {
    exchange_laws.message_is_expected(
      sender.exchange,
      theirs.contents(),
      receiver.exchange,
      map.contents(),
      message,
    )
  }
}

spec fn is_next_step(
  sender: Sync,
  theirs: RangeMap,
  before: Sync,
  map: RangeMap,
  message: [u8],
  after: Sync,
  reply: [u8]?,
) -> Bool {
  if reply is some(sent) {
    are_in_step(after, map, sender, theirs, sent)
      and has_got_further(sender, before, message, after, sent)
  } else {
    have_finished(after, map, sender, theirs) and have_finished(sender, theirs, after, map)
  }
}

proof fn turn_keeps_step(
  sender: Sync,
  theirs: RangeMap,
  before: Sync,
  map: RangeMap,
  message: [u8],
  after: Sync,
  reply: [u8]?,
) {
  require are_in_step(sender, theirs, before, map, message) and looks_forward_to(before, sender)
  require after.role == before.role and after.has_answered(before, map, message, reply)
  claim is_next_step(sender, theirs, before, map, message, after, reply)

  if sender.transfer is some(other) and after.transfer is some(mine) and reply is some(sent) {
    transfers.next_piece_is_awaited(other, coming_from(before), body_of(sent), mine)
  }

  if before.transfer is none {
    if after.has_gone_on(before, map, message, reply) {
      exchange_laws.turn_keeps_step(
        sender.exchange,
        theirs.contents(),
        before.exchange,
        map.contents(),
        message,
        after.exchange,
        reply,
      )
    } else {
      exchange_laws.turn_keeps_step(
        sender.exchange,
        theirs.contents(),
        before.exchange,
        map.contents(),
        message,
        after.exchange,
        none,
      )
      if after.transfer is some(mine) and sender.transfer is some(other) {
        findings_are_mirrored(after.exchange, map, sender.exchange, theirs)
        keys_are_the_same(
          after.exchange.side.found, mine.keys, sender.exchange.side.found, other.keys,
        )
      }
    }
  }
}
