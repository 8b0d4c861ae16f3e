// What a Sync does with a message, in terms of its two halves.

part of sync

// Its link has a note of the reply, and a message that keeps to the rules has had its effect.
internal spec fn Sync.has_accepted(
  self,
  before: Sync,
  map: RangeMap,
  message: [u8],
  reply: [u8]?,
) -> Bool {
  @exchange.link.id == before.exchange.link.id
    and @has_noted(before, reply)
    and if before.expects(message) { @has_answered(before, map, message, reply) }
}

// It has sent nothing, and the message wasn't the next from a peer that keeps to the rules.
internal spec fn Sync.has_refused(self, before: Sync, message: [u8]) -> Bool {
  @exchange.link.id == before.exchange.link.id
    and @exchange.link.sent == before.exchange.link.sent
    and not before.expects(message)
}

// Until its transfer begins, its exchange's link has a note of all that it has sent.
spec fn Sync.has_noted(self, before: Sync, reply: [u8]?) -> Bool {
  @transfer is not none
    or (reply is some(sent)
      and @exchange.link.sent == before.exchange.link.sent + body_of(sent)
      and @exchange.link.is_after(sent))
}

internal spec fn Sync.expects(self, message: [u8]) -> Bool {
  if @transfer is some(transfer) {
    transfer.expects(message, @coming)
  } else {
    @exchange.expects(message)
  }
}

internal spec fn Sync.has_answered(
  self,
  before: Sync,
  map: RangeMap,
  message: [u8],
  reply: [u8]?,
) -> Bool {
  if before.transfer is some(earlier) {
    identical(@exchange, before.exchange)
      and @transfer is some(transfer)
      and transfer.keys == earlier.keys
      and transfer.is_waiting_for(map, before.coming)
      and transfer.has_replied(earlier, message, reply)
      and transfer.has_read(map, earlier.written.size, before.coming.values)
  } else {
    @exchange.has_taken(before.exchange)
      and (@has_gone_on(before, map, message, reply) or @has_started(before, map, message, reply))
  }
}

// The reply is its exchange's.
internal spec fn Sync.has_gone_on(
  self,
  before: Sync,
  map: RangeMap,
  message: [u8],
  reply: [u8]?,
) -> Bool {
  reply is not none
    and @exchange.has_replied(before.exchange, map.contents(), message, reply)
    and @is_comparing(map)
}

// Its exchange had no reply, so this one is its transfer's.
internal spec fn Sync.has_started(
  self,
  before: Sync,
  map: RangeMap,
  message: [u8],
  reply: [u8]?,
) -> Bool {
  @exchange.has_replied(before.exchange, map.contents(), message, none)
    and @transfer is some(transfer)
    and transfer.has_begun(map, @role, @exchange.link, @exchange.side.found)
    and transfer.has_started(map, @exchange.link, reply)
}

// If it has a transfer, that's yet to hear anything or have a turn.
internal spec fn Sync.is_comparing(self, map: RangeMap) -> Bool {
  if @transfer is some(transfer) {
    transfer.has_begun(map, @role, @exchange.link, @exchange.side.found)
      and transfer.has_joined(@exchange.link)
  }
}

// Only laws.stet calls this, to say what the other side has in store for each half.
internal fn Sync.look_forward_to(
  edit self,
  answers: ProofOnly<ComingAnswers>,
  values: ProofOnly<ComingValues>,
) {
  @exchange.coming = answers
  @coming = values
}
