// One side of a sync, which brings two maps into step. It's an exchange, and then a transfer of the
// values that differ. The caller carries its messages.

import ../../map/range_map { RangeMap }
import ../differences { Differences }
import ../exchange as exchanges { Exchange }
import ../inbox { ComingAnswers }
import ../link as links { MessageLimit, Topic, body_of }
import ../refusal { Refusal }
import ../wire { findings_size }
import ./changes as results { Changes, are_needed }
import ./role as roles { Role }
import ./transfer as transfers { Transfer, suit }
import ./values { ComingValues }

part proofs/sync

// It's driven as an Exchange is, and never alters the map. Once it has finished, apply its changes.
pub type Sync {
  internal readonly role: Role,
  is_joiner: Bool,
  internal readonly exchange: Exchange,
  internal readonly transfer: Transfer? = none,  // This begins as the exchange finishes.

  // What a proof expects of the other side's transfer.
  internal readonly coming: ProofOnly<ComingValues> = proof_only(ComingValues {}),
}
  claim (@transfer is none) == (@exchange.differences() is none)
  claim if @transfer is some(transfer) {
    transfer.role == @role and transfer.link.limit == @exchange.limit()
  }

// Begins a sync, and returns it with the first message to send. `id` has to be as new as for
// `Exchange.start`.
pub fn Sync.start(map: RangeMap, role: Role, limit: MessageLimit, id: u64) -> (Sync, List<u8>) {
  claim result.0.role == role and result.0.limit() == limit and result.1.size <= limit
  claim never panics
  claim result.0.transfer is none and result.0.exchange.link.id == id.le_bytes()
  claim result.0.exchange.link.sent == body_of(result.1)
  claim result.0.exchange.has_started(map.contents(), result.1, topic_for(role))
  claim not result.0.trusts_findings()

  (exchange, opening) = exchanges.start_on(topic_for(role), map, limit, id)
  (Sync { role, is_joiner: false, exchange }, opening)
}

// Returns the side that waits for the first message. It needs an `id` of its own, as `start` does.
pub fn Sync.join(role: Role, limit: MessageLimit, id: u64) -> Sync {
  claim result.role == role and result.limit() == limit
  claim result.transfer is none and result.exchange.link.id == id.le_bytes()
  claim result.exchange.link.sent.size == 0
  claim result.exchange.has_joined(topic_for(role.partner))
  claim not result.trusts_findings()

  Sync { role, is_joiner: true, exchange: exchanges.join_on(topic_for(role.partner), limit, id) }
}

// Returns the most bytes that this side puts in a message. The other side's limit may differ.
pub fn Sync.limit(self) -> MessageLimit { @exchange.limit() }

// Takes the other side's message, and returns the reply, or none if both sides have finished.
// Always send a reply, even if this side has its changes by then.
pub fn Sync.receive(edit self, map: RangeMap, message: [u8]) -> List<u8>? fails Refusal {
  claim @role == old @role and @limit() == (old self).limit()
  claim if succeeds {
    if result is some(reply) { reply.size <= @limit() } else { @changes() is not none }
  }

  // Only an invalid message does any harm, and it never leaves a partial result.
  claim if fails :invalid { @changes() is none and not @trusts_findings() }
  claim if fails and not fails :invalid { identical(self, old self) }

  // Once it has taken a message without replying, it never asks for anything to be sent again.
  claim if fails :invalid or (succeeds and result is none) { @has_ended() }
  claim if (old self).has_ended() { fails :ended }

  // It has no transfer, so no result, and nothing so far, until a message replies to its whole id.
  claim if (old @transfer is none and @transfer is not none)
      or (not (old self).trusts_findings() and @trusts_findings()) {
    (old @exchange.link).is_reply_to_id(message)
  }

  // A follower sends nothing but its exchange's messages, and empty ones.
  claim if @role == :follow and succeeds and result is some(reply) {
    links.is_empty(reply) or @exchange.link.sent == old @exchange.link.sent + body_of(reply)
  }

  // It never sends back a value that an earlier message brought under the same key.
  claim if succeeds and old @transfer is some(earlier) {
    @transfer is some(transfer) and transfer.sends_nothing_back(earlier, result)
  }

  // Each change would alter the map as it is when this side finishes.
  claim if succeeds and @changes() is some(changes) {
    are_needed(changes.list, @role == :merge, map)
  }

  // No message makes it panic or hang, though a reply of 2^56 bytes would panic.
  claim terminates
  claim never panics except [findings_size]

  // This one is only for the proofs of the laws.
  claim if succeeds {
    @has_accepted(old self, map, message, result)
  } else {
    @has_refused(old self, message)
  }

  if edit @transfer is some(transfer) {
    return transfer.receive(map, message, @coming) catch refusal {
      fail @explained(refusal, message)
    }
  }

  reply = @exchange.receive(map, message) catch refusal { fail @explained(refusal, message) }
  found = @exchange.differences() else return reply
  if reply is not none {
    @transfer = Transfer.join(map, @role, @exchange.link, found)
    return reply
  }

  (transfer, first) = Transfer.start(map, @role, @exchange.link, found)
  @transfer = transfer
  first
}

// Returns the keys that were missing or different, or none until this side has finished.
pub fn Sync.differences(self) -> read Differences? {
  claim (result is none) == (@changes() is none)

  if @changes() is none { none } else { @exchange.differences() }
}

// Returns what has to be done to this side's map, or none until this side has finished.
pub fn Sync.changes(self) -> read Changes? {
  claim if result is some(changes) { @transfer is not none and suit(changes, @role) }

  if @transfer is some(transfer) { transfer.changes() } else { none }
}

// Returns a copy of the differences that have been found, as `Exchange.differences_so_far` does.
pub fn Sync.differences_so_far(self) -> Differences {
  claim terminates
  claim never panics
  claim @trusts_findings() or result.size() == 0
  claim if @differences() is some(all) { result == all }

  if @transfer is some(transfer) and transfer.is_broken() { return Differences {} }
  @exchange.differences_so_far()
}

// Returns a copy of the changes whose values have arrived whole, leaving out any that the map
// doesn't need as it is now. They can be applied at once. There are none after an invalid message.
pub fn Sync.changes_so_far(self, map: RangeMap) -> Changes {
  claim terminates
  claim never panics
  claim suit(result, @role) and are_needed(result.list, @role == :merge, map)
  claim @trusts_findings() or result.list.size == 0
  claim if @transfer is some(transfer) {
    transfer.has_been_sent(result)
  } else {
    result.list.size == 0
  }

  // `receive` claims that its final changes are needed, so this holds until the map changes.
  claim if @changes() is some(all) and are_needed(all.list, @role == :merge, map) { result == all }

  transfer = @transfer else return results.no_changes(@role == :merge)
  transfer.changes_so_far(map)
}

spec fn Sync.has_ended(self) -> Bool {
  if @transfer is some(transfer) { transfer.has_ended() } else { @exchange.has_ended() }
}

// Otherwise it has no differences or changes so far.
spec fn Sync.trusts_findings(self) -> Bool {
  if @transfer is some(transfer) { not transfer.is_broken() } else { @exchange.trusts_findings() }
}

// To either half, the opening of another pairing just looks damaged.
inline fn Sync.explained(self, refusal: Refusal, message: [u8]) -> Refusal {
  if refusal == :damaged and @is_joiner and opens_another(message, @role.partner) {
    :mismatched
  } else {
    refusal
  }
}

fn opens_another(message: [u8], expected: Role) -> Bool {
  Role.all.any(starter => starter != expected and links.opens(message, topic_for(starter)))
}

internal table topic_for(starter: Role) -> Topic {
  :lead   => :lead
  :follow => :follow
  :merge  => :merge
}
