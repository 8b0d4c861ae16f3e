// What an Exchange does with a message, in the detail that the laws need.

part of exchange

// Its link has a note of the reply, and a message that keeps to the rules has had its effect.
internal spec fn Exchange.has_accepted(
  self,
  before: Exchange,
  row: [Entry],
  message: [u8],
  reply: [u8]?,
) -> Bool {
  @link.id == before.link.id
    and (if reply is some(sent) {
      @link.sent == before.link.sent + body_of(sent) and @link.is_after(sent)
    } else {
      @link.sent == before.link.sent
    })
    and (@differences() is none or @is_idle())
    and if before.expects(message) {
      @has_taken(before) and @has_replied(before, row, message, reply)
    }
}

// It has sent nothing, and the message wasn't the next from a peer that keeps to the rules.
internal spec fn Exchange.has_refused(self, before: Exchange, message: [u8]) -> Bool {
  @link.id == before.link.id and @link.sent == before.link.sent and not before.expects(message)
}

internal spec fn Exchange.has_started(self, row: [Entry], message: [u8], topic: Topic) -> Bool {
  @is_new()
    and @side.is_starter
    and @side.is_truthful(row)
    and @side.outbox.gone == (IdProgress {}).piece_of(message)
    and @link.own_id == (IdProgress {}).after(message)
    and @link.their_id == IdProgress {}
    and not links.is_empty(message)
    and links.is_first(message, topic)
    and @link.is_after(message)
    and not @side.open.is_empty()
}

internal spec fn Exchange.has_joined(self, topic: Topic) -> Bool {
  @is_new()
    and not @side.is_starter
    and @side.said.size == 0
    and @side.has_nothing_to_say()
    and @link.is_new(topic)
}

spec fn Exchange.is_new(self) -> Bool {
  @stage == :running and @side.heard.size == 0 and identical(@inbox, Inbox.new())
}

// The message is the next, and what it carries is the start of what's coming.
internal spec fn Exchange.expects(self, message: [u8]) -> Bool {
  @stage == :running
    and @link.is_next(message)
    and @expects_piece(@link.their_id.piece_of(message))
    and if links.is_empty(message) and @has_nothing_to_say() {
      @side.open.is_empty() and @link.their_id.is_answered
    }
}

spec fn Exchange.expects_piece(self, piece: [u8]) -> Bool {
  @inbox.awaits(piece, @coming) and @side.may_hear(@coming.notes)
}

// It has heard each answer that has arrived whole, in order.
internal spec fn Exchange.has_taken(self, before: Exchange) -> Bool {
  count = @side.heard.size - before.side.heard.size
  0 <= count <= before.coming.notes.size
    and @side.heard == before.side.heard + before.coming.notes[..count]
    and @inbox.is_waiting_for(before.coming.after(count))
}

internal spec fn Exchange.has_replied(
  self,
  before: Exchange,
  row: [Entry],
  message: [u8],
  reply: [u8]?,
) -> Bool {
  own_id = before.link.own_id.after_reply()
  their_id = before.link.their_id.after(message)
  before.side.said.is_prefix_of(@side.said)
    and @side.is_starter == before.side.is_starter
    and (not before.side.is_truthful(row) or @side.is_truthful(row))
    and @stage == (if @is_idle() { :finished } else { :running })
    and if reply is some(sent) {
      @side.outbox.gone == before.side.outbox.gone + own_id.piece_of(sent)
        and @link.own_id == own_id.after(sent)
        and @link.their_id == their_id.after_reply()
        and links.follows(sent, message)
        and @link.is_after(sent)
        and if links.is_empty(sent) {
          @has_nothing_to_say() and not (@is_idle() and their_id.is_answered)
        }
    } else {
      @side.outbox.gone == before.side.outbox.gone
        and @is_idle()
        and @link.is_after(message)
        and @link.own_id == own_id
        and @link.their_id == their_id
    }
}
