// One side of an exchange, which finds where two maps differ. The caller carries its messages.

import ../map/entry { Entry }
import ../map/range_map { RangeMap, tree_of }
import ../map/tree as trees { Tree }
import ./differences { Differences }
import ./inbox as inboxes { ComingAnswers, Inbox }
import ./link as links { IdProgress, Link, MessageLimit, Topic, body_of }
import ./refusal { Refusal }
import ./said as meaning { queries_of }
import ./side as sides { Side }
import ./stage { Stage }
import ./wire { Heard, findings_size, spells }

part proofs/exchange

// One side calls `start`, and the other `join`. They then take turns: each passes the message that
// it gets to `receive`, and sends back what that returns, until there's nothing to send.
pub type Exchange {
  internal readonly link: Link,
  internal readonly side: Side,
  internal readonly inbox: Inbox = Inbox.new(),
  internal readonly stage: Stage = :running,

  // What the other side has in store. Only the laws set this: an exchange's in laws.stet, and a
  // sync's by `Sync.look_forward_to`.
  internal coming: ProofOnly<ComingAnswers> = proof_only(ComingAnswers {}),
}
  claim @side.is_sound()

// Begins an exchange, and returns it with the first message to send. `id` can be any number that
// this device hasn't given to `start` or `join` before. It keeps old messages from giving a result.
pub fn Exchange.start(map: RangeMap, limit: MessageLimit, id: u64) -> (Exchange, List<u8>) {
  claim result.0.limit() == limit and result.1.size <= limit
  claim result.1.size == limit or result.0.has_nothing_to_say()
  claim never panics
  claim result.0.differences() is none and result.0.link.id == id.le_bytes()
  claim result.0.link.sent == body_of(result.1)
  claim result.0.has_started(map.contents(), result.1, :exchange)
  claim not result.0.trusts_findings()

  start_on(:exchange, map, limit, id)
}

// A sync begins as an exchange with a topic of its own.
internal fn start_on(
  topic: Topic,
  map: RangeMap,
  limit: MessageLimit,
  id: u64,
) -> (Exchange, List<u8>) {
  claim result.0.limit() == limit and result.1.size <= limit
  claim result.1.size == limit or result.0.has_nothing_to_say()
  claim never panics
  claim result.0.differences() is none and result.0.link.id == id.le_bytes()
  claim result.0.link.sent == body_of(result.1)
  claim result.0.has_started(map.contents(), result.1, topic)

  var link = Link.new(limit, id, topic), side = Side.start(tree_of(map))
  message = send(edit link, edit side)
  (Exchange { link, side }, message)
}

// Returns the side that waits for the first message. It needs an `id` of its own, as `start` does.
pub fn Exchange.join(limit: MessageLimit, id: u64) -> Exchange {
  claim result.limit() == limit
  claim result.differences() is none and result.link.id == id.le_bytes()
  claim result.link.sent.size == 0
  claim result.has_joined(:exchange)
  claim not result.trusts_findings()

  join_on(:exchange, limit, id)
}

internal fn join_on(topic: Topic, limit: MessageLimit, id: u64) -> Exchange {
  claim result.has_joined(topic)

  Exchange { link: Link.new(limit, id, topic), side: Side.join() }
}

// Returns the most bytes that this side puts in a message. The other side's limit may differ.
pub fn Exchange.limit(self) -> MessageLimit { @link.limit }

// Takes the other side's message, and returns the reply, or none if both sides have finished.
// Always send a reply, even if this side has its differences by then.
pub fn Exchange.receive(edit self, map: RangeMap, message: [u8]) -> List<u8>? fails Refusal {
  claim @limit() == (old self).limit()
  claim if succeeds {
    if result is some(reply) { reply.size <= @limit() } else { @differences() is not none }
  }

  // A reply is only short of the limit if there's nothing more to say.
  claim if succeeds and result is some(reply) { reply.size == @limit() or @has_nothing_to_say() }

  // Only an invalid message does any harm, and it never leaves a partial result.
  claim if fails :invalid { @differences() is none and not @trusts_findings() }
  claim if fails and not fails :invalid { identical(self, old self) }

  // Once it has taken a message without replying, it never asks for anything to be sent again.
  claim if fails :invalid or (succeeds and result is none) { @has_ended() }
  claim if (old self).has_ended() { fails :ended }

  // It has no result, and no differences so far, until a message replies to its whole id.
  claim if ((old self).differences() is none and @differences() is not none)
      or (not (old self).trusts_findings() and @trusts_findings()) {
    (old @link).is_reply_to_id(message)
  }

  // No message makes it panic or hang, though a reply of 2^56 bytes would panic.
  claim terminates
  claim never panics except [findings_size]
  claim never fails :mismatched

  // This one is only for the proofs of the laws and of a sync.
  claim if succeeds {
    @has_accepted(old self, map.contents(), message, result)
  } else {
    @has_refused(old self, message)
  }

  piece = @stage.admit(edit @link, message)
  @hear(tree_of(map), message, piece) catch _ {
    @stage = :broken
    fail :invalid
  }

  fill(edit @side, tree_of(map), @link.room())
  reply: List<u8>? = if @is_idle() { none } else { send(edit @link, edit @side) }
  if @is_idle() {
    @side.sort_findings()
    @stage = :finished
  }

  reply
}

// Returns the keys that are missing or different, or none until this side has finished.
pub fn Exchange.differences(self) -> read Differences? {
  if @stage == :finished { @side.found } else { none }
}

// Returns a copy of the differences that have been found, which are all of them once this side has
// finished. There are none after an invalid message.
pub fn Exchange.differences_so_far(self) -> Differences {
  claim terminates
  claim never panics
  claim @trusts_findings() or result.size() == 0
  claim if @differences() is some(all) {
    result == all
  } else {
    @side.has_found(result, @inbox.early_keys)
  }

  if @differences() is some(all) { return all }
  if @trusts_findings() { @side.found_so_far(@inbox.early_keys) } else { Differences {} }
}

// Until its id is answered, all that this side has heard may be left over from another exchange.
internal fn Exchange.trusts_findings(self) -> Bool {
  @stage == :finished or (@stage == :running and @link.own_id.is_answered)
}

internal spec fn Exchange.has_ended(self) -> Bool { @stage.has_ended(@link) }

internal fn Exchange.has_nothing_to_say(self) -> Bool {
  @link.has_sent_id() and @side.has_nothing_to_say()
}

// Returns whether this side has nothing to say, and nothing to wait for.
internal fn Exchange.is_idle(self) -> Bool {
  @side.open.is_empty() and @has_nothing_to_say() and @link.are_ids_answered()
}

// Takes in the answers that a message's piece completes.
fn Exchange.hear(edit self, tree: Tree, message: [u8], piece: [u8]) fails Refusal {
  spec is_expected = (old self).expects_piece(piece) and not (old self).is_pointless(message)
  claim if is_expected { succeeds and @has_taken(old self) }
  claim if is_expected {
    @side.has_heard(old @side, @side.heard[old @side.heard.size..])
  }

  if @is_pointless(message) { fail :invalid }

  spec before = @side
  spec notes = @coming.notes
  coming = copy @coming
  var inbox = replace(edit @inbox, Inbox.new())
  inbox.receive(piece, coming, (count, take answer, record) => {
    invariant if is_expected {
      0 <= count <= notes.size and @side.has_heard(before, notes[..count])
    }

    proof if is_expected { sides.next_is_open(before, @side, notes, count) }
    @hear_answer(tree, answer, record)
  })

  @inbox = inbox
}

// An empty message asks for more, or ends the exchange by answering this side's id. Two sides could
// trade any others forever.
fn Exchange.is_pointless(self, message: [u8]) -> Bool {
  links.is_empty(message) and @has_nothing_to_say() and not @is_idle()
}

// A closure's proof only knows the types of what it captures, and this type says that its side is
// sound.
inline fn Exchange.hear_answer(edit self, tree: Tree, take answer: Heard, record: [u8])
    fails Refusal {
  proved require answer is :findings(_) or spells(record, answer.said())

  @side.hear(tree, answer, record)
}

// Writes until there's enough for a message, or nothing more.
fn fill(edit side: Side, tree: Tree, room: Int) {
  proved require side.is_sound()
  claim side.is_sound() and side.has_gone_on(old side, tree.row())
  claim side.outbox.size() >= room or side.has_nothing_to_write()

  while side.outbox.size() < room and side.write_more(tree) {
    decreases max(room - side.outbox.size(), 0)
  }
}

fn send(edit link: Link, edit side: Side) -> List<u8> {
  proved require side.is_sound()
  claim side.is_sound()
    and side.outbox.gone == old side.outbox.gone + (old link.own_id).piece_of(result)
  claim result.size <= link.limit and (old link).is_next(result) and link.is_after(result)
  claim links.is_empty(result) == ((old link).has_sent_id() and (old side).outbox.size() == 0)
  claim side.outbox.size() == max((old side).outbox.size() - (old link).room(), 0)
  claim result.size == link.limit or (old side).outbox.size() < (old link).room()

  link.send(edit side.outbox)
}
