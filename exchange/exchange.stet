// One side of an exchange, which finds where two maps differ. The caller carries its messages.

// Messages come from outside, so no index or sum may be left to fail at run time.
must only panic explicitly

import ../map/range_map { RangeMap, tree_of }
import ../map/tree as trees { Tree }
import ./differences { Differences }
import ./inbox { Inbox }
import ./link { Link, MessageLimit }
import ./question as questions { Asked }
import ./refusal { Refusal }
import ./rules
import ./side { Side }

// One side calls `start`, and the other `join`. They then take turns: each passes the message that
// it gets to `receive`, and sends back what that returns, until there's nothing to send.
pub type Exchange { link: Link, side: Side, inbox: Inbox = Inbox.new(), stage: Stage = :running }

type Stage = running | finished | broken

// Begins an exchange, and returns it with the first message to send.
pub fn Exchange.start(map: RangeMap, limit: MessageLimit) -> (Exchange, List<u8>) {
  claim result.0.limit() == limit and result.1.size <= limit

  var exchange = Exchange { link: Link.new(limit), side: Side {} }
  exchange.side.ask(rules.describe_all(tree_of(map)))
  message = exchange.link.send(edit exchange.side.outbox)
  (exchange, message)
}

// Returns the side that waits for the first message.
pub fn Exchange.join(limit: MessageLimit) -> Exchange {
  claim result.limit() == limit

  Exchange { link: Link.new(limit), side: Side { open: Deque.of([Asked.opening()]) } }
}

// Returns the most bytes that this side puts in a message. The other side's limit may differ.
pub fn Exchange.limit(self) -> MessageLimit { @link.limit }

// Takes the other side's message, and returns the reply, or none if both sides have finished.
// Always send a reply, even if this side has its differences by then.
pub fn Exchange.receive(edit self, map: RangeMap, message: [u8]) -> List<u8>? fails Refusal {
  claim @limit() == (old self).limit()
  claim if succeeds {
    if result is some(reply) { reply.size <= @limit() } else { @differences() is not none }
  }

  // Only an invalid message does any harm, and it never leaves a partial result.
  claim if fails :invalid { @differences() is none } else if fails { identical(self, old self) }

  if @link.is_repeat(message) { fail :repeated }
  if @stage != :running { fail :ended }

  piece = @link.receive(message) else fail :damaged
  @hear(tree_of(map), piece) catch _ {
    @stage = :broken
    fail :invalid
  }

  while @side.outbox.size() < @link.room() and @side.write_more(tree_of(map)) {}
  reply: List<u8>? = if @is_idle() { none } else { @link.send(edit @side.outbox) }
  if @is_idle() {
    @side.found.sort()
    @stage = :finished
  }

  reply
}

// Returns the keys that are missing or different, or none until this side has finished.
pub fn Exchange.differences(self) -> read Differences? {
  if @stage == :finished { @side.found } else { none }
}

// Returns whether this side has nothing to say, and nothing to wait for.
fn Exchange.is_idle(self) -> Bool { @side.open.is_empty() and @side.has_nothing_to_say() }

// Takes in the answers that a piece completes.
fn Exchange.hear(edit self, tree: Tree, piece: [u8]) fails Refusal {
  // An empty message asks for more. If there's no more, two sides could trade those forever.
  if piece.is_empty() and @side.has_nothing_to_say() { fail :invalid }

  edit side = @side
  @inbox.receive(piece, (take answer, record) => side.hear(tree, answer, record))
}
