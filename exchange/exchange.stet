// One side of an exchange, which finds where two maps differ. The caller carries its messages.

// Messages come from outside, so no index or sum may be left to fail at run time.
must only panic explicitly

import cursor
import ../map/range_map { RangeMap, tree_of }
import ../map/tree as trees { Tree }
import ./answer as answers { part_count }
import ./differences { Differences }
import ./link { Link, MessageLimit }
import ./question as questions { Asked }
import ./refusal { Refusal }
import ./rules { Told }
import ./side { Side }
import ./wire { Heard }

// One side calls `start`, and the other `join`. They then take turns: each passes the message that
// it gets to `receive`, and sends back what that returns, until there's nothing to send.
pub type Exchange {
  link: Link,
  side: Side,
  partial: List<u8> = [],  // The start of a record whose end hasn't arrived.
  stage: Stage = :running,
}

type Stage = running | finished | broken

// Begins an exchange, and returns it with the first message to send.
pub fn Exchange.start(map: RangeMap, limit: MessageLimit) -> (Exchange, List<u8>) {
  claim result.0.limit() == limit and result.1.size <= limit

  var exchange = Exchange { link: Link.new(limit), side: Side {} }
  exchange.side.ask(rules.describe_all(tree_of(map)))
  message = exchange.link.send(edit exchange.side.outbox)
  (exchange, message)
}

// Returns the side that waits for the first message.
pub fn Exchange.join(limit: MessageLimit) -> Exchange {
  claim result.limit() == limit

  Exchange { link: Link.new(limit), side: Side { open: Deque.of([Asked.opening()]) } }
}

// Returns the most bytes that this side puts in a message. The other side's limit may differ.
pub fn Exchange.limit(self) -> MessageLimit { @link.limit }

// Takes the other side's message, and returns the reply, or none if both sides have finished.
// Always send a reply, even if this side has its differences by then.
pub fn Exchange.receive(edit self, map: RangeMap, message: [u8]) -> List<u8>? fails Refusal {
  claim @limit() == (old self).limit()
  claim if succeeds {
    if result is some(reply) { reply.size <= @limit() } else { @differences() is not none }
  }

  // Only an invalid message does any harm, and it never leaves a partial result.
  claim if fails :invalid { @differences() is none } else if fails { identical(self, old self) }

  if @link.is_repeat(message) { fail :repeated }
  if @stage != :running { fail :ended }

  piece = @link.receive(message) else fail :damaged
  hear(edit @side, tree_of(map), edit @partial, piece) catch _ {
    @stage = :broken
    fail :invalid
  }

  while @side.outbox.size() < @link.room() and @side.write_more(tree_of(map)) {}
  reply: List<u8>? = if @is_idle() { none } else { @link.send(edit @side.outbox) }
  if @is_idle() {
    @side.found.sort()
    @stage = :finished
  }

  reply
}

// Returns the keys that are missing or different, or none until this side has finished.
pub fn Exchange.differences(self) -> read Differences? {
  if @stage == :finished { @side.found } else { none }
}

// Returns whether this side has nothing to say, and nothing to wait for.
fn Exchange.is_idle(self) -> Bool { @side.open.is_empty() and @side.has_nothing_to_say() }

// Reads the answers that a piece completes.
fn hear(edit side: Side, tree: Tree, edit partial: List<u8>, piece: [u8]) fails Refusal {
  // An empty message asks for more. If there's no more, two sides could trade those forever.
  if piece.is_empty() and side.has_nothing_to_say() { fail :invalid }

  partial.extend(piece)
  var input = cursor.new(partial)
  while not input.is_at_end() {
    record = input.length_prefixed() catch error {
      if error.kind == :truncated { break }
      fail :invalid
    }

    hear_record(edit side, tree, record)
  }

  used = input.position()
  partial.remove_range(0, used)
}

inline fn hear_record(edit side: Side, tree: Tree, record: [u8]) fails Refusal {
  // A peer can answer a question early, before it has been sent.
  while side.open.is_empty() and side.write_more(tree) {}

  // Most answers just confirm a part of a split.
  edit asked = side.open.first() else fail :invalid
  if asked.is_split and asked.answered < part_count - 1 and record == wire.same {
    asked.answered += 1
  } else if wire.read(record) is some(answer) {
    hear_answer(edit side, record, answer)
  } else {
    respelled = wire.respell(record) else fail :invalid
    hear_answer(edit side, respelled, wire.read(respelled) else fail :invalid)
  }
}

fn hear_answer(edit side: Side, record: [u8], take answer: Heard) fails Refusal {
  var asked = side.open.pop_front() else fail :invalid
  question = asked.question()
  if not question.accepts(answer) { fail :invalid }
  match take answer {
    :same => {}
    :split(_) | :listing(_) => side.told.push_back(Told { range: question.range.owned(), record })
    :findings(theirs) => side.found.append(theirs.mirrored())
  }

  if asked.is_split and asked.answered < part_count - 1 {
    asked.answered += 1
    side.open.push_front(asked)
  }
}
