// One side of an exchange, which finds where two maps differ. The caller carries its messages.

import bytes
import ../map/range_map { RangeMap }
import ./differences { Differences }
import ./link as links { Link, MessageLimit }
import ./question as questions { Answer, Question }
import ./refusal { Refusal }

// One side calls `start`, and the other `join`. They then take turns: each passes the message that
// it gets to `receive`, and sends back what that returns, until there's nothing to send.
pub type Exchange {
  pub readonly link: Link,

  // What the other side has yet to answer, in the order that it will.
  open: Deque<Question> = Deque(),
  found: Differences = Differences {},
  stage: Stage = :running,
}

type Stage = running | finished | broken

// Begins an exchange, and returns it with the first message to send.
pub fn Exchange.start(
  map: RangeMap,
  limit: MessageLimit,
  id: u64,
  topic: u8 = 0,
) -> (Exchange, List<u8>) {
  claim result.0.limit() == limit and result.1.size <= limit

  var exchange = Exchange { link: Link.new(limit, id, topic) }
  exchange.answer(map, Question.opening())
  message = exchange.link.send()
  (exchange, message)
}

// Returns the side that waits for the first message.
pub fn Exchange.join(limit: MessageLimit, id: u64, topic: u8 = 0) -> Exchange {
  claim result.limit() == limit

  Exchange { link: Link.new(limit, id, topic), open: Deque.of([Question.opening()]) }
}

// Returns the most bytes that this side puts in a message. The other side's limit may differ.
pub fn Exchange.limit(self) -> MessageLimit { @link.limit }

// Takes the other side's message, and returns the reply, or none if both sides have finished.
// Always send a reply, even if this side has its differences by then.
pub fn Exchange.receive(edit self, map: RangeMap, message: [u8]) -> List<u8>? fails Refusal {
  claim @limit() == (old self).limit()
  claim if succeeds {
    if result is some(reply) { reply.size <= @limit() } else { @differences() is not none }
  }

  // Only an invalid message does any harm, and it never leaves a partial result.
  claim if fails :invalid { @differences() is none } else if fails { identical(self, old self) }

  if @link.is_repeat(message) { fail :repeated }
  if @stage != :running { fail :ended }

  @hear(map, message) catch refusal {
    if refusal == :invalid { @stage = :broken }
    fail refusal
  }

  reply: List<u8>? = if @is_idle() { none } else { @link.send() }
  if @is_idle() {
    @found.sort()
    @stage = :finished
  }

  reply
}

// Returns the keys that are missing or different, or none until this side has finished.
pub fn Exchange.differences(self) -> read Differences? {
  if @stage == :finished { @found } else { none }
}

// It works out its answers sooner than the package does, and only lists those that are whole.
pub fn Exchange.differences_so_far(self) -> Differences {
  var found = Differences {}
  if @stage != :broken and @link.is_own_id_answered() { found = @found }
  found.sort()
  found
}

// Returns whether this side has nothing to say, and nothing to wait for.
fn Exchange.is_idle(self) -> Bool {
  @open.is_empty() and @link.backlog() == 0 and @link.are_ids_answered()
}

// Reads the answers that a message completes, and answers the questions that they raise.
fn Exchange.hear(edit self, map: RangeMap, message: [u8]) fails Refusal {
  claim succeeds or fails :invalid or identical(self, old self)

  records = @link.receive(message)

  // An empty message asks for more, or is the last. Two sides could trade any others forever.
  if links.is_empty(message) and @link.backlog() == 0 and not @is_idle() { fail :invalid }

  for record in records {
    asked = @open.pop_front() else fail :invalid
    answer = bytes.try_decode<Answer>(record) else fail :invalid
    if not asked.accepts(answer) { fail :invalid }

    for question in asked.follow_ups(answer) { @answer(map, question) }
    if take answer is :findings(theirs) { @found.append(theirs.mirrored()) }
  }
}

fn Exchange.answer(edit self, map: RangeMap, question: Question) {
  answer = question.answer(map)
  @link.queue(bytes.encode(answer))
  for raised in take question.follow_ups(answer) { @open.push_back(raised) }
  if take answer is :findings(mine) { @found.append(mine) }
}
