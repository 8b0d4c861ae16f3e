// Why two sides stay in step as they take turns, and why they stop together.

part of laws

internal spec fn coming_to(listener: Exchange, speaker: Exchange) -> ComingAnswers {
  ComingAnswers { notes: speaker.side.said, later: speaker.side.unsent() }.after(
    listener.side.heard.size
  )
}

spec fn has_all_sent(listener: Exchange, speaker: Exchange) -> Bool {
  listener.inbox.is_waiting_for(coming_to(listener, speaker))
}

// Each has heard the start of what the other has said.
spec fn are_talking(one: Side, other: Side) -> Bool {
  one.is_starter != other.is_starter
    and one.heard.is_prefix_of(other.said)
    and other.heard.is_prefix_of(one.said)
}

// A message is on its way from one side to the other, and nothing else is.
internal spec fn are_in_step(
  sender: Exchange,
  theirs: [Entry],
  receiver: Exchange,
  row: [Entry],
  message: [u8],
) -> Bool {
  are_talking(sender.side, receiver.side)
    and sender.side.is_truthful(theirs)
    and receiver.side.is_truthful(row)
    and sender.stage == (if sender.is_idle() { :finished } else { :running })
    and receiver.stage == :running
    and sender.link.is_after(message)
    and receiver.link.is_next(message)
    and agree_on_ids(sender.link, receiver.link, message)
    and has_all_sent(sender, receiver)
    and receiver.inbox.awaits(piece_for(receiver, message), coming_to(receiver, sender))
    and if links.is_empty(message) {
      sender.has_nothing_to_say() and has_all_sent(receiver, sender)
    }
}

// They agree on how far each id has got, once the receiver has the message.
spec fn agree_on_ids(sender: Link, receiver: Link, message: [u8]) -> Bool {
  sender.own_id == receiver.their_id.after(message)
    and sender.their_id == receiver.own_id.after_reply()
    and receiver.their_id.is_answered == (receiver.their_id.bytes_left == 0)
}

spec fn piece_for(receiver: Exchange, message: [u8]) -> [u8] {
  receiver.link.their_id.piece_of(message)
}

internal spec fn have_finished(
  one: Exchange,
  row: [Entry],
  other: Exchange,
  theirs: [Entry],
) -> Bool {
  one.stage == :finished
    and other.stage == :finished
    and have_said_all(one.side, row, other.side)
    and have_said_all(other.side, theirs, one.side)
}

spec fn have_said_all(one: Side, row: [Entry], other: Side) -> Bool {
  one.is_starter != other.is_starter
    and one.heard == other.said
    and one.has_nothing_to_say()
    and one.is_truthful(row)
}

// Each turn begins an answer, sends some bytes, or asks for more after taking some.
spec fn has_got_further(
  sender: Exchange,
  before: Exchange,
  message: [u8],
  after: Exchange,
  reply: [u8],
) -> Bool {
  after.side.said.size > before.side.said.size
    or (after.side.said.size == before.side.said.size
      and (bytes_left(sender, after) < bytes_left(sender, before)
        or (bytes_left(sender, after) == bytes_left(sender, before)
          and pieces_in(reply) < pieces_in(message))))
}

internal spec fn answers_left(
  one: Exchange,
  first: RangeMap,
  other: Exchange,
  second: RangeMap,
) -> Int {
  max_answers(Query {}, first.contents(), second.contents())
    - one.side.said.size
    - other.side.said.size
}

internal spec fn bytes_left(one: Exchange, other: Exchange) -> Int {
  one.link.own_id.bytes_left
    + one.side.unsent().size
    + other.link.own_id.bytes_left
    + other.side.unsent().size
}

internal spec fn pieces_in(message: [u8]) -> Int { min(body_of(message).size, 1) }

// A side is asked the questions that the other asks, in order.
proof fn questions_arrive(listener: Side, speaker: Side) {
  require listener.is_starter != speaker.is_starter and listener.heard.is_prefix_of(speaker.said)
  claim listener.posed().is_prefix_of(speaker.asked())
  claim if listener.heard == speaker.said { listener.posed() == speaker.asked() }
}

proof fn quiet_side_is_heard(listener: Exchange, speaker: Exchange) {
  require are_talking(listener.side, speaker.side) and has_all_sent(listener, speaker)
  require speaker.side.has_nothing_to_say()
  claim listener.side.heard == speaker.side.said
  claim if speaker.side.heard == listener.side.said { listener.side.open.is_empty() }

  sides.nothing_open_asks_nothing(listener.side)
}

proof fn answered_side_has_heard_all(listener: Exchange, speaker: Exchange) {
  require are_talking(listener.side, speaker.side) and listener.side.open.is_empty()
  claim listener.side.heard == speaker.side.said
  claim if has_all_sent(listener, speaker) { speaker.side.has_nothing_to_say() }

  sides.nothing_to_say_owes_nothing(speaker.side)
  questions_arrive(speaker.side, listener.side)
}

internal proof fn opening_is_in_step(
  starter: Exchange,
  row: [Entry],
  joiner: Exchange,
  theirs: [Entry],
  message: [u8],
  topic: Topic,
) {
  require starter.has_started(row, message, topic) and joiner.has_joined(topic)
  claim are_in_step(starter, row, joiner, theirs, message)

  inboxes.more_is_coming(
    joiner.inbox,
    ComingAnswers {},
    starter.side.said,
    piece_for(joiner, message),
    coming_to(joiner, starter),
  )
}

internal proof fn message_is_expected(
  sender: Exchange,
  theirs: [Entry],
  receiver: Exchange,
  row: [Entry],
  message: [u8],
) {
  require are_in_step(sender, theirs, receiver, row, message)
    and receiver.coming == coming_to(receiver, sender)
  claim receiver.expects(message)

  questions_arrive(sender.side, receiver.side)

  if links.is_empty(message) and receiver.has_nothing_to_say() {
    quiet_side_is_heard(sender, receiver)
  }
}

internal proof fn turn_keeps_step(
  sender: Exchange,
  theirs: [Entry],
  before: Exchange,
  row: [Entry],
  message: [u8],
  after: Exchange,
  reply: [u8]?,
) {
  require are_in_step(sender, theirs, before, row, message)
    and before.coming == coming_to(before, sender)
  require after.has_taken(before) and after.has_replied(before, row, message, reply)
  claim if reply is some(sent) {
    are_in_step(after, row, sender, theirs, sent)
      and has_got_further(sender, before, message, after, sent)
  } else {
    have_finished(after, row, sender, theirs)
  }

  more = after.side.said[before.side.said.size..]
  piece = if reply is some(sent) { piece_for(sender, sent) } else { [] }
  prove coming_to(after, sender)
    == before.coming.after(after.side.heard.size - before.side.heard.size)

  streams_join(before.side.said, more)
  prove piece + after.side.unsent() == before.side.unsent() + stream_of(more)
  inboxes.more_is_coming(
    sender.inbox,
    coming_to(sender, before),
    more,
    piece,
    coming_to(sender, after),
  )

  // If either side is idle and nothing is on its way, then so is the other.
  if sender.is_idle() {
    answered_side_has_heard_all(sender, before)
    answered_side_has_heard_all(sender, after)
    sides.nothing_to_say_owes_nothing(before.side)
    prove piece.size == 0
    quiet_side_is_heard(after, sender)
    prove reply is none
  }

  if reply is none {
    quiet_side_is_heard(sender, after)
  } else if reply is some(sent) and links.is_empty(sent) and links.is_empty(message) {
    quiet_side_is_heard(sender, after)
  }
}
