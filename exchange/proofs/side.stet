// How a Side's queues follow from all that it has said and heard.

part of side

// No question, answer, byte or key is lost, repeated or moved on its way through the queues.
pub spec fn Side.is_sound(self) -> Bool {
  are_sound(@open.items())
    and (every reply in @replies.items() { reply.is_sound() })
    and @asked() == queries_of(@heard) + @open_queries()
    and @posed() == queries_of(@said) + @owed_queries()
    and stream_of(@said) == @outbox.gone + @unsent()
    and are_sendable(@said)
    and (@unfinished is none or @keys_left() > 0)
    and @has_right_findings()
}

// Every question that it has asked.
pub spec fn Side.asked(self) -> [Query] { opening_if(not @is_starter) + raised_by(@said) }

// Every question that it has been asked.
pub spec fn Side.posed(self) -> [Query] { opening_if(@is_starter) + raised_by(@heard) }

pub spec fn opening_if(is_asked: Bool) -> [Query] {
  if is_asked { [Query {}] } else { [] }
}

// The questions that it's waiting to have answered.
pub spec fn Side.open_queries(self) -> [Query] { asked_in(@open.items()) }

// The questions that it hasn't begun to answer.
pub spec fn Side.owed_queries(self) -> [Query] {
  answered_in(@replies.items()) + posed_in(@told.items())
}

// The rest of the stream of what it has begun to say.
pub spec fn Side.unsent(self) -> [u8] { @outbox.waiting() + @unwritten() }

spec fn Side.unwritten(self) -> [u8] {
  if @unfinished is some(found) { rest_of(found, @keys_written) } else { [] }
}

spec fn rest_of(found: Differences, written: Int) -> [u8] {
  opaque

  claim result.size > 0

  if not 0 < written <= found.only_here.size { return spelling(:findings(found)) }
  strings_of(found.only_here[written..]) + findings_tail(:findings(found))
}

spec fn Side.keys_left(self) -> Int {
  if @unfinished is some(found) { max(found.only_here.size - @keys_written + 1, 0) } else { 0 }
}

spec fn Side.has_right_findings(self) -> Bool {
  every way: Way {
    every key: List<u8> {
      (@found.has(way, key) or (@unfinished is some(more) and more.has(way, key)))
        == (reports(@said, way, key) or reports(@heard, way.mirrored(), key))
    }
  }
}

// Each of these is in an answer that it has begun or heard, or is among the keys that are arriving.
pub spec fn Side.has_found(self, found: Differences, arriving: [List<u8>]) -> Bool {
  every way: Way {
    every key: List<u8> {
      if found.has(way, key) {
        reports(@said, way, key)
          or reports(@heard, way.mirrored(), key)
          or (way == :only_there and arriving.has(key))
      }
    }
  }
}

// All that it has said, or is ready to, is true of a map with these entries.
pub spec fn Side.is_truthful(self, row: [Entry]) -> Bool {
  (every note in @said { note.is_true_of(row) })
    and every reply in @replies.items() { reply.is_true_of(row) }
}

// They make sense as the answers to its first open questions.
pub spec fn Side.may_hear(self, notes: [Note]) -> Bool {
  notes.size <= @open_queries().size and every at in 0..notes.size {
    notes[at].query == @open_queries()[at] and notes[at].makes_sense()
  }
}

// It has taken these answers, and has done nothing else.
pub spec fn Side.has_heard(self, before: Side, notes: [Note]) -> Bool {
  @heard == before.heard + notes
    and before.open_queries() == queries_of(notes) + @open_queries()
    and @said == before.said
    and @is_starter == before.is_starter
    and identical(@replies, before.replies)
    and identical(@outbox, before.outbox)
}

// It may have said more, from a map with these entries, but has heard and sent nothing.
pub spec fn Side.has_gone_on(self, before: Side, row: [Entry]) -> Bool {
  before.said.is_prefix_of(@said)
    and @heard == before.heard
    and @is_starter == before.is_starter
    and @outbox.gone == before.outbox.gone
    and if before.is_truthful(row) { @is_truthful(row) }
}

spec fn Side.has_less_to_write(self, before: Side) -> Bool {
  fewer = before.told.size + before.replies.size - @told.size - @replies.size
  fewer > 0 or (fewer == 0 and @keys_left() < before.keys_left())
}

spec fn Side.has_written(self, before: Side, notes: [Note]) -> Bool {
  @outbox.has_added(before.outbox, stream_of(notes))
    and @open_queries() == before.open_queries() + raised_by(notes)
    and are_sound(@open.items())
}

spec fn are_sound(open: [Asked]) -> Bool {
  every asked in open { asked.is_sound() }
}

spec fn are_replies_to(replies: [Reply], batch: [Told]) -> Bool {
  replies.size == batch.size and every at in 0..batch.size {
    replies[at].is_sound() and queries_of(replies[at].notes) == batch[at].queries()
  }
}

spec fn asked_in(open: [Asked]) -> [Query] {
  opaque

  claim if open.size == 0 { result.size == 0 }

  open.flat_map(asked => asked.queries())
}

spec fn posed_in(told: [Told]) -> [Query] {
  opaque

  claim if told.size == 0 { result.size == 0 }

  told.flat_map(each => each.queries())
}

spec fn answered_in(replies: [Reply]) -> [Query] {
  opaque

  claim if replies.size == 0 { result.size == 0 }

  replies.flat_map(reply => queries_of(reply.notes))
}

proof fn asked_join(front: [Asked], back: [Asked]) {
  claim asked_in(front + back) == asked_in(front) + asked_in(back)
  claim if front.size == 1 { asked_in(front) == front[0].queries() }
  claim if back.size == 1 { asked_in(back) == back[0].queries() }
}

proof fn posed_join(front: [Told], back: [Told]) {
  claim posed_in(front + back) == posed_in(front) + posed_in(back)
  claim if front.size == 1 { posed_in(front) == front[0].queries() }
  claim if back.size == 1 { posed_in(back) == back[0].queries() }
}

proof fn first_reply_answers(replies: [Reply]) {
  require replies.size > 0
  claim answered_in(replies) == queries_of(replies[0].notes) + answered_in(replies[1..])
}

proof fn first_asked_asks(open: [Asked]) {
  require open.size > 0 and open[0].is_sound()
  claim asked_in(open) == open[0].queries() + asked_in(open[1..])
  claim open[0].queries().size == if open[0].is_split { part_count - open[0].answered } else { 1 }
  claim if open[0].is_split { open[0].queries()[0].about is :fingerprint(_) }
}

proof fn first_open_is_asked(side: Side) {
  require side.is_sound() and not side.open.is_empty()

  spec first = side.open.items()[0]
  claim first.is_sound()
    and first.queries().size > 0
    and side.open_queries().first() == first.queries()[0]
  claim if first.is_split { first.queries()[0].about is :fingerprint(_) }

  first_asked_asks(side.open.items())
}

pub proof fn nothing_open_asks_nothing(side: Side) {
  require side.is_sound()
  claim side.open.is_empty() == (side.open_queries().size == 0)

  if not side.open.is_empty() { first_asked_asks(side.open.items()) }
}

pub proof fn nothing_to_say_owes_nothing(side: Side) {
  require side.is_sound()
  claim side.has_nothing_to_say() == (side.owed_queries().size == 0 and side.unsent().size == 0)

  told = side.told.items()
  if told.size > 0 { posed_join(told[..1], told[1..]) }

  if side.replies.size > 0 { first_reply_answers(side.replies.items()) }
}

proof fn first_is_answered(before: [Asked], after: [Asked]) {
  require before.size > 0 and are_sound(before)
  require if before[0].is_split and before[0].answered < part_count - 1 {
    identical(after, [Asked { ..before[0], answered: before[0].answered + 1 }] + before[1..])
  } else {
    identical(after, before[1..])
  }

  claim are_sound(after) and asked_in(before).size > 0 and asked_in(after) == asked_in(before)[1..]

  first_asked_asks(before)
  if before[0].is_split and before[0].answered < part_count - 1 { first_asked_asks(after) }
}

proof fn reports_join(front: [Note], back: [Note]) {
  claim every way: Way {
    every key: List<u8> {
      reports(front + back, way, key) == (reports(front, way, key) or reports(back, way, key))
    }
  }

  claim if back.size == 1 {
    every way: Way {
      every key: List<u8> {
        reports(back, way, key) == (back[0].said is :findings(found) and found.has(way, key))
      }
    }
  }
}

proof fn answer_is_taken(before: Side, after: Side, note: Note) {
  require before.is_sound() and are_sound(after.open.items())
  require before.open_queries().first() == note.query
    and after.open_queries() == before.open_queries()[1..]
  require after.heard == before.heard + [note]
    and after.said == before.said
    and after.is_starter == before.is_starter
  require identical(after.replies, before.replies) and identical(after.outbox, before.outbox)
  require after.unfinished == before.unfinished and after.keys_written == before.keys_written
  require if note.said is :same | :findings(_) {
    identical(after.told.items(), before.told.items())
  } else {
    after.told.items().last() is some(told)
      and identical(after.told.items(), before.told.items() + [told])
      and told.queries() == raised(note.query.range, note.said)
  }

  require every way: Way {
    every key: List<u8> {
      after.found.has(way, key)
        == (before.found.has(way, key)
          or (note.said is :findings(theirs) and theirs.has(way.mirrored(), key)))
    }
  }

  claim after.is_sound() and after.has_heard(before, [note])

  raised_join(before.heard, [note])
  reports_join(before.heard, [note])
  if after.told.items().last() is some(told) { posed_join(before.told.items(), [told]) }
}

proof fn replies_answer_batch(replies: [Reply], batch: [Told]) {
  require are_replies_to(replies, batch)
  claim answered_in(replies) == posed_in(batch)

  flat_map_same(replies, reply => queries_of(reply.notes), batch, each => each.queries())
}

proof fn replies_are_worked_out(before: Side, after: Side, batch: [Told]) {
  require before.is_sound()
    and before.replies.is_empty()
    and are_replies_to(after.replies.items(), batch)
  require identical(batch + after.told.items(), before.told.items())
  require identical(after, Side { ..before, told: after.told, replies: after.replies })
  claim after.is_sound()

  replies_answer_batch(after.replies.items(), batch)
  posed_join(batch, after.told.items())
}

proof fn reply_is_begun(before: Side, after: Side, notes: [Note]) {
  require before.is_sound()
    and before.unfinished is none
    and before.replies.items().first()?.notes == notes
  require identical(after.replies.items(), before.replies.items()[1..])
    and identical(after.told, before.told)
  require after.said == before.said + notes
    and after.heard == before.heard
    and after.is_starter == before.is_starter
  require after.found == before.found and are_sound(after.open.items()) and are_sendable(notes)
  require after.open_queries() == before.open_queries() + raised_by(notes)
  require after.outbox.gone == before.outbox.gone
    and after.unsent() == before.unsent() + stream_of(notes)
  require if after.unfinished is some(found) {
    after.keys_written == 0 and notes.size == 1 and notes[0].said == :findings(found)
  } else {
    every note in notes { note.said is not :findings(_) }
  }

  claim after.is_sound()

  first_reply_answers(before.replies.items())
  raised_join(before.said, notes)
  streams_join(before.said, notes)
  prove queries_of(after.said) == queries_of(before.said) + queries_of(notes)
  prove after.asked() == queries_of(after.heard) + after.open_queries()
  prove after.posed() == queries_of(after.said) + after.owed_queries()
}

proof fn described_are_sendable(described: [(PartNumber, Asked)], notes: [Note]) {
  require are_described(described, notes)
  claim are_sendable(notes) and every note in notes { note.said is not :findings(_) }
}

proof fn confirmations_add_copies(notes: [Note], first: Int, end: Int) {
  require 0 <= first <= end <= notes.size and every at in first..end { notes[at].said is :same }
  claim stream_of(notes[..end])
    == stream_of(notes[..first]) + copies_of(framed(wire.same), end - first)
  claim raised_by(notes[..end]) == raised_by(notes[..first])
  decreases end

  if first < end {
    confirmations_add_copies(notes, first, end - 1)
    raised_join(notes[..end - 1], [notes[end - 1]])
  }
}

proof fn one_more_is_asked(notes: [Note], at: Int, open: [Asked], asked: Asked) {
  require 0 <= at < notes.size and is_asked_by(asked, notes[at])
  claim stream_of(notes[..at + 1]) == stream_of(notes[..at]) + framed(asked.record)
  claim raised_by(notes[..at + 1]) == raised_by(notes[..at]) + asked.queries()
  claim asked_in(open + [asked]) == asked_in(open) + asked.queries()

  streams_join(notes[..at], [notes[at]])
  raised_join(notes[..at], [notes[at]])
}

proof fn stream_is_not_empty(notes: [Note]) {
  require notes.size > 0
  claim stream_of(notes).size > 0
}

proof fn starter_is_sound(side: Side, opening: Asked) {
  require side.is_starter
    and side.heard.size == 0
    and side.has_nothing_to_write()
    and side.found.size() == 0
  require side.said.size == 1
    and side.said[0].query == Query {}
    and is_asked_by(opening, side.said[0])
  require identical(side.open.items(), [opening])
    and side.outbox.gone.size == 0
    and side.outbox.waiting() == framed(opening.record)
  claim side.is_sound()

  one_more_is_asked(side.said, 0, [], opening)
}

proof fn keys_come_next(found: Differences, written: Int, end: Int) {
  require 0 <= written <= end <= found.only_here.size
    and (written < end or end == found.only_here.size)

  spec front = if written == 0 { wire.findings_head(found.only_here.size) } else { [] }
  spec keys = strings_of(found.only_here[written..end])
  claim rest_of(found, written)
    == front
      + keys
      + if end < found.only_here.size {
        rest_of(found, end)
      } else {
        findings_tail(:findings(found))
      }

  claim written == end or keys.size > 0

  wire.findings_divide(:findings(found), 0)
}

pub proof fn next_is_open(before: Side, side: Side, notes: [Note], count: Int) {
  require 0 <= count < notes.size
    and before.may_hear(notes)
    and side.has_heard(before, notes[..count])
  claim side.open_queries().first() == notes[count].query and notes[count].makes_sense()
}
