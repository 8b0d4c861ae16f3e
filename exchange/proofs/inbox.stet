// Why an Inbox gives back the answers that were sent, however their stream was cut.

part of inbox

// What a proof expects of the other side: the answers that it has begun to write and that haven't
// been heard, and the bytes of those that it hasn't sent.
pub spec data ComingAnswers { notes: List<Note> = [], later: List<u8> = [] }

pub spec fn ComingAnswers.after(self, count: Int) -> ComingAnswers {
  ComingAnswers { ..self, notes: @notes[min(max(count, 0), @notes.size)..] }
}

// The next answer, without the keys that have been taken out of it.
spec fn ComingAnswers.next(self, early_keys: [List<u8>]) -> Said {
  if @notes.size == 0 { :same } else { without_first(@notes[0].said, early_keys.size) }
}

spec fn ComingAnswers.can_restore(self, early_keys: [List<u8>]) -> Bool {
  @notes.size > 0 and early_keys.is_prefix_of(first_list(@notes[0].said))
}

// These bytes, and those that come later, spell the answers that are coming.
spec fn is_stream(bytes: [u8], early_keys: [List<u8>], coming: ComingAnswers) -> Bool {
  opaque

  if coming.notes.size == 0 {
    return bytes.size == 0 and coming.later.size == 0 and early_keys.size == 0
  }

  record = spelling(coming.next(early_keys))
  are_sendable(coming.notes)
    and coming.can_restore(early_keys)
    and record.size <= 1 << 56
    and bytes + coming.later == framed(record) + stream_of(coming.notes[1..])
}

spec fn is_unfinished(bytes: [u8], early_keys: [List<u8>], coming: ComingAnswers) -> Bool {
  opaque

  coming.notes.size == 0 or bytes.size < framed(spelling(coming.next(early_keys))).size
}

// With this piece, it has all of the stream but the bytes that come later.
pub spec fn Inbox.awaits(self, piece: [u8], coming: ComingAnswers) -> Bool {
  is_stream(@partial + piece, @early_keys, coming)
}

// It has all but the bytes that come later, and has passed on every answer that's whole.
pub spec fn Inbox.is_waiting_for(self, coming: ComingAnswers) -> Bool {
  is_stream(@partial, @early_keys, coming) and is_unfinished(@partial, @early_keys, coming)
}

proof fn plain_stream(bytes: [u8], coming: ComingAnswers) {
  require are_sendable(coming.notes) and bytes + coming.later == stream_of(coming.notes)
  claim is_stream(bytes, [], coming)
}

proof fn next_answer_comes_first(bytes: [u8], early_keys: [List<u8>], coming: ComingAnswers) {
  require is_stream(bytes, early_keys, coming)

  spec record = spelling(coming.next(early_keys))
  spec size = framed(record).size
  claim begins_with(bytes, record)
  claim is_unfinished(bytes, early_keys, coming) == (bytes.size < size)
  claim bytes.size == 0
    or (coming.can_restore(early_keys) and wire.is_valid(coming.next(early_keys)))
  claim if bytes.size >= size { is_stream(bytes[size..], [], coming.after(1)) }

  if coming.notes.size > 0 and bytes.size >= size { plain_stream(bytes[size..], coming.after(1)) }
}

proof fn shedding_keeps_stream(
  before: Inbox,
  after: Inbox,
  coming: ComingAnswers,
  start: [u8],
  used: Int,
) {
  spec expected = coming.next(before.early_keys)
  spec record = spelling(expected)
  spec body = leb128.encoding(record.size).size
  spec count = after.early_keys.size - before.early_keys.size
  spec size = record.size - used + start.size

  require before.is_waiting_for(coming)
    and 0 <= used <= before.partial.size - body
    and 0 <= size <= 1 << 56
  require 0 < count <= first_list(expected).size
    and after.early_keys == before.early_keys + first_list(expected)[..count]
  require used <= record.size and spelling(without_first(expected, count)) == start + record[used..]
  require after.partial == leb128.encoding(size) + start + before.partial[body + used..]

  claim after.is_waiting_for(coming)

  prove coming.can_restore(after.early_keys)
  prove coming.next(after.early_keys) == without_first(expected, count)
}

// The other side has begun more answers, and has then sent a piece.
pub proof fn more_is_coming(
  inbox: Inbox,
  before: ComingAnswers,
  more: [Note],
  piece: [u8],
  after: ComingAnswers,
) {
  require inbox.is_waiting_for(before) and are_sendable(more)
  require after.notes == before.notes + more
    and piece + after.later == before.later + stream_of(more)
  claim inbox.awaits(piece, after) and if piece.size == 0 { inbox.is_waiting_for(after) }

  if before.notes.size == 0 {
    plain_stream(inbox.partial + piece, after)
  } else {
    streams_join(before.notes[1..], more)
  }
}

pub proof fn early_keys_are_coming(inbox: Inbox, piece: [u8], coming: ComingAnswers) {
  require inbox.awaits(piece, coming)
  claim every key in inbox.early_keys {
    coming.notes.size > 0 and coming.notes[0].said is :findings(found) and found.only_here.has(key)
  }
}
