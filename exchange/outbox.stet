// The records that a side has yet to send. They make one stream, each after its size, and a message
// has the next piece of that stream. So no key is too long for any limit.

import leb128
import ./records { framed }

pub type Outbox {
  stream: List<u8> = [],
  sent: Size = 0,
  pub readonly gone: ProofOnly<List<u8>> = proof_only([]),  // All that has ever been sent.
} where sent <= stream.size

pub fn Outbox.new() -> Outbox { Outbox {} }

// The part of the stream that hasn't been sent.
pub spec fn Outbox.waiting(self) -> [u8] { @stream[@sent..] }

// It's as it was, with these bytes added.
pub spec fn Outbox.has_added(self, before: Outbox, bytes: [u8]) -> Bool {
  @waiting() == before.waiting() + bytes and @gone == before.gone
}

pub spec fn copies_of(bytes: [u8], count: Int) -> [u8] {
  if count <= 0 { [] } else { copies_of(bytes, count - 1) + bytes }
}

pub fn Outbox.size(self) -> Size { @stream.size - @sent }

pub inline fn Outbox.queue(edit self, record: [u8]) {
  claim @has_added(old self, framed(record))

  @begin_record(record.size)
  @extend(record)
}

pub inline fn Outbox.queue_copies(edit self, record: [u8], count: Int) {
  claim @has_added(old self, copies_of(framed(record), count))

  for done in 0..count {
    invariant @has_added(old self, copies_of(framed(record), done))

    @queue(record)
  }
}

// The record's bytes have to follow, by `extend`.
pub inline fn Outbox.begin_record(edit self, size: Size) {
  claim @has_added(old self, leb128.encoding(size))

  leb128.put(edit @stream, u64(size))
}

pub inline fn Outbox.extend(edit self, bytes: [u8]) {
  claim @has_added(old self, bytes)

  @stream.extend(bytes)
}

// Removes as much of the stream as fits in `room`, and returns it after `front`, with `spare` bytes
// of capacity.
pub fn Outbox.take_piece(edit self, front: [u8], room: Int, spare: Size) -> List<u8> {
  spec piece = (old self).waiting().first_items(room)

  require room >= 0
  claim result == front + piece
  claim piece + @waiting() == (old self).waiting() and @gone == old @gone + piece

  size = min(room, @stream.size - @sent)
  var bytes = List<u8>()
  bytes.reserve_exact(front.size + size + spare)
  bytes.extend(front)
  bytes.extend(@stream[@sent..@sent + size])
  @sent += size
  @gone = proof_only(@gone + bytes[front.size..])

  // Waiting until most of the stream has gone keeps this from moving the same bytes many times.
  if @sent >= 3 * (@stream.size - @sent) {
    sent = replace(edit @sent, 0)
    @stream.remove_range(0, sent)
  }

  bytes
}
