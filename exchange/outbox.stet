// The records that a side has yet to send. They make one stream, each after its size, and a message
// has the next piece of that stream. So no key is too long for any limit.

// Messages come from outside, so no index or sum may be left to fail at run time.
must only panic explicitly

import leb128

pub type Outbox { stream: List<u8> = [], sent: Size = 0 } where sent <= stream.size

pub fn Outbox.new() -> Outbox { Outbox {} }

// The part of the stream that hasn't been sent.
pub spec fn Outbox.waiting(self) -> [u8] { @stream[@sent..] }

pub fn Outbox.size(self) -> Size { @stream.size - @sent }

pub inline fn Outbox.queue(edit self, record: [u8]) {
  @begin_record(record.size)
  @extend(record)
}

pub inline fn Outbox.queue_copies(edit self, record: [u8], count: Int) {
  for _ in 0..count { @queue(record) }
}

// The record's bytes have to follow, by `extend`.
pub inline fn Outbox.begin_record(edit self, size: Size) { leb128.put(edit @stream, u64(size)) }

pub inline fn Outbox.extend(edit self, bytes: [u8]) { @stream.extend(bytes) }

// Removes as much of the stream as fits in `room`, and returns it with `spare` bytes of capacity.
pub fn Outbox.take_piece(edit self, room: Int, spare: Size) -> List<u8> {
  require room > 0
  claim result.size == min(room, (old self).waiting().size)
  claim result + @waiting() == (old self).waiting()

  size = min(room, @stream.size - @sent)
  var piece = List<u8>()
  piece.reserve_exact(size + spare)
  piece.extend(@stream[@sent..@sent + size])
  @sent += size

  // Waiting until most of the stream has gone keeps this from moving the same bytes many times.
  if @sent >= 3 * (@stream.size - @sent) {
    sent = replace(edit @sent, 0)
    @stream.remove_range(0, sent)
  }

  piece
}
