// The records that a side has yet to send. They make one stream, each after its size, and a message
// has the next piece of that stream. So no key is too long for any limit.

import leb128

pub type Outbox { stream: List<u8> = [], sent: Size = 0 } where sent <= stream.size

pub fn Outbox.new() -> Outbox { Outbox {} }

pub fn Outbox.is_empty(self) -> Bool { @sent == @stream.size }

pub inline fn Outbox.queue(edit self, record: [u8]) {
  leb128.put(edit @stream, u64(record.size))
  @stream.extend(record)
}

// Removes as much of the stream as fits in `room`, and returns it with `spare` bytes of capacity.
pub fn Outbox.take_piece(edit self, room: Int, spare: Size) -> List<u8> {
  require room > 0
  claim result.size <= room

  size = min(room, @stream.size - @sent)
  var piece = List<u8>()
  piece.reserve_exact(size + spare)
  piece.extend(@stream[@sent..@sent + size])
  @sent += size

  // Waiting until most of the stream has gone keeps this from moving the same bytes many times.
  if @sent >= 3 * (@stream.size - @sent) {
    sent = replace(edit @sent, 0)
    @stream.remove_range(0, sent)
  }

  piece
}
