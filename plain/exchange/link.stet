// Carries records of any size in messages of a limited size.
//
// Each side sends a stream of records, and a message has the next piece of that stream. So no key
// is too long for any limit. The two sides take turns, and each message ends with a checksum that
// also covers all the messages before it, so that one which is damaged or out of turn is noticed.
//
// A stream starts with its side's id. Only a message that follows all of that is sure to be new.

import cursor
import sha256
import ./refusal { Refusal }

const checksum_size = 8
const id_size = 8

// The chain of checksums starts from this and a topic, so two versions of the format refuse each
// other, and so do two topics.
const format_version: u64 = 2

// The most bytes that a message may have. It needs room for the checksum, and one byte more.
pub type MessageLimit = Int where it > checksum_size

pub type Link {
  pub readonly limit: MessageLimit,
  unsent: Deque<u8>,
  partial: List<u8> = [],  // The start of a record whose end hasn't arrived.
  latest: u64,             // The checksum of the latest message, in either direction.
  last_received: u64? = none,

  // How much of each stream has been carried, and how much of that a later message has answered.
  bytes_sent: Int = 0,
  bytes_received: Int = 0,
  sent_and_answered: Int = 0,
  received_and_answered: Int = 0,
}

pub fn Link.new(limit: MessageLimit, id: u64, topic: u8 = 0) -> Link {
  latest = format_version + u64(topic) * 0x1_0000_0000
  Link { limit, unsent: Deque.of(copy id.le_bytes()[..]), latest }
}

pub fn Link.is_own_id_answered(self) -> Bool { @sent_and_answered >= id_size }

pub fn Link.are_ids_answered(self) -> Bool {
  @is_own_id_answered() and @received_and_answered >= id_size
}

pub fn Link.backlog(self) -> Size { @unsent.size }

pub fn Link.queue(edit self, record: [u8]) {
  var framed = List<u8>()
  cursor.put_length_prefixed(edit framed, record)
  for byte in framed { @unsent.push_back(byte) }
}

// Returns the next message, which has as much of the backlog as fits.
pub fn Link.send(edit self) -> List<u8> {
  claim result.size == min(@limit, (old self).backlog() + checksum_size)
  claim result[..result.size - checksum_size] + @unsent.items() == (old @unsent).items()

  var message = List<u8>()
  while message.size < @limit - checksum_size and @unsent.pop_front() is some(byte) {
    invariant message + @unsent.items() == (old @unsent).items()

    message.push(byte)
  }

  @bytes_sent += message.size
  @received_and_answered = @bytes_received
  @latest = checksum(@latest, message)
  message.put_le64(@latest)
  message
}

// Returns the records that a message completes.
pub fn Link.receive(edit self, message: [u8]) -> List<List<u8>> fails Refusal {
  claim succeeds or fails :invalid or identical(self, old self)

  sent = checksum_in(message) else fail :damaged
  piece = message[..message.size - checksum_size]
  if sent != checksum(@latest, piece) { fail :damaged }

  @latest = sent
  @last_received = sent
  @sent_and_answered = @bytes_sent
  for byte in piece {
    if @bytes_received >= id_size { @partial.push(byte) }
    @bytes_received += 1
  }

  take_records(edit @partial)
}

pub fn is_empty(message: [u8]) -> Bool { message.size == checksum_size }

// Returns whether it's the message that this side's latest one replied to.
pub fn Link.is_repeat(self, message: [u8]) -> Bool {
  @last_received is some(last) and last != @latest and checksum_in(message) == last
}

// Removes the whole records from the start of a stream.
fn take_records(edit stream: List<u8>) -> List<List<u8>> fails Refusal {
  var records = List<List<u8>>(), input = cursor.new(stream)
  while not input.is_at_end() {
    record = input.length_prefixed() catch error {
      if error.kind == :truncated { break }
      fail :invalid
    }

    records.push(record)
  }

  used = input.position()
  stream.remove_range(0, used)
  records
}

fn checksum_in(message: [u8]) -> u64? { message.le64(message.size - checksum_size) }

fn checksum(previous: u64, piece: [u8]) -> u64 {
  var hasher = sha256.Sha256.new()
  hasher.add(previous.le_bytes())
  hasher.digest_with(piece).load_le64(0)
}
