// Checks that messages arrive intact and in turn.
//
// The two sides take turns, and each message ends with a checksum that also covers all the messages
// before it, so that one which is damaged or out of turn is noticed.

import sha256
import ./outbox { Outbox }

const checksum_size = 8

// The chain of checksums starts from this, so two versions of the format refuse each other.
const format_version: u64 = 1

// The most bytes that a message may have. It needs room for the checksum, and one byte more.
pub type MessageLimit = Int where it > checksum_size

pub type Link {
  pub readonly limit: MessageLimit,
  latest: u64 = format_version,  // The checksum of the latest message, in either direction.
  last_received: u64? = none,
}

pub fn Link.new(limit: MessageLimit) -> Link { Link { limit } }

// Returns how many bytes of the stream fit in a message.
pub fn Link.room(self) -> Int { @limit - checksum_size }

// The part of the stream that a message carries.
pub spec fn piece_of(message: [u8]) -> [u8] { message[..max(message.size - checksum_size, 0)] }

pub spec fn Link.is_next(self, message: [u8]) -> Bool {
  checksum_in(message) == checksum(@latest, piece_of(message))
}

pub spec fn Link.is_after(self, message: [u8]) -> Bool { checksum_in(message) == @latest }

pub spec fn Link.is_new(self) -> Bool { @latest == format_version }

// The latest message was the other side's.
pub spec fn Link.has_received_latest(self) -> Bool { @last_received == @latest }

pub spec fn is_first(message: [u8]) -> Bool {
  checksum_in(message) == checksum(format_version, piece_of(message))
}

pub spec fn follows(reply: [u8], message: [u8]) -> Bool {
  checksum_in(message) is some(latest) and checksum_in(reply) == checksum(latest, piece_of(reply))
}

// Returns the next message, which has as much of the outbox as fits.
pub fn Link.send(edit self, edit outbox: Outbox) -> List<u8> {
  claim result.size == min(@limit, (old outbox).waiting().size + checksum_size)
  claim piece_of(result) + outbox.waiting() == (old outbox).waiting()
  claim outbox.gone == old outbox.gone + piece_of(result)

  // The other side accepts it, if the two have seen the same messages so far.
  claim (old self).is_next(result) and @is_after(result)

  var message = outbox.take_piece(@room(), checksum_size)
  @latest = checksum(@latest, message)
  message.put_le64(@latest)
  message
}

// Returns a message's piece of the other side's stream, or none if it's damaged or out of turn.
pub fn Link.receive(edit self, message: [u8]) -> [u8]? {
  from message
  claim (result is not none) == (old self).is_next(message)
  claim if result is some(piece) {
    piece == piece_of(message) and @is_after(message) and @has_received_latest()
  } else {
    identical(self, old self)
  }

  sent = try checksum_in(message)
  piece = message[..message.size - checksum_size]
  if sent != checksum(@latest, piece) { return none }
  @latest = sent
  @last_received = sent
  piece
}

// Returns whether it's the message that this side's latest one replied to.
pub fn Link.is_repeat(self, message: [u8]) -> Bool {
  @last_received is some(last) and last != @latest and checksum_in(message) == last
}

fn checksum_in(message: [u8]) -> u64? { message.le64(message.size - checksum_size) }

fn checksum(previous: u64, piece: [u8]) -> u64 {
  claim never panics
  claim terminates

  var hasher = sha256.Sha256.new()
  hasher.add(previous.le_bytes())
  hasher.digest_with(piece).load_le64(0)
}
