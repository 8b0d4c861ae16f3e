// Checks that messages arrive intact and in turn, and that they were made for this exchange.
//
// The two sides take turns, and each message ends with a checksum that also covers all the messages
// before it, so that one which is damaged or out of turn is noticed.
//
// Each side sends its id ahead of its stream, in as many messages as that takes. A message that
// follows the whole id has a checksum that covers it, so it can't be left over from another
// exchange. Until such an answer arrives, all that a side has heard may be old.

import sha256
import ./outbox { Outbox }

const checksum_size = 8
const id_size = 8

// The chain of checksums starts from the version and the topic, so two links that differ in either
// refuse each other's first message, however short it is.
const format_version: u64 = 2

// What a link is for. A sync's topic is the role of the side that starts it.
pub table Topic | number: u8 {
  exchange      | 0
  lead          | 1
  follow        | 2
  merge         | 3
}

fn Topic.seed(self) -> u64 { format_version | (u64(@number) << 32) }

// The most bytes that a message may have. It needs room for the checksum, and one byte more.
pub type MessageLimit = Int where it > checksum_size

type IdBytes = Int where 0 <= it <= id_size

// How far one side's id has got. It's answered by the other side's next message after its end.
pub data IdProgress { bytes_left: IdBytes = id_size, is_answered: Bool = false }

pub type Link {
  pub readonly limit: MessageLimit,
  pub readonly id: [u8; id_size],
  pub readonly own_id: IdProgress = IdProgress {},
  pub readonly their_id: IdProgress = IdProgress {},
  latest: u64,  // The checksum of the latest message, in either direction.
  last_received: u64? = none,

  // All that its messages have held, apart from their checksums.
  pub readonly sent: ProofOnly<List<u8>> = proof_only([]),
}
  claim @sent.first_items(id_size) == @id[..id_size - @own_id.bytes_left]

pub fn Link.new(limit: MessageLimit, id: u64, topic: Topic = :exchange) -> Link {
  Link { limit, id: id.le_bytes(), latest: topic.seed() }
}

// Returns how many bytes of the stream fit in the next message.
pub fn Link.room(self) -> Int { max(@limit - checksum_size - @own_id.bytes_left, 0) }

pub fn Link.has_sent_id(self) -> Bool { @own_id.bytes_left == 0 }

pub fn Link.are_ids_answered(self) -> Bool { @own_id.is_answered and @their_id.is_answered }

// Returns whether a message has nothing but its checksum.
pub fn is_empty(message: [u8]) -> Bool { message.size <= checksum_size }

pub spec fn body_of(message: [u8]) -> [u8] { message[..max(message.size - checksum_size, 0)] }

// The part of the stream that a message carries, if its sender's id had got this far.
pub spec fn IdProgress.piece_of(self, message: [u8]) -> [u8] {
  body_of(message)[min(@bytes_left, body_of(message).size)..]
}

// The id's own side has sent this message.
pub spec fn IdProgress.after(self, message: [u8]) -> IdProgress {
  IdProgress { ..self, bytes_left: max(@bytes_left - body_of(message).size, 0) }
}

// The other side has sent a message.
pub spec fn IdProgress.after_reply(self) -> IdProgress {
  IdProgress { ..self, is_answered: @bytes_left == 0 }
}

pub spec fn Link.is_next(self, message: [u8]) -> Bool {
  checksum_in(message) == checksum(@latest, body_of(message))
}

// It has sent its whole id, and this is the next message, so that can't be left over.
pub spec fn Link.is_reply_to_id(self, message: [u8]) -> Bool {
  @id[..].is_prefix_of(@sent) and @is_next(message)
}

pub spec fn Link.is_after(self, message: [u8]) -> Bool { checksum_in(message) == @latest }

pub spec fn Link.is_new(self, topic: Topic) -> Bool {
  @latest == topic.seed() and @own_id == IdProgress {} and @their_id == IdProgress {}
}

// The latest message was the other side's.
pub spec fn Link.has_received_latest(self) -> Bool { @last_received == @latest }

pub spec fn is_first(message: [u8], topic: Topic) -> Bool {
  checksum_in(message) == checksum(topic.seed(), body_of(message))
}

pub spec fn follows(reply: [u8], message: [u8]) -> Bool {
  checksum_in(message) is some(latest) and checksum_in(reply) == checksum(latest, body_of(reply))
}

// Returns the next message, which has as much of the id and then of the outbox as fits.
pub fn Link.send(edit self, edit outbox: Outbox) -> List<u8> {
  spec piece = (old @own_id).piece_of(result)

  claim result.size
    == min(@limit, old @own_id.bytes_left + (old outbox).waiting().size + checksum_size)
  claim piece + outbox.waiting() == (old outbox).waiting()
  claim outbox.gone == old outbox.gone + piece
  claim @own_id == (old @own_id).after(result) and @their_id == (old @their_id).after_reply()
  claim @id == old @id and @sent == old @sent + body_of(result)

  // The other side accepts it, if the two have seen the same messages so far.
  claim (old self).is_next(result) and @is_after(result)

  id_part = @id[id_size - @own_id.bytes_left..].first_items(@limit - checksum_size)
  var message = outbox.take_piece(id_part, @room(), checksum_size)
  @own_id.bytes_left -= id_part.size
  @their_id.is_answered = @their_id.bytes_left == 0
  @sent = proof_only(@sent + message)
  @latest = checksum(@latest, message)
  message.put_le64(@latest)
  message
}

// Returns a message's piece of the other side's stream, or none if it's damaged or out of turn.
pub fn Link.receive(edit self, message: [u8]) -> [u8]? {
  from message
  claim (result is not none) == (old self).is_next(message)
  claim if result is some(piece) {
    piece == (old @their_id).piece_of(message)
      and @is_after(message)
      and @has_received_latest()
      and @their_id == (old @their_id).after(message)
      and @own_id == (old @own_id).after_reply()
  } else {
    identical(self, old self)
  }

  sent = try checksum_in(message)
  body = message[..message.size - checksum_size]
  if sent != checksum(@latest, body) { return none }
  @latest = sent
  @last_received = sent
  @own_id.is_answered = @has_sent_id()

  // Their id has done its work in the checksum, so there's no need to keep it.
  id_bytes = min(@their_id.bytes_left, body.size)
  @their_id.bytes_left -= id_bytes
  body[id_bytes..]
}

// Returns whether it's the message that this side's latest one replied to.
pub fn Link.is_repeat(self, message: [u8]) -> Bool {
  @last_received is some(last) and last != @latest and checksum_in(message) == last
}

// Returns whether it's the first message of a link with this topic.
pub fn opens(message: [u8], topic: Topic) -> Bool {
  claim result == is_first(message, topic)

  sent = checksum_in(message) else return false
  sent == checksum(topic.seed(), message[..message.size - checksum_size])
}

fn checksum_in(message: [u8]) -> u64? { message.le64(message.size - checksum_size) }

fn checksum(previous: u64, body: [u8]) -> u64 {
  claim never panics
  claim terminates

  var hasher = sha256.Sha256.new()
  hasher.add(previous.le_bytes())
  hasher.digest_with(body).load_le64(0)
}
