// Messages that a faulty peer could send, which no side would make.

import sha256

// The first message of an exchange follows on from the format's version.
pub const before_opening: [u8; 8] = u64(2).le_bytes()

pub fn without_checksum(message: [u8]) -> [u8] { message[..message.size - 8] }

// Returns a message with this body, and the right checksum to follow `previous`.
pub fn forged(previous: [u8], body: [u8]) -> List<u8> {
  concat([body, sha256.sha256(concat([previous.last_items(8), body]))[..8]])
}
