// What the two sides send each other. One asks about a range and the other answers. An answer that
// describes the range raises new questions, which the first side answers in its turn.
//
// These types define the format, and wire.stet reads and writes it.

import bytes { Bytes }
import ../map/entry { Fingerprint }
import ./differences { Differences }

// More parts would save messages, and fewer would save bytes.
pub const part_count = 16

pub type PartNumber = Int where 0 <= it < part_count

// A range with more entries than this is split instead.
pub const max_listed = 32

// Only answers are sent. They name no range, since both sides work out the same questions.
pub type Answer =
  | same
  | split(Split)
  | listing(Listing)
  | findings(Differences)  // These are as the side that answers sees them.

pub Answer is Bytes

// Each cut is where one part ends and the next starts.
pub data Split { cuts: List<List<u8>>, fingerprints: List<Fingerprint> }
  where cuts.size == part_count - 1 and fingerprints.size == part_count

// An entry's fingerprint stands in for its value, which may be large.
pub data Listed { key: List<u8>, fingerprint: Fingerprint }

pub type Listing = List<Listed> where it.size <= max_listed
