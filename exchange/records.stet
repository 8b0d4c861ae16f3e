// A side's stream is made of records, each after its size. This cuts one off the start of a stream.

import cursor { Cursor }
import leb128
import ./refusal { Refusal }

part proofs/records

pub spec fn framed(record: [u8]) -> [u8] { leb128.encoding(record.size) + record }

// The bytes have all of this record at their start, or as much of it as has arrived.
pub spec fn begins_with(bytes: [u8], record: [u8]) -> Bool {
  record.size <= 1 << 56
    and (bytes.is_prefix_of(framed(record)) or framed(record).is_prefix_of(bytes))
}

// Returns the next record, or none if it hasn't all arrived. `expected` is only there for proofs.
pub inline fn next_record(edit input: Cursor, expected: ProofOnly<List<u8>>) -> [u8]?
    fails Refusal {
  from input
  claim input.rest.size <= old input.rest.size
    and input.rest == (old input.rest)[old input.rest.size - input.rest.size..]
  claim if succeeds { (result is none) == (input.rest.size == old input.rest.size) }
  claim if begins_with(old input.rest, expected) {
    succeeds
      and if result is some(record) {
        record == expected and input.rest.size == old input.rest.size - framed(expected).size
      } else {
        old input.rest.size < framed(expected).size
      }
  }

  proof if begins_with(input.rest, expected) { size_reads_back(input.rest, expected) }
  proof unfold Cursor.length_prefixed
  if input.is_at_end() { return none }
  input.length_prefixed() catch error {
    if error.kind == :truncated { return none }
    fail :invalid
  }
}
