// How values are sent. Each is a record of a side's stream, which is empty if the map lacks the
// key, and is otherwise a 1 and then the value. They name no key, since both sides have the same
// list of those.

import cursor
import ../outbox { Outbox }
import ../records { begins_with, framed, next_record }
import ../refusal { Refusal }

part proofs/values

// What a map has under a key.
pub type Value = List<u8>?

const is_present: u8 = 1

// The outbox gets a copy of the whole value, so a later change to the map can't tear it.
pub fn put_value(edit outbox: Outbox, value: [u8]?) {
  claim outbox.has_added(old outbox, framed(record_of(value)))

  bytes = value else return outbox.begin_record(0)
  outbox.begin_record(1 + bytes.size)
  outbox.extend([is_present])
  outbox.extend(bytes)
}

// Puts the other side's values together from the pieces of its stream.
pub type Arrivals {
  pub readonly values: List<Value> = [],
  partial: List<u8> = [],  // The start of a record whose end hasn't arrived.
}

pub fn Arrivals.new() -> Arrivals { Arrivals {} }

// Fails if the stream isn't made of values, or goes on after `count` of them. `coming` is only
// there for proofs.
pub fn Arrivals.receive(
  edit self,
  piece: [u8],
  count: Size,
  coming: ProofOnly<ComingValues> = no_expectation(),
) fails Refusal {
  spec is_expected = (old self).awaits(piece, coming) and coming.values.size <= count
  claim @values.size <= max(count, old @values.size) and (old @values).is_prefix_of(@values)
  claim if is_expected { succeeds and @is_waiting_for(coming) }

  @partial.extend(piece)
  var input = cursor.new(@partial)
  while not input.is_at_end() {
    invariant if is_expected { is_stream(@values, input.rest, coming) }
    decreases input.rest.size

    if @values.size >= count { fail :invalid }
    proof if is_expected { next_value_comes_first(@values, input.rest, coming) }
    record = next_record(edit input, proof_only(coming.record_at(@values.size))) else break
    @values.push(read_value(record))
  }

  @partial.remove_range(0, @partial.size - input.rest.size)
}

fn no_expectation() -> ProofOnly<ComingValues> { proof_only(ComingValues {}) }

pub fn Arrivals.take_values(edit self) -> List<Value> { @values.take() }

fn read_value(record: [u8]) -> Value fails Refusal {
  if record.is_empty() { return none }
  if record[0] != is_present { fail :invalid }
  record[1..]
}
