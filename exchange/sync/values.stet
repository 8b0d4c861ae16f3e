// How values are sent. Each is a record of a side's stream, which is empty if the map lacks the
// key, and is otherwise a 1 and then the value. They name no key, since both sides have the same
// list of those.

import cursor
import ../outbox { Outbox }
import ../refusal { Refusal }

// What a map has under a key.
pub type Value = List<u8>?

const is_present: u8 = 1

// The outbox gets a copy of the whole value, so a later change to the map can't tear it.
pub fn put_value(edit outbox: Outbox, value: [u8]?) {
  bytes = value else return outbox.begin_record(0)
  outbox.begin_record(1 + bytes.size)
  outbox.extend([is_present])
  outbox.extend(bytes)
}

// Puts the other side's values together from the pieces of its stream.
pub type Arrivals {
  pub readonly values: List<Value> = [],
  partial: List<u8> = [],  // The start of a record whose end hasn't arrived.
}

pub fn Arrivals.new() -> Arrivals { Arrivals {} }

// Fails if the stream isn't made of values, or goes on after `count` of them.
pub fn Arrivals.receive(edit self, piece: [u8], count: Size) fails Refusal {
  @partial.extend(piece)
  var input = cursor.new(@partial)
  while not input.is_at_end() {
    if @values.size >= count { fail :invalid }
    record = input.length_prefixed() catch error {
      if error.kind == :truncated { break }
      fail :invalid
    }

    @values.push(value_in(record))
  }

  @partial.remove_range(0, @partial.size - input.rest.size)
}

pub fn Arrivals.take_values(edit self) -> List<Value> { @values.take() }

fn value_in(record: [u8]) -> Value fails Refusal {
  if record.is_empty() { return none }
  if record[0] != is_present { fail :invalid }
  record[1..]
}
