// Puts the other side's records together from the pieces of its stream.

// Messages come from outside, so no index or sum may be left to fail at run time.
must only panic explicitly

import cursor
import leb128
import ./refusal { Refusal }
import ./wire { Heard }

// Once this much of a record has arrived, it's worth reading the keys that it has so far.
const min_shed = 4096

pub type Inbox {
  partial: List<u8> = [],  // The start of a record whose end hasn't arrived.

  // Findings can have every key of a map, so their keys are taken out of `partial` as they arrive.
  early_keys: List<List<u8>> = [],
}

pub fn Inbox.new() -> Inbox { Inbox {} }

// Calls `hear` with each answer that a piece completes, and with a record that spells it, unless
// it's findings.
pub inline fn Inbox.receive(edit self, piece: [u8], hear: fn(take Heard, [u8]) fails Refusal)
    fails Refusal {
  @partial.extend(piece)
  var input = cursor.new(@partial)
  while not input.is_at_end() {
    record = input.length_prefixed() catch error {
      if error.kind == :truncated { break }
      fail :invalid
    }

    if record == wire.same {
      hear(:same, record)
    } else if take wire.read(record) is some(answer) {
      hear(restored(answer, edit @early_keys), record)
    } else {
      respelled = wire.respell(record) else fail :invalid
      hear(restored(wire.read(respelled) else fail :invalid, edit @early_keys), respelled)
    }
  }

  used = input.position()
  @partial.remove_range(0, used)
  if @partial.size >= min_shed { @shed_keys() }
}

// Leaves `partial` as it would be if its record had never had the keys that it has so far.
fn Inbox.shed_keys(edit self) {
  var body = 0
  size = Size.of(leb128.read(@partial, edit body) else return) else return
  (start, used) = wire.shed_keys(@partial[body..], edit @early_keys, proof_only(:same)) else return

  var replacement = List<u8>()
  leb128.put(
    edit replacement,
    u64.of(size - used + start.size) else panic("the record is unfinished"),
  )
  replacement.append(start)
  @partial.replace_range(0, body + used, replacement)
}

fn restored(take answer: Heard, edit early_keys: List<List<u8>>) -> Heard {
  if not early_keys.is_empty() and edit answer is :findings(found) {
    later = replace(edit found.only_here, early_keys.take())
    found.only_here.append(later)
  }

  answer
}
