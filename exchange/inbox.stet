// Puts the other side's records together from the pieces of its stream.

import cursor
import leb128
import ./records { begins_with, framed, next_record }
import ./refusal { Refusal }
import ./said as meaning { Note, Said }
import ./wire {
  Heard, are_sendable, first_list, spelling, spells, stream_of, streams_join, without_first,
}

part proofs/inbox

// Once this much of a record has arrived, it's worth reading the keys that it has so far.
const min_shed = 4096

pub type Inbox {
  partial: List<u8> = [],  // The start of a record whose end hasn't arrived.

  // Findings can have every key of a map, so their keys are taken out of `partial` as they arrive.
  pub readonly early_keys: List<List<u8>> = [],
}

pub fn Inbox.new() -> Inbox { Inbox {} }

// Calls `hear` with each answer that a piece completes, after the number of those before it, and
// with a record that spells it, unless it's findings. `coming` is only there for proofs.
pub inline fn Inbox.receive(
  edit self,
  piece: [u8],
  coming: ProofOnly<ComingAnswers>,
  hear: fn(Int, take Heard, [u8]) fails Refusal,
) fails Refusal {
  spec is_expected = @awaits(piece, coming)
  @partial.extend(piece)
  var input = cursor.new(@partial), count = 0
  loop {
    invariant 0 <= count <= @partial.size - input.rest.size
      and input.rest == @partial[@partial.size - input.rest.size..]
    invariant if is_expected { is_stream(input.rest, @early_keys, coming.after(count)) }
    decreases input.rest.size

    expected: ProofOnly<Said> = proof_only(coming.after(count).next(@early_keys))
    proof if is_expected {
      next_answer_comes_first(input.rest, @early_keys, coming.after(count))
    }

    record = next_record(edit input, proof_only(spelling(expected))) else break
    prove if is_expected {
      count < coming.notes.size
        and coming.after(count).after(1) == coming.after(count + 1)
        and coming.after(count).notes[0] == coming.notes[count]
    }

    proof wire.starts_tell_kind(expected, record)
    if record == wire.same {
      hear(count, :same, record)
    } else if take wire.read(record, expected) is some(answer) {
      whole = restored(answer, edit @early_keys, proof_only(coming.after(count)))

      hear(count, whole, record)
    } else {
      respelled = wire.respell(record) else fail :invalid
      answer = wire.read(respelled) else fail :invalid
      hear(count, restored(answer, edit @early_keys, coming), respelled)
    }

    count += 1
  }

  @keep_last(input.rest.size, proof_only(coming.after(count)))
}

// Forgets the records that have been read, which leaves `size` bytes.
fn Inbox.keep_last(edit self, size: Size, coming: ProofOnly<ComingAnswers>) {
  spec rest = (old @partial)[old @partial.size - size..]
  require size <= @partial.size
  claim if is_stream(rest, old @early_keys, coming)
      and is_unfinished(rest, old @early_keys, coming) {
    @is_waiting_for(coming)
  }

  @partial.remove_range(0, @partial.size - size)
  if @partial.size >= min_shed { @shed_keys(coming) }
}

// Leaves `partial` as it would be if its record had never had the keys that it has so far.
fn Inbox.shed_keys(edit self, coming: ProofOnly<ComingAnswers>) {
  spec is_expected = (old self).is_waiting_for(coming) and old @partial.size > 0
  claim if is_expected { @is_waiting_for(coming) }

  spec before = self
  proof if is_expected {
    records.size_reads_back(@partial, spelling(coming.next(@early_keys)))
  }

  var body = 0
  size = Size.of(leb128.read(@partial, edit body) else return) else return
  if size <= @partial.size - body { return }  // It's finished.
  expected: ProofOnly<Said> = proof_only(coming.next(@early_keys))

  (start, used) = wire.shed_keys(@partial[body..], edit @early_keys, expected) else return

  var replacement = List<u8>()
  leb128.put(edit replacement, u64(size - used + start.size))
  spec new_start = start
  replacement.append(start)
  @partial.replace_range(0, body + used, replacement)
  proof if is_expected { shedding_keeps_stream(before, self, coming, new_start, used) }
}

fn restored(
  take answer: Heard,
  edit early_keys: List<List<u8>>,
  coming: ProofOnly<ComingAnswers>,
) -> Heard {
  claim if answer is :findings(_) { result is :findings(_) } else { result.said() == answer.said() }
  claim if coming.can_restore(old early_keys) and answer.said() == coming.next(old early_keys) {
    result.said() == coming.notes[0].said and early_keys.size == 0
  }

  if not early_keys.is_empty() and edit answer is :findings(found) {
    later = replace(edit found.only_here, early_keys.take())
    found.only_here.append(later)
  }

  answer
}
