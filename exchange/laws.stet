// Laws about a whole exchange. This file is only here for its proofs.
//
// `play` runs two Exchanges against each other, as a caller would, so the laws cover their queues,
// their encoding and every limit.

import ../map/entry { Entry, is_ascending }
import ../map/fingerprints { batches_are_right }
import ../map/range_map { RangeMap }
import ./answer as answers { part_count }
import ./differences { Differences, Way }
import ./exchange as exchanges { Exchange }
import ./inbox as inboxes { ComingAnswers }
import ./link as links { Link, MessageLimit, Topic, body_of }
import ./refusal { Refusal }
import ./said as meaning {
  Bounds, Mention, Note, Query, describes, fingerprint_of, is_comparison, is_held, is_listed, lists,
  queries_of, raised, raised_by, raised_join, reports, stands_for,
}
import ./side as sides { Side, opening_if }
import ./wire { findings_size, stream_of, streams_join }

part proofs/turns, proofs/talk, proofs/so_far

// Runs an exchange between two maps that don't change, and returns what each side finds.
pub fn play(
  first: RangeMap,
  second: RangeMap,
  first_limit: MessageLimit,
  second_limit: MessageLimit,
  first_id: u64,
  second_id: u64,
) -> (Differences?, Differences?) fails Refusal {
  // It comes to an end on both sides, and no message is refused.
  claim terminates
  claim never panics except [findings_size]
  claim succeeds and result.0 is not none and result.1 is not none

  // Every difference is real, and only a collision can hide one.
  claim if succeeds and batches_are_right() and result is (some(mine), some(theirs)) {
    mine.are_real(first, second)
      and theirs.are_real(second, first)
      and if never_collide(first.contents(), second.contents()) {
        mine.are_complete(first, second) and theirs.are_complete(second, first)
      }
  }

  (started, opening) = Exchange.start(first, first_limit, first_id)
  var starter = started, joiner = Exchange.join(second_limit, second_id), message = opening
  proof opening_is_in_step(starter, first.contents(), joiner, second.contents(), message, :exchange)
  loop {
    // Each side has heard a start of what the other has said, and all of that is true of its map.
    invariant are_in_step(starter, first.contents(), joiner, second.contents(), message)
    decreases (
      answers_left(starter, first, joiner, second),
      bytes_left(starter, joiner),
      pieces_in(message),
    )

    proof answers_run_out(starter.side, first.contents(), joiner.side, second.contents())
    reply = deliver(message, starter, first, edit joiner, second) else break
    message = deliver(reply, joiner, second, edit starter, first) else break
  }

  prove have_finished(starter, first.contents(), joiner, second.contents())
  proof findings_are_right(starter.side, first, joiner.side, second)
  proof findings_are_right(joiner.side, second, starter.side, first)
  (copy starter.differences(), copy joiner.differences())
}

// Runs an exchange between two maps that don't change, but stops after `count` messages, and
// returns each side's differences so far.
pub fn play_until(
  count: Size,
  first: RangeMap,
  second: RangeMap,
  limits: (MessageLimit, MessageLimit),
  ids: (u64, u64),
) -> (Differences, Differences) fails Refusal {
  claim succeeds
  claim if succeeds and batches_are_right() {
    result.0.are_real(first, second) and result.1.are_real(second, first)
  }

  (started, opening) = Exchange.start(first, limits.0, ids.0)
  var starter = started, joiner = Exchange.join(limits.1, ids.1), message = opening
  proof opening_is_in_step(starter, first.contents(), joiner, second.contents(), message, :exchange)
  var left = count
  loop {
    // The two sides are in step, as in `play`, wherever it stops.
    invariant are_in_step(starter, first.contents(), joiner, second.contents(), message)

    proof both_are_well_informed(starter, first.contents(), joiner, second.contents(), message)
    if left == 0 { break }
    reply = deliver(message, starter, first, edit joiner, second) else break
    proof both_are_well_informed(joiner, second.contents(), starter, first.contents(), reply)
    if left == 1 { break }
    message = deliver(reply, joiner, second, edit starter, first) else break
    left -= 2
  }

  (mine, theirs) = (starter.differences_so_far(), joiner.differences_so_far())
  proof found_so_far_are_real(mine, starter, first, joiner, second)
  proof found_so_far_are_real(theirs, joiner, second, starter, first)
  (mine, theirs)
}

// Passes a message to `receive`. Only the proof looks at its sender.
fn deliver(
  message: [u8],
  _sender: Exchange,
  _theirs: RangeMap,
  edit receiver: Exchange,
  map: RangeMap,
) -> List<u8>? fails Refusal {
  proved require are_in_step(_sender, _theirs.contents(), receiver, map.contents(), message)
  claim terminates
  claim never panics except [findings_size]
  claim succeeds
    and if result is some(reply) {
      are_in_step(receiver, map.contents(), _sender, _theirs.contents(), reply)
        and has_got_further(_sender, old receiver, message, receiver, reply)
    } else {
      have_finished(receiver, map.contents(), _sender, _theirs.contents())
    }

  receiver.coming = proof_only(coming_to(receiver, _sender))
  spec before = receiver
  proof message_is_expected(_sender, _theirs.contents(), before, map.contents(), message)
  reply = receiver.receive(map, message)
  proof turn_keeps_step(
    _sender,
    _theirs.contents(),
    before,
    map.contents(),
    message,
    receiver,
    reply,
  )
  reply
}

// No range has the same fingerprint in both maps unless it has the same entries, and nor does a
// key.
pub spec fn never_collide(one: [Entry], other: [Entry]) -> Bool {
  opaque

  (every range: Bounds {
    if fingerprint_of(range.entries_of(one)) == fingerprint_of(range.entries_of(other)) {
      range.entries_of(one) == range.entries_of(other)
    }
  })
    and every mine in one {
      every theirs in other {
        if mine.key == theirs.key and fingerprint_of([mine]) == fingerprint_of([theirs]) {
          mine == theirs
        }
      }
    }
}
