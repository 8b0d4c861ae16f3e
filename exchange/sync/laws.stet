// Laws about a whole sync. This file is only here for its proofs.
//
// `play` runs two Syncs against each other, as a caller would, so the laws cover both halves, their
// encoding and every limit.

import ../../map/fingerprints { batches_are_right }
import ../../map/range_map { RangeMap }
import ../differences { Differences, Way }
import ../exchange as exchanges { Exchange }
import ../laws as exchange_laws { never_collide, pieces_in }
import ../link as links { MessageLimit, body_of }
import ../refusal { Refusal }
import ../wire { findings_size }
import ./changes as results { Changes, are_drawn_from, are_made, is_named, settled, value_in }
import ./role { Role }
import ./sync as syncs { Sync, topic_for }
import ./transfer as transfers { Transfer, are_keys_of }
import ./values as streams { ComingValues }

part proofs/turns, proofs/outcome, proofs/so_far

// What a side's map should have under a key after a sync, in the words of README.md.
pub spec fn outcome(role: Role, mine: [u8]?, theirs: [u8]?) -> [u8]? {
  match (role, mine, theirs) {
    (:lead, _, _) | (:merge, _, none) => mine
    (:follow, _, _) | (:merge, none, _) => theirs
    (:merge, some(one), some(other)) => if one > other { mine } else { theirs }
  }
}

// Runs a sync between two maps that don't change, and then applies each side's changes.
pub fn bring_into_step(
  edit first: RangeMap,
  edit second: RangeMap,
  first_role: Role,
  limits: (MessageLimit, MessageLimit),
  ids: (u64, u64),
) fails Refusal {
  // Each map is what its role says, unless two hashes collide.
  claim terminates
  claim succeeds
  claim if batches_are_right() and never_collide((old first).contents(), (old second).contents()) {
    is_outcome(first, first_role, old first, old second)
      and is_outcome(second, first_role.partner, old second, old first)
  }

  (some(mine), some(theirs)) = play(first, second, first_role, limits, ids) else never
  mine.apply_to(edit first)
  theirs.apply_to(edit second)

  // Each map is right for the same reason.
  proof outcome_is_reached(mine, first_role, old first, old second, first)
  proof outcome_is_reached(theirs, first_role.partner, old second, old first, second)
}

pub spec fn is_outcome(after: RangeMap, role: Role, here: RangeMap, there: RangeMap) -> Bool {
  every key: List<u8> {
    value_in(after, key) == outcome(role, value_in(here, key), value_in(there, key))
  }
}

// Runs a sync between two maps that don't change, and returns each side's changes.
pub fn play(
  first: RangeMap,
  second: RangeMap,
  first_role: Role,
  limits: (MessageLimit, MessageLimit),
  ids: (u64, u64),
) -> (Changes?, Changes?) fails Refusal {
  // It comes to an end on both sides, and no message is refused.
  claim terminates
  claim never panics except [findings_size]
  claim succeeds and result.0 is not none and result.1 is not none

  // Each change is just what the other map has under that key, even if hashes collide.
  claim if succeeds and result is (some(mine), some(theirs)) {
    are_copied_from(mine, second) and are_copied_from(theirs, first)
  }

  claim if succeeds and result is (some(mine), some(theirs)) {
    are_enough(mine, first_role, first, second)
      and are_enough(theirs, first_role.partner, second, first)
  }

  (started, opening) = Sync.start(first, first_role, limits.0, ids.0)
  var starter = started, joiner = Sync.join(first_role.partner, limits.1, ids.1), message = opening
  proof exchange_laws.opening_is_in_step(
    starter.exchange,
    first.contents(),
    joiner.exchange,
    second.contents(),
    message,
    topic_for(first_role),
  )

  loop {
    // Each side has a start of what the other has to send, in whichever half is under way.
    invariant starter.role == first_role and are_in_step(starter, first, joiner, second, message)
    decreases (
      exchanges_left(starter, joiner),
      exchange_laws.answers_left(starter.exchange, first, joiner.exchange, second),
      values_left(starter, joiner),
      bytes_left(starter, joiner),
      pieces_in(message),
    )

    proof exchange_laws.answers_run_out(
      starter.exchange.side,
      first.contents(),
      joiner.exchange.side,
      second.contents(),
    )
    reply = deliver(message, starter, first, edit joiner, second) else break
    message = deliver(reply, joiner, second, edit starter, first) else break
  }

  proof changes_are_right(starter, first, joiner, second)
  proof changes_are_right(joiner, second, starter, first)
  (copy starter.changes(), copy joiner.changes())
}

pub spec fn are_copied_from(changes: Changes, there: RangeMap) -> Bool {
  every change in changes.list { change.value == value_in(there, change.key) }
}

// Drops a sync after `count` messages, has either side or both keep their changes so far, and then
// runs a new one. Returns the maps as they were in between.
pub fn break_and_start_again(
  count: Size,
  keeps: (Bool, Bool),
  edit first: RangeMap,
  edit second: RangeMap,
  first_role: Role,
  limits: (MessageLimit, MessageLimit),
  ids: [(u64, u64); 2],
) -> (RangeMap, RangeMap) fails Refusal {
  // Each map is what one unbroken sync would have left, unless two hashes collide.
  claim terminates
  claim succeeds
  claim if succeeds
      and batches_are_right()
      and never_collide(result.0.contents(), result.1.contents()) {
    is_outcome(first, first_role, old first, old second)
      and is_outcome(second, first_role.partner, old second, old first)
  }

  (mine, theirs) = play_until(count, first, second, first_role, limits, ids[0])
  if keeps.0 { mine.changes.apply_to(edit first) }
  if keeps.1 { theirs.changes.apply_to(edit second) }

  // A key that has already reached its outcome gets the same one again.
  proof kept_changes_lead_on(mine.changes, first_role, old first, old second, first)
  proof kept_changes_lead_on(theirs.changes, first_role.partner, old second, old first, second)
  between = (copy first, copy second)
  bring_into_step(edit first, edit second, first_role, limits, ids[1])
  between
}

// What a side has so far.
pub data Progress { differences: Differences, changes: Changes }

// Runs a sync between two maps that don't change, but stops after `count` messages.
pub fn play_until(
  count: Size,
  first: RangeMap,
  second: RangeMap,
  first_role: Role,
  limits: (MessageLimit, MessageLimit),
  ids: (u64, u64),
) -> (Progress, Progress) fails Refusal {
  claim terminates
  claim succeeds
    and result.0.is_right(first_role, first, second)
    and result.1.is_right(first_role.partner, second, first)

  (started, opening) = Sync.start(first, first_role, limits.0, ids.0)
  var starter = started, joiner = Sync.join(first_role.partner, limits.1, ids.1), message = opening
  proof exchange_laws.opening_is_in_step(
    starter.exchange,
    first.contents(),
    joiner.exchange,
    second.contents(),
    message,
    topic_for(first_role),
  )

  var left = count
  loop {
    invariant starter.role == first_role and are_in_step(starter, first, joiner, second, message)
    decreases left

    proof both_are_well_informed(starter, first, joiner, second, message)
    if left == 0 { break }
    reply = deliver(message, starter, first, edit joiner, second) else break
    proof both_are_well_informed(joiner, second, starter, first, reply)
    if left == 1 { break }
    message = deliver(reply, joiner, second, edit starter, first) else break
    left -= 2
  }

  (progress_of(starter, first, joiner, second), progress_of(joiner, second, starter, first))
}

// Each difference is real, and each change is just what the other map has under that key.
pub spec fn Progress.is_right(self, role: Role, here: RangeMap, there: RangeMap) -> Bool {
  are_copied_from(@changes, there)
    and transfers.suit(@changes, role)
    and if batches_are_right() { @differences.are_real(here, there) }
}

// Only the proof looks at the other side.
fn progress_of(one: Sync, here: RangeMap, _other: Sync, _there: RangeMap) -> Progress {
  proved require is_well_informed(one, here, _other, _there)
  claim terminates
  claim result.is_right(one.role, here, _there)

  differences = one.differences_so_far()
  proof exchange_laws.found_so_far_are_real(
    differences, one.exchange, here, _other.exchange, _there,
  )
  Progress { differences, changes: one.changes_so_far(here) }
}

// Applies some changes twice, and returns the map as it was after the first time.
pub fn apply_twice(changes: Changes, edit map: RangeMap) -> RangeMap {
  claim every key: List<u8> { value_in(map, key) == value_in(result, key) }

  changes.apply_to(edit map)
  once = copy map
  changes.apply_to(edit map)
  once
}

// Changes that are saved in the recommended way, and aren't damaged, come back as they were.
pub proof fn saved_changes_read_back(changes: Changes) {
  claim Changes.from_checked_bytes(changes.to_checked_bytes()) == changes
}

// Passes a message to `receive`. Only the proof looks at its sender.
fn deliver(
  message: [u8],
  _sender: Sync,
  _theirs: RangeMap,
  edit receiver: Sync,
  map: RangeMap,
) -> List<u8>? fails Refusal {
  proved require are_in_step(_sender, _theirs, receiver, map, message)
  claim terminates
  claim never panics except [findings_size]
  claim receiver.role == old receiver.role
  claim succeeds
    and if result is some(reply) {
      are_in_step(receiver, map, _sender, _theirs, reply)
        and has_got_further(_sender, old receiver, message, receiver, reply)
    } else {
      have_finished(receiver, map, _sender, _theirs)
        and have_finished(_sender, _theirs, receiver, map)
    }

  receiver.look_forward_to(
    proof_only(exchange_laws.coming_to(receiver.exchange, _sender.exchange)),
    proof_only(coming_from(_sender)),
  )

  spec before = receiver
  proof message_is_expected(_sender, _theirs, before, map, message)
  reply = receiver.receive(map, message)
  proof turn_keeps_step(_sender, _theirs, before, map, message, receiver, reply)
  reply
}
