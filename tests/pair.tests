// Both sides of an exchange or a sync, for a test to run a message at a time.

import random
import rangemap { Change, Changes, MessageLimit, RangeMap, Refusal, Role, Sync }
import ./helpers { Model, map_of, plain_differences }
import ./session { Session }
import ./sync_helpers { contents_of, partner_of, plain_changes, plain_outcome }

pub type Message = List<u8>

// The side that starts is at 0, and the one that joins is at 1.
pub data Pair {
  maps: [RangeMap; 2],
  sides: [Session; 2],
  limits: [MessageLimit; 2],
  sent: List<Message>,
  is_over: Bool = false,
}

// `role` is the starter's. With none, it's an exchange.
pub fn Pair.of_maps(
  take maps: [RangeMap; 2],
  role: Role?,
  limits: (MessageLimit, MessageLimit),
  ids: (u64, u64),
) -> Pair {
  (starter, opening) = Session.start(maps[0], role, limits.0, ids.0)
  expect opening.size <= limits.0
  sides = [starter, Session.join(role.map(partner_of), limits.1, ids.1)]
  Pair { maps, sides, limits: [limits.0, limits.1], sent: [opening] }
}

pub fn Pair.new(
  models: [Model; 2],
  role: Role? = none,
  limits: (MessageLimit, MessageLimit) = (1200, 1200),
  ids: (u64, u64) = (1, 1),
) -> Pair {
  Pair.of_maps([map_of(models[0]), map_of(models[1])], role, limits, ids)
}

// Returns the side that the latest message is for.
pub fn Pair.receiver(self) -> Int { @sent.size % 2 }

pub fn Pair.latest(self) -> Message { @sent[@sent.size - 1] }

// Delivers the latest message, and returns the side that accepted it.
pub fn Pair.step(edit self) -> ignorable Int {
  turn = @receiver()
  expect not @is_over and @has_no_result(turn)
  if @sides[turn].receive(@maps[turn], @latest()) is some(reply) {
    expect reply.size <= @limits[turn]
    @sent.push(reply)
  } else {
    @is_over = true
  }

  turn
}

// Goes on until this many messages have been accepted, counting both directions.
pub fn Pair.run_to(edit self, count: Int) {
  while @sent.size <= count { @step() }
}

pub fn Pair.finish(edit self) {
  while not @is_over { @step() }
  expect @sides.all(side => side.differences() is not none)
}

// Gives a side a message that it has to refuse.
pub fn Pair.refusal_of(edit self, side: Int, message: [u8]) -> Refusal {
  _ = @sides[side].receive(@maps[side], message) catch refusal { return refusal }
  panic("the message was accepted")
}

// Finishes, though each message also comes damaged, echoed, repeated, and after an older one.
pub fn Pair.finish_despite_faults(edit self, seed: u64) {
  var rng = random.new(seed)
  while not @is_over {
    (turn, message) = (@receiver(), @latest())
    var damaged = copy message
    damaged[rng.below(damaged.size)] ^= u8(1 + rng.below(255))
    expect @refusal_of(turn, damaged) == :damaged
    _ = @refusal_of(1 - turn, message)
    if @sent.size > 1 { _ = @refusal_of(turn, copy @sent[rng.below(@sent.size - 1)]) }

    @step()
    expect @refusal_of(turn, message) == if @is_over { :ended } else { :repeated }
  }

  for message in copy @sent { expect @refusal_of(@receiver(), message) == :ended }
}

// Gives a side each message in turn, whether or not it accepts them.
pub fn Pair.replay(edit self, side: Int, messages: [Message]) {
  for message in messages {
    _ = @sides[side].receive(@maps[side], message) catch _ { continue }
  }
}

pub fn Pair.sent_by(self, side: Int) -> List<Message> {
  List.filled_by((@sent.size + 1 - side) / 2, at => copy @sent[2 * at + side])
}

pub fn Pair.received_by(self, side: Int) -> List<Message> { @sent_by(1 - side) }

pub fn Pair.sizes(self) -> List<Int> { @sent.map(message => message.size) }

pub fn Pair.models(self) -> [Model; 2] { [contents_of(@maps[0]), contents_of(@maps[1])] }

pub fn Pair.has_no_result(self, side: Int) -> Bool {
  if @sides[side] is :sync(sync) and sync.changes() is not none { return false }
  @sides[side].differences() is none
}

// It has no result, and no differences or changes so far.
pub fn Pair.has_nothing(self, side: Int) -> Bool {
  if @sides[side] is :sync(_) and not @so_far(side).list.is_empty() { return false }
  @has_no_result(side) and @sides[side].differences_so_far().size() == 0
}

pub fn Pair.check_differences(self, models: [Model; 2]) {
  for side in 0..2 {
    expect @sides[side].differences() == plain_differences(models[side], models[1 - side])
  }
}

// Runs a whole exchange, checks it, and returns its messages' sizes.
pub fn check_exchange(
  models: [Model; 2],
  limits: (MessageLimit, MessageLimit) = (1200, 1200),
  ids: (u64, u64) = (1, 1),
) -> List<Int> {
  var pair = Pair(models, none, limits, ids)
  pair.finish()
  pair.check_differences(models)
  pair.sizes()
}

// This and the rest are only for a sync.
pub fn Pair.sync(self, side: Int) -> read Sync {
  :sync(sync) = @sides[side] else panic("the pair has roles")
  sync
}

pub fn Pair.changes(self, side: Int) -> List<Change> {
  @sync(side).changes()?.list else panic("this side has finished")
}

pub fn Pair.so_far(self, side: Int) -> Changes { @sync(side).changes_so_far(@maps[side]) }

pub fn Pair.apply_so_far(edit self, side: Int) { @so_far(side).apply_to(edit @maps[side]) }

pub fn Pair.apply(edit self) {
  for side in 0..2 {
    changes = @sync(side).changes() else panic("both sides have finished")
    changes.apply_to(edit @maps[side])
  }
}

// Checks both results against the plain version's, and both maps once they have been applied.
pub fn Pair.check_results(edit self, models: [Model; 2], role: Role) {
  @check_differences(models)
  roles = [role, partner_of(role)]
  for side in 0..2 {
    expect @changes(side) == plain_changes(roles[side], models[side], models[1 - side])
  }

  outcomes = [
    plain_outcome(roles[0], models[0], models[1]),
    plain_outcome(roles[1], models[1], models[0]),
  ]
  for _ in 0..2 {
    @apply()
    expect @models() == outcomes
  }
}

// Runs a whole sync, checks it, and returns its messages' sizes.
pub fn check_sync(
  models: [Model; 2],
  role: Role,
  limits: (MessageLimit, MessageLimit) = (1200, 1200),
  ids: (u64, u64) = (1, 1),
) -> List<Int> {
  var pair = Pair(models, role, limits, ids)
  pair.finish()
  pair.check_results(models, role)
  pair.sizes()
}
