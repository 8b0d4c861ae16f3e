// A faulty peer, which keeps to the rules until the exchange is over, and whose messages have the
// right checksums.

import codec
import ../link { Link }
import ../outbox { Outbox }
import ./values { Value, put_value }

fn map_with(keys: [Str], value: Str) -> RangeMap {
  var map = RangeMap.new()
  for key in keys { map.put(key, value) }
  map
}

// The maps differ under "a", "b" and "c", each in another way.
fn own_map() -> RangeMap { map_with(["a", "b"], "m") }

type Trial { sync: Sync, peer: Link, map: RangeMap = own_map() }

// The peer has the first turn of the transfer, since the sync has sent the exchange's last message.
fn Trial.new(role: Role) -> Trial {
  (map, theirs) = (own_map(), map_with(["b", "c"], "x"))
  (started, opening) = Sync.start(map, role, 100, id: 1)
  var sync = started, peer = exchanges.join_on(topic_for(role), 1 << 20, id: 1), message = opening
  while peer.receive(theirs, message) is some(reply) {
    message = sync.receive(map, reply) else panic("the sync has the last message")
  }

  Trial { sync, peer: peer.link }
}

fn Trial.send(edit self, take outbox: Outbox) -> List<u8>? {
  reply = try @sync.receive(@map, @peer.send(edit outbox))
  expect reply.size <= 100 and @peer.receive(reply) is not none
  reply
}

fn outbox_with(sent: [Value]) -> Outbox {
  var outbox = Outbox.new()
  for value in sent { put_value(edit outbox, value) }
  outbox
}

fn Trial.expect_invalid(edit self, outbox: Outbox) {
  expect @sync.differences_so_far().size() == 3
  expect @send(outbox) fails :invalid
  expect @send(Outbox.new()) fails :ended
  expect @sync.changes() is none and @sync.differences() is none
  expect @sync.differences_so_far() == Differences {} and @sync.changes_so_far(@map).list.is_empty()
}

test "a leader refuses a value from its follower" {
  var trial = Trial(:lead)
  trial.expect_invalid(outbox_with([each(none, some(copy "z".bytes))]))
}

test "more values than keys are invalid, and leave no result" {
  var trial = Trial(each(Role.follow, Role.merge))
  trial.expect_invalid(outbox_with([none, none, none, none]))
}

test "an invalid message takes away the changes so far" {
  var trial = Trial(each(Role.follow, Role.merge))
  _ = trial.send(outbox_with([some(copy "z".bytes)]))
  expect trial.sync.changes_so_far(trial.map).list.size == 1
  trial.expect_invalid(outbox_with([none, none, none]))
}

test "asking for more values is invalid when there are no more" {
  var follower = Trial(:follow)
  follower.expect_invalid(Outbox.new())

  var merger = Trial(:merge)
  _ = merger.send(Outbox.new())
  merger.expect_invalid(Outbox.new())
}

test "whatever values it's sent, a follower sends none" (sent: [Value; 3]) {
  var trial = Trial(:follow)
  for value in sent[..2] { expect links.is_empty(try trial.send(outbox_with([value]))) }
  expect trial.send(outbox_with(sent[2..])) is none
}

test "whatever values it's sent, a merge removes no key and lowers no value" (sent: [Value; 3]) {
  var trial = Trial(:merge)
  _ = trial.send(outbox_with(sent))
  for change in (try trial.sync.changes()).list {
    expect change.value is some(value) and (change.key == "c".bytes or value > "m".bytes)
  }
}

test "a value isn't sent back, however the map came by it, even in reply to its own message" {
  var trial = Trial(:merge)
  trial.map.put("c", "x")
  reply = try trial.send(outbox_with([none, some(copy "x".bytes), some(copy "x".bytes)]))
  expect reply[..reply.size - 8] == [2, 1, 'm', 2, 1, 'm', 0]
}

// If this fails, a device with an earlier release won't understand this one, so undo the change or
// raise link's `format_version`.
test "a sync's format hasn't changed" {
  openings = Role.all.map(role => codec.hex(Sync.start(RangeMap.new(), role, 9, id: 1).1))
  expect openings == ["01449d3f0604a7e23d", "017d8c9d2b3d36087c", "019b988521e4c83fdc"]

  var trial = Trial(:lead)
  reply = try trial.send(Outbox.new())
  expect reply[..reply.size - 8] == [2, 1, 'm', 2, 1, 'm', 0]
}
