// Exchanges over a carrier that mishandles messages, between callers who do what README.md says.

import rangemap { Exchange, RangeMap }
import sha256
import ./helpers { check_exchange, drifted, map_of, plain_differences }

// Does what README.md tells a caller to. Each method returns what to send.
type Device { map: RangeMap, exchange: Exchange, last_sent: List<u8>? = none }

fn Device.on_message(edit self, message: [u8]) -> List<u8>? {
  reply = @exchange.receive(@map, message) catch refusal {
    return if refusal == :repeated and @has_finished() { @last_sent } else { none }
  }

  @last_sent = try reply
  @last_sent
}

fn Device.on_timeout(self) -> List<u8>? {
  if @has_finished() { none } else { @last_sent }
}

fn Device.has_finished(self) -> Bool { @exchange.differences() is not none }

// A late message arrives after both devices have timed out.
type Fate = delivered | lost | doubled | damaged | late

// The first messages that are sent meet these fates, and the rest are delivered.
type Carrier {
  fates: List<Fate>,
  sent: Size = 0,
  on_the_way: Deque<(Int, List<u8>)> = Deque(),
  held_up: List<(Int, List<u8>)> = [],
}

fn Carrier.send(edit self, receiver: Int, take reply: List<u8>?) {
  var message = reply else return
  fate = @fates.get(@sent) else :delivered
  @sent += 1
  if fate == :damaged { message[0] ^= 1 }
  if fate == :doubled { @on_the_way.push_back((receiver, message)) }
  match fate {
    :lost => {}
    :late => @held_up.push((receiver, message))
    :delivered | :doubled | :damaged => @on_the_way.push_back((receiver, message))
  }
}

const limit = 300

// A fault can make both devices send again, and one that has finished answer a repeat.
const max_cost_of_fault = 3

// Both devices have to find the differences and fall silent, with few extra messages.
fn check_carrier(changes: Int, fates: [Fate]) {
  (first, second) = drifted(1, 200, changes)
  max_sent = check_exchange(first, second, limit, limit).size
    + max_cost_of_fault * fates.count(fate => fate != :delivered)

  (starter, opening) = Exchange.start(map_of(first), limit, id: 1)
  var devices = [
    Device { map: map_of(first), exchange: starter, last_sent: opening },
    Device { map: map_of(second), exchange: Exchange.join(limit, id: 1) },
  ]

  var carrier = Carrier { fates }
  carrier.send(1, opening)
  loop {
    expect carrier.sent <= max_sent
    if carrier.on_the_way.pop_front() is some((receiver, message)) {
      carrier.send(1 - receiver, devices[receiver].on_message(message))
    } else if carrier.held_up.is_empty() and devices.all(device => device.has_finished()) {
      break
    } else {
      for held in carrier.held_up.take() { carrier.on_the_way.push_back(held) }
      for sender, device in devices { carrier.send(1 - sender, device.on_timeout()) }
    }
  }

  expect devices[0].exchange.differences() == plain_differences(first, second)
  expect devices[1].exchange.differences() == plain_differences(second, first)
}

test "an exchange finishes on both sides if its last message is lost" {
  (first, second) = drifted(1, 200, 0)
  expect check_exchange(first, second, limit, limit).size == 4
  check_carrier(0, [:delivered, :delivered, :delivered, :lost])
}

test "a message that arrives twice doesn't double the rest of the exchange" {
  check_carrier(20, [:doubled])
}

test "a side that has met an invalid message never asks its caller to send again" {
  map = map_of(drifted(1, 300, 0).0)
  (started, opening) = Exchange.start(map, 1200, id: 1)
  piece = concat([u64(1).le_bytes(), [1, 0]])
  invalid = concat([piece, sha256.sha256(concat([opening.last_items(8), piece]))[..8]])

  var side = started
  expect side.receive(map, invalid) fails :invalid
  expect side.receive(map, invalid) fails :ended
}

test "a side that had the last message never asks its caller to send again" {
  map = map_of(drifted(1, 300, 0).0)
  (started, opening) = Exchange.start(map, 1200, id: 1)
  var starter = started, joiner = Exchange.join(1200, id: 1)
  reply = try joiner.receive(map, opening)
  last = try starter.receive(map, reply)
  expect joiner.receive(map, last) is none

  // If each of these were `:repeated`, the two would send them back and forth forever.
  expect starter.receive(map, reply) fails :repeated
  expect joiner.receive(map, last) fails :ended
}

type Faults = List<Fate> where it.size <= 40

test "an exchange finishes and falls silent, whatever a carrier does to some messages" (
  changes: u8,
  start: u8,
  faults: Faults,
) {
  check_carrier(changes % 30, List.filled(start % 24, Fate.delivered) + faults)
}

test "any one message can meet any fate" {
  check_carrier(each(0, 1, 20), List.filled(each(0..20), Fate.delivered) + [each(Fate.all)])
}
