// Devices that follow README.md's advice, on a carrier that loses, doubles, damages and delays
// messages. Both devices time out together, once nothing is on the way.

import rangemap { Role }
import ./device { Device, Habits }
import ./device_helpers {
  each_role, expected_outcome, have_results, partner_habits, phone_and_laptop,
}
import ./helpers { drifted, map_of }
import ./pair { check_exchange, check_sync }

// A late message arrives after both devices have timed out.
pub type Fate = delivered | lost | doubled | damaged | late

// The first messages that are sent meet these fates, and the rest are delivered.
pub data Carrier {
  fates: List<Fate>,
  sent: Size = 0,
  on_the_way: Deque<(Int, List<u8>)> = Deque(),
  held_up: List<(Int, List<u8>)> = [],
  copies: List<(Int, List<u8>)> = [],  // It keeps one of every message.
}

pub fn Carrier.send(edit self, receiver: Int, take reply: List<u8>?) {
  var message = reply else return
  fate = @fates.get(@sent) else :delivered
  @sent += 1
  @copies.push((receiver, message))
  if fate == :damaged { message[0] ^= 1 }
  if fate == :doubled { @on_the_way.push_back((receiver, message)) }
  match fate {
    :lost => {}
    :late => @held_up.push((receiver, message))
    :delivered | :doubled | :damaged => @on_the_way.push_back((receiver, message))
  }
}

pub fn Carrier.time_out(edit self, edit devices: [Device; 2]) {
  for held in @held_up.take() { @on_the_way.push_back(held) }
  for sender in 0..2 { @send(1 - sender, devices[sender].on_timeout()) }
}

const limit = 300

// A fault can make both devices send again, and one that has finished answer a repeat.
const max_cost_of_fault = 3

// Both devices have to get their results and fall silent, with few extra messages.
fn check_carrier(changes: Int, fates: [Fate], role: Role? = none) {
  (first, second) = drifted(1, 200, changes)
  undisturbed = if role is some(starter) {
    check_sync([first, second], starter, (limit, limit))
  } else {
    check_exchange([first, second], (limit, limit))
  }

  max_sent = undisturbed.size + max_cost_of_fault * fates.count(fate => fate != :delivered)

  habits = Habits { limit, first_resends: fates.size, role }
  var devices = [
    Device(map_of(first), habits, is_starter: true),
    Device(map_of(second), partner_habits(habits), is_starter: false),
  ]

  var carrier = Carrier { fates }
  carrier.send(1, devices[0].last_sent)
  loop {
    expect carrier.sent <= max_sent
    if carrier.on_the_way.pop_front() is some((receiver, message)) {
      carrier.send(1 - receiver, devices[receiver].on_message(message))
    } else if carrier.held_up.is_empty() and devices.all(device => device.has_finished()) {
      break
    } else {
      carrier.time_out(edit devices)
    }
  }

  expect devices[0].session.outcome() == expected_outcome(habits, first, second)
  expect devices[1].session.outcome() == expected_outcome(partner_habits(habits), second, first)
}

test "an exchange finishes on both sides if its last message is lost" {
  (first, second) = drifted(1, 200, 0)
  expect check_exchange([first, second], (limit, limit)).size == 4
  check_carrier(0, [:delivered, :delivered, :delivered, :lost])
}

test "a message that arrives twice doesn't double the rest of the exchange" {
  check_carrier(20, [:doubled])
}

pub type Faults = List<Fate> where it.size <= 40

test "an exchange finishes and falls silent, whatever a carrier does to some messages" (
  changes: u8,
  start: u8,
  faults: Faults,
) {
  check_carrier(changes % 30, List.filled(start % 24, Fate.delivered) + faults)
}

test "any one message can meet any fate" {
  check_carrier(each(0, 1, 20), List.filled(each(0..20), Fate.delivered) + [each(Fate.all)])
}

test "a sync finishes and falls silent, whatever a carrier does to some messages" (
  role: Role,
  changes: u8,
  start: u8,
  faults: Faults,
) {
  check_carrier(changes % 30, List.filled(start % 24, Fate.delivered) + faults, role)
}

test "any one message of a sync can meet any fate" {
  role = each(Role.all)
  (first, second) = drifted(1, 200, 80)
  for at in 0..check_sync([first, second], role, (limit, limit)).size {
    for fate in Fate.all {
      check_carrier(80, List.filled(at, Fate.delivered) + [fate], role)
    }
  }
}

// The first messages are lost, and every later one arrives after both devices have timed out.
fn check_slow_carrier(resends: Int, lost: Size, max_timeouts: Size) {
  habits = Habits { limit: 1200, first_resends: resends, role: each_role() }
  var devices = phone_and_laptop(habits, partner_habits(habits)), timeouts = 0
  var carrier = Carrier {
    fates: List.filled(lost, Fate.lost) + List.filled(100 * max_timeouts, Fate.late),
  }

  carrier.send(1, devices[0].last_sent)
  while not have_results(devices) {
    if carrier.on_the_way.pop_front() is some((receiver, message)) {
      carrier.send(1 - receiver, devices[receiver].on_message(message))
    } else {
      timeouts += 1
      expect timeouts <= max_timeouts
      carrier.time_out(edit devices)
    }
  }

  expect carrier.sent <= carrier.fates.size
}

test "both devices finish though some messages are lost, and all the rest are late" {
  check_slow_carrier(resends: 3, lost: each(0..=20), max_timeouts: 200)
}

test "so do devices that allow more resends, and all but run out of them" {
  resends = each(10, 100)
  check_slow_carrier(resends, lost: resends - each(0, 1), max_timeouts: 2000)
}
