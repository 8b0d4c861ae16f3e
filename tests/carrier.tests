// Exchanges and syncs over a carrier that mishandles messages, between callers who do what
// README.md says.

import random
import rangemap { Exchange, MessageLimit, RangeMap, Role }
import ./forgery { forged }
import ./helpers { Model, drifted, map_of, plain_differences }
import ./pair { check_exchange, check_sync }
import ./session { Outcome, Session }
import ./sync_helpers { apple, partner_of, plain_changes }

fn expected_outcome(habits: Habits, here: Model, there: Model) -> Outcome {
  Outcome {
    differences: plain_differences(here, there),
    changes: habits.role.map(role => plain_changes(role, here, there)) else [],
  }
}

// Does what README.md tells a caller to. Each method returns what to send.
type Device {
  map: RangeMap,
  session: Session,
  id: u64,
  habits: Habits,
  is_starter: Bool,
  last_sent: List<u8>? = none,
  timeouts: Int = 0,  // These are counted from the last message that it accepted.
  restarts: Int = 0,
  found: Outcome? = none,
}

// A device begins by allowing `max_resends`, and each of its ids is `id_step` more than the one
// before. With a role, it syncs.
data Habits { limit: MessageLimit, max_resends: Int, id_step: u64 = 1, role: Role? = none }

fn Habits.of_partner(self) -> Habits { Habits { ..self, role: @role.map(partner_of) } }

// A starter's `last_sent` is then its opening.
fn Device.new(take map: RangeMap, habits: Habits, is_starter: Bool, last_id: u64 = 0) -> Device {
  id = last_id + habits.id_step
  if is_starter {
    (session, opening) = Session.start(map, habits.role, habits.limit, id)
    Device { map, session, id, habits, is_starter, last_sent: opening }
  } else {
    Device { map, session: Session.join(habits.role, habits.limit, id), id, habits, is_starter }
  }
}

fn Device.on_message(edit self, message: [u8]) -> List<u8>? {
  reply = @session.receive(@map, message) catch refusal {
    return if refusal == :repeated and @has_finished() { @last_sent } else { none }
  }

  @timeouts = 0
  if @session.outcome() is some(found) { @found = found }
  @last_sent = try reply
  @last_sent
}

fn Device.on_timeout(edit self) -> List<u8>? {
  if @last_sent is none or (@is_starter and @has_finished()) { return none }

  // A joiner that has finished joins again too, in case the starter has given up.
  @timeouts += 1
  if @timeouts > @resends_allowed() {
    next = Device(@map, @habits, @is_starter, last_id: @id)
    self = Device { ..next, restarts: @restarts + 1, found: @found }
  }

  if @is_waiting() { @last_sent } else { none }
}

// Only a starter grows more patient, so that in the end it outlasts a joiner's stall.
fn Device.resends_allowed(self) -> Int {
  @habits.max_resends * if @is_starter { 1 + @restarts } else { 1 }
}

fn Device.is_waiting(self) -> Bool { @last_sent is not none and not @has_finished() }

fn Device.has_finished(self) -> Bool { @session.outcome() is not none }

// A late message arrives after both devices have timed out.
type Fate = delivered | lost | doubled | damaged | late

// The first messages that are sent meet these fates, and the rest are delivered.
type Carrier {
  fates: List<Fate>,
  sent: Size = 0,
  on_the_way: Deque<(Int, List<u8>)> = Deque(),
  held_up: List<(Int, List<u8>)> = [],
  copies: List<(Int, List<u8>)> = [],  // It keeps one of every message.
}

fn Carrier.send(edit self, receiver: Int, take reply: List<u8>?) {
  var message = reply else return
  fate = @fates.get(@sent) else :delivered
  @sent += 1
  @copies.push((receiver, message))
  if fate == :damaged { message[0] ^= 1 }
  if fate == :doubled { @on_the_way.push_back((receiver, message)) }
  match fate {
    :lost => {}
    :late => @held_up.push((receiver, message))
    :delivered | :doubled | :damaged => @on_the_way.push_back((receiver, message))
  }
}

fn Carrier.time_out(edit self, edit devices: [Device; 2]) {
  for held in @held_up.take() { @on_the_way.push_back(held) }
  for sender in 0..2 { @send(1 - sender, devices[sender].on_timeout()) }
}

const limit = 300

// A fault can make both devices send again, and one that has finished answer a repeat.
const max_cost_of_fault = 3

// Both devices have to get their results and fall silent, with few extra messages.
fn check_carrier(changes: Int, fates: [Fate], role: Role? = none) {
  (first, second) = drifted(1, 200, changes)
  undisturbed = if role is some(starter) {
    check_sync([first, second], starter, (limit, limit))
  } else {
    check_exchange([first, second], (limit, limit))
  }

  max_sent = undisturbed.size + max_cost_of_fault * fates.count(fate => fate != :delivered)

  habits = Habits { limit, max_resends: fates.size, role }
  var devices = [
    Device(map_of(first), habits, is_starter: true),
    Device(map_of(second), habits.of_partner(), is_starter: false),
  ]

  var carrier = Carrier { fates }
  carrier.send(1, devices[0].last_sent)
  loop {
    expect carrier.sent <= max_sent
    if carrier.on_the_way.pop_front() is some((receiver, message)) {
      carrier.send(1 - receiver, devices[receiver].on_message(message))
    } else if carrier.held_up.is_empty() and devices.all(device => device.has_finished()) {
      break
    } else {
      carrier.time_out(edit devices)
    }
  }

  expect devices[0].session.outcome() == expected_outcome(habits, first, second)
  expect devices[1].session.outcome() == expected_outcome(habits.of_partner(), second, first)
}

test "an exchange finishes on both sides if its last message is lost" {
  (first, second) = drifted(1, 200, 0)
  expect check_exchange([first, second], (limit, limit)).size == 4
  check_carrier(0, [:delivered, :delivered, :delivered, :lost])
}

test "a message that arrives twice doesn't double the rest of the exchange" {
  check_carrier(20, [:doubled])
}

test "a side that has met an invalid message never asks its caller to send again" {
  map = map_of(drifted(1, 300, 0).0)
  (started, opening) = Exchange.start(map, 1200, id: 1)
  invalid = forged(opening, concat([u64(1).le_bytes(), [1, 0]]))

  var side = started
  expect side.receive(map, invalid) fails :invalid
  expect side.receive(map, invalid) fails :ended
}

test "a side that had the last message never asks its caller to send again" {
  map = map_of(drifted(1, 300, 0).0)
  (started, opening) = Exchange.start(map, 1200, id: 1)
  var starter = started, joiner = Exchange.join(1200, id: 1)
  reply = try joiner.receive(map, opening)
  last = try starter.receive(map, reply)
  expect joiner.receive(map, last) is none

  // If each of these were `:repeated`, the two would send them back and forth forever.
  expect starter.receive(map, reply) fails :repeated
  expect joiner.receive(map, last) fails :ended
}

type Faults = List<Fate> where it.size <= 40

test "an exchange finishes and falls silent, whatever a carrier does to some messages" (
  changes: u8,
  start: u8,
  faults: Faults,
) {
  check_carrier(changes % 30, List.filled(start % 24, Fate.delivered) + faults)
}

test "any one message can meet any fate" {
  check_carrier(each(0, 1, 20), List.filled(each(0..20), Fate.delivered) + [each(Fate.all)])
}

test "a sync finishes and falls silent, whatever a carrier does to some messages" (
  role: Role,
  changes: u8,
  start: u8,
  faults: Faults,
) {
  check_carrier(changes % 30, List.filled(start % 24, Fate.delivered) + faults, role)
}

test "any one message of a sync can meet any fate" {
  role = each(Role.all)
  (first, second) = drifted(1, 200, 80)
  for at in 0..check_sync([first, second], role, (limit, limit)).size {
    for fate in Fate.all {
      check_carrier(80, List.filled(at, Fate.delivered) + [fate], role)
    }
  }
}

const max_resends = 3

// Before the carrier's delivery number `at`, an earlier exchange's first `count` messages arrive
// again.
data Replay { at: Size, exchange: Size, count: Size }

// Two devices that hold one exchange after another.
type Series {
  habits: [Habits; 2],
  last_ids: [u64; 2] = [0, 0],
  earlier: List<List<(Int, List<u8>)>> = [],  // The messages of each exchange so far.
  held_up: List<(Int, List<u8>)> = [],
}

fn Series.new(
  limits: (MessageLimit, MessageLimit),
  id_step: u64 = 1,
  role: Role? = none,
) -> Series {
  habits = Habits { limit: limits.0, max_resends, id_step, role }
  Series { habits: [habits, Habits { ..habits.of_partner(), limit: limits.1 }] }
}

// Runs the next exchange, checks both results, and returns how often the devices timed out.
fn Series.check_next(
  edit self,
  models: [Model; 2],
  starter: Int = 0,
  replays: [Replay] = [],
  fates: [Fate] = [],
) -> Int {
  expected = [
    expected_outcome(@habits[0], models[0], models[1]),
    expected_outcome(@habits[1], models[1], models[0]),
  ]
  var devices = [
    Device(map_of(models[0]), @habits[0], starter == 0, @last_ids[0]),
    Device(map_of(models[1]), @habits[1], starter == 1, @last_ids[1]),
  ]

  // At worst, each mishap makes both devices give up once.
  faults = fates.count(fate => fate != :delivered)
  max_timeouts = (faults + replays.size + @held_up.size) * (max_resends + 1)

  var carrier = Carrier { fates, on_the_way: Deque.of(@held_up.take()) }
  var deliveries = 0, timeouts = 0
  carrier.send(1 - starter, devices[starter].last_sent)
  loop {
    if carrier.on_the_way.pop_front() is some(next) {
      for (receiver, message) in @replayed(replays, deliveries) + [next] {
        carrier.send(1 - receiver, devices[receiver].on_message(message))
        expect devices[receiver].found is none or devices[receiver].found == expected[receiver]
      }

      deliveries += 1
    } else if devices[starter].has_finished() and not devices[1 - starter].is_waiting() {
      break
    } else {
      // The resends that a starter has added for itself aren't counted.
      if devices[starter].timeouts <= max_resends { timeouts += 1 }
      expect timeouts <= max_timeouts
      carrier.time_out(edit devices)
    }
  }

  // If every one of its tries fails, a joiner may give up an exchange that the starter finishes.
  expect devices[1 - starter].found is not none or faults > max_resends

  @last_ids = [devices[0].id, devices[1].id]
  @earlier.push(carrier.copies)
  @held_up = carrier.held_up
  timeouts
}

fn Series.replayed(self, replays: [Replay], at: Int) -> List<(Int, List<u8>)> {
  if @earlier.is_empty() { return [] }
  replays
    .filter(replay => replay.at == at)
    .flat_map(replay => copy @earlier[replay.exchange % @earlier.size].first_items(replay.count))
}

const all_of_the_first = Replay { at: 0, exchange: 0, count: 1000 }

test "a joiner that has accepted an old opening gets out of its stall" {
  var series = Series((1200, 1200), role: each(none, some(Role.follow), some(Role.merge)))
  expect series.check_next([apple("red"), apple("red")]) == 0
  expect series.check_next([apple("green"), apple("red")], replays: [all_of_the_first])
    == max_resends + 1
}

test "both sides get out of a stall at the least limit" {
  var series = Series((9, 9), id_step: 1 << 56)
  expect series.check_next([apple("red"), apple("red")]) == 0
  replay = Replay { ..all_of_the_first, at: each(0..16), count: each(1, 2, 14, 15, 1000) }
  _ = series.check_next([apple("red"), apple("green")], replays: [replay])
}

test "a starter that gives up on a joiner that has finished gets a result from its next try" {
  var series = Series((limit, limit))

  // The joiner sends the last of four messages, and every copy of it is lost.
  var fates: List<Fate> = [:delivered, :delivered, :delivered]
  for _ in 0..max_resends { fates.append([:lost, :delivered]) }
  (first, second) = drifted(1, 200, 0)
  expect series.check_next([first, second], fates: fates + [:lost]) == max_resends + 1
}

table SampleLimit | bytes: MessageLimit {
  least           | 9
  small           | 13
  roomy           | 64
  usual           | 1200
}

type Early = Int where 0 <= it <= 20

data Round {
  has_changes: Bool,
  is_swapped: Bool,
  replays: [(Early, u8, u8); 3],
  start: Early,
  faults: Faults,
}

type Rounds = List<Round> where 2 <= it.size <= 4

test "exchanges in a row are right, though each one's messages arrive during the later ones" (
  rounds: Rounds,
  limits: (SampleLimit, SampleLimit),
  is_large: Bool,
  id_byte: u8,
) {
  check_rounds(rounds, limits, is_large, id_byte, role: none)
}

test "syncs in a row are right, though each one's messages arrive during the later ones" (
  rounds: Rounds,
  limits: (SampleLimit, SampleLimit),
  is_large: Bool,
  id_byte: u8,
  role: Role,
) {
  check_rounds(rounds, limits, is_large, id_byte, role)
}

fn check_rounds(
  rounds: Rounds,
  limits: (SampleLimit, SampleLimit),
  is_large: Bool,
  id_byte: u8,
  role: Role?,
) {
  max_faults = each(max_resends, 40)  // With the lower, both sides have to get every result.
  var series =
    Series((limits.0.bytes, limits.1.bytes), id_step: 1 << (8 * (id_byte % 8)), role: role)
  for number, round in rounds {
    (first, second) =
      drifted(u64(number), if is_large { 40 } else { 1 }, if round.has_changes { 3 } else { 0 })
    replays = round.replays.map(((at, exchange, count)) => Replay { at, exchange, count })
    fates = List.filled(round.start, Fate.delivered) + round.faults.first_items(max_faults)
    _ = series.check_next([first, second], Int(round.is_swapped), replays, fates)
  }
}

fn each_role() -> Role? { each(none, some(Role.follow), some(Role.merge)) }

// A phone that starts and a laptop that joins, whose apples differ.
fn phone_and_laptop(phone: Habits, laptop: Habits) -> [Device; 2] {
  [
    Device(map_of(apple("red")), phone, is_starter: true),
    Device(map_of(apple("green")), laptop, is_starter: false),
  ]
}

// Returns whether both of those have a result, and checks any that they have.
fn have_results(devices: [Device; 2]) -> Bool {
  models = [apple("red"), apple("green")]
  for at, device in devices {
    if device.found is some(found) {
      expect found == expected_outcome(device.habits, models[at], models[1 - at])
    }
  }

  devices.all(device => device.found is not none)
}

// The first messages are lost, and every later one arrives after both devices have timed out.
fn check_slow_carrier(resends: Int, lost: Size, max_timeouts: Size) {
  habits = Habits { limit: 1200, max_resends: resends, role: each_role() }
  var devices = phone_and_laptop(habits, habits.of_partner()), timeouts = 0
  var carrier = Carrier {
    fates: List.filled(lost, Fate.lost) + List.filled(100 * max_timeouts, Fate.late),
  }

  carrier.send(1, devices[0].last_sent)
  while not have_results(devices) {
    if carrier.on_the_way.pop_front() is some((receiver, message)) {
      carrier.send(1 - receiver, devices[receiver].on_message(message))
    } else {
      timeouts += 1
      expect timeouts <= max_timeouts
      carrier.time_out(edit devices)
    }
  }

  expect carrier.sent <= carrier.fates.size
}

test "both devices finish though some messages are lost, and all the rest are late" {
  check_slow_carrier(resends: 3, lost: each(0..=20), max_timeouts: 200)
}

test "so do devices that allow more resends, and all but run out of them" {
  resends = each(10, 100)
  check_slow_carrier(resends, lost: resends - each(0, 1), max_timeouts: 2000)
}

data Delivery { due: Duration, receiver: Int, message: List<u8> }

// Two devices with timers of their own, which start again when they send a message.
type Timeline {
  devices: [Device; 2],
  waits: [Duration; 2],
  delay: Duration,
  outage: (Duration, Duration),  // Every message that's due between these times is lost.
  is_erratic: Bool = false,      // If so, it doubles some messages, and brings any of them early.
  rng: random.Rng = random.new(0),
  now: Duration = 0s,
  alarms: [Duration; 2] = [0s, 0s],
  on_the_way: List<Delivery> = [],
  joiner_may_miss: Bool = false,
}

// Goes on until the devices have their results, which they must by the deadline.
fn Timeline.finish_by(edit self, deadline: Duration) {
  @alarms = @waits
  @send(0, copy @devices[0].last_sent)
  while not have_results(@devices) {
    if @joiner_may_miss and @devices[0].has_finished() and not @devices[1].is_waiting() { return }
    @step()
    expect @now <= deadline
  }
}

fn Timeline.step(edit self) {
  side = if @alarms[0] <= @alarms[1] { 0 } else { 1 }
  if @on_the_way.find_min_by(delivery => delivery.due) is some(next)
      and @on_the_way[next].due < @alarms[side] {
    @deliver(@on_the_way.remove(next))
  } else {
    @now = @alarms[side]
    @alarms[side] = @now + @waits[side]
    @send(side, @devices[side].on_timeout())
  }
}

fn Timeline.deliver(edit self, delivery: Delivery) {
  @now = delivery.due
  side = delivery.receiver
  reply = @devices[side].on_message(delivery.message) else return

  // A joiner's tries can only all fail if they begin before the outage is over.
  if side == 1 and not @devices[0].has_finished() { @joiner_may_miss = @now < @outage.1 }
  @alarms[side] = @now + @waits[side]
  @send(side, reply)
}

fn Timeline.send(edit self, sender: Int, reply: List<u8>?) {
  message = reply else return
  for _ in 0..if @is_erratic { 1 + @rng.below(2) } else { 1 } {
    due = @now + if @is_erratic { @delay * @rng.below(5) / 4 } else { @delay }
    if @outage.0 <= due < @outage.1 { continue }
    @on_the_way.push(Delivery { due, receiver: 1 - sender, message })
  }
}

test "devices whose timers are nearly equal finish, whenever the joiner comes online" {
  habits = Habits { limit: 1200, max_resends, role: :follow }
  var timeline = Timeline {
    devices: phone_and_laptop(habits, habits.of_partner()),
    waits: each([1s, 980ms], [980ms, 1s]),
    delay: 600ms,
    outage: (0s, 100ms * each(0..=40)),
  }

  timeline.finish_by(1m)
}

// These are few, so that one device often gives up just as the other does.
type Seconds = Int where 1 <= it <= 4
type Resends = Int where 1 <= it <= 4

data Settings { wait: Seconds, resends: Resends, limit: SampleLimit }

fn Settings.habits(self, role: Role?, id_step: u64) -> Habits {
  Habits { limit: @limit.bytes, max_resends: @resends, id_step, role }
}

type Percent = Int where 0 <= it < 100

test "devices finish after any outage, whatever their timers, if the joiner outwaits a round trip" (
  phone: Settings,
  laptop: Settings,
  role: Role?,
  id_byte: u8,
  round_trip: Percent,
  is_erratic: Bool,
  seed: u64,
) {
  id_step: u64 = 1 << (8 * (id_byte % 8))
  habits = (phone.habits(role, id_step), laptop.habits(role, id_step).of_partner())
  delay = 1s * laptop.wait * laptop.resends * round_trip / 200
  for start in [0s, delay * (2 + Int(seed % 8))] {
    for length in 0..20 {
      var timeline = Timeline {
        devices: phone_and_laptop(habits.0, habits.1),
        waits: [1s * phone.wait, 1s * laptop.wait],
        delay,
        outage: (start, start + 1s * length),
        is_erratic,
        rng: random.new(seed),
      }

      timeline.finish_by(1h)
    }
  }
}
