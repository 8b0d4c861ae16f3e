// Devices that hold one exchange or sync after another, and get messages left over from the earlier
// ones.

import rangemap { MessageLimit, Role }
import ./carrier { Carrier, Fate, Faults }
import ./device { Device, Habits }
import ./device_helpers { SampleLimit, each_role, expected_outcome, partner_habits, usual_resends }
import ./helpers { Model, drifted, map_of }
import ./sync_helpers { apple }

// Before the carrier's delivery number `at`, an earlier exchange's first `count` messages arrive
// again.
data Replay { at: Size, exchange: Size, count: Size }

// Two devices that hold one exchange after another.
type Series {
  habits: [Habits; 2],
  last_ids: [u64; 2] = [0, 0],
  earlier: List<List<(Int, List<u8>)>> = [],  // The messages of each exchange so far.
  held_up: List<(Int, List<u8>)> = [],
}

fn Series.new(
  limits: (MessageLimit, MessageLimit),
  id_step: u64 = 1,
  role: Role? = none,
) -> Series {
  habits = Habits { limit: limits.0, first_resends: usual_resends, id_step, role }
  Series { habits: [habits, Habits { ..partner_habits(habits), limit: limits.1 }] }
}

// Runs the next exchange, checks both results, and returns how often the devices timed out.
fn Series.check_next(
  edit self,
  models: [Model; 2],
  starter: Int = 0,
  replays: [Replay] = [],
  fates: [Fate] = [],
) -> Int {
  expected = [
    expected_outcome(@habits[0], models[0], models[1]),
    expected_outcome(@habits[1], models[1], models[0]),
  ]
  var devices = [
    Device(map_of(models[0]), @habits[0], starter == 0, @last_ids[0]),
    Device(map_of(models[1]), @habits[1], starter == 1, @last_ids[1]),
  ]

  // At worst, each mishap makes both devices give up once.
  faults = fates.count(fate => fate != :delivered)
  max_timeouts = (faults + replays.size + @held_up.size) * (usual_resends + 1)

  var carrier = Carrier { fates, on_the_way: Deque.of(@held_up.take()) }
  var deliveries = 0, timeouts = 0
  carrier.send(1 - starter, devices[starter].last_sent)
  loop {
    if carrier.on_the_way.pop_front() is some(next) {
      for (receiver, message) in @replayed(replays, deliveries) + [next] {
        carrier.send(1 - receiver, devices[receiver].on_message(message))
        expect devices[receiver].found is none or devices[receiver].found == expected[receiver]
      }

      deliveries += 1
    } else if devices[starter].has_finished() and not devices[1 - starter].is_waiting() {
      break
    } else {
      // The resends that a starter has added for itself aren't counted.
      if devices[starter].timeouts <= usual_resends { timeouts += 1 }
      expect timeouts <= max_timeouts
      carrier.time_out(edit devices)
    }
  }

  // If every one of its tries fails, a joiner may give up an exchange that the starter finishes.
  expect devices[1 - starter].found is not none or faults > usual_resends

  @last_ids = [devices[0].id, devices[1].id]
  @earlier.push(carrier.copies)
  @held_up = carrier.held_up
  timeouts
}

fn Series.replayed(self, replays: [Replay], at: Int) -> List<(Int, List<u8>)> {
  if @earlier.is_empty() { return [] }
  replays
    .filter(replay => replay.at == at)
    .flat_map(replay => copy @earlier[replay.exchange % @earlier.size].first_items(replay.count))
}

const all_of_the_first = Replay { at: 0, exchange: 0, count: 1000 }

test "a joiner that has accepted an old opening gets out of its stall" {
  var series = Series((1200, 1200), role: each_role())
  expect series.check_next([apple("red"), apple("red")]) == 0
  expect series.check_next([apple("green"), apple("red")], replays: [all_of_the_first])
    == usual_resends + 1
}

test "both sides get out of a stall at the least limit" {
  var series = Series((9, 9), id_step: 1 << 56)
  expect series.check_next([apple("red"), apple("red")]) == 0
  replay = Replay { ..all_of_the_first, at: each(0..16), count: each(1, 2, 14, 15, 1000) }
  _ = series.check_next([apple("red"), apple("green")], replays: [replay])
}

test "a starter that gives up on a joiner that has finished gets a result from its next try" {
  var series = Series((300, 300))

  // The joiner sends the last of four messages, and every copy of it is lost.
  var fates: List<Fate> = [:delivered, :delivered, :delivered]
  for _ in 0..usual_resends { fates.append([:lost, :delivered]) }
  (first, second) = drifted(1, 200, 0)
  expect series.check_next([first, second], fates: fates + [:lost]) == usual_resends + 1
}

type Early = Int where 0 <= it <= 20

data Round {
  has_changes: Bool,
  is_swapped: Bool,
  replays: [(Early, u8, u8); 3],
  start: Early,
  faults: Faults,
}

type Rounds = List<Round> where 2 <= it.size <= 4

test "exchanges in a row are right, though each one's messages arrive during the later ones" (
  rounds: Rounds,
  limits: (SampleLimit, SampleLimit),
  is_large: Bool,
  id_byte: u8,
) {
  check_rounds(rounds, limits, is_large, id_byte, role: none)
}

test "syncs in a row are right, though each one's messages arrive during the later ones" (
  rounds: Rounds,
  limits: (SampleLimit, SampleLimit),
  is_large: Bool,
  id_byte: u8,
  role: Role,
) {
  check_rounds(rounds, limits, is_large, id_byte, role)
}

fn check_rounds(
  rounds: Rounds,
  limits: (SampleLimit, SampleLimit),
  is_large: Bool,
  id_byte: u8,
  role: Role?,
) {
  max_faults = each(usual_resends, 40)  // With the lower, both sides have to get every result.
  var series =
    Series((limits.0.bytes, limits.1.bytes), id_step: 1 << (8 * (id_byte % 8)), role: role)
  for number, round in rounds {
    (first, second) =
      drifted(u64(number), if is_large { 40 } else { 1 }, if round.has_changes { 3 } else { 0 })
    replays = round.replays.map(((at, exchange, count)) => Replay { at, exchange, count })
    fates = List.filled(round.start, Fate.delivered) + round.faults.first_items(max_faults)
    _ = series.check_next([first, second], Int(round.is_swapped), replays, fates)
  }
}
