// Fails if any one call on a large map takes a good part of the time that visiting all its entries
// does. A machine can stall at any moment, so a call only counts if it's slow in every run.

import random
import rangemap { KeyRange, RangeMap }

const size = 400_000
const max_runs = 8

// A call may take as long as visiting this many entries.
const max_visits = size / 25

// If this many calls are slow, the run isn't worth waiting for.
const max_slow_calls = 5000

type Order = ascending | descending | inward | shuffled | colliding
type Call = put | overwrite | get | get_absent | fingerprint | entry_at | first_of_range | remove

fn keys_in(order: Order) -> List<List<u8>> {
  // A key that starts like this has the same tag as the others, so the hash table is no help.
  front: u64 = if order == :colliding { 0xa076_1d64_78bd_642f } else { 0 }
  var keys = List.filled_by(size, at => {
    number = match order {
      :descending => size - at
      :inward => if at % 2 == 0 { at } else { 2 * size - at }
      :ascending | :shuffled | :colliding => at
    }

    concat([front.le_bytes(), u64(2 * number).be_bytes()])
  })

  var rng = random.new(1)
  if order is :shuffled | :colliding { rng.shuffle(edit keys) }
  keys
}

// Returns whether the map gave the right answer.
fn make(call: Call, edit map: RangeMap, key: [u8], at: Int) -> Bool {
  match call {
    :put => map.put(key, "old") is none
    :overwrite => map.put(key, "new") is not none
    :get => map.has(key)
    :get_absent => not map.has(key[..15] + [key[15] + 1])
    :fingerprint => map.fingerprint(KeyRange.at_least(key)) != [0; 16]
    :entry_at => map.entry_at(at).key.size == 16
    :first_of_range => map.entries(KeyRange.at_least(key)).first()?.key == key
    :remove => map.remove(key) is not none
  }
}

// Makes each kind of call with each key, and returns those that took longer than the limit.
fn slow_calls(keys: [List<u8>], limit: Duration) -> Set<(Call, Int)> {
  var map = RangeMap.new(), slow = Set<(Call, Int)>()
  for call in Call.all {
    for at, key in keys {
      start = Clock.monotonic()
      if not make(call, edit map, key, at) { panic("the map gave a wrong answer") }
      if Clock.monotonic() - start > limit { slow.add((call, at)) }
      if slow.size >= max_slow_calls { return slow }
    }
  }

  slow
}

// Returns how long this machine takes to visit `max_visits` entries.
fn time_limit() -> Duration {
  var map = RangeMap.new()
  for key in keys_in(:ascending) { map.put(key, "") }
  start = Clock.monotonic()
  if map.entries(KeyRange.all()).any(entry => entry.key[0] != 0) { panic("a key has changed") }
  (Clock.monotonic() - start) * max_visits / size
}

fn main() -> u8 {
  limit = time_limit()
  for order in Order.all {
    keys = keys_in(order)
    var slow = slow_calls(keys, limit), runs = 1
    while not slow.is_empty() and runs < max_runs {
      slow = slow.intersection(slow_calls(keys, limit))
      runs += 1
    }

    if slow.keys().first() is some((call, at)) {
      Log.line("with keys {order}, call {at} of {call} took over {limit} in all {runs} runs")
      return 1
    }

    Console.print("with keys {order}, no call took over {limit} in each of {runs} runs")
  }

  0
}
