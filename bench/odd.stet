// Times inputs that are unlike the main load: tiny maps, and keys that are short, random or long.

import random
import rangemap { Exchange, KeyRange, RangeMap }

fn main() {
  time("100,000 maps of 3 entries, each in an exchange", () => {
    var found = 0
    for number in 0..100_000 {
      var map = RangeMap.new()
      for key in ["apple", "pear", "plum"] { map.put(key, u64(number).le_bytes()) }
      found += exchange(map, RangeMap.new())
    }

    found
  })

  var rng = random.new(1)
  time_keys("4-byte keys", List.filled_by(200_000, _ => rng.bytes(4)))
  time_keys("random 32-byte keys", List.filled_by(200_000, _ => rng.bytes(32)))
  time_keys("random 1,000-byte keys", List.filled_by(50_000, _ => rng.bytes(1000)))
  time_keys(
    "keys that share 1,000 bytes",
    List.filled_by(50_000, _ => List.filled(1000, u8(1)) + rng.bytes(8)),
  )
}

fn time_keys(name: Str, keys: [List<u8>]) {
  var map = RangeMap.new()
  time("{name}: put", () => keys.count(key => map.put(key, "a value") is none))
  time("{name}: get", () => keys.count(key => map.has(key)))
  time(
    "{name}: fingerprint",
    () => keys.count(key => map.fingerprint(KeyRange.less_than(key))[0] < 9),
  )
  time("{name}: iterate", () => map.entries(KeyRange.all()).map(entry => entry.key.size).sum())

  var changed = copy map
  for key in keys[..1000] { changed.put(key, "another") }
  time("{name}: exchange", () => exchange(map, changed))
  time("{name}: remove", () => keys.count(key => map.remove(key) is not none))
}

// Returns the number of differences.
fn exchange(first: RangeMap, second: RangeMap) -> Int {
  (started, opening) = Exchange.start(first, 1200, id: 1)
  var starter = started, joiner = Exchange.join(1200, id: 1), message = opening
  while joiner.receive(second, message) is some(reply) {
    message = starter.receive(first, reply) else break
  }

  starter.differences()?.size() else panic("the exchange has finished")
}

fn time<E>(name: Str, work: fn() -> Int fails E) {
  start = Clock.monotonic()
  answer = work()
  Console.print("{name}: {answer} in {(Clock.monotonic() - start).micros()} us")
}
