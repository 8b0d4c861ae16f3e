// Times the package on large maps. Its one argument is the number of entries.

import random
import rangemap { KeyRange, RangeMap }

fn main() -> u8 {
  size = Env.args().first()?.to_int() else 0
  if size < 1 {
    Log.line("usage: bench ENTRIES")
    return 2
  }

  var keys = List.filled_by(size, number => "file/{number.zero_pad(9)}"), rng = random.new(1)
  rng.shuffle(edit keys)

  var map = RangeMap.new()
  time_each("put", keys, key => map.put(key, "a value of 20 bytes.") is none)
  time_each("get", keys, key => map.has(key))
  whole = map.fingerprint(KeyRange.all())
  time_each("fingerprint", keys, key => map.fingerprint(KeyRange.less_than(key)) != whole)
  time_each("remove", keys, key => map.remove(key) is not none)
  0
}

// Prints how long `call` takes for a key. It returns whether the map gave the right answer.
fn time_each(name: Str, keys: [Text], call: fn(Str) -> Bool) {
  start = Clock.monotonic()
  for key in keys {
    if not call(key) { panic("the map gave a wrong answer") }
  }

  Console.print("{name}: {(Clock.monotonic() - start).micros() * 1000 / keys.size} ns")
}
