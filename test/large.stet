// Runs exchanges between maps of a million entries, checks what they find, and prints their cost.

import rangemap { Differences, Exchange, MessageLimit, RangeMap }

const size = 1_000_000

fn key_for(number: Int) -> List<u8> { "file/{number.zero_pad(9)}".into_bytes() }

fn main() {
  var original = RangeMap.new()
  for number in 0..size { original.put(key_for(number), "a value of 20 bytes.") }

  for changes in [0, 1, 1000, size] {
    different = List.filled_by(changes, number => key_for(number * (size / changes)))
    var changed = copy original
    for key in different { changed.put(key, "another value") }
    expected = Differences { different }
    for limit in [1200, 65_536] { check(original, changed, limit, expected) }
  }

  everything = Differences { only_here: List.filled_by(size, key_for) }
  missing = everything.mirrored()
  for limit in [20, 65_536] {
    check(original, RangeMap.new(), limit, everything)
    check(RangeMap.new(), original, limit, missing)
  }
}

fn check(first: RangeMap, second: RangeMap, limit: MessageLimit, expected: Differences) {
  start = Clock.monotonic()
  (started, opening) = Exchange.start(first, limit)
  var starter = started, joiner = Exchange.join(limit), message = opening, sizes = List<Int>()
  loop {
    sizes.push(message.size)
    reply = joiner.receive(second, message) else break
    sizes.push(reply.size)
    message = starter.receive(first, reply) else break
  }

  cost = "{sizes.size} messages, {sizes.sum()} bytes, {Clock.monotonic() - start}"
  Console.print("{expected.size()} differences, limit {limit}: {cost}")
  if sizes.any(sent => sent > limit) { panic("a message is over the limit") }
  if starter.differences() != expected or joiner.differences() != expected.mirrored() {
    panic("the wrong differences were found")
  }
}
