// Runs exchanges between maps of a million entries, checks what they find, and prints their cost.
// It then empties such a map, which joins nodes at each of its tree's four levels.

import random
import rangemap { Differences, Exchange, KeyRange, MessageLimit, RangeMap }

const size = 1_000_000
const value = "a value of 20 bytes."

fn key_for(number: Int) -> List<u8> { "file/{number.zero_pad(9)}".into_bytes() }

fn main() {
  var original = RangeMap.new()
  for number in 0..size { original.put(key_for(number), value) }

  for changes in [0, 1, 1000, size] {
    different = List.filled_by(changes, number => key_for(number * (size / changes)))
    var changed = copy original
    for key in different { changed.put(key, "another value") }
    expected = Differences { different }
    for limit in [1200, 65_536] { check(original, changed, limit, expected) }
  }

  everything = Differences { only_here: List.filled_by(size, key_for) }
  missing = everything.mirrored()
  for limit in [20, 65_536] {
    check(original, RangeMap.new(), limit, everything)
    check(RangeMap.new(), original, limit, missing)
  }

  var numbers = List.filled_by(size, number => number), rng = random.new(1)
  check_removals(original, numbers)
  check_removals(original, numbers.reversed())
  rng.shuffle(edit numbers)
  check_removals(original, numbers)
}

// Removes every key, and now and then compares the map with one that only ever had what's left.
fn check_removals(original: RangeMap, numbers: [Int]) {
  var map = copy original, removed = 0
  for left in [size * 9 / 10, size / 3, size / 20, size / 500, 0] {
    for number in numbers[removed..size - left] {
      if map.remove(key_for(number)) is none { panic("a key was lost") }
    }

    removed = size - left
    var fresh = RangeMap.new(), at = 0
    for number in numbers[removed..].sorted() { fresh.put(key_for(number), value) }
    for entry in fresh.entries(KeyRange.all()) {
      if map.get(entry.key) != entry.value or map.entry_at(at).key != entry.key {
        panic("an entry was lost or moved")
      }

      before = KeyRange.less_than(entry.key)
      if at % 5 == 0 and map.fingerprint(before) != fresh.fingerprint(before) {
        panic("a removal shows in a fingerprint")
      }

      at += 1
    }

    gone = Differences { only_there: numbers[..removed].sorted().map(key_for) }
    check(map, original, 65_536, gone)
  }
}

fn check(first: RangeMap, second: RangeMap, limit: MessageLimit, expected: Differences) {
  start = Clock.monotonic()
  (started, opening) = Exchange.start(first, limit, id: 1)
  var starter = started
  var joiner = Exchange.join(limit, id: 1)
  var message = opening
  var sizes = List<Int>()
  loop {
    sizes.push(message.size)
    reply = joiner.receive(second, message) else break
    sizes.push(reply.size)
    message = starter.receive(first, reply) else break
  }

  cost = "{sizes.size} messages, {sizes.sum()} bytes, {Clock.monotonic() - start}"
  Console.print("{expected.size()} differences, limit {limit}: {cost}")
  if sizes.any(sent => sent > limit) { panic("a message is over the limit") }
  if starter.differences() != expected or joiner.differences() != expected.mirrored() {
    panic("the wrong differences were found")
  }

  if starter.differences_so_far() != expected { panic("the differences so far aren't the result") }
}
