// Exchanges whose messages are mishandled, or whose maps change under them.

import random
import rangemap { Exchange }
import ./forgery { forged }
import ./helpers { drifted, map_of, plain_differences }
import ./pair { Pair }

test "repeated, stale, echoed and damaged messages don't disturb an exchange" (seed: u64) {
  (first, second) = drifted(seed, 300, 20)
  var pair = Pair([first, second], limits: (200, 200))
  pair.finish_despite_faults(seed)
  pair.check_differences([first, second])
  expect pair.refusal_of(0, copy pair.sent[0]) == :ended
}

test "a side that has met an invalid message never asks its caller to send again" {
  map = map_of(drifted(1, 300, 0).0)
  (started, opening) = Exchange.start(map, 1200, id: 1)
  invalid = forged(opening, concat([u64(1).le_bytes(), [1, 0]]))

  var side = started
  expect side.receive(map, invalid) fails :invalid
  expect side.receive(map, invalid) fails :ended
}

test "a side that had the last message never asks its caller to send again" {
  map = map_of(drifted(1, 300, 0).0)
  (started, opening) = Exchange.start(map, 1200, id: 1)
  var starter = started, joiner = Exchange.join(1200, id: 1)
  reply = try joiner.receive(map, opening)
  last = try starter.receive(map, reply)
  expect joiner.receive(map, last) is none

  // If each of these were `:repeated`, the two would send them back and forth forever.
  expect starter.receive(map, reply) fails :repeated
  expect joiner.receive(map, last) fails :ended
}

test "if the maps change meanwhile, the keys that were left alone are reported exactly" (
  seed: u64,
) {
  (first, second) = drifted(seed, 700, 30)
  var pair = Pair([first, second], limits: (300, 300))
  var touched = Set<List<u8>>(), rng = random.new(~seed)
  while not pair.is_over {
    for _ in 0..5 {
      key = copy "{rng.below(1500)}".bytes
      edit map = pair.maps[rng.below(2)]
      if rng.below(2) == 0 { map.put(key, "newer") } else { map.remove(key) }
      touched.add(key)
    }

    pair.step()
  }

  found = try pair.sides[0].differences()
  expect pair.sides[1].differences() == found.mirrored()
  expect Set.of(found.only_here + found.only_there + found.different).size == found.size()

  plain = plain_differences(first, second)
  expect without(found.only_here, touched) == without(plain.only_here, touched)
  expect without(found.only_there, touched) == without(plain.only_there, touched)
  expect without(found.different, touched) == without(plain.different, touched)
}

fn without(keys: [List<u8>], unwanted: Set<List<u8>>) -> List<List<u8>> {
  keys.filter(key => not unwanted.has(key))
}
