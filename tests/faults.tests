// Exchanges whose messages are mishandled, or whose maps change under them.

import random
import rangemap { Exchange }
import ./helpers { drifted, map_of, plain_differences }

test "repeated, stale, echoed and damaged messages don't disturb an exchange" (seed: u64) {
  (first, second) = drifted(seed, 300, 20)
  maps = [map_of(first), map_of(second)]
  (starter, opening) = Exchange.start(maps[0], 200, id: 1)
  var sides = [starter, Exchange.join(200, id: 1)]
  var sent: List<List<u8>> = [opening]
  var rng = random.new(seed)
  loop {
    turn = sent.size % 2
    message = copy sent[sent.size - 1]
    var damaged = copy message
    damaged[rng.below(damaged.size)] ^= u8(1 + rng.below(255))
    expect sides[turn].receive(maps[turn], damaged) fails :damaged
    expect sides[1 - turn].receive(maps[1 - turn], message) fails _
    if sent.size > 1 {
      expect sides[turn].receive(maps[turn], sent[rng.below(sent.size - 1)]) fails _
    }

    sent.push(sides[turn].receive(maps[turn], message) else break)
    expect sides[turn].receive(maps[turn], message) fails :repeated
  }

  receiver = sent.size % 2
  for message in sent {
    expect sides[receiver].receive(maps[receiver], message) fails :ended
  }

  expect sides[0].differences() == plain_differences(first, second)
  expect sides[1].differences() == plain_differences(second, first)
  expect sides[0].receive(maps[0], opening) fails :ended
}

test "if the maps change meanwhile, the keys that were left alone are reported exactly" (
  seed: u64,
) {
  (first, second) = drifted(seed, 700, 30)
  var maps = [map_of(first), map_of(second)], touched = Set<List<u8>>(), rng = random.new(~seed)
  (starter, opening) = Exchange.start(maps[0], 300, id: 1)
  var sides = [starter, Exchange.join(300, id: 1)], in_flight = some(opening), turn = 1
  while in_flight is some(message) {
    for _ in 0..5 {
      key = copy "{rng.below(1500)}".bytes
      edit map = maps[rng.below(2)]
      if rng.below(2) == 0 { map.put(key, "newer") } else { map.remove(key) }
      touched.add(key)
    }

    in_flight = sides[turn].receive(maps[turn], message)
    turn = 1 - turn
  }

  found = try sides[0].differences()
  expect sides[1].differences() == found.mirrored()
  expect Set.of(found.only_here + found.only_there + found.different).size == found.size()

  plain = plain_differences(first, second)
  expect without(found.only_here, touched) == without(plain.only_here, touched)
  expect without(found.only_there, touched) == without(plain.only_there, touched)
  expect without(found.different, touched) == without(plain.different, touched)
}

fn without(keys: [List<u8>], unwanted: Set<List<u8>>) -> List<List<u8>> {
  keys.filter(key => not unwanted.has(key))
}
