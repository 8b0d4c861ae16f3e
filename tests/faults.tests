// Exchanges whose messages are mishandled, or whose maps change under them.

import random
import ./helpers { drifted, plain_differences }
import ./pair { Pair }

test "repeated, stale, echoed and damaged messages don't disturb an exchange" (seed: u64) {
  (first, second) = drifted(seed, 300, 20)
  var pair = Pair([first, second], limits: (200, 200))
  pair.finish_despite_faults(seed)
  pair.check_differences([first, second])
  expect pair.refusal_of(0, copy pair.sent[0]) == :ended
}

test "if the maps change meanwhile, the keys that were left alone are reported exactly" (
  seed: u64,
) {
  (first, second) = drifted(seed, 700, 30)
  var pair = Pair([first, second], limits: (300, 300))
  var touched = Set<List<u8>>(), rng = random.new(~seed)
  while not pair.is_over {
    for _ in 0..5 {
      key = copy "{rng.below(1500)}".bytes
      edit map = pair.maps[rng.below(2)]
      if rng.below(2) == 0 { map.put(key, "newer") } else { map.remove(key) }
      touched.add(key)
    }

    pair.step()
  }

  found = try pair.sides[0].differences()
  expect pair.sides[1].differences() == found.mirrored()
  expect Set.of(found.only_here + found.only_there + found.different).size == found.size()

  plain = plain_differences(first, second)
  expect without(found.only_here, touched) == without(plain.only_here, touched)
  expect without(found.only_there, touched) == without(plain.only_there, touched)
  expect without(found.different, touched) == without(plain.different, touched)
}

fn without(keys: [List<u8>], unwanted: Set<List<u8>>) -> List<List<u8>> {
  keys.filter(key => not unwanted.has(key))
}
