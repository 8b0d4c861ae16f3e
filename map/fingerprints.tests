import random
import ./entry { Hash }

test "a batch of any size has the fingerprints that its totals have alone" {
  var rng = random.new(1)
  totals = List.filled_by(each(0..=33), _ => Total {
    count: rng.below(1 << 56),
    sum: Hash { a: rng.next(), b: rng.next(), c: rng.next(), d: rng.next() },
  })

  expect fingerprint_each(totals) == totals.map(total => total.fingerprint())
}
