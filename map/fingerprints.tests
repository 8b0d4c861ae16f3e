import random
import ./entry { Hash }

test "a batch of any size has the fingerprints that its totals have alone" {
  var rng = random.new(1)
  totals = List.filled_by(each(0..=33), _ => Total {
    count: rng.below(1 << 56),
    sum: Hash { a: rng.next(), b: rng.next(), c: rng.next(), d: rng.next() },
  })

  expect fingerprint_each(totals) == totals.map(total => total.fingerprint())
}

// The exchange's proofs assume this, so it's tried on words that random ones never are.
test "a total has its own fingerprint in any lane" (total: Total, others: Total) {
  var totals = List.filled(lanes + min_batch, others)
  lane = each(0, lanes - 1, lanes, lanes + min_batch - 1)
  totals[lane] = total

  fingerprints = fingerprint_each(totals)
  expect fingerprints[lane] == total.fingerprint()
  expect fingerprints.count(it => it == others.fingerprint()) >= totals.size - 1
}
