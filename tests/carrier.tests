// Exchanges over a carrier that mishandles messages, between callers who do what README.md says.

import rangemap { Exchange, RangeMap }
import sha256
import ./helpers { drifted, map_of }

test "a side that has met an invalid message never asks its caller to send again" {
  map = map_of(drifted(1, 300, 0).0)
  (started, opening) = Exchange.start(map, 1200)
  piece: List<u8> = [1, 0]
  invalid = concat([piece, sha256.sha256(concat([opening.last_items(8), piece]))[..8]])

  var side = started
  expect side.receive(map, invalid) fails :invalid
  expect side.receive(map, invalid) fails :ended
}

test "a side that had the last message never asks its caller to send again" {
  map = map_of(drifted(1, 300, 0).0)
  (started, opening) = Exchange.start(map, 1200)
  var starter = started, joiner = Exchange.join(1200)
  last = try joiner.receive(map, opening)
  expect starter.receive(map, last) is none

  // If each of these were `:repeated`, the two would send them back and forth forever.
  expect joiner.receive(map, opening) fails :repeated
  expect starter.receive(map, last) fails :ended
}
