// A faulty peer, whose messages have the right checksums.

import codec
import ../map/key_range { KeyRange }
import ./listing { Listing }
import ./split as splits { Split }

fn counting_map(size: Int) -> RangeMap {
  var map = RangeMap.new()
  for key in 0..size { map.put([u8(key)], "") }
  map
}

fn first_message(records: [List<u8>]) -> List<u8> {
  var peer = Link.new(1 << 20, id: 1)
  for record in records { peer.queue(record) }
  peer.send()
}

test "an invalid message ends the exchange, with no result" {
  listing = bytes.encode(Answer.listing([]))
  message = each(
    first_message(["not an answer".bytes]),
    first_message([bytes.encode(Answer.same)]),
    first_message([listing, listing]),
  )

  map = counting_map(3)
  var exchange = Exchange.join(100, id: 1)
  expect exchange.receive(map, message) fails :invalid
  expect exchange.receive(map, first_message([listing])) fails :ended
  expect exchange.differences() is none
}

test "asking for more is invalid when there is no more" {
  map = counting_map(3)
  var exchange = Exchange.join(100, id: 1), peer = Link.new(100, id: 1)
  _ = peer.receive(try exchange.receive(map, peer.send()))
  expect exchange.receive(map, peer.send()) fails :invalid
  expect exchange.receive(map, first_message([bytes.encode(Answer.listing([]))])) fails :ended
  expect exchange.differences() is none
}

test "a real answer with a byte changed is refused or answered" (size: u8, at: u16, byte: u8) {
  var record = bytes.encode(Question.opening().answer(counting_map(size / 4)))
  record[at % record.size] = byte
  var exchange = Exchange.join(100, id: 1)
  reply = exchange.receive(counting_map(200), first_message([record])) catch refusal {
    expect refusal == :invalid
    return
  }

  expect reply is some(sent) and sent.size <= 100
}

test "no answers make a side report something false about its own map" (
  size: u8,
  listings: List<Listing>,
  findings: List<Differences>,
  split_sizes: [u8; 3],
) {
  map = counting_map(size)
  (started, opening) = Exchange.start(map, 1 << 20, id: 1)
  var exchange = started, peer = Link.new(1 << 20, id: 1), in_flight = some(opening)
  var unused = listings.map(listing => Answer.listing(listing))
    + findings.map(found => Answer.findings(found))
    + split_sizes.map(extra => Answer.split(Split.of(counting_map(16 + extra / 2), KeyRange.all())))

  while in_flight is some(message) and exchange.differences() is none {
    _ = peer.receive(message)
    for asked in exchange.open {
      // Most generated answers would end the exchange, so a harmless one takes their place.
      harmless: Answer = if asked.description is :listing(_) {
        :findings(Differences {})
      } else {
        :same
      }

      fitting = unused.find_where(answer => asked.accepts(answer))
      peer.queue(bytes.encode(if fitting is some(at) { unused.remove(at) } else { harmless }))
    }

    in_flight = exchange.receive(map, peer.send())
  }

  found = try exchange.differences()
  expect (found.only_here + found.different).all(key => map.has(key))
  expect found.only_there.all(key => not map.has(key))
  expect Set.of(found.only_here + found.only_there + found.different).size == found.size()
}

// The names of Answer's cases and fields are part of the format. If this fails, a device with an
// earlier version won't understand this one, so undo the change or raise link's `format_version`.
test "the format hasn't changed" {
  (_, opening) = Exchange.start(counting_map(1), 100, id: 1)
  expect codec.hex(opening)
    == "01000000000000001cc158bda10279a0f7fe410050959e650e64907e007044f5514ffed8bd8ff7c5351d7a7b13"
}
