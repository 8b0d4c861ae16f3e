// A faulty peer, whose messages have the right checksums.

import bytes
import codec
import ../tests/forgery { before_opening, forged }
import ./answer { Answer, Listing, part_count }
import ./outbox { Outbox }
import ./question { Asked }
import ./wire

fn counting_map(size: Int) -> RangeMap {
  var map = RangeMap.new()
  for key in 0..size { map.put([u8(key)], "") }
  map
}

fn opening_record(size: Int) -> List<u8> {
  (exchange, _) = Exchange.start(counting_map(size), 100, id: 1)
  exchange.side.open[0].record
}

fn first_message(records: [List<u8>]) -> List<u8> {
  var peer = Link.new(1 << 20, id: 1), outbox = Outbox.new()
  for record in records { outbox.queue(record) }
  peer.send(edit outbox)
}

fn first_message_of(piece: [u8]) -> List<u8> {
  forged(before_opening, concat([u64(1).le_bytes(), piece]))
}

test "an invalid message ends the exchange, with no result" {
  listing = bytes.encode(Answer.listing([]))
  message = each(
    first_message_of(List.filled(11, u8(0xff))),  // A record's size has to be a number.
    first_message(["not an answer".bytes]),
    first_message([bytes.encode(Answer.same)]),
    first_message([listing, listing]),
  )

  map = counting_map(3)
  var exchange = Exchange.join(100, id: 1)
  expect exchange.receive(map, message) fails :invalid
  expect exchange.receive(map, first_message([listing])) fails :ended
  expect exchange.differences() is none
}

test "an invalid message takes away the differences so far" {
  map = counting_map(3)
  var exchange = Exchange.join(16, id: 1), peer = Link.new(100, id: 1), outbox = Outbox.new()
  outbox.queue(bytes.encode(Answer.listing([])))
  for _ in 0..2 {
    _ = peer.receive(try exchange.receive(map, peer.send(edit outbox)))
  }

  expect exchange.differences_so_far() == Differences { only_here: [[0], [1], [2]] }

  outbox.queue("not an answer")
  expect exchange.receive(map, peer.send(edit outbox)) fails :invalid
  expect exchange.differences_so_far() == Differences {}
}

test "an impossible key in long findings is never listed, and those before it stay listed" {
  possible = List.filled_by(2000, number => "key/{number.zero_pad(4)}".into_bytes())
  var keys = copy possible, map = RangeMap.new()
  map.put("key/0999, mine", "")
  keys[1000] = each("key/0005", "key/0999", "key/0999, mine").bytes

  (started, opening) = Exchange.start(map, 100, id: 1)
  var exchange = started, peer = Link.new(1200, id: 1), outbox = Outbox.new(), listed = 0
  _ = peer.receive(opening)
  outbox.queue(bytes.encode(Answer.findings(Differences { only_here: keys })))
  while outbox.size() > peer.room() {
    _ = peer.receive(try exchange.receive(map, peer.send(edit outbox)))
    found = exchange.differences_so_far()
    expect found.size() >= listed and found == Differences { only_there: possible[..found.size()] }
    listed = found.size()
  }

  expect listed == 1000
  expect exchange.receive(map, peer.send(edit outbox)) fails :invalid
  expect exchange.differences_so_far() == Differences {}
}

test "asking for more is invalid when there is no more" {
  map = counting_map(3)
  var exchange = Exchange.join(100, id: 1), nothing = Outbox.new()
  var peer = Link.new(each(9, 100), id: 1)
  while not peer.has_sent_id() {
    _ = peer.receive(try exchange.receive(map, peer.send(edit nothing)))
  }

  expect exchange.receive(map, peer.send(edit nothing)) fails :invalid
  expect exchange.receive(map, first_message([bytes.encode(Answer.listing([]))])) fails :ended
  expect exchange.differences() is none
}

test "a real answer with a byte changed is refused or answered" (size: u8, at: u16, byte: u8) {
  var record = opening_record(size / 4)
  record[at % record.size] = byte
  var exchange = Exchange.join(100, id: 1)
  reply = exchange.receive(counting_map(200), first_message([record])) catch refusal {
    expect refusal == :invalid
    return
  }

  expect reply is some(sent) and sent.size <= 100
}

test "an answer may be spelled in any way that the format allows" {
  map = counting_map(1)
  (started, opening) = Exchange.start(map, 100, id: 1)
  var exchange = started, peer = Link.new(100, id: 1), outbox = Outbox.new()
  _ = peer.receive(opening)
  outbox.queue([0xc1, 0x24, 0x4b, 0x80])  // Findings, with their three empty lists left out.
  expect links.is_empty(try exchange.receive(map, peer.send(edit outbox)))
  expect exchange.differences() == Differences {}
}

// Returns one answer for each open question of a description.
fn answers_to(take asked: Asked, edit unused: List<List<u8>>) -> List<List<u8>> {
  var records = List<List<u8>>()
  for answered in asked.answered..(if asked.is_split { part_count } else { 1 }) {
    asked.answered = answered
    fitting = unused.find_where(
      record => wire.read(record) is some(heard) and asked.question().accepts(heard)
    )

    // Most generated answers would end the exchange, so a harmless one takes their place.
    harmless: Answer = if asked.is_split { :same } else { :findings(Differences {}) }
    records.push(if fitting is some(at) { unused.remove(at) } else { bytes.encode(harmless) })
  }

  records
}

test "no answers make a side report something false about its own map" (
  size: u8,
  listings: List<Listing>,
  findings: List<Differences>,
  split_sizes: [u8; 3],
) {
  map = counting_map(size)
  (started, opening) = Exchange.start(map, 1 << 20, id: 1)
  var exchange = started, peer = Link.new(1 << 20, id: 1), in_flight = some(opening)
  var unused = listings.map(listing => bytes.encode(Answer.listing(listing)))
    + findings.map(found => bytes.encode(Answer.findings(found)))
    + split_sizes.map(extra => opening_record(33 + extra / 2))

  while in_flight is some(message) and exchange.differences() is none {
    _ = peer.receive(message)
    var outbox = Outbox.new()
    for asked in exchange.side.open {
      for record in answers_to(asked, edit unused) { outbox.queue(record) }
    }

    in_flight = exchange.receive(map, peer.send(edit outbox))
  }

  found = try exchange.differences()
  expect (found.only_here + found.different).all(key => map.has(key))
  expect found.only_there.all(key => not map.has(key))
  expect Set.of(found.only_here + found.only_there + found.different).size == found.size()
}

// The names of Answer's cases and fields are part of the format. If this fails, a device with an
// earlier version won't understand this one, so undo the change or raise link's `format_version`.
test "the format hasn't changed" {
  (_, opening) = Exchange.start(counting_map(1), 100, id: 1)
  expect codec.hex(opening)
    == "01000000000000001cc158bda10279a0f7fe410050959e650e64907e007044f5514ffed8bd8ff7c5351d7a7b13"
}
