import cursor

fn message_with(edit sender: Link, record: [u8]) -> List<u8> {
  var outbox = Outbox.new()
  outbox.queue(record)
  sender.send(edit outbox)
}

test "records arrive whole and in order, under any limit" (records: List<List<u8>>, room: u8) {
  limit = 9 + Int(room)
  var sender = Link.new(limit, id: 1), receiver = Link.new(9, id: 1), outbox = Outbox.new()
  var expected = List<u8>(), arrived = List<u8>()
  for record in records {
    outbox.queue(record)
    cursor.put_length_prefixed(edit expected, record)
  }

  while outbox.size() > 0 or not sender.has_sent_id() {
    message = sender.send(edit outbox)
    expect message.size <= limit
    arrived.extend(try receiver.receive(message))

    var nothing = Outbox.new()
    expect sender.receive(receiver.send(edit nothing)) == "".bytes
  }

  expect arrived == expected
}

test "a message with any bit flipped or its end cut off is refused, and the real one still works" {
  var sender = Link.new(100, id: 1), receiver = Link.new(100, id: 1)
  message = message_with(edit sender, "hello")
  for at in 0..message.size {
    expect receiver.receive(message[..at]) is none
    for bit in 0..8 {
      var flipped = copy message
      flipped[at] ^= 1 << bit
      expect receiver.receive(flipped) is none
    }
  }

  expect receiver.receive(message) == "\x05hello".bytes
}

test "a message is only accepted in its turn" {
  var sender = Link.new(100, id: 1), receiver = Link.new(100, id: 1)
  message = message_with(edit sender, "hello")
  expect sender.receive(message) is none
  expect not receiver.is_repeat(message)
  _ = receiver.receive(message)
  expect not receiver.is_repeat(message) and receiver.receive(message) is none
  _ = message_with(edit receiver, "reply")
  expect receiver.is_repeat(message)
  expect receiver.receive(message) is none
}

test "a first message is only accepted by a link with the same topic, under any limit" {
  (sent, expected) = (each(Topic.all), each(Topic.all))
  var sender = Link.new(each(9, 100), id: 1, topic: sent)
  var receiver = Link.new(100, id: 1, topic: expected)
  expect (receiver.receive(message_with(edit sender, "hello")) is not none) == (sent == expected)
}
