test "records arrive whole and in order, under any limit" (records: List<List<u8>>, room: u8) {
  limit = 9 + Int(room)
  var sender = Link.new(limit, id: 1), receiver = Link.new(9, id: 1), arrived = List<List<u8>>()
  for record in records { sender.queue(record) }

  while sender.backlog() > 0 {
    message = sender.send()
    expect message.size <= limit
    arrived.append(receiver.receive(message))
    if sender.backlog() > 0 { expect sender.receive(receiver.send()).is_empty() }
  }

  expect arrived == records
}

test "a message with any bit flipped or its end cut off is refused, and the real one still works" {
  var sender = Link.new(100, id: 1), receiver = Link.new(100, id: 1)
  sender.queue("hello")
  message = sender.send()
  for at in 0..message.size {
    expect receiver.receive(message[..at]) fails :damaged
    for bit in 0..8 {
      var flipped = copy message
      flipped[at] ^= 1 << bit
      expect receiver.receive(flipped) fails :damaged
    }
  }

  expect receiver.receive(message) == ["hello".bytes]
}

test "a message is only accepted in its turn" {
  var sender = Link.new(100, id: 1), receiver = Link.new(100, id: 1)
  sender.queue("hello")
  message = sender.send()
  expect sender.receive(message) fails :damaged
  expect not receiver.is_repeat(message)
  _ = receiver.receive(message)
  expect not receiver.is_repeat(message)
  _ = receiver.send()
  expect receiver.is_repeat(message)
  expect receiver.receive(message) fails :damaged
}

test "a record's size has to be a number" {
  var sender = Link {
    ..Link.new(100, id: 1),
    unsent: Deque.of(List.filled(id_size + 11, u8(0xff))),
  }

  var receiver = Link.new(100, id: 1)
  expect receiver.receive(sender.send()) fails :invalid
}
