fn stream_with(values: [Value]) -> List<u8> {
  var outbox = Outbox.new()
  for value in values { put_value(edit outbox, value) }
  outbox.take_piece([], outbox.size(), 0)
}

test "values arrive whole and in order, however their stream is cut" (
  values: List<Value>,
  long: u8,
  room: u8,
) {
  sent = values + [some(List.filled(long, u8(0)))]
  var arrivals = Arrivals.new()
  for piece in stream_with(sent).chunks(1 + Int(room)) {
    expect arrivals.values.size < sent.size and arrivals.values == sent[..arrivals.values.size]
    arrivals.receive(piece, sent.size)
  }

  expect arrivals.values == sent
}

test "a missing value and an empty one are spelled differently" {
  expect stream_with([none, some([]), some([7, 8])]) == [0, 1, 1, 3, 1, 7, 8]
}

test "a stream that isn't one value is invalid" {
  stream: List<u8> = each(
    [1, 0],                     // A value has to start with a 1.
    List.filled(11, u8(0xff)),  // A record's size has to be a number.
    [0, 0],
    [0, 5],  // Even the start of another is too much.
  )

  var arrivals = Arrivals.new()
  expect arrivals.receive(stream, count: 1) fails :invalid
}

test "no room is set aside for a value that a peer only says is huge" {
  var arrivals = Arrivals.new()
  arrivals.receive(List.filled(7, u8(0xff)) + [0x7f, 1], count: 1)
  expect arrivals.values.is_empty()
}
