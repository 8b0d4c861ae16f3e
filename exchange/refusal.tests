test "each refusal says why, in words" {
  expect Refusal.all.map(refusal => "{refusal}") == [
    "the message has already been received",
    "the message is damaged, or isn't the next one in this exchange",
    "the message breaks the protocol",
    "the exchange has ended",
    "the other side's role doesn't pair with this side's",
  ]
}
