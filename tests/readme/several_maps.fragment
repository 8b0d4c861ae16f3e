// README.md's example of several maps has to cope with any bytes from a peer.
// This test calls that example's own code, so test/added.sh adds it to that and runs it there.

test "any packet that isn't a labeled message is dropped or refused" (packet: List<u8>) {
  var phone = Channels()
  follow(edit phone, photos, RangeMap.new())
  expect (route(edit phone, packet) catch :damaged { none }) is none
}
