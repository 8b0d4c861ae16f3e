// Tests of README.md's example of several maps on one connection.
// They call that example's own code, so test/added.sh adds them to it and runs them there.

test "photos and contacts stay apart, whichever opening arrives first" {
  var album = RangeMap.new(), people = RangeMap.new(), phone = Channels(), laptop = Channels()
  album.put("beach.jpg", "sand")
  people.put("ann", "555")
  follow(edit phone, photos, album)
  follow(edit phone, contacts, people)

  album.put("hill.jpg", "grass")
  var to_phone = List<List<u8>>()
  to_phone.push(lead(edit laptop, photos, album))
  to_phone.push(lead(edit laptop, contacts, people))
  if each(false, true) { to_phone.reverse() }
  while not to_phone.is_empty() {
    to_laptop = to_phone.filter_map(packet => route(edit phone, packet))
    to_phone = to_laptop.filter_map(packet => route(edit laptop, packet))
  }

  [change] = (try phone[photos].sync.changes()).list else panic("there's one change")
  expect change.key == "hill.jpg".bytes and change.value == "grass".bytes
  expect (try phone[contacts].sync.changes()).list.is_empty()
}

test "any packet that isn't a labeled message is dropped or refused" (packet: List<u8>) {
  var phone = Channels()
  follow(edit phone, photos, RangeMap.new())
  expect (route(edit phone, packet) catch :damaged { none }) is none
}
