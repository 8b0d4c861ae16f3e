// A phone and a laptop each have an index of 100,000 photos, and the phone's is made to match the
// laptop's. Each device only ever reads its own map.

import rangemap { KeyRange, RangeMap, Sync }

const message_limit = 1200

fn main() {
  var phone = RangeMap.new()
  for number in 0..100_000 { phone.put("photo/{number.zero_pad(6)}", "original") }

  var laptop = copy phone
  phone.put("photo/100000", "original")
  phone.remove("photo/000042")
  laptop.put("photo/031415", "cropped")

  // On real devices, each message would cross the network here.
  (started, opening) = Sync.start(phone, :follow, message_limit, new_id())
  var on_phone = started, on_laptop = Sync.join(:lead, message_limit, new_id())
  var to_laptop = opening, sizes = List<Int>()
  loop {
    sizes.push(to_laptop.size)
    to_phone = on_laptop.receive(laptop, to_laptop) else break
    sizes.push(to_phone.size)
    to_laptop = on_phone.receive(phone, to_phone) else break
  }

  Console.print("{sizes.size} messages, {sizes.sum()} bytes")
  changes = on_phone.changes() else panic("with no reply to send, both sides have finished")
  for change in changes.list {
    key = change.key.utf8_lossy()
    if change.value is some(value) {
      Console.print("put {key}: {value.utf8_lossy()}")
    } else {
      Console.print("remove {key}")
    }
  }

  changes.apply_to(edit phone)
  are_equal = phone.fingerprint(KeyRange.all()) == laptop.fingerprint(KeyRange.all())
  Console.print("equal after those changes: {are_equal}")
}

// Each sync needs an id that its device hasn't used before. A stored counter would do too.
fn new_id() -> u64 { Random.bytes(8).load_le64(0) }
