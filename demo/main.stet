// A phone and a laptop each have an index of 100,000 photos, and find where the two disagree.

import rangemap { Exchange, KeyRange, RangeMap }

const message_limit = 1200

fn main() {
  var phone = RangeMap.new()
  for number in 0..100_000 { phone.put("photo/{number.zero_pad(6)}", "original") }

  var laptop = copy phone
  phone.put("photo/100000", "original")
  phone.remove("photo/000042")
  laptop.put("photo/031415", "cropped")

  // On real devices, each message would cross the network here.
  (started, opening) = Exchange.start(phone, message_limit, new_id())
  var on_phone = started, on_laptop = Exchange.join(message_limit, new_id())
  var to_laptop = opening, sizes = List<Int>()
  loop {
    sizes.push(to_laptop.size)
    to_phone = on_laptop.receive(laptop, to_laptop) else break
    sizes.push(to_phone.size)
    to_laptop = on_phone.receive(phone, to_phone) else break
  }

  Console.print("{sizes.size} messages, {sizes.sum()} bytes")
  found = on_phone.differences() else panic("with no reply to send, both sides have finished")
  print_keys("only on the phone", found.only_here)
  print_keys("only on the laptop", found.only_there)
  print_keys("different", found.different)

  // What to do about them is up to the app. This one makes the phone match the laptop.
  for key in found.only_here + found.only_there + found.different {
    if laptop.get(key) is some(value) { phone.put(key, value) } else { phone.remove(key) }
  }

  are_equal = phone.fingerprint(KeyRange.all()) == laptop.fingerprint(KeyRange.all())
  Console.print("equal after copying those: {are_equal}")
}

// Each exchange needs an id that its device hasn't used before. A stored counter would do too.
fn new_id() -> u64 { Random.bytes(8).load_le64(0) }

fn print_keys(label: Str, keys: [List<u8>]) {
  Console.print("{label}: {keys.map(key => key.utf8_lossy()).join(", ")}")
}
