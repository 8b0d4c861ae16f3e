// Runs syncs between maps of a million entries, and of one huge entry, checks the maps afterward,
// and prints their cost.

import rangemap { Changes, KeyRange, MessageLimit, RangeMap, Role, Sync }

const size = 1_000_000

fn key_for(number: Int) -> List<u8> { "file/{number.zero_pad(9)}".into_bytes() }

fn main() {
  var original = RangeMap.new()
  for number in 0..size { original.put(key_for(number), "a value of 20 bytes.") }

  // The new values are greater, so both kinds of sync give the starter the joiner's map.
  for count in [0, 1, 1000, size] {
    var changed = copy original
    for number in 0..count {
      changed.put(key_for(number * (size / count)), "b value of 20 bytes.")
    }

    for role in [Role.follow, Role.merge] {
      for limit in [1200, 65_536] { check(original, changed, role, limit, count) }
    }
  }

  check(RangeMap.new(), original, :follow, 65_536, size)
  check(original, RangeMap.new(), :follow, 65_536, size)
  for role in [Role.follow, Role.merge] { check_broken(original, role) }

  var film = RangeMap.new()
  film.put(List.filled(10_000_000, u8('k')), List.filled(100_000_000, u8('v')))
  check(RangeMap.new(), film, :follow, 1200, 1)
}

// `role` is the starter's, which has to end up with the joiner's map, by `count` changes.
fn check(first: RangeMap, second: RangeMap, role: Role, limit: MessageLimit, count: Int) {
  start = Clock.monotonic()
  (started, opening) = Sync.start(first, role, limit, id: 1)
  var starter = started, joiner = Sync.join(role.partner, limit, id: 1), message = opening
  var sizes = List<Int>()
  loop {
    sizes.push(message.size)
    reply = joiner.receive(second, message) else break
    sizes.push(reply.size)
    message = starter.receive(first, reply) else break
  }

  cost = "{sizes.size} messages, {sizes.sum()} bytes, {Clock.monotonic() - start}"
  Console.print("{role}, {count} changes, limit {limit}: {cost}")
  if sizes.any(sent => sent > limit) { panic("a message is over the limit") }

  changes = starter.changes() else panic("the starter hasn't finished")
  if changes.list.size != count or joiner.changes()?.list.size != 0 {
    panic("the wrong number of changes was found")
  }

  var map = copy first
  saved = Changes.from_checked_bytes(changes.to_checked_bytes()) else panic("they didn't read back")
  saved.apply_to(edit map)
  if map.fingerprint(KeyRange.all()) != second.fingerprint(KeyRange.all()) {
    panic("the maps are out of step")
  }
}

// A new device's first sync breaks off late, and it keeps what it has been sent.
fn check_broken(full: RangeMap, role: Role) {
  var map = RangeMap.new()
  (started, opening) = Sync.start(map, role, 65_536, id: 2)
  var starter = started, joiner = Sync.join(role.partner, 65_536, id: 2), message = opening
  for round in 1..=550 {
    reply = joiner.receive(full, message) else panic("the sync ended early")
    message = starter.receive(map, reply) else panic("the sync ended early")
    if round % 110 == 0 { keep_so_far(starter, edit map) }
  }

  if map.size() < size * 9 / 10 { panic("too little was kept") }
  check(map, full, role, 65_536, size - map.size())
}

fn keep_so_far(sync: Sync, edit map: RangeMap) {
  start = Clock.monotonic()
  found = sync.differences_so_far()
  middle = Clock.monotonic()
  changes = sync.changes_so_far(map)
  Console.print(
    "so far, {found.size()} differences in {middle - start}, and "
      + "{changes.list.size} changes in {Clock.monotonic() - middle}"
  )
  if found.size() == 0 { panic("no differences have been listed") }
  changes.apply_to(edit map)
}
