# rangemap
An ordered map that gives a fingerprint for any range of keys in logarithmic time. Two devices with
nearly the same map can use that to find the keys that are missing or different, in a few small
messages. Finding one among a million takes 6 messages and 2.8 KB. An *exchange* names those keys, and a
*sync* carries their values too, and brings the maps into step. You carry the messages. The package does
no input or output.

Add it to a program with `stet add DIR local/rangemap`, where DIR is this folder. demo/main.stet is a
whole program to start from: `stet build demo/main.stet -o tmp/demo && tmp/demo`. The first
time on a machine, adding it and releasing your program take about a minute, since they check some of its
proofs.

## The map
Keys and values are bytes of any length, and text can be passed for either. Keys are in byte order,
so write a number in a key as big-endian.

```stet
import local/rangemap { KeyRange, RangeMap }

test "a fingerprint depends only on the entries in its range" {
  var shop = RangeMap.new(), basket = RangeMap.new()
  shop.put("pear", "green")
  shop.put("apple", "red")
  basket.put("apple", "red")

  expect shop.get("pear") == "green".bytes
  expect shop.fingerprint(KeyRange.between("a", "b")) == basket.fingerprint(KeyRange.all())
}
```

| Call | What it does |
|-|-|
| `put(key, value)`, `remove(key)` | Change an entry, and return the value that it had |
| `get(key)`, `has(key)`, `size()` | Read the map |
| `fingerprint(range)`, `count(range)` | Return 16 bytes that stand for a range's entries, or their number |
| `entries(range)` | Iterates over a range in order. Each entry has a `key` and a `value` |
| `rank(key)`, `positions(range)`, `entry_at(position)` | Go from keys to positions, and back |

A range is `KeyRange.all()`, `at_least(start)`, `less_than(end)` or `between(start, end)`, and doesn't
include its end. You can borrow an entry from its map, or keep a copy of one.

## An exchange
One side starts and the other joins, each with the most bytes that it may put in a message, and an id.
They then take turns: pass each message to `receive`, and send back what that returns, until it returns
none.

```stet
import local/rangemap { Exchange, RangeMap }

fn new_id() -> u64 { Random.bytes(8).load_le64(0) }

test "two devices find their differences" {
  var phone = RangeMap.new(), laptop = RangeMap.new()
  phone.put("apple", "red")
  laptop.put("apple", "green")
  laptop.put("pear", "green")

  (started, opening) = Exchange.start(phone, 1200, new_id())
  var on_phone = started, on_laptop = Exchange.join(1200, new_id()), to_laptop = opening
  while on_laptop.receive(laptop, to_laptop) is some(to_phone) {
    to_laptop = on_phone.receive(phone, to_phone) else break
  }

  found = try on_phone.differences()
  expect found.only_here.is_empty()
  expect found.only_there == ["pear".bytes] and found.different == ["apple".bytes]
}
```

- **Finishing.** `differences()` is none until that side has finished. Always send a reply, even if you
  have the differences by then. Both sides get all the keys, and values are never sent. Each list is in key
  order, and no key is reported twice.
- **Before that,** `differences_so_far()` returns a copy of the same three lists, which fill in as the
  exchange goes on and end as the result. Each is in key order, and a key that has been listed stays listed.
  They're empty until this side accepts a reply to its whole id, so a joiner has none after just the opening.
  They're empty again after an invalid message.
- **The limit** can be anything from 9 bytes up, however long the keys are. A smaller one just takes
  more messages.
- **The id** is any 64-bit number that this device hasn't given to `start` or `join` before, such as a
  random number or a stored counter. The two devices needn't know each other's, and they may be equal.
  With a fresh id, messages that are left over from an earlier exchange never give you a result, or
  anything so far.
  - **A reused id loses that protection:** you can get the earlier exchange's result, with no warning.
    So save a counter before you use it, and don't let a restart or a restored backup set it back.
  - If a device can get messages that were meant for another, as on a broadcast channel, its id has to be
    new to all of them. Use random ones there.
- **An unreliable carrier.** `receive` fails with `:damaged` or `:repeated` and changes nothing, so you
  can carry on. `Device` in tests/device.tests shows how:
  - Until you have the differences, ignore both, and send your last message again if no reply comes in
    time. Answering repeats as well would double every later message.
  - After that, your last message may still be lost. So keep listening for as long as the other side
    would keep trying, and send that message again if you get `:repeated`.
- **A stall.** A starter whose limit is 64 or more refuses a left-over message as `:damaged`, and carries
  on. But a joiner can't tell an old opening from a new one, so it may accept one, and then refuse the real
  messages. So may either side at a smaller limit. To get out, each device allows a number of resends, which is
  at least 1, and counts its timeouts since it last accepted a message. It runs out at the first timeout beyond
  that number. The two devices' numbers and timeouts needn't be equal, or in step. `Device` shows this too:
  - A starter that runs out before it has finished drops its exchange, calls `start` with a new id, and sends
    the new opening. **Each time, it adds the number that it began with,** so it allows 3 resends, then 6, then
    9, until it has a result.
  - A joiner that runs out drops its exchange, and calls `join` with a new id. It does so even if it has
    finished, keeping its result, since the starter may have to try again. **Its number never grows.** If the
    two kept pace, it could always be busy with the opening that the starter had just dropped.
  - **A round trip has to take less than the joiner's resends times its timeout.** With 3 resends and a
    timeout of 1 s, that's under 3 s for a message to arrive, be answered, and the reply to come back. Once the
    carrier stops losing messages, and brings every copy of one that promptly, both devices finish. On a slower
    one they may never, so give the joiner enough for your slowest.
  - If all of a joiner's tries fail, it may give up an exchange that the starter finishes, and then has no
    result until the next one.
- **More than one map.** Nothing in a message says which map it's for, so you have to keep each map's messages
  apart, or you can lose data. See "Several maps on one connection", below.
- **A faulty peer.** A message that breaks the protocol fails with `:invalid`, and the exchange has no
  result. After that, or once `receive` has returned none, every message fails with `:ended`.
- **Trust.** Messages aren't encrypted or signed. A peer learns keys and can test guesses at values, and
  it can lie about its own map, or claim one without end. So limit the total that you accept from a
  stranger.
  - A 21-byte opening can cost a joiner that has a million entries 40 MB. So also limit how many exchanges
    strangers have open.
- **Collisions.** Fingerprints are sums of SHA-256 hashes, with no secret. A chance collision has odds of about
  2^-128 for each comparison, but a deliberate one is cheap. In under a minute, someone can find 512
  entries for each of two maps that give the same fingerprint. So don't rely on a fingerprint or an
  exchange where someone hostile can choose entries.

## A sync
A sync is an exchange that goes on to carry the values. You drive it in the same way, and all of the above
about finishing, limits, ids, carriers, stalls, faulty peers and collisions applies to it. A key or a value
may be far larger than the limit. Each side also gives a role, and either may start.

| Role | Pairs with | What its changes do |
|-|-|-|
| `:lead` | `:follow` | It gets none |
| `:follow` | `:lead` | Make its map a copy of the leader's, so it loses the keys that only it has |
| `:merge` | `:merge` | Give it every key that either has, with the greater value in byte order. A value is greater than its own prefix. Nothing is removed |

```stet
import local/rangemap { RangeMap, Sync }

fn new_id() -> u64 { Random.bytes(8).load_le64(0) }

test "a phone follows a laptop" {
  var phone = RangeMap.new(), laptop = RangeMap.new()
  phone.put("apple", "red")
  phone.put("fig", "purple")
  laptop.put("apple", "green")

  (started, opening) = Sync.start(phone, :follow, 1200, new_id())
  var on_phone = started, on_laptop = Sync.join(:lead, 1200, new_id()), to_laptop = opening
  while on_laptop.receive(laptop, to_laptop) is some(to_phone) {
    to_laptop = on_phone.receive(phone, to_phone) else break
  }

  changes = try on_phone.changes()
  expect changes.list.map(change => change.key.utf8_lossy()) == ["apple", "fig"]
  changes.apply_to(edit phone)
  expect phone.get("apple") == "green".bytes and not phone.has("fig")
}
```

**A sync shows your values to the peer.** A leader, or a side that merges, sends its value for every key
that differs, so a peer that says its map is empty gets all of yours. Messages aren't encrypted or signed.
So only sync with a peer that may read the whole map, over a carrier that keeps others out. A follower
sends no values, but its leader can empty or rewrite its map.

- **The result.** `receive` never alters the map. `changes()` and `differences()` are none until that side
  has finished. A change has a `key` and a `value`, which is none for a removal. An empty value isn't a
  removal. `changes.list` is in key order, with no key twice and no change that's needless.
- **Applying.** `changes.apply_to(edit map)` makes them all, and doing that twice is the same as once. A
  merge's change is skipped if the map has a greater value by then.
- **Saving.** To apply them later, keep a copy, or save `changes.to_checked_bytes()` and read it back with
  `Changes.from_checked_bytes(saved)`. That returns none if the bytes were altered, cut short or added to,
  except by a chance of about 2^-64, and you then need a new sync. Its checksum has no secret, so it doesn't
  resist someone hostile.
  - Changes that were saved by `bytes.encode` still read back by `bytes.try_decode<Changes>`, and only by that.
    But they have no checksum, so a damaged copy can remove the wrong key, or store a wrong value.
- **The wrong partner.** A joiner refuses the opening of any other pairing of roles as `:mismatched`. That
  changes nothing, so the right opening can still follow. The starter isn't told, and just gets no reply. A
  sync and a plain exchange refuse each other's messages as `:damaged`.
- **Maps may change meanwhile.** The keys that nobody touched still come out exactly right. A touched key
  gets a whole value that the other map held under it at some time during the sync, or no change. A
  follower may also remove it, if the leader lacked it at some time.
- **A renamed entry can go missing for a while.** If the leader renames an entry during a sync, or a follower
  applies its changes so far, the follower can have neither name until a sync brings the new one.

### Several maps on one connection
**You have to keep each map's messages apart,** in an exchange or a sync. A joiner accepts an opening that was
meant for any map, whatever the ids, and both sides then finish with no warning. An exchange lists differences
from the wrong map. A follower's changes remove its own entries and put the other map's in their place, and a
merge mixes the two maps on both devices.

So don't offer a message to each sync until one accepts it, and don't rely on the order of the openings. Give
each map a connection of its own, or put a label in front of every message, in both directions.

```stet
import local/rangemap { RangeMap, Sync }

// Both devices have to use the same labels.
const photos: u8 = 0
const contacts: u8 = 1

// The connection carries 1,200 bytes at a time, and the label takes one.
const limit = 1199

data Channel { map: RangeMap, sync: Sync }
type Channels = Map<u8, Channel>

fn labeled(label: u8, message: [u8]) -> List<u8> { concat([[label], message]) }

// Returns the packet to send.
fn lead(edit channels: Channels, label: u8, take map: RangeMap) -> List<u8> {
  (sync, opening) = Sync.start(map, :lead, limit, new_id())
  channels[label] = Channel { map, sync }
  labeled(label, opening)
}

fn follow(edit channels: Channels, label: u8, take map: RangeMap) {
  channels[label] = Channel { map, sync: Sync.join(:follow, limit, new_id()) }
}

// Gives a packet to the one sync that its label names, and returns any packet to send back.
// It fails if that sync refuses the message.
fn route(edit channels: Channels, packet: [u8]) -> List<u8>? {
  label = try packet.first()
  edit channel = channels.get(label) else return none
  labeled(label, try channel.sync.receive(channel.map, packet[1..]))
}

fn new_id() -> u64 { Random.bytes(8).load_le64(0) }

test "photos and contacts stay apart, whichever opening arrives first" {
  var album = RangeMap.new(), people = RangeMap.new(), phone = Channels(), laptop = Channels()
  album.put("beach.jpg", "sand")
  people.put("ann", "555")
  follow(edit phone, photos, album)
  follow(edit phone, contacts, people)

  album.put("hill.jpg", "grass")
  var to_phone = List<List<u8>>()
  to_phone.push(lead(edit laptop, photos, album))
  to_phone.push(lead(edit laptop, contacts, people))
  if each(false, true) { to_phone.reverse() }
  while not to_phone.is_empty() {
    to_laptop = to_phone.filter_map(packet => route(edit phone, packet))
    to_phone = to_laptop.filter_map(packet => route(edit laptop, packet))
  }

  [change] = (try phone[photos].sync.changes()).list else panic("there's one change")
  expect change.key == "hill.jpg".bytes and change.value == "grass".bytes
  expect (try phone[contacts].sync.changes()).list.is_empty()
}
```

On an unreliable carrier, each map's sync has its own resends and timeouts.

### Keeping the work of a broken sync
`changes_so_far(map)` returns the changes whose values have arrived whole, leaving out any that the map
doesn't need as it is now. Read, save or apply them as you would the final ones, and then carry on with the
same sync, or drop it and begin another with a new id. That one only fetches what's still missing.

```stet
import local/rangemap { RangeMap, Sync }

fn new_id() -> u64 { Random.bytes(8).load_le64(0) }

// The connection drops after `round_trips`. Returns whether the phone had finished by then.
fn fetch(edit phone: RangeMap, laptop: RangeMap, round_trips: Int) -> Bool {
  (started, opening) = Sync.start(phone, :follow, 1200, new_id())
  var on_phone = started, on_laptop = Sync.join(:lead, 1200, new_id()), to_laptop = opening
  for _ in 0..round_trips {
    to_phone = on_laptop.receive(laptop, to_laptop) else break
    to_laptop = on_phone.receive(phone, to_phone) else break
  }

  on_phone.changes_so_far(phone).apply_to(edit phone)
  on_phone.changes() is not none
}

test "a second sync picks up where a broken one left off" {
  var phone = RangeMap.new(), laptop = RangeMap.new()
  for number in 0..1000 { laptop.put("file/{number.zero_pad(6)}", "a".repeat(1000)) }

  expect not fetch(edit phone, laptop, round_trips: 500)
  expect phone.size() == 581

  expect fetch(edit phone, laptop, round_trips: 500)
  expect phone.size() == 1000
}
```

- **What's there.** Values come in key order, once all the keys that differ have been found. Until then a
  sync has only `differences_so_far()`, as an exchange does, and a new sync has to find those again. A value
  that was cut off starts again too. A leader has no changes so far.
- **When to ask.** Each call goes through all that has arrived, even what you've applied. So in a large sync,
  ask every few seconds and when the connection drops, and not after every message.
- **Refusals.** After an invalid message a side has nothing so far, though what you've applied stays in your
  map. Any other refusal changes nothing.
- **In a merge,** a side never sends back a value that it has received under that key in the same sync. So
  applying early takes no more bytes, and the maps end up the same.

### Keeping the latest write, and carrying deletions
Begin each value with a big-endian time, so that a merge's greater value is the later one. Store a deletion
as a value too, since a key that you remove comes back from the other map.

```stet
import local/rangemap { RangeMap, Sync }

// After the time comes a 1 and the contents, or a 0 for a deletion.
fn write(edit map: RangeMap, key: Str, time: u64, contents: Str) {
  map.put(key, concat([time.be_bytes(), [1], contents]))
}

fn delete(edit map: RangeMap, key: Str, time: u64) { map.put(key, concat([time.be_bytes(), [0]])) }

// A merge can bring any bytes, and a value that isn't in that form has no contents.
fn contents_of(map: RangeMap, key: Str) -> [u8]? {
  from map
  stored = try map.get(key)
  after_time = try stored.slice(8, stored.size)
  after_time.strip_prefix([1])
}

fn new_id() -> u64 { Random.bytes(8).load_le64(0) }

test "the latest write or deletion wins on both devices" {
  var phone = RangeMap.new(), laptop = RangeMap.new()
  write(edit phone, "apple", 100, "red")
  write(edit laptop, "apple", 300, "green")
  write(edit laptop, "pear", 100, "green")
  delete(edit phone, "pear", 200)

  (started, opening) = Sync.start(phone, :merge, 1200, new_id())
  var on_phone = started, on_laptop = Sync.join(:merge, 1200, new_id()), to_laptop = opening
  while on_laptop.receive(laptop, to_laptop) is some(to_phone) {
    to_laptop = on_phone.receive(phone, to_phone) else break
  }

  (try on_phone.changes()).apply_to(edit phone)
  (try on_laptop.changes()).apply_to(edit laptop)
  for map in [phone, laptop] {
    expect contents_of(map, "apple") == "green".bytes and contents_of(map, "pear") is none
  }
}
```

Clocks differ, so give a write a time that's later than the one it replaces, even if your clock says
otherwise. Keep a deletion until every device has it. Have every device write in this form, since a merge
only compares bytes: a bare "red" is greater than any value that begins with a likely time.

## Cost
A range that doesn't match is split in 16, until it has at most 32 entries and is listed. These figures
are for a million entries with 14-byte keys and 20-byte values, which take about 160 MB. The times are
for both sides together, on four cores (test/large.stet).

| Values that differ | Bytes | Messages of 1,200 bytes | Messages of 64 KiB | Time |
|-:|-:|-:|-:|-:|
| 0 | 572 | 3 | 3 | 0.1 ms |
| 1 | 2,816 | 6 | 6 | 0.2 ms |
| 1,000 | 1.3 MB | 1,160 | 24 | 8 to 15 ms |
| All | 51 MB | 55,122 | 1,006 | 0.2 to 0.4 s |

A sync costs what its exchange does, and then each value that differs, with 2 more bytes for a short one.
A value that the maps share isn't sent, and no key is sent again. In a merge both sides send theirs. These
are for the same maps (test/large_sync.stet).

| Values that differ | Bytes if one leads | Bytes if both merge | Messages of 1,200 bytes | Messages of 64 KiB | Time |
|-:|-:|-:|-:|-:|-:|
| 0 | 572 | 572 | 3 | 3 | 0.1 ms |
| 1 | 2,854 | 2,876 | 8 | 8 | 0.2 ms |
| 1,000 | 1.3 MB | 1.3 MB | 1,198 | 26 | 9 to 15 ms |
| All | 74 MB | 96 MB | 92,036 | 1,678 | 0.7 to 1.2 s |

At that size a `get` at a random key takes about 0.1 µs, and a `put`, `remove` or `fingerprint` about
1 µs. With 10,000 entries they take 0.02 µs and about 0.5 µs (bench/main.stet). bench/sync.stet times
two devices that keep a file index in step, and bench/odd.stet times tiny maps and unusual keys.

- **Asking what's there so far** takes about 25 ms for a million differences, and about 0.2 s for a million
  values that have arrived (test/large_sync.stet). It costs nothing if you never ask.
- **Cores.** When `receive` has many ranges to answer, it works on all the cores that are idle. Its
  results are the same on one.
- **Memory.** A removed entry leaves about 70 bytes with its map, which the next new entry uses. A sync
  holds the keys that differ, all the values that it has received, and a copy of the one that it's sending.

## What's proved
These are proved of the code that callers get, for keys and values of any size.

**The map** (map/range_map.stet, proved.stet)
- It keeps its keys in order. `get` returns what was last put under a key, and `put` and `remove` leave
  the other keys alone. `count`, `entries`, `positions`, `rank` and `entry_at` give exactly what's there.
- Two ranges with the same entries have the same fingerprint, however their maps were built.
- Its tree has at most 1 + log₇(n / 2) levels for n ≥ 2 entries, whatever order the keys came and went
  in. The time that a call takes is only tested.
- Reading it never panics, given a position that's in it. A lookup, a fingerprint or a change comes to
  an end.

**An exchange or a sync, whatever the peer sends** (exchange/exchange.stet, exchange/link.stet,
exchange/sync/sync.stet)
- No message is over its sender's limit. An exchange fills each one, unless it has nothing more to say.
- A side sends its id first. It has no result, and nothing so far, until it has sent the whole id and then
  accepted a message whose checksum marks it as the reply. That a left-over message fails that checksum is only
  tested.
- A refused message changes nothing unless it's `:invalid`, which leaves no result and nothing so far.
- Once `receive` has returned none or failed with `:invalid`, every message fails with `:ended`.
- Once a side has finished, its differences so far are its final ones.
- No message makes `receive` hang, or panic, short of a reply of 2^56 bytes. Asking what's there so far never
  hangs or panics.

**A sync's changes, whatever the peer sends** (exchange/sync/sync.stet, exchange/sync/changes.stet)
- A follower sends nothing but an exchange's messages and empty ones. A leader gets no changes, and a merge
  gets no removals, either so far or at the end.
- A side never sends back a value that an earlier message of the sync brought under the same key, however its
  map changes. One that it had begun to send by then is still finished.
- Changes are in key order, with no key twice. Each final change would alter the map as it was when its side
  finished, and each change so far would alter the map that you pass.
- Once a side has finished, its changes so far are its final ones, if the map still needs them all.
- `apply_to` makes each change and leaves the other keys alone, and twice is the same as once. But a merge's
  changes never remove a key or lower its value, whatever the map holds by then.
- What `to_checked_bytes` gives reads back as the same changes, and nothing reads back unless its checksum
  matches. That damage spoils the checksum is only tested.

**An undisturbed exchange** (exchange/laws.stet), with any two limits and any two ids. Undisturbed means that
both sides run this package, neither map changes, and each message arrives once and intact.
- It finishes on both sides, and no message is refused.
- Every difference that either side reports is real, whether at the end or so far.
- By the end, each side reports every difference, unless fingerprints collide.

**An undisturbed sync** (exchange/sync/laws.stet), in any pairing of roles
- It finishes on both sides, and no message is refused.
- Each change is exactly what the other map has under that key, whether at the end or so far, and even if
  fingerprints collide. Each of the differences so far is real.
- Once both sides apply their changes, each map is exactly what its role says, unless fingerprints collide.
- You can drop it after any message, and apply the changes so far on either side or both. A new sync then
  leaves the maps as one unbroken sync would have, unless fingerprints collide. Applying them and carrying on
  with the *same* sync is only tested.

**What those proofs leave out**
- Before a side finishes, they say that what it has so far is right, but not that it has anything. That a broken
  sync leaves you work to keep is only tested.
- Fingerprints *collide* if the two maps have different entries with the same fingerprint, in some range or under
  some key. Someone who can choose entries can make that happen (see Collisions, above).
- That differences are real and complete, and that maps end up as their roles say, assume that hashing
  sixteen fingerprints at once (map/fingerprints.stet) gives what hashing them in turn does, which is only
  tested.
- All the proofs assume that memory doesn't run out.

## What's only tested
- That no call takes linear time, for 400,000 keys in five orders (test/call_times.sh). That would miss a
  call that was only somewhat slower than logarithmic.
- The hashes themselves, against values that were worked out separately. The proofs would hold of a poor
  hash, and don't say how hard it is to make a collision.
- That damaged, repeated, invalid and mismatched messages are noticed.
- That left-over messages give a side with a fresh id no result, and that a starter refuses them
  (tests/leftovers.tests, tests/sync_faults.tests). A checksum has 64 bits, so one could pass by chance,
  with odds of 2^-64.
- That callers who follow the advice above finish with the right differences and changes, though messages
  are lost, late, doubled, damaged or left over from earlier exchanges, and their timers differ
  (tests/carrier.tests, tests/series.tests, tests/timeline.tests).
- That labels keep several maps' syncs apart on one connection (tests/shared_connection.tests).
- That maps may change during an exchange: the keys that weren't touched are still reported exactly.
- That maps may change during a sync: those keys still come out right, and the others only get whole values
  that the other map held (tests/sync_faults.tests).
- That each list of differences is in order, with no key twice, and that a sync gives its exchange's.
- That the differences so far fill in, stay listed, and are in order with no key twice
  (tests/differences_so_far.tests), and that a change is there as soon as its value is
  (tests/same_as_plain.tests).
- That applying the changes so far and then carrying on with the same sync gives the maps of an unbroken one,
  at about its cost (tests/changes_so_far.tests).
- That a value which the maps share isn't sent.
- That damaged saved changes are refused, and that those saved by `bytes.encode` still read back
  (tests/saved_changes.tests).
- The number of messages, and that their bytes are the format of exchange/answer.stet,
  exchange/link.stet and exchange/sync/values.stet. This is its second version, which refuses any other as
  `:damaged`.
- That the package gives the same answers and sends the same bytes as plain/, a slow version
  which callers don't get (tests/same_as_plain.tests).
- That it works with a million entries (test/large.stet, test/large_sync.stet), and once it's added to a
  program (test/added.sh, which also runs this page's examples).
  slow/released.sh releases such programs. The gate doesn't run it, so run it after changing a proof.

## What's checked at run time
A limit under 9 panics, and so does a position for `entry_at` that's outside the map. `put` and `remove`
check the depth of the stack, that their counts don't overflow, and that an entry's chunk of memory is
there. Every other index and sum is proved to be in range.
