# rangemap
This package is for two devices that hold nearly the same large map, and want to bring their copies into step
without sending it all. It gives you three things:
- A `RangeMap` is an ordered map that gives a fingerprint for any range of keys in logarithmic time.
- A `Sync` compares fingerprints to find the keys that are missing or different, and then carries their values.
  Mending one entry among a million takes 8 messages and under 3 KB.
- An `Exchange` is the first half of a sync. It only names those keys.

You carry the messages, since the package does no input or output.

## Running a sync
Add the package to a program with `stet add DIR local/rangemap`, where DIR is this folder. The first time on a
machine, adding it and releasing your program take about a minute, since they check some of its proofs. Then
save this as src/main.stet, and run it with `stet run src/main.stet`.

```stet
import local/rangemap { RangeMap, Sync }

// Each sync needs an id that its device hasn't used before.
fn new_id() -> u64 { Random.bytes(8).load_le64(0) }

fn main() {
  var phone = RangeMap.new(), laptop = RangeMap.new()
  phone.put("apple", "red")
  phone.put("fig", "purple")
  laptop.put("apple", "green")

  // The phone follows the laptop. On real devices, each message would cross the network.
  (started, opening) = Sync.start(phone, :follow, 1200, new_id())
  var on_phone = started, on_laptop = Sync.join(:lead, 1200, new_id()), to_laptop = opening
  while on_laptop.receive(laptop, to_laptop) is some(to_phone) {
    to_laptop = on_phone.receive(phone, to_phone) else break
  }

  changes = on_phone.changes() else panic("with no reply to send, both sides have finished")
  for change in changes.list {
    outcome = if change.value is some(value) { value.utf8_lossy() } else { "removed" }
    Console.print("{change.key.utf8_lossy()} is {outcome}")
  }

  changes.apply_to(edit phone)
}
```

It prints:

```text
apple is green
fig is removed
```

1. One side calls `start` and sends the opening message, and the other calls `join`. Each gives a role, a limit
   and an id. The limit is the most bytes that it may put in a message.
2. Each side passes every message that it gets to `receive`, and sends back what that returns, until it returns
   none. Always send a reply, even if you have your result by then.
3. Once a side has finished, `changes()` says what has to be done to its map, and `differences()` lists the keys
   that differed. Both are none until then. `receive` never alters the map, so apply the changes yourself.

Either role in a pair may start.

| Role | Pairs with | What its changes do |
|-|-|-|
| `:lead` | `:follow` | It gets none. |
| `:follow` | `:lead` | They make its map a copy of the leader's, so it loses the keys that only it has. |
| `:merge` | `:merge` | They give it every key that either has, with the greater value in byte order. A value is greater than its own prefix. Nothing is removed. |

Before you use it on real devices, read the sections on [ids](#limits-and-ids), [trust](#whom-to-trust),
[lost messages](#an-unreliable-carrier) and [several maps](#several-maps-on-one-connection). demo/main.stet is a
larger program, which you can run with `stet build demo/main.stet -o tmp/demo && tmp/demo`. The examples below
use `new_id` from the one above.

## The map
Keys and values are bytes of any length, and text can be passed for either. Keys are in byte order,
so write a number in a key as big-endian.

```stet
import local/rangemap { KeyRange, RangeMap }

test "a fingerprint depends only on the entries in its range" {
  var shop = RangeMap.new(), basket = RangeMap.new()
  shop.put("pear", "green")
  shop.put("apple", "red")
  basket.put("apple", "red")

  expect shop.get("pear") == "green".bytes
  expect shop.fingerprint(KeyRange.between("a", "b")) == basket.fingerprint(KeyRange.all())
}
```

| Call | What it does |
|-|-|
| `put(key, value)`, `remove(key)` | These change an entry, and return the value that it had. |
| `get(key)`, `has(key)`, `size()` | These read the map. |
| `fingerprint(range)`, `count(range)` | These return 16 bytes that stand for a range's entries, or their number. |
| `entries(range)` | This iterates over a range in order. Each entry has a `key` and a `value`. |
| `rank(key)`, `positions(range)`, `entry_at(position)` | These go from keys to positions, and back. A position outside the map panics. |

A range is `KeyRange.all()`, `at_least(start)`, `less_than(end)` or `between(start, end)`, and doesn't
include its end. You can borrow an entry from its map, or keep a copy of one.

## A sync's changes
A change has a `key` and a `value`, which is none for a removal. An empty value isn't a removal. `changes.list`
is in key order, with no key twice and no change that's needless. `changes.apply_to(edit map)` makes them all,
and doing that twice is the same as once. A merge's change is skipped if the map has a greater value by then.

**The maps may change during a sync.** The keys that nobody touched still come out exactly right. A touched key
gets a whole value that the other map held under it at some time during the sync, or no change. A follower may
also remove it, if the leader lacked it at some time.

**A renamed entry can go missing for a while.** If the leader renames an entry during a sync, or a follower
applies its changes so far, the follower can have neither name until a sync brings the new one.

### Saving changes
To apply changes later, keep a copy, or save `changes.to_checked_bytes()` and read it back with
`Changes.from_checked_bytes(saved)`. That returns none if the bytes were altered, cut short or added to, except
by a chance of about 2^-64, and you then need a new sync. Its checksum has no secret, so it doesn't resist
someone hostile.

Changes that were saved in the old way, by `bytes.encode`, still read back by `bytes.try_decode<Changes>`, and
only by that. But they have no checksum, so a damaged copy can remove the wrong key, or store a wrong value.

### Keeping the work of a broken sync
`changes_so_far(map)` returns the changes whose values have arrived whole, leaving out any that the map
doesn't need as it is now. Read, save or apply them as you would the final ones, and then carry on with the
same sync, or drop it and begin another with a new id. That one only fetches what's still missing.

```stet
import local/rangemap { RangeMap, Sync }

// The connection drops after `round_trips`. Returns whether the phone had finished by then.
fn fetch(edit phone: RangeMap, laptop: RangeMap, round_trips: Int) -> Bool {
  (started, opening) = Sync.start(phone, :follow, 1200, new_id())
  var on_phone = started, on_laptop = Sync.join(:lead, 1200, new_id()), to_laptop = opening
  for _ in 0..round_trips {
    to_phone = on_laptop.receive(laptop, to_laptop) else break
    to_laptop = on_phone.receive(phone, to_phone) else break
  }

  on_phone.changes_so_far(phone).apply_to(edit phone)
  on_phone.changes() is not none
}

test "a second sync picks up where a broken one left off" {
  var phone = RangeMap.new(), laptop = RangeMap.new()
  for number in 0..1000 { laptop.put("file/{number.zero_pad(6)}", "a".repeat(1000)) }

  expect not fetch(edit phone, laptop, round_trips: 500)
  expect phone.size() == 581

  expect fetch(edit phone, laptop, round_trips: 500)
  expect phone.size() == 1000
}
```

- Values come in key order, once all the keys that differ have been found. Until then a sync has only
  `differences_so_far()`, as an exchange does, and a new sync has to find those again. A value that was cut off
  starts again too. A leader has no changes so far.
- Each call goes through all that has arrived, even what you've applied. So in a large sync, ask every few
  seconds and when the connection drops, and not after every message.
- A side that merges doesn't send back a value that it has received under that key in the same sync, though it
  finishes one that it had begun to send. So applying early takes no more bytes, and the maps end up the same.

### Keeping the latest write, and carrying deletions
Have both sides merge, and begin each value with a big-endian time, so that the greater value is the later one.
Store a deletion as a value too, since a key that you remove comes back from the other map.

```stet
import local/rangemap { RangeMap }

// After the time comes a 1 and the contents, or a 0 for a deletion.
fn write(edit map: RangeMap, key: Str, time: u64, contents: Str) {
  map.put(key, concat([time.be_bytes(), [1], contents]))
}

fn delete(edit map: RangeMap, key: Str, time: u64) { map.put(key, concat([time.be_bytes(), [0]])) }

// A merge can bring any bytes, and a value that isn't in that form has no contents.
fn contents_of(map: RangeMap, key: Str) -> [u8]? {
  from map
  stored = try map.get(key)
  after_time = try stored.slice(8, stored.size)
  after_time.strip_prefix([1])
}
```

Clocks differ, so give a write a time that's later than the one it replaces, even if your clock says
otherwise. Keep a deletion until every device has it. Have every device write in this form, since a merge
only compares bytes: a bare "red" is greater than any value that begins with a likely time.

## Finding the differences alone
An exchange is driven as a sync is, but it has no roles and never sends a value. Once a side has finished,
`differences()` gives it all the keys that differ, in three lists. Each list is in key order, and no key is
reported twice.

```stet
import local/rangemap { Exchange, RangeMap }

test "two devices find their differences" {
  var phone = RangeMap.new(), laptop = RangeMap.new()
  phone.put("apple", "red")
  laptop.put("apple", "green")
  laptop.put("pear", "green")

  (started, opening) = Exchange.start(phone, 1200, new_id())
  var on_phone = started, on_laptop = Exchange.join(1200, new_id()), to_laptop = opening
  while on_laptop.receive(laptop, to_laptop) is some(to_phone) {
    to_laptop = on_phone.receive(phone, to_phone) else break
  }

  found = try on_phone.differences()
  expect found.only_here.is_empty()
  expect found.only_there == ["pear".bytes] and found.different == ["apple".bytes]
}
```

Before that, `differences_so_far()` returns a copy of the same three lists, which fill in as the exchange goes on
and end as the result. Each is in key order, and a key that has been listed stays listed. They're empty until this
side accepts a reply to its whole id, so a joiner has none after just the opening.

## Carrying the messages
This section applies both to a sync and to an exchange.

### Limits and ids
A limit can be anything from 9 bytes up, however long the keys and values are, and a smaller one just takes more
messages. A limit under 9 panics.

An id is any 64-bit number that this device hasn't given to `start` or `join` before, such as a random number or
a stored counter. The two devices needn't know each other's, and they may be equal. With a fresh id, messages that
are left over from an earlier exchange never give you a result, or anything so far.
- **A reused id loses that protection.** You can get the earlier exchange's result, with no warning. So save a
  counter before you use it, and don't let a restart or a restored backup set it back.
- If a device can get messages that were meant for another, as on a broadcast channel, its id has to be new to
  all of them. Use random ones there.

### Whom to trust
Messages aren't encrypted or signed.
- **A sync shows your values to the peer.** A leader, or a side that merges, sends its value for every key that
  differs, so a peer that says its map is empty gets all of yours. So only sync with a peer that may read the
  whole map, over a carrier that keeps others out. A follower sends no values, but its leader can empty or
  rewrite its map.
- **Even an exchange shows your keys,** and lets the peer test guesses at values.
- **A peer can use up your memory.** It can lie about its own map, or claim one without end, so limit the total
  that you accept from a stranger. A 21-byte opening can cost a joiner that has a million entries 40 MB, so also
  limit how many exchanges strangers have open.
- **A deliberate collision is cheap.** Fingerprints are made from sums of SHA-256 hashes, with no secret. A chance
  collision has odds of about 2^-128 for each comparison. But in under a minute, someone can find 512 entries for
  each of two maps that give the same fingerprint. So don't rely on a fingerprint, an exchange or a sync where
  someone hostile can choose entries.

### Refused messages
`receive` fails with one of these. Only `:invalid` changes anything, so after `:damaged`, `:repeated` or
`:mismatched` you can carry on.

| Refusal | What it means |
|-|-|
| `:damaged` | The message was altered, or isn't the next one. A sync and a plain exchange refuse each other's messages in this way, and so do two versions of the format. This is its second. |
| `:repeated` | The message is the one that this side last replied to. |
| `:mismatched` | A joiner of a sync got the opening of another pairing of roles. The right opening can still follow. The starter isn't told, and just gets no reply. |
| `:invalid` | The message breaks the protocol. This side now has no result and nothing so far, though what you've applied stays in your map. |
| `:ended` | This side has finished or met an invalid message. Once `receive` has returned none or failed with `:invalid`, every message fails in this way. |

### An unreliable carrier
`Device` in tests/device.tests has this advice, and that on stalls, as code.
- Until you have your result, ignore `:damaged` and `:repeated`, and send your last message again if no reply
  comes in time. Answering repeats as well would double every later message.
- After that, your last message may still be lost. So keep listening for as long as the other side would keep
  trying, and send that message again if you get `:repeated`.

### Getting out of a stall
A starter whose limit is 64 or more refuses a left-over message as `:damaged`, and carries on. But a joiner can't
tell an old opening from a new one, so it may accept one, and then refuse the real messages. So may either side at
a smaller limit.

To get out, each device allows a number of resends, which is at least 1, and counts its timeouts since it last
accepted a message. It runs out at the first timeout beyond that number. The two devices' numbers and timeouts
needn't be equal, or in step.
- A starter that runs out before it has finished drops its exchange, calls `start` with a new id, and sends
  the new opening. **Each time, it adds the number that it began with,** so it allows 3 resends, then 6, then
  9, until it has a result.
- A joiner that runs out drops its exchange, and calls `join` with a new id. It does so even if it has
  finished, keeping its result, since the starter may have to try again. **Its number never grows.** If the
  two kept pace, it could always be busy with the opening that the starter had just dropped.
- **A round trip has to take less than the joiner's resends times its timeout.** With 3 resends and a
  timeout of 1 s, that's under 3 s for a message to arrive, be answered, and the reply to come back. Once the
  carrier stops losing messages, and brings every copy of one that promptly, both devices finish. On a slower
  one they may never, so give the joiner enough for your slowest.
- If all of a joiner's tries fail, it may give up an exchange that the starter finishes, and then has no
  result until the next one.

### Several maps on one connection
**You have to keep each map's messages apart, or you can lose data.** Nothing in a message says which map it's
for. So a joiner accepts an opening that was meant for any map, whatever the ids, and both sides then finish with
no warning. An exchange lists differences from the wrong map. A follower's changes remove its own entries and put
the other map's in their place, and a merge mixes the two maps on both devices.

So don't offer a message to each sync until one accepts it, and don't rely on the order of the openings. Give
each map a connection of its own, or put a label in front of every message, in both directions.

```stet
import local/rangemap { RangeMap, Sync }

// Both devices have to use the same labels.
const photos: u8 = 0
const contacts: u8 = 1

// The connection carries 1,200 bytes at a time, and the label takes one.
const limit = 1199

data Channel { map: RangeMap, sync: Sync }
type Channels = Map<u8, Channel>

fn labeled(label: u8, message: [u8]) -> List<u8> { concat([[label], message]) }

// Returns the packet to send.
fn lead(edit channels: Channels, label: u8, take map: RangeMap) -> List<u8> {
  (sync, opening) = Sync.start(map, :lead, limit, new_id())
  channels[label] = Channel { map, sync }
  labeled(label, opening)
}

fn follow(edit channels: Channels, label: u8, take map: RangeMap) {
  channels[label] = Channel { map, sync: Sync.join(:follow, limit, new_id()) }
}

// Gives a packet to the one sync that its label names, and returns any packet to send back.
// It fails if that sync refuses the message.
fn route(edit channels: Channels, packet: [u8]) -> List<u8>? {
  label = try packet.first()
  edit channel = channels.get(label) else return none
  labeled(label, try channel.sync.receive(channel.map, packet[1..]))
}
```

On an unreliable carrier, each map's sync has its own resends and timeouts.

## Cost
A range that doesn't match is split in 16, until it has at most 32 entries and is listed. These figures
are for a million entries with 14-byte keys and 20-byte values, which take about 160 MB. The times are
for both sides together, on four cores (test/large.stet).

| Values that differ | Bytes | Messages of 1,200 bytes | Messages of 64 KiB | Time |
|-:|-:|-:|-:|-:|
| 0 | 572 | 3 | 3 | 0.1 ms |
| 1 | 2,816 | 6 | 6 | 0.2 ms |
| 1,000 | 1.3 MB | 1,160 | 24 | 8 to 15 ms |
| All | 51 MB | 55,122 | 1,006 | 0.2 to 0.4 s |

A sync costs what its exchange does, and then each value that differs, with 2 more bytes for a short one.
A value that the maps share isn't sent, and no key is sent again. In a merge both sides send theirs. These
are for the same maps (test/large_sync.stet).

| Values that differ | Bytes if one leads | Bytes if both merge | Messages of 1,200 bytes | Messages of 64 KiB | Time |
|-:|-:|-:|-:|-:|-:|
| 0 | 572 | 572 | 3 | 3 | 0.1 ms |
| 1 | 2,854 | 2,876 | 8 | 8 | 0.2 ms |
| 1,000 | 1.3 MB | 1.3 MB | 1,198 | 26 | 9 to 15 ms |
| All | 74 MB | 96 MB | 92,036 | 1,678 | 0.7 to 1.2 s |

At that size a `get` at a random key takes about 0.1 µs, and a `put`, `remove` or `fingerprint` about
1 µs. With 10,000 entries they take 0.02 µs and about 0.5 µs (bench/main.stet). bench/sync.stet times
two devices that keep a file index in step, and bench/odd.stet times tiny maps and unusual keys.

- Asking what's there so far takes about 25 ms for a million differences, and about 0.2 s for a million
  values that have arrived (test/large_sync.stet). It costs nothing if you never ask.
- When `receive` has many ranges to answer, it works on all the cores that are idle. Its
  results are the same on one.
- A removed entry leaves about 70 bytes with its map, which the next new entry uses. A sync
  holds the keys that differ, all the values that it has received, and a copy of the one that it's sending.

## What's proved
These are proved of the code that callers get, for keys and values of any size.

**Of the map** (map/range_map.stet, proved.stet):
- It keeps its keys in order. `get` returns what was last put under a key, and `put` and `remove` leave
  the other keys alone. `count`, `entries`, `positions`, `rank` and `entry_at` give exactly what's there.
- Two ranges with the same entries have the same fingerprint, however their maps were built.
- Its tree has at most 1 + log₇(n / 2) levels for n ≥ 2 entries, whatever order the keys came and went in.
- Reading it never panics, given a position that's in it. A lookup, a fingerprint or a change comes to
  an end.

**Of an exchange or a sync, whatever the peer sends** (exchange/exchange.stet, exchange/link.stet,
exchange/sync/sync.stet):
- No message is over its sender's limit. An exchange fills each one, unless it has nothing more to say.
- A side sends its id first. It has no result, and nothing so far, until it has sent the whole id and then
  accepted a message whose checksum marks it as the reply.
- A refused message changes nothing unless it's `:invalid`, which leaves no result and nothing so far.
- Once `receive` has returned none or failed with `:invalid`, every message fails with `:ended`.
- Once a side has finished, its differences so far are its final ones.
- No message makes `receive` hang, or panic, short of a reply of 2^56 bytes. Asking what's there so far never
  hangs or panics.

**Of a sync's changes, whatever the peer sends** (exchange/sync/sync.stet, exchange/sync/changes.stet):
- A follower sends nothing but an exchange's messages and empty ones. A leader gets no changes, and a merge
  gets no removals, either so far or at the end.
- A side never sends back a value that an earlier message of the sync brought under the same key, however its
  map changes. One that it had begun to send by then is still finished.
- Changes are in key order, with no key twice. Each final change would alter the map as it was when its side
  finished, and each change so far would alter the map that you pass.
- Once a side has finished, its changes so far are its final ones, if the map still needs them all.
- `apply_to` makes each change and leaves the other keys alone, and twice is the same as once. But a merge's
  changes never remove a key or lower its value, whatever the map holds by then.
- What `to_checked_bytes` gives reads back as the same changes, and nothing reads back unless its checksum
  matches.

**Of an undisturbed exchange,** with any two limits and any two ids (exchange/laws.stet). Undisturbed means that
both sides run this package, neither map changes, and each message arrives once and intact.
- It finishes on both sides, and no message is refused.
- Every difference that either side reports is real, whether at the end or so far.
- By the end, each side reports every difference, unless fingerprints collide.

**Of an undisturbed sync,** in any pairing of roles (exchange/sync/laws.stet):
- It finishes on both sides, and no message is refused.
- Each change is exactly what the other map has under that key, whether at the end or so far, and even if
  fingerprints collide. Each of the differences so far is real.
- Once both sides apply their changes, each map is exactly what its role says, unless fingerprints collide.
- You can drop it after any message, and apply the changes so far on either side or both. A new sync then
  leaves the maps as one unbroken sync would have, unless fingerprints collide.

Fingerprints *collide* if the two maps have different entries with the same fingerprint, in some range or under
some key. Someone who can choose entries can make that happen.

All the proofs assume that memory doesn't run out. Those that say that differences are real and complete, and that
maps end up as their roles say, also assume that fingerprints are hashed correctly in batches (see below).

Every index and sum is proved to be in range, except for a few that are checked at run time. `put` and `remove`
check the depth of the stack, that their counts don't overflow, and that an entry's chunk of memory is there. Your
limits, and your positions for `entry_at`, are checked too.

## What's only tested
**The map**
- Hashing sixteen fingerprints at once gives what hashing them in turn does (map/fingerprints.stet).
- The hashes match values that were worked out separately. The proofs would hold of a poor hash, and don't say how
  hard it is to make a collision.
- No call takes linear time, for 400,000 keys in five orders (test/call_times.sh). That would miss a call that was
  only somewhat slower than logarithmic.

**Messages**
- Damaged, repeated, invalid and mismatched messages are noticed.
- Left-over messages fail the checksum, so they give a side with a fresh id no result, and a starter refuses them
  (tests/leftovers.tests, tests/sync_faults.tests). A checksum has 64 bits, so one could pass by chance, with odds
  of 2^-64.
- Callers who follow the advice above finish with the right differences and changes, though messages are lost,
  late, doubled, damaged or left over from earlier exchanges, and their timers differ (tests/carrier.tests,
  tests/series.tests, tests/timeline.tests).
- Labels keep several maps' syncs apart on one connection (tests/shared_connection.tests).
- The messages are as few as this page says, and their bytes are in the format of exchange/answer.stet,
  exchange/link.stet and exchange/sync/values.stet. A value that the maps share isn't sent.

**Results**
- Each list of differences is in order, with no key twice, and a sync gives its exchange's.
- If the maps change meanwhile, the keys that weren't touched are still reported exactly, and come out of a sync
  right. The others only get whole values that the other map held (tests/faults.tests, tests/sync_faults.tests).
- A broken sync leaves you work to keep. The proofs say that what a side has so far is right, but not that it has
  anything. The differences so far fill in, stay listed, and are in order with no key twice
  (tests/differences_so_far.tests), and a change is there as soon as its value is (tests/same_as_plain.tests).
- Applying the changes so far and then carrying on with the *same* sync gives the maps of an unbroken one, at about
  its cost (tests/changes_so_far.tests).
- Damage to saved changes spoils their checksum, so they're refused. Those that were saved by `bytes.encode` still
  read back (tests/saved_changes.tests).

**The whole package**
- It gives the same answers and sends the same bytes as plain/, a slow model that callers don't get
  (tests/same_as_plain.tests).
- It works with a million entries (test/large.stet, test/large_sync.stet).
- It works once it's added to a program. test/added.sh runs this page's examples there, and the tests of them in
  tests/readme/. slow/released.sh releases such programs. The gate doesn't run that, so run it after changing a proof.
