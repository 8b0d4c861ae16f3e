# rangemap
An ordered map that gives a fingerprint for any range of keys in logarithmic time. Two devices with
nearly the same map can use that to find the keys that are missing or different, in a few small
messages. Finding one among a million takes 6 messages and 2.8 KB. You carry the messages, and decide
what to do about the keys. The package does no input or output.

Add it to a program with `stet add DIR local/rangemap`, where DIR is this folder. demo/main.stet is a
whole program to start from: `stet build demo/main.stet -o tmp/demo && tmp/demo`. The first
time on a machine, adding it and releasing your program take about a minute, since they check some of its
proofs.

## The map
Keys and values are bytes of any length, and text can be passed for either. Keys are in byte order,
so write a number in a key as big-endian.

```stet
import local/rangemap { KeyRange, RangeMap }

test "a fingerprint depends only on the entries in its range" {
  var shop = RangeMap.new(), basket = RangeMap.new()
  shop.put("pear", "green")
  shop.put("apple", "red")
  basket.put("apple", "red")

  expect shop.get("pear") == "green".bytes
  expect shop.fingerprint(KeyRange.between("a", "b")) == basket.fingerprint(KeyRange.all())
}
```

| Call | What it does |
|-|-|
| `put(key, value)`, `remove(key)` | Change an entry, and return the value that it had |
| `get(key)`, `has(key)`, `size()` | Read the map |
| `fingerprint(range)`, `count(range)` | Return 16 bytes that stand for a range's entries, or their number |
| `entries(range)` | Iterates over a range in order. Each entry has a `key` and a `value` |
| `rank(key)`, `positions(range)`, `entry_at(position)` | Go from keys to positions, and back |

A range is `KeyRange.all()`, `at_least(start)`, `less_than(end)` or `between(start, end)`, and doesn't
include its end.

## An exchange
One side starts and the other joins, each with the most bytes that it may put in a message, and an id.
They then take turns: pass each message to `receive`, and send back what that returns, until it returns
none.

```stet
import local/rangemap { Exchange, RangeMap }

fn new_id() -> u64 { Random.bytes(8).load_le64(0) }

test "two devices find their differences" {
  var phone = RangeMap.new(), laptop = RangeMap.new()
  phone.put("apple", "red")
  laptop.put("apple", "green")
  laptop.put("pear", "green")

  (started, opening) = Exchange.start(phone, 1200, new_id())
  var on_phone = started, on_laptop = Exchange.join(1200, new_id()), to_laptop = opening
  while on_laptop.receive(laptop, to_laptop) is some(to_phone) {
    to_laptop = on_phone.receive(phone, to_phone) else break
  }

  found = try on_phone.differences()
  expect found.only_here.is_empty()
  expect found.only_there == ["pear".bytes] and found.different == ["apple".bytes]
}
```

- **Finishing.** `differences()` is none until that side has finished. Always send a reply, even if you
  have the differences by then. Both sides get all the keys, and values are never sent.
- **The limit** can be anything from 9 bytes up, however long the keys are. A smaller one just takes
  more messages.
- **The id** is any 64-bit number that this device hasn't given to `start` or `join` before, such as a
  random number or a stored counter. The two devices needn't know each other's, and they may be equal.
  With a fresh id, messages that are left over from an earlier exchange never give you a result.
  - **A reused id loses that protection:** you can get the earlier exchange's result, with no warning.
    So save a counter before you use it, and don't let a restart or a restored backup set it back.
  - If a device can get messages that were meant for another, as on a broadcast channel, its id has to be
    new to all of them. Use random ones there.
- **An unreliable carrier.** `receive` fails with `:damaged` or `:repeated` and changes nothing, so you
  can carry on. `Device` in tests/carrier.tests shows how:
  - Until you have the differences, ignore both, and send your last message again if no reply comes in
    time. Answering repeats as well would double every later message.
  - After that, your last message may still be lost. So keep listening for as long as the other side
    would keep trying, and send that message again if you get `:repeated`.
- **A stall.** A starter whose limit is 64 or more refuses a left-over message as `:damaged`, and carries
  on. But a joiner can't tell an old opening from a new one, so it may accept one, and then refuse the real
  messages. So may either side at a smaller limit. To get out, each device counts its timeouts since it last
  accepted a message, and both allow the same number of tries. `Device` shows this too:
  - A starter that runs out of tries before it has finished drops its exchange, calls `start` with a new
    id, and sends the new opening.
  - A joiner that runs out drops its exchange, and calls `join` with a new id. It does so even if it has
    finished, keeping its result, since the starter may have to try again.
  - Allow enough tries for your carrier. If they all fail, a joiner may give up an exchange that the
    starter finishes, and then has no result until the next one.
- **A faulty peer.** A message that breaks the protocol fails with `:invalid`, and the exchange has no
  result. After that, or once `receive` has returned none, every message fails with `:ended`.
- **Trust.** Messages aren't encrypted or signed. A peer learns keys and can test guesses at values, and
  it can lie about its own map, or claim one without end. So limit the total that you accept from a
  stranger.
- **Collisions.** Fingerprints are made from sums of SHA-256 hashes. A chance collision has odds of about
  2^-128 for each comparison, but a deliberate one is cheap. In under a minute, someone can find 512
  entries for each of two maps that give the same fingerprint. So don't rely on a fingerprint or an
  exchange where someone hostile can choose entries.

## Cost
A range that doesn't match is split in 16, until it has at most 32 entries and is listed. These figures
are for a million entries with 14-byte keys and 20-byte values, which take about 160 MB. The times are
for both sides together, on four cores (test/large.stet).

| Values that differ | Bytes | Messages of 1,200 bytes | Messages of 64 KiB | Time |
|-:|-:|-:|-:|-:|
| 0 | 572 | 3 | 3 | 0.1 ms |
| 1 | 2,816 | 6 | 6 | 0.2 ms |
| 1,000 | 1.3 MB | 1,160 | 24 | 8 to 15 ms |
| All | 51 MB | 55,122 | 1,006 | 0.2 to 0.4 s |

At that size a `get` at a random key takes about 0.1 µs, and a `put`, `remove` or `fingerprint` about
1 µs. With 10,000 entries they take 0.02 µs and about 0.5 µs (bench/main.stet). bench/sync.stet times
two devices that keep a file index in step, and bench/odd.stet times tiny maps and unusual keys.

- **Cores.** When `receive` has many ranges to answer, it works on all the cores that are idle. Its
  results are the same on one.
- **Memory.** A removed entry leaves about 70 bytes with its map, which the next new entry uses.

## What's proved
These are proved of the code that callers get, for keys and values of any size.

**The map** (map/range_map.stet, proved.stet)
- It keeps its keys in order. `get` returns what was last put under a key, and `put` and `remove` leave
  the other keys alone. `count`, `entries`, `positions`, `rank` and `entry_at` give exactly what's there.
- Two ranges with the same entries have the same fingerprint, however their maps were built.
- Its tree has at most 1 + log₇(n / 2) levels for n ≥ 2 entries, whatever order the keys came and went
  in. The time that a call takes is only tested.
- Reading it never panics, given a position that's in it. A lookup, a fingerprint or a change comes to
  an end.

**Any message, from any peer** (exchange/exchange.stet, exchange/link.stet)
- No message is over its sender's limit. Each is the front of what's waiting to be sent, and is only
  short of the limit if there's nothing more to say.
- The first 8 bytes that a side sends, apart from checksums, are its id. It has no differences until it
  accepts a message that's checksummed as the reply to one that it sent with or after the last of those.
  That a left-over message fails that checksum is only tested.
- A refused message changes nothing unless it's `:invalid`, which leaves no partial result.
- Once `receive` has returned none or failed with `:invalid`, every message fails with `:ended`.
- No message makes `receive` hang, or panic, short of a reply of 2^56 bytes.

**A whole exchange** (exchange/laws.stet), between two maps that don't change, with any two limits and any
two ids, when each message arrives once and intact
- It finishes on both sides, and no message is refused.
- Every difference that either side reports is real.
- Each side reports every difference, unless the maps have different entries with the same fingerprint in
  some range, or under some key.

The last two assume that hashing sixteen fingerprints at once (map/fingerprints.stet) gives what hashing
them in turn does, which is only tested. All the proofs assume that memory doesn't run out.

## What's only tested
- That no call takes linear time, for 400,000 keys in five orders (test/call_times.sh). That would miss a
  call that was only somewhat slower than logarithmic.
- The hashes themselves, against values that were worked out separately. The proofs would hold of a poor
  hash, and don't say how hard it is to make a collision.
- That damaged, repeated and invalid messages are noticed.
- That left-over messages give a side with a fresh id no result, and that a starter refuses them
  (tests/leftovers.tests). A checksum has 64 bits, so one could pass by chance, with odds of 2^-64.
- That callers who follow the advice above finish with the right differences, though messages are lost,
  late, doubled, damaged or left over from earlier exchanges (tests/carrier.tests).
- That maps may change during an exchange: the keys that weren't touched are still reported exactly.
- That each list of differences is in order, with no key twice.
- The number of messages, and that their bytes are the format of exchange/answer.stet and
  exchange/link.stet. This is its second version, which refuses the first as `:damaged`.
- That the package gives the same answers and sends the same bytes as plain/, a slow version with proofs
  of its own, which callers don't get (tests/same_as_plain.tests).
- That it works with a million entries (test/large.stet), and once it's added to a program (test/added.sh).
  slow/released.sh releases such programs. The gate doesn't run it, so run it after changing a proof.

## What's checked at run time
A limit under 9 panics, and so does a position for `entry_at` that's outside the map. `put` and `remove`
check the depth of the stack, that their counts don't overflow, and that an entry's chunk of memory is
there. Every other index and sum is proved to be in range.
