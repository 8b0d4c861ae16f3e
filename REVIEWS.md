# Reviews

## 2027-01-09, at 4b456b2
**No bug found.**

### What I tried
All of it ran in built programs that call the package as a user would.
- 36,000 random syncs against a plain model, in every role, with limits from 9 to the largest Int. Keys were
  empty, prefixes of each other, around 255 and 5,000 bytes long, alike in the hash table, or spelled like a
  message. In a third of the runs the maps changed all the while. In those and another third, the changes so
  far were saved, read back and applied, and the sync was dropped or carried on. The lists so far always stayed
  listed and in order, and untouched keys were right in them and in the final maps.
- In the last third, a faulty peer with good checksums altered, cut short or added to messages. Apart from
  those, I sent records nested millions deep, or that claim 2^55 items. Nothing panicked or hung, and no side was
  told anything false about its own map.
- Saved changes: every cut-short copy of a small one is refused, as is a doubled one. 3 million empty values,
  3 million removals and 1.2 GB of values all read back the same.
- Growth in time, with up to a million entries, 4 MB keys, long shared prefixes, maps with no key in common and
  very unequal limits. It was close to linear in each. test/large_sync.stet gives README.md's messages and
  bytes, and slow/released.sh passes.

### For the owner to decide
These could hurt a user, but no rule forbids them. README.md or NOTES.md names all but 5 and 7.
1. **Asking after every message takes minutes.** An empty follower fetched 200,000 entries of 220 bytes, with
   limits of 1,200. That took 0.15 s if it never asked, 2.2 s if it asked for and applied its changes so far
   after every 100th message that it got, and 319 s if it did so after each one. Should there be a cheap way
   to get just what's new, or a count for a progress bar?
2. **A connection that always drops early never gets anywhere.** That phone had no changes to keep after 4,000
   messages and 2.4 MB, since its keys were still coming. One large value also holds up every key after it: with
   a 1 MB "a film" ahead of 1,000 one-byte values, three syncs of 1,000 messages each kept nothing.
3. **In a merge, applying early can send the whole download back.** A phone with a 1 MB "a film" and a limit of
   1,200 merged with a laptop that had 20,000 later keys of 1,000 bytes and a limit of 65,536. That took 1,719
   messages, and the phone sent 1 MB. When it applied its changes so far after every 100th message that it got,
   it took 35,343, and sent 21 MB.
4. **A follower's old changes overwrite newer ones.** It kept apple=red from a broken sync, got apple=green from
   the next, and then applied what it had kept. It had apple=red again, with no warning.
5. **A follower's changes so far can remove its only copy of a renamed entry.** It had "a/film", of 100,000
   bytes, which the leader had renamed "z/film". After 20 messages its one change was the removal, so applying
   that left it with neither name until a later sync. The ticket asks for removals this early.
6. **Someone who chooses entries can hide differences.** In about a minute on one core I found two sets of 512
   ordinary keys with the same fingerprint. With 60,000 shared entries around them, a sync finished with no
   changes, though 1,024 keys differed.
7. **Saved changes have no checksum.** Of the 280 ways to flip one bit in two saved changes, 148 still read back.
   Nothing tells the caller to check the file.
8. **A reused id can delete a follower's data.** A follower joined with an id that it had used before, and was
   given that sync's messages. It finished, with the removal of a key that the leader had since gained. With a
   new id it had no changes.

## 2027-01-09, at 41481d9
**One bug, in README.md's advice on stalls.** I found none in the package's own calls.

### The bug
**Two devices that follow the advice under "A stall" can start over forever, on a carrier that delivers every
message.** I saw it only where a round trip takes longer than a timeout.
- **Input.** Two of the `Device` in tests/carrier.tests, unchanged, with apple=red and apple=green, limits of 1,200
  and `max_resends: 3`. That file's `Carrier` gives the first two messages the fate `:lost`, and every later one
  `:late`. Deliver what's on the way, call `time_out`, and repeat.
- **The right answer.** Both finish. README.md gives that advice as the way out of a stall, and says that callers
  who follow it finish though messages are lost or late. The carrier is good enough, too: with no message lost, or
  just one, a side has its result within 5 timeouts.
- **What happened.** After 10,000 timeouts neither had a result, and each had started over about 2,500 times. It's
  the same for an exchange, a follower and a merge. "Allow enough tries" is no way out: it also happens with 10
  resends after 9 or 10 lost messages, and with 100 after 99 or 100.
- **With timers.** In a built program with a simulated clock, each device restarted its timer when it sent or
  accepted a message. The starter waited 1 s and the joiner 0.98 s, both allowed 3 resends, and a message took 0.6
  to 0.65 s. The joiner came online at some time in the first 4 s, and nothing was lost after that. For 50 of 200
  such times, a sync of one entry hadn't finished after an hour. The rest took under 7 s. All 200 finished if the two
  waits were exactly equal, or if a message took 0.1 to 0.15 s.

### What else I tried
I looked where the last review didn't, from programs that had added the package by `stet add`. All of this was right.
- **Other machines.** 240,000 puts and removes against a model, with five shapes of key, and then 15 syncs. The
  fingerprints, messages and saved changes were the same with and without AVX-512, on one core, in JavaScript and in
  Wasm. I couldn't build for ARM, a Mac or Windows here.
- **Several devices.** 2,000 runs of four devices with overlapping syncs, on one channel that lost, repeated and
  reordered messages and gave them to every side. The maps changed meanwhile, and changes so far were applied. No
  message was invalid, no value was made up, listed keys stayed listed, and unbroken syncs then gave the right maps.
- **Tasks.** A released program in which eight clients merged at once with one shared map. Exchanges inside
  `parallel.map`, and syncs in a canceled task, under a memory limit, and twelve at once on four cores.
- **Sizes.** A value of over 4 GiB has the fingerprint that Python's SHA-256 gives, and one of 1 GB syncs in 4 s. Time
  and memory stayed flat while 20 million keys passed through a map of 100,000.

### For the owner to decide
No rule forbids these, and README.md warns of none of them directly.
1. **Nothing in a message says which map it's for.** A laptop led syncs of its photos and its contacts over one
   connection, with fresh ids. The phone gave each message to the first follower that would accept it, and the two
   openings arrived in the other order. Both syncs finished with no warning, and the phone's two maps had traded
   contents. "The wrong partner" only covers roles. Should an opening name its map, or README.md say to keep them apart?
2. **A sync that finishes can also lose a renamed entry.** Both maps had "a/film" and 10,000 other keys, and only the
   leader had "a/note". After the first round trip, the leader renamed "a/film" to "z/film". The follower's final
   changes left it with neither name, until a later sync. Unlike the last review's gap 5, it applied nothing early.
3. **A 21-byte message can cost 40 MB.** That's the opening of an empty map, given to a joiner that has a million
   entries, and it took about 70 ms. Fifty joiners that each got a copy of it held 2 GB. README.md's advice to limit
   the total that you accept from a stranger doesn't stop that.
4. **README.md's `contents_of` panics on a value of under 8 bytes,** and a merge can bring one. It did on apple=red,
   from a peer that put no time in its values. Callers are likely to copy that example.
