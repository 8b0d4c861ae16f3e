# Reviews

## 2027-01-09, at 4b456b2
**No bug found.**

### What I tried
All of it ran in built programs that call the package as a user would.
- 36,000 random syncs against a plain model, in every role, with limits from 9 to the largest Int. Keys were
  empty, prefixes of each other, around 255 and 5,000 bytes long, alike in the hash table, or spelled like a
  message. In a third of the runs the maps changed all the while. In those and another third, the changes so
  far were saved, read back and applied, and the sync was dropped or carried on. The lists so far always stayed
  listed and in order, and untouched keys were right in them and in the final maps.
- In the last third, a faulty peer with good checksums altered, cut short or added to messages. Apart from
  those, I sent records nested millions deep, or that claim 2^55 items. Nothing panicked or hung, and no side was
  told anything false about its own map.
- Saved changes: every cut-short copy of a small one is refused, as is a doubled one. 3 million empty values,
  3 million removals and 1.2 GB of values all read back the same.
- Growth in time, with up to a million entries, 4 MB keys, long shared prefixes, maps with no key in common and
  very unequal limits. It was close to linear in each. test/large_sync.stet gives README.md's messages and
  bytes, and slow/released.sh passes.

### For the owner to decide
These could hurt a user, but no rule forbids them. README.md or NOTES.md names all but 5 and 7.
1. **Asking after every message takes minutes.** An empty follower fetched 200,000 entries of 220 bytes, with
   limits of 1,200. That took 0.15 s if it never asked, 2.2 s if it asked for and applied its changes so far
   after every 100th message that it got, and 319 s if it did so after each one. Should there be a cheap way
   to get just what's new, or a count for a progress bar?
2. **A connection that always drops early never gets anywhere.** That phone had no changes to keep after 4,000
   messages and 2.4 MB, since its keys were still coming. One large value also holds up every key after it: with
   a 1 MB "a film" ahead of 1,000 one-byte values, three syncs of 1,000 messages each kept nothing.
3. **In a merge, applying early can send the whole download back.** A phone with a 1 MB "a film" and a limit of
   1,200 merged with a laptop that had 20,000 later keys of 1,000 bytes and a limit of 65,536. That took 1,719
   messages, and the phone sent 1 MB. When it applied its changes so far after every 100th message that it got,
   it took 35,343, and sent 21 MB.
4. **A follower's old changes overwrite newer ones.** It kept apple=red from a broken sync, got apple=green from
   the next, and then applied what it had kept. It had apple=red again, with no warning.
5. **A follower's changes so far can remove its only copy of a renamed entry.** It had "a/film", of 100,000
   bytes, which the leader had renamed "z/film". After 20 messages its one change was the removal, so applying
   that left it with neither name until a later sync. The ticket asks for removals this early.
6. **Someone who chooses entries can hide differences.** In about a minute on one core I found two sets of 512
   ordinary keys with the same fingerprint. With 60,000 shared entries around them, a sync finished with no
   changes, though 1,024 keys differed.
7. **Saved changes have no checksum.** Of the 280 ways to flip one bit in two saved changes, 148 still read back.
   Nothing tells the caller to check the file.
8. **A reused id can delete a follower's data.** A follower joined with an id that it had used before, and was
   given that sync's messages. It finished, with the removal of a key that the leader had since gained. With a
   new id it had no changes.
