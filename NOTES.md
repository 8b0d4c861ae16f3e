# Notes

## Open questions
- **Must fingerprints stand up to someone who chooses the entries?** The spec allows a miss through
  a hash collision, and names no attacker. Entry hashes are added up, which is what frees a
  fingerprint from the tree's shape. A chance collision is out of reach, but someone who can put
  very many chosen entries in a map can make two sums agree, and so hide those entries. Stopping
  that takes a secret that both devices share, and a fingerprint would then depend on more than its
  entries, so there is none.
- **What are keys and values?** The spec doesn't say. They're bytes, ordered byte by byte, so that
  two devices can't disagree about their order or about when two values are equal.
- **May `Entry` change, to save memory?** Callers can both borrow an entry from its map and keep a
  copy of one, so the map has to hold a list for each key and each value. Packing them into shared
  buffers would take about half the memory, by an estimate, but one kind of caller would stop
  compiling (tests/callers.tests). So `Entry` is as it was.

## Rules that must always hold
1. The map gives back what I last put under a key, and keeps its keys in order.
2. Two ranges with the same entries have the same fingerprint, however each map was built.
3. A fingerprint, a lookup or a change takes logarithmic time, whatever order the keys came in.
4. Every difference that I'm told of is real.
5. I'm told of every difference, unless two hashes collide.
6. No message is larger than my limit, however long my keys are.
7. An exchange between two maps that don't change always finishes, on both sides.

## Other rules
- Each list of differences is in key order, and no key is reported twice.
- A key that changes during an exchange may be reported as it was at any time during it, or not at all.
- A reply may be worked out in a later call of `receive` than the one that brought its question, from
  the map that's passed then.
- A range whose end isn't after its start is empty. All empty ranges have the same fingerprint.
- A side's limit covers what it sends. It accepts larger messages from the other side.
- Messages carry no exchange id, so the caller keeps exchanges apart. One from another exchange is
  refused as `:damaged`, unless the two exchanges have been the same up to that message.
- A message from another version of the format is refused as `:damaged`.
