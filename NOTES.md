# Notes

## Open questions
- **Can a device get a message that was meant for another, or its own back?** I assumed not, since an
  id only has to be new to its own device. Two devices with the same map, limit and id send the same
  bytes, so no format could tell a reply to one from a reply to the other. README.md says to use random
  ids on such a carrier.

## Rules that must always hold
1. The map gives back what I last put under a key, and keeps its keys in order.
2. Two ranges with the same entries have the same fingerprint, however each map was built.
3. A fingerprint, a lookup or a change takes logarithmic time, whatever order the keys came in.
4. Every difference that I'm told of is real.
5. I'm told of every difference, unless two hashes collide.
6. No message is larger than my limit, however long my keys are.
7. An undisturbed exchange between two maps that don't change always finishes, on both sides, whatever
   the ids.
8. If I use a fresh id, no message from an earlier exchange can make me miss a difference or report a
   false one. I never get my differences from messages that were all made before I began.

## Other rules
- A fingerprint depends on its entries alone, with no secret. It needn't resist someone hostile.
- A caller can both borrow an `Entry` from its map and keep a copy of one.
- Each list of differences is in key order, and no key is reported twice.
- A key that changes during an exchange may be reported as it was at any time during it, or not at all.
- A reply may be worked out in a later call of `receive` than the one that brought its question, from
  the map that's passed then.
- A range whose end isn't after its start is empty. All empty ranges have the same fingerprint.
- A side's limit covers what it sends. It accepts larger messages from the other side.
- Until a side has finished, a message from another exchange is refused as `:damaged`, unless the two
  exchanges have been the same up to that message. After that it's `:ended`.
- A side finishes once it has every answer, has nothing to say, and each side has replied to the other's
  whole id. So equal maps agree in three messages, if the limits allow. If a faulty peer's message also
  has the start of one more answer, that's ignored, and a whole one is `:invalid`.
- An empty message is `:invalid`, unless its receiver has more to say or finishes on it.
- A message from another version of the format is refused as `:damaged`.
