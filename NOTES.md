# Notes

## Open questions
- **Should messages say which exchange they belong to?** They don't, so the caller has to. A device
  whose map hasn't changed opens each exchange with the same bytes. It then accepts a late "all the
  same" from an earlier one, and reports no differences though the other map has changed. `start`
  could take an id from its caller and send it first, which would change the format.

## Rules that must always hold
1. The map gives back what I last put under a key, and keeps its keys in order.
2. Two ranges with the same entries have the same fingerprint, however each map was built.
3. A fingerprint, a lookup or a change takes logarithmic time, whatever order the keys came in.
4. Every difference that I'm told of is real.
5. I'm told of every difference, unless two hashes collide.
6. No message is larger than my limit, however long my keys are.
7. An exchange between two maps that don't change always finishes, on both sides.

## Other rules
- A fingerprint depends on its entries alone, with no secret. It needn't resist someone hostile.
- A caller can both borrow an `Entry` from its map and keep a copy of one.
- Each list of differences is in key order, and no key is reported twice.
- A key that changes during an exchange may be reported as it was at any time during it, or not at all.
- A reply may be worked out in a later call of `receive` than the one that brought its question, from
  the map that's passed then.
- A range whose end isn't after its start is empty. All empty ranges have the same fingerprint.
- A side's limit covers what it sends. It accepts larger messages from the other side.
- A message from another exchange is refused as `:damaged`, unless the two exchanges have been the
  same up to that message.
- A side finishes once it has every answer and has nothing to say. If a faulty peer's message also
  has the start of one more answer, that's ignored, and a whole one is `:invalid`.
- A message from another version of the format is refused as `:damaged`.
