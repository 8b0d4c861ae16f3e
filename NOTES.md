# Notes

## Open questions
None.

## Rules that must always hold
1. The map gives back what I last put under a key, and keeps its keys in order.
2. Two ranges with the same entries have the same fingerprint, however each map was built.
3. A fingerprint, a lookup or a change takes logarithmic time, whatever order the keys came in.
4. I never get a false result, even if I ask before the end. Every difference is real, and every value is one
   that the other map held, whole, under that key. If my id is fresh, messages from an earlier exchange can't
   alter that or hide a difference, and by themselves they give me no result and nothing so far. Where my
   device can get messages meant for another, a fresh id is one that's new to all of them.
5. I'm told of every difference, unless two hashes collide.
6. No message is larger than my limit, however long my keys and values are.
7. An undisturbed exchange or sync between two maps that don't change always finishes, on both sides,
   whatever the ids.
8. Once both sides of such a sync apply their changes, each map is exactly what its role says, unless two
   hashes collide. That also holds if I apply my changes so far at any point, and then finish this sync or a
   new one.
9. Whatever its peer sends, a follower sends no values, a leader gets no changes, and a merge never
   removes a key or lowers its value.
10. Asking what has been found so far alters no map, no message and no result.
11. Once the carrier stops losing messages, and keeps within README.md's limit, devices that follow its advice
    finish with the right result. Only a joiner whose tries all fail may miss a result that the starter gets.
12. If I keep each map's messages apart, as README.md shows, a map only gets changes from its own counterpart.
    The package can't tell which map a message is for.
13. Changes that I save in the recommended way read back exactly as they were, or are refused.
14. A side never sends its peer a value that it has received from that peer, under the same key, in the same
    sync. So applying my changes so far never makes a merge send a value back. The one exception is that a side
    finishes a value that it had already begun to send, which can happen if both maps gain it during the sync.

## Other rules
**The map**
- A range whose end isn't after its start is empty. All empty ranges have the same fingerprint.

**Messages**
- A side's limit covers what it sends. It accepts larger messages from the other side.
- Until a side has finished, a message from another exchange is refused as `:damaged`, unless the two
  exchanges have been the same up to that message. After that it's `:ended`.
- An empty message is `:invalid`, unless its receiver has more to say or finishes on it.
- A joiner that hasn't ended refuses another pairing's opening as `:mismatched`, even after it has accepted
  the right one. A starter refuses any opening as `:damaged`.
- Any byte after a peer's last value is `:invalid`, as is a value from a follower.

**Differences**
- A side of an exchange finishes once it has every answer, has nothing to say, and each side has replied to
  the other's whole id. So equal maps agree in three messages, if the limits allow. If a faulty peer's
  message also has the start of one more answer, that's ignored, and a whole one is `:invalid`.
- A key that changes during an exchange may be reported as it was at any time during it, or not at all.
- A reply may be worked out in a later call of `receive` than the one that brought its question, from
  the map that's passed then.
- A long run of keys that only the peer has is listed as it arrives, about 4 KB at a time. If a faulty peer
  puts an impossible key in it, that key and the rest aren't listed, and the run's last message is `:invalid`.

**Changes**
- A value is read from the map, whole, when its turn comes to be sent. If the key has gone by then, a
  follower removes it, and a merge leaves it alone.
- A side that merges, and whose map has the very value that it was sent, spends one byte on that key, as if it
  had none (rule 14).
- Whether a final change is needless is judged by the map that's passed to the call in which its side
  finishes. After that, the changes so far are those of the final ones that the map still needs, so one
  that was left out doesn't come back.
- A follower's change is applied even if the caller has changed that key since.
- A follower's removal is among its changes so far once the leader's values have got as far as that key, and
  not when the key is first listed as only here.
