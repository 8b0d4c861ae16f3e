// The second half of a sync, which carries the values once the exchange has found the keys.
//
// A leader, or a side that merges, sends what its map has under each key that differs, in the order
// of the keys. The two sides go on taking turns, on the link that the exchange used.

import ../../map/range_map { RangeMap }
import ../differences { Differences, are_ascending }
import ../link as links { Link, body_of }
import ../outbox { Outbox }
import ../refusal { Refusal }
import ../stage { Stage }
import ./changes as results { Changes, are_drawn_from, are_needed, changes_for, value_in }
import ./role { Role }
import ./values as streams { Arrivals, ComingValues, Value, are_sendable, put_value, stream_of }

part proofs/transfer

pub type Transfer {
  pub readonly role: Role,
  pub readonly link: Link,
  pub readonly keys: List<List<u8>>,
  values_written: Size = 0,
  outbox: Outbox = Outbox.new(),
  arrivals: Arrivals = Arrivals.new(),
  stage: Stage = :running,
  final_changes: Changes = results.no_changes(false),  // These are set as it finishes.

  // The values that it has put in its outbox.
  pub readonly written: ProofOnly<List<Value>> = proof_only([]),
}
  claim @is_sound()

// Begins the side that got the exchange's last message, and returns its reply to that. There's none
// if no key differs.
pub fn Transfer.start(
  map: RangeMap,
  role: Role,
  link: Link,
  found: Differences,
) -> (Transfer, List<u8>?) {
  proved require link.has_sent_id()
  claim result.0.has_begun(map, role, link, found) and result.0.has_started(map, link, result.1)
  claim result.0.may_give(map, result.1)

  var transfer = Transfer { role, link, keys: keys_in(found) }
  reply = transfer.take_turn(map)
  (transfer, reply)
}

// Begins the side that sent the exchange's last message.
pub fn Transfer.join(map: RangeMap, role: Role, link: Link, found: Differences) -> Transfer {
  proved require link.has_sent_id()
  claim result.has_begun(map, role, link, found) and result.has_joined(link)
  claim result.has_only_needed_changes(map)

  var transfer = Transfer { role, link, keys: keys_in(found) }
  transfer.finish_if_idle(map)
  transfer
}

// Both sides have the same differences, so they get the same list.
fn keys_in(found: Differences) -> List<List<u8>> {
  claim are_keys_of(result, found)

  var keys = found.only_here + found.only_there + found.different
  keys.sort()
  keys.dedup()
  keys
}

// Does for this half what `Exchange.receive` does for the first. `coming` is only there for proofs.
pub fn Transfer.receive(
  edit self,
  map: RangeMap,
  message: [u8],
  coming: ProofOnly<ComingValues>,
) -> List<u8>? fails Refusal {
  claim @role == old @role and @keys == old @keys and @link.limit == old @link.limit
  claim if succeeds { @may_give(map, result) }
  claim if fails :invalid { @is_broken() } else if fails { identical(self, old self) }
  claim if fails :invalid or (succeeds and result is none) { @has_ended() }
  claim if (old self).has_ended() { fails :ended }
  claim if succeeds { @sends_nothing_back(old self, result) }
  claim if (old self).expects(message, coming) {
    succeeds
      and @is_waiting_for(map, coming)
      and @has_replied(old self, message, result)
      and @has_read(map, old @written.size, coming.values)
  }

  piece = @stage.admit(edit @link, message)
  @hear(piece, coming) catch _ {
    @stage = :broken
    fail :invalid
  }

  @take_turn(map)
}

pub fn Transfer.changes(self) -> read Changes? {
  if @stage == :finished { @final_changes } else { none }
}

pub fn Transfer.changes_so_far(self, map: RangeMap) -> Changes {
  claim suit(result, @role) and are_needed(result.list, result.is_merge, map)
  claim @has_been_sent(result)
  claim if @changes() is some(all) and are_needed(all.list, all.is_merge, map) { result == all }

  match @stage {
    :running => results.copied_changes_for(@role == :merge, map, @keys, @arrivals.values)
    :finished => @final_changes.needed_by(map)
    :broken => results.no_changes(@role == :merge)
  }
}

pub fn Transfer.is_broken(self) -> Bool { @stage is :broken }

inline fn Transfer.hear(edit self, piece: [u8], coming: ProofOnly<ComingValues>) fails Refusal {
  // An empty message asks for more. Two sides could trade any others forever.
  if piece.is_empty() and @has_nothing_to_say() { fail :invalid }
  @arrivals.receive(piece, @values_to_get(), coming)
}

// Returns the next message, or none if both sides have finished.
fn Transfer.take_turn(edit self, map: RangeMap) -> List<u8>? {
  proved require @stage is :running
  claim @role == old @role and @keys == old @keys and @link.limit == old @link.limit
  claim @may_give(map, result) and @has_spoken(old self, result)
  claim @has_written(map, old @written.size, old @arrivals.values)
  claim @has_kept(old @arrivals, map)

  @fill(map)
  reply: List<u8>? = if @is_idle() { none } else { @link.send(edit @outbox) }
  @finish_if_idle(map)
  reply
}

// A value is only read when a message has room for its start, so the map is never copied whole.
fn Transfer.fill(edit self, map: RangeMap) {
  claim @coming().goes_on_from((old self).coming(), [])
  claim @has_written(map, old @written.size, @arrivals.values)
  claim @outbox.size() >= @link.room() or @values_written == @values_to_send()

  while @outbox.size() < @link.room() and @values_written < @values_to_send() {
    // The outbox has gained just the values that have been added to `written`.
    invariant @is_sound() and @coming().goes_on_from((old self).coming(), [])

    // Each of those is what the map has, unless the other side has sent it.
    invariant @has_written(map, old @written.size, @arrivals.values)
    decreases @keys.size - @values_written

    value = @value_to_send(map, @values_written)
    proof streams.stream_grows(@written[old @written.size..], value)
    put_value(edit @outbox, value)
    @written = proof_only(@written + [value])
    @values_written += 1
  }
}

// The map may have taken the other side's value by now. That side has no need of it, so it's told
// that there's none, which leaves its key alone.
inline fn Transfer.value_to_send(self, map: RangeMap, at: Size) -> [u8]? {
  from map
  proved require at < @keys.size

  value = map.get(@keys[at])
  if at < @arrivals.values.size and @arrivals.values[at] == value { none } else { value }
}

inline fn Transfer.finish_if_idle(edit self, map: RangeMap) {
  if @is_idle() {
    @final_changes = changes_for(@role == :merge, map, @keys, @arrivals.take_values())
    @stage = :finished
  }
}

fn Transfer.values_to_send(self) -> Size {
  if @role.sends_values { @keys.size } else { 0 }
}

fn Transfer.values_to_get(self) -> Size {
  if @role.gets_values { @keys.size } else { 0 }
}

fn Transfer.has_nothing_to_say(self) -> Bool {
  @values_written == @values_to_send() and @outbox.size() == 0
}

// Returns whether this side has nothing to say, and nothing to wait for.
fn Transfer.is_idle(self) -> Bool {
  @has_nothing_to_say() and @arrivals.values.size == @values_to_get()
}
