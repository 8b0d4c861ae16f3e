// The second half of a sync, which carries the values once the exchange has found the keys.
//
// A leader, or a side that merges, sends what its map has under each key that differs, in the order
// of the keys. The two sides go on taking turns, on the link that the exchange used.

import ../../map/range_map { RangeMap }
import ../differences { Differences }
import ../link as links { Link }
import ../outbox { Outbox }
import ../refusal { Refusal }
import ./changes as results { Changes, changes_for }
import ./role { Role }
import ./values as streams { Arrivals, put_value }

pub type Transfer {
  role: Role,
  link: Link,
  keys: List<List<u8>>,
  values_written: Size = 0,
  outbox: Outbox = Outbox.new(),
  arrivals: Arrivals = Arrivals.new(),
  stage: Stage = :running,
}

type Stage = running | finished(Changes) | broken

pub fn Transfer.new(role: Role, take link: Link, found: Differences) -> Transfer {
  Transfer { role, link, keys: keys_in(found) }
}

// Both sides have the same differences, so they get the same list.
fn keys_in(found: Differences) -> List<List<u8>> {
  var keys = found.only_here + found.only_there + found.different
  keys.sort()
  keys.dedup()
  keys
}

// Does for this half what `Exchange.receive` does for the first.
pub fn Transfer.receive(edit self, map: RangeMap, message: [u8]) -> List<u8>? fails Refusal {
  if @stage is not :running {
    fail if @link.is_repeat(message) { :repeated } else { :ended }
  }

  piece = @link.receive(message)
    else fail if @link.is_repeat(message) { :repeated } else { :damaged }
  @hear(piece) catch _ {
    @stage = :broken
    fail :invalid
  }

  @take_turn(map)
}

// Returns the next message, or none if both sides have finished.
pub fn Transfer.take_turn(edit self, map: RangeMap) -> List<u8>? {
  @fill(map)
  reply: List<u8>? = if @is_idle() { none } else { @link.send(edit @outbox) }
  @finish_if_idle(map)
  reply
}

pub fn Transfer.finish_if_idle(edit self, map: RangeMap) {
  if @is_idle() {
    @stage = :finished(changes_for(@role == :merge, map, @keys, @arrivals.take_values()))
  }
}

pub fn Transfer.changes(self) -> read Changes? {
  if @stage is :finished(changes) { changes } else { none }
}

fn Transfer.hear(edit self, piece: [u8]) fails Refusal {
  // An empty message asks for more. Two sides could trade any others forever.
  if piece.is_empty() and @has_nothing_to_say() { fail :invalid }
  @arrivals.receive(piece, @values_to_get())
}

// A value is only read when a message has room for its start, so the map is never copied whole.
fn Transfer.fill(edit self, map: RangeMap) {
  while @outbox.size() < @link.room() and @values_written < @values_to_send() {
    put_value(edit @outbox, map.get(@keys[@values_written]))
    @values_written += 1
  }
}

fn Transfer.values_to_send(self) -> Size {
  if @role.sends_values { @keys.size } else { 0 }
}

fn Transfer.values_to_get(self) -> Size {
  if @role.gets_values { @keys.size } else { 0 }
}

fn Transfer.has_nothing_to_say(self) -> Bool {
  @values_written == @values_to_send() and @outbox.size() == 0
}

// Returns whether this side has nothing to say, and nothing to wait for.
fn Transfer.is_idle(self) -> Bool {
  @has_nothing_to_say() and @arrivals.values.size == @values_to_get()
}
