// One side of a sync, which brings two maps into step. It's an exchange, and then a transfer of the
// values that differ. The caller carries its messages.

import ../../map/range_map { RangeMap }
import ../differences { Differences }
import ../exchange as exchanges { Exchange }
import ../link as links { MessageLimit, Topic }
import ../refusal { Refusal }
import ./changes as results { Changes }
import ./role as roles { Role }
import ./transfer as transfers { Transfer }

// It's driven as an Exchange is, and never alters the map. Once it has finished, apply its changes.
pub type Sync {
  role: Role,
  is_joiner: Bool,
  exchange: Exchange,
  transfer: Transfer? = none,  // This begins as the exchange finishes.
}

// Begins a sync, and returns it with the first message to send. `id` has to be as new as for
// `Exchange.start`.
pub fn Sync.start(map: RangeMap, role: Role, limit: MessageLimit, id: u64) -> (Sync, List<u8>) {
  (exchange, opening) = exchanges.start_on(topic_for(role), map, limit, id)
  (Sync { role, is_joiner: false, exchange }, opening)
}

// Returns the side that waits for the first message. It needs an `id` of its own, as `start` does.
pub fn Sync.join(role: Role, limit: MessageLimit, id: u64) -> Sync {
  Sync { role, is_joiner: true, exchange: exchanges.join_on(topic_for(role.partner), limit, id) }
}

// Returns the most bytes that this side puts in a message. The other side's limit may differ.
pub fn Sync.limit(self) -> MessageLimit { @exchange.limit() }

// Takes the other side's message, and returns the reply, or none if both sides have finished.
// Always send a reply, even if this side has its changes by then.
pub fn Sync.receive(edit self, map: RangeMap, message: [u8]) -> List<u8>? fails Refusal {
  @pass_on(map, message) catch refusal {
    fail if refusal == :damaged and @is_mismatched(message) { :mismatched } else { refusal }
  }
}

// Gives a message to the half that's under way.
fn Sync.pass_on(edit self, map: RangeMap, message: [u8]) -> List<u8>? fails Refusal {
  if edit @transfer is some(transfer) { return transfer.receive(map, message) }

  var reply = @exchange.receive(map, message)
  found = @exchange.differences() else return reply

  // The side that gets the exchange's last message has the first turn of the transfer.
  var transfer = Transfer.new(@role, @exchange.link, found)
  if reply is none { reply = transfer.take_turn(map) } else { transfer.finish_if_idle(map) }
  @transfer = transfer
  reply
}

// Returns the keys that were missing or different, or none until this side has finished.
pub fn Sync.differences(self) -> read Differences? {
  if @changes() is none { none } else { @exchange.differences() }
}

// Returns what has to be done to this side's map, or none until this side has finished.
pub fn Sync.changes(self) -> read Changes? {
  if @transfer is some(transfer) { transfer.changes() } else { none }
}

fn Sync.is_mismatched(self, message: [u8]) -> Bool {
  @is_joiner
    and Role.all.any(
      starter => starter != @role.partner and links.opens(message, topic_for(starter))
    )
}

table topic_for(starter: Role) -> Topic {
  :lead   => :lead
  :follow => :follow
  :merge  => :merge
}
