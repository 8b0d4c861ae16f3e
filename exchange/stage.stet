// How far a side has got, in an exchange or in a sync's transfer, and which messages it then takes.

import ./link { Link }
import ./refusal { Refusal }

// A side is broken once it has met an invalid message.
pub type Stage = running | finished | broken

// Returns a message's piece of the other side's stream. If it's refused, the link is left as it
// was.
pub inline fn Stage.admit(self, edit link: Link, message: [u8]) -> [u8] fails Refusal {
  from message

  if self == :running and link.receive(message) is some(piece) { return piece }
  if link.is_repeat(message) { fail :repeated }
  fail if self == :running { :damaged } else { :ended }
}

// It has stopped without replying to the latest message, so no message is a repeat.
pub spec fn Stage.has_ended(self, link: Link) -> Bool {
  self != :running and link.has_received_latest()
}
