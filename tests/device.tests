// README.md's advice on unreliable carriers and stalls, as code that a caller can copy.
//
// Call `on_message` with each message that arrives, and `on_timeout` whenever the timer runs out.
// Send what either returns, and start the timer again. A Session is an Exchange or a Sync.

import rangemap { MessageLimit, RangeMap, Role }
import ./session { Outcome, Session }

pub data Habits {
  limit: MessageLimit,
  first_resends: Int,  // How many resends it allows at first. A joiner never allows more.
  id_step: u64 = 1,    // Each of its ids is this much more than the one before.
  role: Role? = none,  // With a role, it syncs.
}

pub data Device {
  map: RangeMap,
  session: Session,
  id: u64,
  habits: Habits,
  is_starter: Bool,
  last_sent: List<u8>? = none,
  timeouts: Int = 0,  // These are counted from the last message that it accepted.
  restarts: Int = 0,
  found: Outcome? = none,  // This is kept if it starts over.
}

// A starter's `last_sent` is then its opening, which has to be sent.
pub fn Device.new(
  take map: RangeMap,
  habits: Habits,
  is_starter: Bool,
  last_id: u64 = 0,
) -> Device {
  id = last_id + habits.id_step
  if is_starter {
    (session, opening) = Session.start(map, habits.role, habits.limit, id)
    Device { map, session, id, habits, is_starter, last_sent: opening }
  } else {
    Device { map, session: Session.join(habits.role, habits.limit, id), id, habits, is_starter }
  }
}

pub fn Device.on_message(edit self, message: [u8]) -> List<u8>? {
  // Once it has finished, a repeat means that its last message was lost.
  reply = @session.receive(@map, message) catch refusal {
    return if refusal == :repeated and @has_finished() { @last_sent } else { none }
  }

  @timeouts = 0
  if @session.outcome() is some(found) { @found = found }
  @last_sent = try reply
  @last_sent
}

pub fn Device.on_timeout(edit self) -> List<u8>? {
  if @last_sent is none or (@is_starter and @has_finished()) { return none }

  // A joiner that has finished joins again too, in case the starter has given up.
  @timeouts += 1
  if @timeouts > @resends_allowed() {
    next = Device(@map, @habits, @is_starter, last_id: @id)
    self = Device { ..next, restarts: @restarts + 1, found: @found }
  }

  if @is_waiting() { @last_sent } else { none }
}

// Only a starter grows more patient, so that in the end it outlasts a joiner's stall.
fn Device.resends_allowed(self) -> Int {
  @habits.first_resends * if @is_starter { 1 + @restarts } else { 1 }
}

pub fn Device.is_waiting(self) -> Bool { @last_sent is not none and not @has_finished() }

pub fn Device.has_finished(self) -> Bool { @session.outcome() is not none }
