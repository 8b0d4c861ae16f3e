// One side of an exchange or of a sync. A caller drives either in the same way.

import rangemap { Change, Differences, Exchange, MessageLimit, RangeMap, Role, Sync }

pub type Session = exchange(Exchange) | sync(Sync)

// What a side has once it has finished. An exchange gives no changes.
pub data Outcome { differences: Differences, changes: List<Change> = [] }

// With a role it's a sync, and with none it's an exchange.
pub fn Session.start(
  map: RangeMap,
  role: Role?,
  limit: MessageLimit,
  id: u64,
) -> (Session, List<u8>) {
  if role is some(own_role) {
    (sync, opening) = Sync.start(map, own_role, limit, id)
    (:sync(sync), opening)
  } else {
    (exchange, opening) = Exchange.start(map, limit, id)
    (:exchange(exchange), opening)
  }
}

pub fn Session.join(role: Role?, limit: MessageLimit, id: u64) -> Session {
  own_role = role else return :exchange(Exchange.join(limit, id))
  :sync(Sync.join(own_role, limit, id))
}

pub fn Session.receive(edit self, map: RangeMap, message: [u8]) -> List<u8>? {
  match edit self {
    :exchange(exchange) => exchange.receive(map, message)
    :sync(sync) => sync.receive(map, message)
  }
}

pub fn Session.differences(self) -> read Differences? {
  match self {
    :exchange(exchange) => exchange.differences()
    :sync(sync) => sync.differences()
  }
}

pub fn Session.differences_so_far(self) -> Differences {
  match self {
    :exchange(exchange) => exchange.differences_so_far()
    :sync(sync) => sync.differences_so_far()
  }
}

pub fn Session.outcome(self) -> Outcome? {
  match self {
    :exchange(exchange) => Outcome { differences: try exchange.differences() }
    :sync(sync) => Outcome {
      differences: try sync.differences(),
      changes: try sync.changes()?.list,
    }
  }
}
