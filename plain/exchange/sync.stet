// One side of a sync between maps that don't change. Once its exchange has finished, it queues all
// its values at once. It doesn't tell a mismatched opening from a damaged one.

import ../map/range_map { RangeMap }
import ./exchange { Exchange }
import ./link as links { Link, MessageLimit }
import ./refusal { Refusal }

// The topic of a sync that this role starts, and of one that it joins.
pub table Role | starts: u8 | joins: u8 {
  lead         | 1          | 2
  follow       | 2          | 1
  merge        | 3          | 3
}

pub type Sync {
  role: Role,
  exchange: Exchange,
  link: Link? = none,                  // It takes this over from the exchange.
  awaited: Deque<List<u8>> = Deque(),  // The keys whose values have yet to arrive.
  pub readonly changes_so_far: List<Change> = [],
  pub readonly changes: List<Change>? = none,
}

pub type Change = (List<u8>, List<u8>?)

pub fn Sync.start(map: RangeMap, role: Role, limit: MessageLimit, id: u64) -> (Sync, List<u8>) {
  (exchange, opening) = Exchange.start(map, limit, id, role.starts)
  (Sync { role, exchange }, opening)
}

pub fn Sync.join(role: Role, limit: MessageLimit, id: u64) -> Sync {
  Sync { role, exchange: Exchange.join(limit, id, role.joins) }
}

pub fn Sync.receive(edit self, map: RangeMap, message: [u8]) -> List<u8>? fails Refusal {
  var reply: List<u8>? = none
  if edit @link is some(link) {
    records = link.receive(message)
    for record in records { @hear(map, record) }
  } else {
    reply = @exchange.receive(map, message)
    @queue_values(map)
  }

  edit link = @link else return reply
  if reply is none and (link.backlog() > 0 or not @awaited.is_empty()) { reply = link.send() }
  if link.backlog() == 0 and @awaited.is_empty() { @changes = @changes_so_far }
  reply
}

// Does nothing until the exchange has finished.
fn Sync.queue_values(edit self, map: RangeMap) {
  found = copy @exchange.differences() else return
  var link = copy @exchange.link
  for key in (found.only_here + found.only_there + found.different).sorted() {
    if @role != :lead { @awaited.push_back(key) }
    if @role == :follow { continue }
    if map.get(key) is some(value) { link.queue(concat([[1], value])) } else { link.queue([]) }
  }

  @link = link
}

fn Sync.hear(edit self, map: RangeMap, record: [u8]) fails Refusal {
  key = @awaited.pop_front() else fail :invalid
  theirs = record.strip_prefix([1])
  is_greater = theirs is some(value)
    and if map.get(key) is some(mine) { value > mine } else { true }
  if @role == :follow or is_greater { @changes_so_far.push((key, theirs)) }
}
