// Several maps that sync over one connection, between callers who do what README.md says.

import random
import rangemap { Change, MessageLimit, RangeMap, Role, Sync }
import ./helpers { Model, SmallLimit, drifted, map_of }
import ./pair { Message }
import ./sync_helpers { model_with, partner_of, plain_changes, put }

// One end of the connection, which has a sync for each of its maps. A map's position is its label.
type End { maps: List<RangeMap>, syncs: List<Sync> }

// Returns it with its openings.
fn End.start(models: [Model], role: Role, limit: MessageLimit) -> (End, List<Message>) {
  var end = End { maps: models.map(map_of), syncs: [] }, openings = List<Message>()
  for at, map in end.maps {
    (sync, opening) = Sync.start(map, role, limit, id: u64(at))
    end.syncs.push(sync)
    openings.push(labeled(u8(at), opening))
  }

  (end, openings)
}

fn End.join(models: [Model], role: Role, limit: MessageLimit) -> End {
  syncs = List.filled_by(models.size, at => Sync.join(role, limit, id: u64(at)))
  End { maps: models.map(map_of), syncs }
}

fn labeled(label: u8, message: [u8]) -> Message { concat([[label], message]) }

fn End.receive(edit self, packet: [u8]) -> Message? {
  label = try packet.first()
  edit sync = @syncs.get(label) else return none
  reply = sync.receive(@maps[label], packet[1..]) catch _ { return none }
  labeled(label, try reply)
}

fn End.changes(self) -> List<List<Change>?> { @syncs.map(sync => copy sync.changes()?.list) }

test "photos and contacts stay apart, whichever opening arrives first" {
  beach = ("beach.jpg", "sand")
  contacts = model_with([("ann", "555")])
  (started, openings) =
    End.start([model_with([beach, ("hill.jpg", "grass")]), contacts], :lead, 1200)
  var laptop = started, phone = End.join([model_with([beach]), contacts], :follow, 1200)
  var to_phone = each(openings, openings.reversed())
  while not to_phone.is_empty() {
    to_laptop = to_phone.filter_map(message => phone.receive(message))
    to_phone = to_laptop.filter_map(message => laptop.receive(message))
  }

  expect phone.changes() == [some([put("hill.jpg", "grass")]), some([])]
}

type MapCount = Int where 1 <= it <= 4

test "each map gets its own changes, however its messages are doubled and mixed with others'" (
  seed: u64,
  count: MapCount,
  role: Role,
  limits: (SmallLimit, SmallLimit),
) {
  var rng = random.new(seed)
  pairs = List.filled_by(count, _ => drifted(u64(rng.below(3)), rng.below(40), rng.below(5)))
  (started, openings) = End.start(pairs.map(pair => copy pair.0), role, limits.0)
  var ends = [started, End.join(pairs.map(pair => copy pair.1), partner_of(role), limits.1)]
  var on_the_way = openings.map(opening => (1, copy opening))
  while not on_the_way.is_empty() {
    at = rng.below(on_the_way.size)
    (receiver, message) = if rng.below(4) == 0 {
      copy on_the_way[at]
    } else {
      on_the_way.remove(at)
    }

    if ends[receiver].receive(message) is some(reply) { on_the_way.push((1 - receiver, reply)) }
  }

  expect ends[0].changes() == pairs.map(pair => some(plain_changes(role, pair.0, pair.1)))
  expect ends[1].changes()
    == pairs.map(pair => some(plain_changes(partner_of(role), pair.1, pair.0)))
}
