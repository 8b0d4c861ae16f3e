// The package has to give the plain version's answers, and send the same bytes, so that it can
// talk to a device that runs an earlier release with the same version of the format.

import random
import rangemap { Changes, Exchange, KeyRange, MessageLimit, RangeMap, Role, Sync }
import ../plain/plain
import ./forgery { before_opening, forged, without_checksum }
import ./sync_helpers { partner_of }

type Twins { map: RangeMap = RangeMap.new(), plain: plain.RangeMap = plain.RangeMap.new() }

fn Twins.put(edit self, key: [u8], value: [u8]) {
  expect @map.put(key, value) == @plain.put(key, value)
}

fn Twins.remove(edit self, key: [u8]) { expect @map.remove(key) == @plain.remove(key) }

type Style = paths | few_letters | any_bytes | long_prefix | long_tail

fn any_key(style: Style, edit rng: random.Rng) -> List<u8> {
  match style {
    :paths => concat([
      "/home/alice/",
      "folder/".repeat(rng.below(4)),
      "{rng.below(9)}/IMG_{rng.below(300)}.jpg",
    ])
    :few_letters => letters(rng.below(9), edit rng)
    :any_bytes => rng.bytes(rng.below(40))
    :long_prefix => List.filled(rng.between(251, 257), u8('m')) + letters(rng.below(7), edit rng)
    :long_tail => letters(rng.below(6), edit rng) + List.filled(rng.below(300), u8('m'))
  }
}

fn letters(count: Int, edit rng: random.Rng) -> List<u8> {
  List.filled_by(count, _ => [u8(0), 'm', 255][rng.below(3)])
}

fn Twins.change(edit self, count: Int, style: Style, edit rng: random.Rng) {
  for _ in 0..count {
    key = any_key(style, edit rng)
    if rng.below(4) == 0 { @remove(key) } else { @put(key, rng.bytes(rng.below(3))) }
  }
}

fn Twins.check_reads(self, style: Style, edit rng: random.Rng) {
  expect @map.size() == @plain.size()
  for _ in 0..30 {
    key = any_key(style, edit rng)
    expect @map.get(key) == @plain.get(key) and @map.has(key) == @plain.has(key)
    expect @map.rank(key) == @plain.rank(key)

    range = KeyRange {
      start: key,
      end: if rng.below(5) > 0 { any_key(style, edit rng) } else { none },
    }

    expect @map.positions(range) == @plain.positions(range)
    expect @map.fingerprint(range) == @plain.fingerprint(range)
  }

  range = KeyRange.at_least(any_key(style, edit rng))
  var at = @plain.rank(range.start)
  for entry in @map.entries(range) {
    expected = @plain.entry_at(at)
    expect entry.key == expected.key and entry.value == expected.value
    expect @map.entry_at(at).fingerprint() == expected.fingerprint()
    at += 1
  }

  expect at == @plain.size()
}

type ChangeCount = Int where 0 <= it <= 1500
type WideLimit = Int where 9 <= it <= 3000

test "a map gives the plain one's answers" (seed: u64, style: Style, changes: ChangeCount) {
  var twins = Twins {}, rng = random.new(seed)
  twins.change(changes, style, edit rng)
  twins.check_reads(style, edit rng)
}

test "a large map gives the plain one's answers as it grows and is emptied" {
  set_time_limit(300s)
  style = each(Style.all)
  var twins = Twins {}, rng = random.new(1)
  for _ in 0..3 {
    twins.change(4000, style, edit rng)
    twins.check_reads(style, edit rng)
  }

  while twins.map.size() > 0 {
    first = rng.below(twins.map.size())
    for at in reverse first..min(first + rng.below(100) + 1, twins.map.size()) {
      twins.remove(copy twins.plain.entry_at(at).key)
    }

    if rng.below(20) == 0 { twins.check_reads(style, edit rng) }
  }
}

fn check_messages(
  first: Twins,
  second: Twins,
  limits: (MessageLimit, MessageLimit),
  ids: (u64, u64) = (1, 1),
) {
  (starter, opening) = Exchange.start(first.map, limits.0, ids.0)
  (plain_starter, plain_opening) = plain.Exchange.start(first.plain, limits.0, ids.0)
  expect opening == plain_opening

  var sides = [starter, Exchange.join(limits.1, ids.1)], in_flight = some(opening), turn = 1
  var plain_sides = [plain_starter, plain.Exchange.join(limits.1, ids.1)]
  while in_flight is some(message) {
    read_from = if turn == 0 { first } else { second }
    expected = plain_sides[turn].receive(read_from.plain, message)
    in_flight = sides[turn].receive(read_from.map, message)
    expect in_flight == expected
    expect sides[turn].differences()
        .map(found => [found.only_here, found.only_there, found.different])
      == plain_sides[turn].differences()
        .map(found => [found.only_here, found.only_there, found.different])
    turn = 1 - turn
  }
}

test "an exchange sends the plain one's messages" (
  seed: u64,
  style: Style,
  changes: (ChangeCount, ChangeCount),
  limits: (WideLimit, WideLimit),
  ids: (u64, u64),
) {
  var first = Twins {}, rng = random.new(seed)
  first.change(changes.0, style, edit rng)
  var second = copy first
  second.change(changes.1 / 4, style, edit rng)
  if seed % 2 == 0 {
    check_messages(first, second, limits, ids)
  } else {
    check_messages(second, first, limits, ids)
  }
}

test "a side lists each difference by the time that both of the plain one's sides have it" (
  seed: u64,
  style: Style,
  changes: (u8, u8),
  limits: (WideLimit, WideLimit),
) {
  var twins = [Twins {}, Twins {}], rng = random.new(seed)
  twins[0].change(changes.0, style, edit rng)
  twins[1] = twins[0]
  twins[rng.below(2)].change(changes.1 / 4, style, edit rng)

  (starter, opening) = Exchange.start(twins[0].map, limits.0, id: 1)
  plain_starter = plain.Exchange.start(twins[0].plain, limits.0, id: 1).0
  var sides = [starter, Exchange.join(limits.1, id: 1)], in_flight = some(opening), turn = 1
  var plain_sides = [plain_starter, plain.Exchange.join(limits.1, id: 1)]
  while in_flight is some(message) {
    _ = plain_sides[turn].receive(twins[turn].plain, message)
    in_flight = sides[turn].receive(twins[turn].map, message)

    found = sides[turn].differences_so_far()
    mine = plain_sides[turn].differences_so_far()
    theirs = plain_sides[1 - turn].differences_so_far()
    expect has_shared(found.only_here, mine.only_here, theirs.only_there)
    expect has_shared(found.only_there, mine.only_there, theirs.only_here)
    expect has_shared(found.different, mine.different, theirs.different)
    turn = 1 - turn
  }
}

fn has_shared(keys: [List<u8>], one: [List<u8>], other: [List<u8>]) -> Bool {
  Set.of(keys).has_all(Set.of(one).intersection(Set.of(other)))
}

test "an exchange between large maps sends the plain one's messages" {
  set_time_limit(300s)
  style = each(Style.all)
  var first = Twins {}, rng = random.new(2)
  first.change(12_000, style, edit rng)
  var second = copy first
  second.change(150, style, edit rng)
  check_messages(first, second, (1200, 65_536))
  check_messages(Twins {}, second, (65_536, 1200))
  check_messages(first, Twins {}, (65_536, 1200))
}

// Changes a byte of a message that follows `previous`, and gives it the right checksum again.
fn tampered(message: [u8], previous: [u8], edit rng: random.Rng) -> List<u8> {
  var piece = copy without_checksum(message)
  if not piece.is_empty() {
    piece[rng.below(piece.size)] +%= [u8(1), 255, 32, 128][rng.below(4)]
  }

  forged(previous, piece)
}

test "a faulty message gets the plain one's reply or refusal" (seed: u64, style: Style, size: u8) {
  var twins = [Twins {}, Twins {}], rng = random.new(seed)
  twins[0].change(size, style, edit rng)
  if seed % 4 > 0 { twins[1] = twins[0] }
  twins[1].change(10, style, edit rng)

  (starter, opening) = Exchange.start(twins[0].map, 4000, id: 1)
  var sides = [starter, Exchange.join(4000, id: 1)], in_flight = some(opening), turn = 1
  var plain_sides = [
    plain.Exchange.start(twins[0].plain, 4000, id: 1).0,
    plain.Exchange.join(4000, id: 1),
  ]
  var previous = copy before_opening[..]
  while in_flight is some(message) {
    for _ in 0..5 {
      faulty = tampered(message, previous, edit rng)
      var side = copy sides[turn], plain_side = copy plain_sides[turn]
      expected = plain_side.receive(twins[turn].plain, faulty) catch refusal {
        expect refusal == :invalid
        expect side.receive(twins[turn].map, faulty) fails :invalid
        continue
      }

      expect side.receive(twins[turn].map, faulty) == expected
    }

    _ = plain_sides[turn].receive(twins[turn].plain, message)
    previous = message
    in_flight = sides[turn].receive(twins[turn].map, previous)
    turn = 1 - turn
  }
}

fn plain_role(role: Role) -> plain.Role {
  plain.Role.from_name(role.name) else panic("the two versions have the same roles")
}

fn pairs_in(changes: Changes) -> List<(List<u8>, List<u8>?)> {
  changes.list.map(change => (copy change.key, copy change.value))
}

test "a sync sends the plain one's messages, and gives its changes at the same turns" (
  seed: u64,
  style: Style,
  role: Role,
  changes: (u8, u8),
  limits: (WideLimit, WideLimit),
) {
  var twins = [Twins {}, Twins {}], rng = random.new(seed)
  twins[0].change(changes.0, style, edit rng)
  twins[1] = twins[0]
  twins[rng.below(2)].change(changes.1 / 4, style, edit rng)

  (starter, opening) = Sync.start(twins[0].map, role, limits.0, id: 1)
  (plain_starter, plain_opening) =
    plain.Sync.start(twins[0].plain, plain_role(role), limits.0, id: 1)
  expect opening == plain_opening

  var sides = [starter, Sync.join(partner_of(role), limits.1, id: 2)]
  var plain_sides = [plain_starter, plain.Sync.join(plain_role(partner_of(role)), limits.1, id: 2)]
  var in_flight = some(opening), turn = 1
  while in_flight is some(message) {
    expected = plain_sides[turn].receive(twins[turn].plain, message)
    in_flight = sides[turn].receive(twins[turn].map, message)
    expect in_flight == expected
    expect sides[turn].changes().map(pairs_in) == plain_sides[turn].changes
    expect pairs_in(sides[turn].changes_so_far(twins[turn].map)) == plain_sides[turn].changes_so_far
    turn = 1 - turn
  }
}
