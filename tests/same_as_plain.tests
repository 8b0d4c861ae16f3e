// The package has to give the plain version's answers, and send the same bytes, so that it can
// talk to a device that runs an earlier release with the same version of the format.

import random
import rangemap { Changes, KeyRange, MessageLimit, RangeMap, Role }
import ../plain/plain
import ./forgery { before_opening, forged, without_checksum }
import ./pair { Pair }
import ./sync_helpers { partner_of }

type Twins { map: RangeMap = RangeMap.new(), plain: plain.RangeMap = plain.RangeMap.new() }

fn Twins.put(edit self, key: [u8], value: [u8]) {
  expect @map.put(key, value) == @plain.put(key, value)
}

fn Twins.remove(edit self, key: [u8]) { expect @map.remove(key) == @plain.remove(key) }

type Style = paths | few_letters | any_bytes | long_prefix | long_tail

fn any_key(style: Style, edit rng: random.Rng) -> List<u8> {
  match style {
    :paths => concat([
      "/home/alice/",
      "folder/".repeat(rng.below(4)),
      "{rng.below(9)}/IMG_{rng.below(300)}.jpg",
    ])
    :few_letters => letters(rng.below(9), edit rng)
    :any_bytes => rng.bytes(rng.below(40))
    :long_prefix => List.filled(rng.between(251, 257), u8('m')) + letters(rng.below(7), edit rng)
    :long_tail => letters(rng.below(6), edit rng) + List.filled(rng.below(300), u8('m'))
  }
}

fn letters(count: Int, edit rng: random.Rng) -> List<u8> {
  List.filled_by(count, _ => [u8(0), 'm', 255][rng.below(3)])
}

fn Twins.change(edit self, count: Int, style: Style, edit rng: random.Rng) {
  for _ in 0..count {
    key = any_key(style, edit rng)
    if rng.below(4) == 0 { @remove(key) } else { @put(key, rng.bytes(rng.below(3))) }
  }
}

fn Twins.random(count: Int, style: Style, edit rng: random.Rng) -> Twins {
  var twins = Twins {}
  twins.change(count, style, edit rng)
  twins
}

fn Twins.check_reads(self, style: Style, edit rng: random.Rng) {
  expect @map.size() == @plain.size()
  for _ in 0..30 {
    key = any_key(style, edit rng)
    expect @map.get(key) == @plain.get(key) and @map.has(key) == @plain.has(key)
    expect @map.rank(key) == @plain.rank(key)

    range = KeyRange {
      start: key,
      end: if rng.below(5) > 0 { any_key(style, edit rng) } else { none },
    }

    plain_range = plain.KeyRange { start: range.start, end: range.end }
    expect @map.positions(range) == @plain.positions(plain_range)
    expect @map.fingerprint(range) == @plain.fingerprint(plain_range)
  }

  range = KeyRange.at_least(any_key(style, edit rng))
  var at = @plain.rank(range.start)
  for entry in @map.entries(range) {
    expected = @plain.entry_at(at)
    expect entry.key == expected.key and entry.value == expected.value
    expect @map.entry_at(at).fingerprint() == expected.fingerprint()
    at += 1
  }

  expect at == @plain.size()
}

type ChangeCount = Int where 0 <= it <= 1500
type WideLimit = Int where 9 <= it <= 3000

test "a map gives the plain one's answers" (seed: u64, style: Style, changes: ChangeCount) {
  var rng = random.new(seed)
  Twins.random(changes, style, edit rng).check_reads(style, edit rng)
}

test "a large map gives the plain one's answers as it grows and is emptied" {
  set_time_limit(300s)
  style = each(Style.all)
  var twins = Twins {}, rng = random.new(1)
  for _ in 0..3 {
    twins.change(4000, style, edit rng)
    twins.check_reads(style, edit rng)
  }

  while twins.map.size() > 0 {
    first = rng.below(twins.map.size())
    for at in reverse first..min(first + rng.below(100) + 1, twins.map.size()) {
      twins.remove(copy twins.plain.entry_at(at).key)
    }

    if rng.below(20) == 0 { twins.check_reads(style, edit rng) }
  }
}

// Returns two sides' twins. Both have had the first number of changes, and then `changed` has had
// the second.
fn drifted_twins(
  counts: (Int, Int),
  changed: Int,
  style: Style,
  edit rng: random.Rng,
) -> [Twins; 2] {
  common = Twins.random(counts.0, style, edit rng)
  var twins = [common, common]
  twins[changed].change(counts.1, style, edit rng)
  twins
}

type PlainSession = exchange(plain.Exchange) | sync(plain.Sync)

fn PlainSession.receive(edit self, map: plain.RangeMap, message: [u8]) -> List<u8>? {
  match edit self {
    :exchange(exchange) => exchange.receive(map, message)
    :sync(sync) => sync.receive(map, message)
  }
}

fn plain_role(role: Role) -> plain.Role {
  plain.Role.from_name(role.name) else panic("the two versions have the same roles")
}

// A Pair, with the plain version's two sides beside it. Every message has to be the same in both.
type TwinPair { pair: Pair, plain_maps: [plain.RangeMap; 2], plain_sides: [PlainSession; 2] }

fn TwinPair.new(
  twins: [Twins; 2],
  role: Role?,
  limits: (MessageLimit, MessageLimit),
  ids: (u64, u64) = (1, 1),
) -> TwinPair {
  pair = Pair.of_maps([twins[0].map, twins[1].map], role, limits, ids)
  plain_sides: [PlainSession; 2] = if role is some(first) {
    (starter, opening) = plain.Sync.start(twins[0].plain, plain_role(first), limits.0, ids.0)
    expect pair.latest() == opening
    [:sync(starter), :sync(plain.Sync.join(plain_role(partner_of(first)), limits.1, ids.1))]
  } else {
    (starter, opening) = plain.Exchange.start(twins[0].plain, limits.0, ids.0)
    expect pair.latest() == opening
    [:exchange(starter), :exchange(plain.Exchange.join(limits.1, ids.1))]
  }

  TwinPair { pair, plain_maps: [twins[0].plain, twins[1].plain], plain_sides }
}

// Delivers the latest message in both versions, and returns the side that accepted it.
fn TwinPair.step(edit self) -> ignorable Int {
  turn = @pair.receiver()
  expected = @plain_sides[turn].receive(@plain_maps[turn], @pair.latest())
  @pair.step()
  expect expected == if @pair.is_over { none } else { some(@pair.latest()) }
  turn
}

fn TwinPair.plain_exchange(self, side: Int) -> read plain.Exchange {
  :exchange(exchange) = @plain_sides[side] else panic("the pair has no roles")
  exchange
}

fn check_messages(
  twins: [Twins; 2],
  limits: (MessageLimit, MessageLimit),
  ids: (u64, u64) = (1, 1),
) {
  var both = TwinPair(twins, none, limits, ids)
  while not both.pair.is_over {
    turn = both.step()
    expect both.pair.sides[turn].differences()
        .map(found => [found.only_here, found.only_there, found.different])
      == both.plain_exchange(turn)
        .differences()
        .map(found => [found.only_here, found.only_there, found.different])
  }
}

test "an exchange sends the plain one's messages" (
  seed: u64,
  style: Style,
  changes: (ChangeCount, ChangeCount),
  limits: (WideLimit, WideLimit),
  ids: (u64, u64),
) {
  var rng = random.new(seed)
  twins = drifted_twins((changes.0, changes.1 / 4), rng.below(2), style, edit rng)
  check_messages(twins, limits, ids)
}

test "a side lists each difference by the time that both of the plain one's sides have it" (
  seed: u64,
  style: Style,
  changes: (u8, u8),
  limits: (WideLimit, WideLimit),
) {
  var rng = random.new(seed)
  twins = drifted_twins((changes.0, changes.1 / 4), rng.below(2), style, edit rng)
  var both = TwinPair(twins, none, limits)
  while not both.pair.is_over {
    turn = both.step()
    found = both.pair.sides[turn].differences_so_far()
    mine = both.plain_exchange(turn).differences_so_far()
    theirs = both.plain_exchange(1 - turn).differences_so_far()
    expect has_shared(found.only_here, mine.only_here, theirs.only_there)
    expect has_shared(found.only_there, mine.only_there, theirs.only_here)
    expect has_shared(found.different, mine.different, theirs.different)
  }
}

fn has_shared(keys: [List<u8>], one: [List<u8>], other: [List<u8>]) -> Bool {
  Set.of(keys).has_all(Set.of(one).intersection(Set.of(other)))
}

test "an exchange between large maps sends the plain one's messages" {
  set_time_limit(300s)
  style = each(Style.all)
  var rng = random.new(2)
  twins = drifted_twins((12_000, 150), 1, style, edit rng)
  check_messages(twins, (1200, 65_536))
  check_messages([Twins {}, twins[1]], (65_536, 1200))
  check_messages([twins[0], Twins {}], (65_536, 1200))
}

// Changes a byte of a message that follows `previous`, and gives it the right checksum again.
fn tampered(message: [u8], previous: [u8], edit rng: random.Rng) -> List<u8> {
  var piece = copy without_checksum(message)
  if not piece.is_empty() {
    piece[rng.below(piece.size)] +%= [u8(1), 255, 32, 128][rng.below(4)]
  }

  forged(previous, piece)
}

test "a faulty message gets the plain one's reply or refusal" (seed: u64, style: Style, size: u8) {
  var rng = random.new(seed), twins = drifted_twins((size, 10), 1, style, edit rng)
  if seed % 4 == 0 { twins[1] = Twins.random(10, style, edit rng) }

  var both = TwinPair(twins, none, (4000, 4000)), previous = copy before_opening[..]
  while not both.pair.is_over {
    (turn, message) = (both.pair.receiver(), both.pair.latest())
    for _ in 0..5 {
      faulty = tampered(message, previous, edit rng)
      var side = copy both.pair.sides[turn], plain_side = copy both.plain_sides[turn]
      expected = plain_side.receive(twins[turn].plain, faulty) catch refusal {
        expect refusal == :invalid
        expect side.receive(twins[turn].map, faulty) fails :invalid
        continue
      }

      expect side.receive(twins[turn].map, faulty) == expected
    }

    both.step()
    previous = message
  }
}

fn pairs_in(changes: Changes) -> List<(List<u8>, List<u8>?)> {
  changes.list.map(change => (copy change.key, copy change.value))
}

test "a sync sends the plain one's messages, and gives its changes at the same turns" (
  seed: u64,
  style: Style,
  role: Role,
  changes: (u8, u8),
  limits: (WideLimit, WideLimit),
) {
  var rng = random.new(seed)
  twins = drifted_twins((changes.0, changes.1 / 4), rng.below(2), style, edit rng)
  var both = TwinPair(twins, role, limits, ids: (1, 2))
  while not both.pair.is_over {
    turn = both.step()
    :sync(expected) = both.plain_sides[turn] else panic("the pair has roles")
    expect both.pair.sync(turn).changes().map(pairs_in) == expected.changes
    expect pairs_in(both.pair.so_far(turn)) == expected.changes_so_far
  }
}
