// Messages that are left over from an earlier exchange.

import codec
import rangemap { Differences, Exchange, MessageLimit, RangeMap }
import ./helpers { drifted, map_of }

type Message = List<u8>

fn holding(key: Str, value: Str) -> RangeMap {
  var map = RangeMap.new()
  map.put(key, value)
  map
}

// The side that starts is at 0, and the one that joins is at 1.
type Pair { maps: [RangeMap; 2], sides: [Exchange; 2], opening: Message }

fn Pair.new(
  take maps: [RangeMap; 2],
  ids: (u64, u64),
  limits: (MessageLimit, MessageLimit) = (1200, 1200),
) -> Pair {
  (starter, opening) = Exchange.start(maps[0], limits.0, ids.0)
  Pair { maps, sides: [starter, Exchange.join(limits.1, ids.1)], opening }
}

// Runs the exchange undisturbed, and returns the messages that each side received.
fn Pair.finish(edit self) -> [List<Message>; 2] {
  var received = [List<Message>(), List<Message>()], in_flight = some(@opening), turn = 1
  while in_flight is some(message) {
    received[turn].push(message)
    in_flight = @sides[turn].receive(@maps[turn], message)
    turn = 1 - turn
  }

  expect @sides.all(side => side.differences() is not none)
  received
}

fn received_in(take pair: Pair) -> [List<Message>; 2] { pair.finish() }

// Gives a side each message in turn, whether or not it accepts them.
fn Pair.replay(edit self, side: Int, messages: [Message]) {
  for message in messages {
    _ = @sides[side].receive(@maps[side], message) catch _ { continue }
  }
}

fn Pair.has_found_nothing(self) -> Bool {
  @sides.all(side => side.differences() is none and side.differences_so_far().size() == 0)
}

fn Pair.both_found(self, found: Differences) -> Bool {
  @sides.all(side => side.differences() == found)
}

test "a starter refuses an old reply, and then finds what has changed since" {
  (red, green) = (holding("apple", "red"), holding("apple", "green"))
  earlier = received_in(Pair([red, red], ids: (1, 1)))

  var pair = Pair([red, green], ids: (2, 2))
  expect pair.sides[0].receive(red, earlier[0][0]) fails :damaged
  expect pair.has_found_nothing()
  _ = pair.finish()
  expect pair.both_found(Differences { different: ["apple".bytes] })
}

test "a joiner doesn't finish on an old opening" {
  (red, green) = (holding("apple", "red"), holding("apple", "green"))
  earlier = received_in(Pair([red, red], ids: (1, 1)))

  var pair = Pair([green, red], ids: (2, 2))
  pair.replay(1, earlier[1])
  expect pair.has_found_nothing()
}

test "a joiner doesn't list the differences that an old opening shows" {
  (red, green) = (holding("apple", "red"), holding("apple", "green"))
  old_opening = Pair([green, red], ids: (1, 1)).opening

  var pair = Pair([red, red], ids: (2, 2))
  expect pair.sides[1].receive(red, old_opening) is not none
  expect pair.has_found_nothing()
}

test "old messages don't bring back a difference that has been mended" {
  (red, green) = (holding("apple", "red"), holding("apple", "green"))
  earlier = received_in(Pair([red, green], ids: (1, 1)))

  var second = Pair([red, red], ids: (2, 2))
  for side in 0..2 { second.replay(side, earlier[side]) }
  expect second.has_found_nothing()

  var third = Pair([red, red], ids: (3, 3))
  _ = third.finish()
  expect third.both_found(Differences {})
}

test "old messages give no result at the least limit, though the ids differ in just one byte" {
  empty = RangeMap.new()
  earlier = received_in(Pair([empty, empty], ids: (1, 1), limits: (9, 9)))

  id: u64 = each(2, 257, (1 << 56) + 1)
  var pair = Pair([empty, holding("pear", "green")], ids: (id, id), limits: (9, 9))
  for side in 0..2 { pair.replay(side, earlier[side]) }
  expect pair.has_found_nothing()
}

test "an opening in the first version of the format is refused, and does no harm" {
  red = holding("apple", "red")
  opening = try codec.from_hex(
    "20c158bda10279a0f7fe456170706c6550f223f5bd31b39c430d452cf799f34f8390fab4a6a5c64c6a"
  )

  var pair = Pair([red, red], ids: (1, 1))
  expect pair.sides[1].receive(red, opening) fails :damaged
  _ = pair.finish()
  expect pair.both_found(Differences {})
}

// Maps that are empty, that are listed and that are split.
table MapSize | entries: Int {
  empty       | 0
  single      | 1
  few         | 5
  many        | 40
}

// Two sides' maps, which are often equal, since those give the shortest exchanges.
data Maps { size: MapSize, is_equal: Bool, seed: u64 }

fn Maps.build(self) -> [RangeMap; 2] {
  (first, second) = drifted(@seed, @size.entries, if @is_equal { 0 } else { 3 })
  [map_of(first), map_of(second)]
}

type SmallLimit = Int where 9 <= it <= 100
type Bit = Int where 0 <= it < 64

// The hardest case is a device whose map and limit are as they were, and whose id nearly is.
test "a side with a fresh id gets no result from what its device received before" (
  maps: Maps,
  limits: (SmallLimit, SmallLimit),
  ids: (u64, u64),
  bit: Bit,
) {
  earlier = received_in(Pair(maps.build(), ids, limits))
  var pair = Pair(maps.build(), (ids.0 ^ (1 << bit), ids.1 ^ (1 << bit)), limits)
  for side in 0..2 { pair.replay(side, earlier[side]) }
  expect pair.has_found_nothing()

  // The two devices may also swap roles. Each then has the id that the other had.
  var swapped = Pair(maps.build(), ids, limits)
  for side in 0..2 { swapped.replay(side, earlier[1 - side]) }
  expect swapped.has_found_nothing()
}

test "each byte of an id counts, at each limit that cuts an id or the first answer short" {
  maps = [RangeMap.new(), RangeMap.new()]
  limits = (each(9, 11, 15, 16, 17, 1200), each(9, 11, 15, 16, 17, 1200))
  earlier = received_in(Pair(maps, ids: (0, 0), limits))
  for byte in 0..8 {
    id: u64 = 1 << (8 * byte)
    var pair = Pair(maps, ids: (id, id), limits)
    for side in 0..2 { pair.replay(side, earlier[side]) }
    expect pair.has_found_nothing()
  }
}

type RoomyLimit = Int where 64 <= it <= 300

test "a starter with a limit of 64 or more refuses every old message, at every turn" (
  maps: Maps,
  limits: (RoomyLimit, RoomyLimit),
  ids: (u64, u64),
  bit: Bit,
) {
  var first = Pair(maps.build(), ids, limits)
  leftovers = first.finish()[0]

  // The joiner needn't have a fresh id for that.
  var pair = Pair(maps.build(), (ids.0 ^ (1 << bit), ids.1), limits)
  var message = copy pair.opening
  while pair.sides[1].receive(pair.maps[1], message) is some(reply) {
    for leftover in leftovers {
      expect pair.sides[0].receive(pair.maps[0], leftover) fails :damaged
    }

    message = pair.sides[0].receive(pair.maps[0], reply) else break
  }

  for side in 0..2 {
    expect pair.sides[side].differences() == first.sides[side].differences()
  }
}
