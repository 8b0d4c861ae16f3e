// Messages that are left over from an earlier exchange.

import codec
import rangemap { Differences }
import ./helpers { Bit, Model, SmallLimit, drifted }
import ./pair { Message, Pair }
import ./sync_helpers { apple, model_with }

// Runs an exchange undisturbed, and returns the messages that each side received.
fn received_in(take pair: Pair) -> [List<Message>; 2] {
  pair.finish()
  [pair.received_by(0), pair.received_by(1)]
}

fn Pair.has_found_nothing(self) -> Bool { @has_nothing(0) and @has_nothing(1) }

fn Pair.both_found(self, found: Differences) -> Bool {
  @sides.all(side => side.differences() == found)
}

test "a starter refuses an old reply, and then finds what has changed since" {
  (red, green) = (apple("red"), apple("green"))
  earlier = received_in(Pair([red, red], ids: (1, 1)))

  var pair = Pair([red, green], ids: (2, 2))
  expect pair.refusal_of(0, earlier[0][0]) == :damaged
  expect pair.has_found_nothing()
  pair.finish()
  expect pair.both_found(Differences { different: ["apple".bytes] })
}

test "a joiner doesn't finish on an old opening" {
  (red, green) = (apple("red"), apple("green"))
  earlier = received_in(Pair([red, red], ids: (1, 1)))

  var pair = Pair([green, red], ids: (2, 2))
  pair.replay(1, earlier[1])
  expect pair.has_found_nothing()
}

test "a joiner doesn't list the differences that an old opening shows" {
  (red, green) = (apple("red"), apple("green"))
  old_opening = Pair([green, red], ids: (1, 1)).latest()

  var pair = Pair([red, red], ids: (2, 2))
  expect pair.sides[1].receive(pair.maps[1], old_opening) is not none
  expect pair.has_found_nothing()
}

test "old messages don't bring back a difference that has been mended" {
  (red, green) = (apple("red"), apple("green"))
  earlier = received_in(Pair([red, green], ids: (1, 1)))

  var second = Pair([red, red], ids: (2, 2))
  for side in 0..2 { second.replay(side, earlier[side]) }
  expect second.has_found_nothing()

  var third = Pair([red, red], ids: (3, 3))
  third.finish()
  expect third.both_found(Differences {})
}

test "old messages give no result at the least limit, though the ids differ in just one byte" {
  empty = Model()
  earlier = received_in(Pair([empty, empty], limits: (9, 9), ids: (1, 1)))

  id: u64 = each(2, 257, (1 << 56) + 1)
  var pair = Pair([empty, model_with([("pear", "green")])], limits: (9, 9), ids: (id, id))
  for side in 0..2 { pair.replay(side, earlier[side]) }
  expect pair.has_found_nothing()
}

test "an opening in the first version of the format is refused, and does no harm" {
  red = apple("red")
  opening = try codec.from_hex(
    "20c158bda10279a0f7fe456170706c6550f223f5bd31b39c430d452cf799f34f8390fab4a6a5c64c6a"
  )

  var pair = Pair([red, red], ids: (1, 1))
  expect pair.refusal_of(1, opening) == :damaged
  pair.finish()
  expect pair.both_found(Differences {})
}

// Maps that are empty, that are listed and that are split.
table MapSize | entries: Int {
  empty       | 0
  single      | 1
  few         | 5
  many        | 40
}

// Two sides' maps, which are often equal, since those give the shortest exchanges.
data Maps { size: MapSize, is_equal: Bool, seed: u64 }

fn Maps.build(self) -> [Model; 2] {
  (first, second) = drifted(@seed, @size.entries, if @is_equal { 0 } else { 3 })
  [first, second]
}

// The hardest case is a device whose map and limit are as they were, and whose id nearly is.
test "a side with a fresh id gets no result from what its device received before" (
  maps: Maps,
  limits: (SmallLimit, SmallLimit),
  ids: (u64, u64),
  bit: Bit,
) {
  earlier = received_in(Pair(maps.build(), none, limits, ids))
  var pair = Pair(maps.build(), none, limits, (ids.0 ^ (1 << bit), ids.1 ^ (1 << bit)))
  for side in 0..2 { pair.replay(side, earlier[side]) }
  expect pair.has_found_nothing()

  // The two devices may also swap roles. Each then has the id that the other had.
  var swapped = Pair(maps.build(), none, limits, ids)
  for side in 0..2 { swapped.replay(side, earlier[1 - side]) }
  expect swapped.has_found_nothing()
}

test "each byte of an id counts, at each limit that cuts an id or the first answer short" {
  maps = [Model(), Model()]
  limits = (each(9, 11, 15, 16, 17, 1200), each(9, 11, 15, 16, 17, 1200))
  earlier = received_in(Pair(maps, none, limits, (0, 0)))
  for byte in 0..8 {
    id: u64 = 1 << (8 * byte)
    var pair = Pair(maps, none, limits, (id, id))
    for side in 0..2 { pair.replay(side, earlier[side]) }
    expect pair.has_found_nothing()
  }
}

type RoomyLimit = Int where 64 <= it <= 300

test "a starter with a limit of 64 or more refuses every old message, at every turn" (
  maps: Maps,
  limits: (RoomyLimit, RoomyLimit),
  ids: (u64, u64),
  bit: Bit,
) {
  var first = Pair(maps.build(), none, limits, ids)
  first.finish()
  leftovers = first.received_by(0)

  // The joiner needn't have a fresh id for that.
  var pair = Pair(maps.build(), none, limits, (ids.0 ^ (1 << bit), ids.1))
  while not pair.is_over {
    if pair.receiver() == 0 {
      for leftover in leftovers { expect pair.refusal_of(0, leftover) == :damaged }
    }

    pair.step()
  }

  for side in 0..2 {
    expect pair.sides[side].differences() == first.sides[side].differences()
  }
}
