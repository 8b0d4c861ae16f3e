// Syncs whose messages are mishandled, or whose maps change under them.

import random
import rangemap { Change, Role }
import ./helpers { Bit, Model, SmallLimit, drifted }
import ./pair { Pair }
import ./sync_helpers { film, laptop, model_with, partner_of, phone, plain_changes, put, removal }

test "repeated, stale, echoed and damaged messages don't disturb a sync" (seed: u64, role: Role) {
  (first, second) = drifted(seed, 60, 30)
  var pair = Pair([first, second], role, (40, 40))
  pair.finish_despite_faults(seed)
  pair.check_results([first, second], role)
}

test "an earlier sync's messages don't give a follower an old value" {
  on_phone = each(0, 1)
  role: Role = if on_phone == 0 { :follow } else { :lead }
  var models = [laptop(), laptop()]
  models[on_phone] = phone()
  var earlier = Pair(models, role, ids: (1, 1))
  earlier.finish()

  models[1 - on_phone]["apple".bytes] = "yellow".bytes
  var replayed = Pair(models, role, ids: (2, 2))
  replayed.replay(on_phone, earlier.received_by(on_phone))
  expect replayed.has_nothing(on_phone)

  var next = Pair(models, role, ids: (3, 3))
  next.finish()
  expect next.changes(on_phone)
    == [put("apple", "yellow"), removal("fig"), put("kiwi", "ab"), put("pear", "green")]
}

// The hardest case is a device whose map, role and limit are as they were, and whose id nearly is.
test "a side with a fresh id gets no result from what its device received in an earlier sync" (
  role: Role,
  are_equal: Bool,
  limits: (SmallLimit, SmallLimit),
  ids: (u64, u64),
  bit: Bit,
) {
  models = [phone(), if are_equal { phone() } else { laptop() }]
  var earlier = Pair(models, role, limits, ids)
  earlier.finish()

  var pair = Pair(models, role, limits, (ids.0 ^ (1 << bit), ids.1 ^ (1 << bit)))
  for side in 0..2 {
    pair.replay(side, earlier.received_by(side))
    expect pair.has_nothing(side)
  }
}

test "a long value that's replaced or removed on its way arrives whole, or not at all" {
  (before, after) = ("a".repeat(100_000), "b".repeat(50_000))
  models = [model_with([("film", before)]), Model()]
  on_leader = each(0, 1)
  var pair = if on_leader == 0 {
    Pair(models, :lead)
  } else {
    Pair([models[1], models[0]], :follow)
  }

  // Up to the second message, the value hasn't been read.
  for _ in 1..each(1, 2, 3, 4, 20, 21) { pair.step() }
  var allowed: List<List<Change>> = [[], [put("film", before)]]
  if each(true, false) {
    pair.maps[on_leader].put("film", after)
    allowed.push([put("film", after)])
  } else {
    pair.maps[on_leader].remove("film")
  }

  pair.finish()
  expect pair.changes(on_leader).is_empty() and allowed.has(pair.changes(1 - on_leader))
}

test "if a key has gone when its value's turn comes, a follower removes it and a merge doesn't" {
  role = each(Role.follow, Role.merge)
  theirs = model_with([("film", film("a")), ("pear", "green")])
  var pair = Pair([model_with([("pear", "brown")]), theirs], role)
  pair.run_to(20)
  pair.maps[1].remove("pear")
  pair.finish()
  if role == :follow {
    expect pair.changes(0) == [put("film", film("a")), removal("pear")]
  } else {
    expect pair.changes(0) == [put("film", film("a"))] and pair.changes(1) == [put("pear", "brown")]
  }
}

test "a change that its map has made for itself by the end is left out" {
  var pair = Pair([laptop(), phone()], :lead)
  pair.step()
  pair.step()
  pair.maps[1].put("apple", "green")
  pair.maps[1].remove("fig")
  pair.finish()
  expect pair.changes(1) == [put("kiwi", "ab"), put("pear", "green")]
}

// What a map has had under each key that was touched, with none for a time when it lacked it.
type History = Map<List<u8>, List<List<u8>?>>

test "if the maps change during a sync, only the touched keys are affected, and no value is torn" (
  seed: u64,
  role: Role,
  limits: (SmallLimit, SmallLimit),
) {
  (first, second) = drifted(seed, 100, 30)
  models = [first, second]
  var pair = Pair(models, role, (20 + limits.0, 20 + limits.1)), rng = random.new(~seed)
  var histories = [History(), History()], at_finish = copy pair.maps
  while not pair.is_over {
    key = copy "{rng.below(300)}".bytes
    edit map = pair.maps[rng.below(2)]
    if rng.below(3) == 0 {
      map.remove(key)
    } else {
      map.put(key, List.filled(rng.below(150), u8(rng.below(256))))
    }

    for side in 0..2 {
      histories[side].get_or_insert(key, [models[side].get(key)]).push(pair.maps[side].get(key))
    }

    turn = pair.receiver()
    pair.step()
    if not pair.has_no_result(turn) { at_finish[turn] = pair.maps[turn] }
  }

  for side, own_role in [role, partner_of(role)] {
    (changes, theirs) = (pair.changes(side), histories[1 - side])
    expect changes.filter(change => not theirs.has(change.key))
      == plain_changes(own_role, models[side], models[1 - side])
        .filter(change => not theirs.has(change.key))

    expect own_role != :lead or changes.is_empty()
    for at, change in changes {
      expect at == 0 or changes[at - 1].key < change.key
      expect change.value != at_finish[side].get(change.key)
      expect change.value is not none or own_role == :follow
      if theirs.get(change.key) is some(values) { expect values.has(change.value) }
    }
  }
}
