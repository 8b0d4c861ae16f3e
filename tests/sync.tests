// Undisturbed syncs between maps that don't change.

import rangemap { Role }
import ./helpers { Count, Limit, Model, WordPairs, drifted, file, model_of }
import ./pair { Pair, check_exchange, check_sync }
import ./sync_helpers { laptop, model_with, phone, put, removal }

test "two that merge both get every key, with the greater value" {
  on_phone = each(0, 1)
  models = if on_phone == 0 { [phone(), laptop()] } else { [laptop(), phone()] }
  var pair = Pair(models, :merge)
  pair.finish()
  expect pair.changes(on_phone) == [put("kiwi", "ab"), put("pear", "green")]
  expect pair.changes(1 - on_phone) == [put("apple", "red"), put("fig", "")]
  expect pair.models() == models

  pair.apply()
  merged =
    model_with([("apple", "red"), ("fig", ""), ("kiwi", "ab"), ("pear", "green"), ("plum", "blue")])
  expect pair.models() == [merged, merged]

  var second = Pair(pair.models(), :merge, ids: (2, 2))
  second.finish()
  expect second.changes(0).is_empty() and second.changes(1).is_empty()
}

// The phone is on the side that's given.
fn followed_by_phone(leader: Model, side: Int) -> Pair {
  var pair = if side == 0 {
    Pair([phone(), leader], :follow)
  } else {
    Pair([leader, phone()], :lead)
  }

  pair.finish()
  pair
}

test "a follower gets the leader's entries and loses its own, and the leader gets nothing" {
  on_phone = each(0, 1)
  pair = followed_by_phone(laptop(), on_phone)
  expect pair.changes(on_phone)
    == [put("apple", "green"), removal("fig"), put("kiwi", "ab"), put("pear", "green")]
  expect pair.changes(1 - on_phone).is_empty()

  expect followed_by_phone(Model(), on_phone).changes(on_phone)
    == [removal("apple"), removal("fig"), removal("kiwi"), removal("plum")]
}

test "a merge's change is skipped if the map has a greater value by the time it's applied" {
  var pair = Pair([phone(), laptop()], :merge)
  pair.finish()
  pair.maps[0].put("kiwi", "b")
  pair.maps[0].put("pear", "brown")
  pair.apply()
  expect pair.maps[0].get("kiwi") == "b".bytes and pair.maps[0].get("pear") == "green".bytes

  var second = Pair(pair.models(), :merge, ids: (2, 2))
  second.finish()
  expect second.changes(0).is_empty() and second.changes(1) == [put("kiwi", "b")]
}

test "a sync of maps with odd keys and values" (
  common: WordPairs,
  first: WordPairs,
  second: WordPairs,
  role: Role,
  limits: (Limit, Limit),
  ids: (u64, u64),
) {
  _ = check_sync([model_of(common + first), model_of(common + second)], role, limits, ids)
}

test "a sync of maps that have drifted apart" (
  seed: u64,
  size: Count,
  changes: Count,
  role: Role,
  limits: (Limit, Limit),
) {
  (original, changed) = drifted(seed, size, changes)
  _ = check_sync([original, changed], role, limits)
}

test "a key and a value that are far longer than a message" {
  (key, value) = (List.filled(5000, u8('k')), List.filled_by(100_000, at => u8(at % 251)))
  var pair = Pair([Map.of_pairs([(key, value)]), Model()], :lead, limits: (9, 9))
  pair.finish()
  expect pair.sent.all(message => message.size <= 9)
  expect pair.changes(0).is_empty() and pair.changes(1) == [put(key, value)]
}

test "the values may end anywhere in a message, and the two limits may be far apart" {
  role = each(Role.all)
  for limit in 9..50 {
    for other in [9, limit, Int.max_value()] {
      _ = check_sync([phone(), laptop()], role, (limit, other))
      _ = check_sync([phone(), laptop()], role, (other, limit))
    }
  }
}

fn files(count: Int, value_size: Int) -> Model {
  var model = Model()
  for number in 0..count {
    model[file(number)] = List.filled(value_size, u8(number % 251))
  }

  model
}

test "a value that the maps share isn't sent" {
  original = files(1000, 10_000)
  var changed = copy original
  changed["file/000500".bytes] = List.filled(10_000, u8(255))
  role = each(Role.all)
  expect check_sync([original, changed], role).sum() < if role == :merge { 24_000 } else { 14_000 }
}

test "small entries share a message" {
  set_time_limit(120s)
  leader = files(100_000, 20)
  sizes = if each(true, false) {
    check_sync([leader, Model()], :lead, (65_536, 65_536))
  } else {
    check_sync([Model(), leader], :follow, (65_536, 65_536))
  }

  expect sizes.size <= 300
}

test "a sync of equal maps costs what their exchange does" {
  same = files(each(0, 1, 100), 20)
  limit = each(9, 1200)
  expect check_sync([same, same], each(Role.all), (limit, limit))
    == check_exchange([same, same], (limit, limit))
}
