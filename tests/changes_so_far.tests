// What a side has been sent before its sync is over.

import bytes
import random
import rangemap { Changes, Differences, Role }
import ./forgery { forged, without_checksum }
import ./helpers { Model, SmallLimit, drifted, file }
import ./pair { Pair }
import ./sync_helpers { film, model_with, plain_outcome, put, removal }

test "a follower keeps what a broken sync brought, and a new one only fetches the rest" {
  (keys, value) = (List.filled_by(1000, file), List.filled(1000, u8('a')))
  leader = Map.of(keys, key => (copy key, copy value))
  var broken = Pair([Model(), leader], :follow)
  broken.run_to(1000)
  expect broken.has_no_result(0)
  expect broken.sides[0].differences_so_far() == Differences { only_there: keys }
  expect broken.so_far(0).list == keys[..581].map(key => put(key, value))
  expect broken.so_far(1).list.is_empty()
  broken.apply_so_far(0)

  var next = Pair(broken.models(), :follow, ids: (2, 2))
  next.finish()
  expect next.changes(0) == keys[581..].map(key => put(key, value)) and next.sizes().sum() < 450_000
}

// The film takes up most of the messages.
fn following() -> Pair {
  leader = model_with([("apple", "red"), ("film", film("a")), ("pear", "green")])
  Pair([model_with([("bee", "x"), ("zoo", "old")]), leader], :follow)
}

fn merging() -> Pair {
  phone = model_with([("apple", "red"), ("fig", ""), ("film", film("p")), ("kiwi", "a")])
  laptop = model_with([("apple", "green"), ("bean", "white"), ("film", film("l")), ("kiwi", "ab")])
  Pair([phone, laptop], :merge)
}

test "changes so far stop at a value that's on its way, and end as the result" {
  var pair = following()
  pair.run_to(20)
  early = [put("apple", "red"), removal("bee")]
  expect pair.so_far(0).list == early

  pair.finish()
  expect pair.changes(0)
    == early[..] + [put("film", film("a")), put("pear", "green"), removal("zoo")]
  expect pair.sync(0).changes() == pair.so_far(0)
}

test "changes so far can be saved as checked bytes" {
  var pair = following()
  pair.run_to(20)
  expect Changes.from_checked_bytes(pair.so_far(0).to_checked_bytes()) == pair.so_far(0)
}

test "changes so far can still be saved in the old way, by bytes.encode" {
  var pair = following()
  pair.run_to(20)
  expect bytes.try_decode<Changes>(bytes.encode(pair.so_far(0))) == pair.so_far(0)
}

test "two that merge can apply their changes so far, and carry on" {
  var pair = merging()
  pair.run_to(20)
  expect pair.so_far(0).list == [put("bean", "white")]
  expect pair.so_far(1).list == [put("apple", "red"), put("fig", "")]

  for side in 0..2 { pair.apply_so_far(side) }
  pair.finish()
  expect pair.changes(0) == [put("kiwi", "ab")] and pair.changes(1) == [put("film", film("p"))]
}

test "a merge's change so far gives way to a greater value" {
  var pair = merging()
  pair.run_to(20)
  taken = pair.so_far(0)
  pair.maps[0].put("bean", "yellow")
  taken.apply_to(edit pair.maps[0])
  expect pair.maps[0].get("bean") == "yellow".bytes and pair.so_far(0).list.is_empty()
}

test "changes so far are judged by the map as it is, before and after the end" {
  var pair = following()
  pair.run_to(20)
  pair.apply_so_far(0)
  expect pair.so_far(0).list.is_empty()
  pair.maps[0].put("bee", "y")
  expect pair.so_far(0).list == [removal("bee")]

  pair.finish()
  pair.maps[0].put("film", film("a"))
  pair.maps[0].remove("zoo")
  expect pair.so_far(0).list == [removal("bee"), put("pear", "green")]
  expect pair.changes(0).size == 4
}

test "a change that was applied early doesn't come back if it's undone after the end" {
  var pair = Pair([Model(), model_with([("apple", "red"), ("film", film("a"))])], :follow)
  pair.run_to(20)
  pair.apply_so_far(0)
  pair.finish()
  expect pair.maps[0].remove("apple") == "red".bytes
  expect pair.changes(0) == [put("film", film("a"))] and pair.so_far(0).list == pair.changes(0)
}

test "changes so far can remove a renamed entry before its new name has arrived" {
  models = [model_with([("a/film", film("a"))]), model_with([("z/film", film("a"))])]
  var broken = Pair(models, :follow)
  broken.run_to(20)
  expect broken.so_far(0).list == [removal("a/film")]
  broken.apply_so_far(0)
  expect broken.maps[0].size() == 0

  var next = Pair(broken.models(), :follow, ids: (2, 2))
  next.finish()
  expect next.changes(0) == [put("z/film", film("a"))]
}

test "a new side has nothing so far, and asking alters no message and no result" {
  var asked = following(), unasked = following()
  expect asked.has_nothing(0) and asked.has_nothing(1)
  while not asked.is_over {
    asked.step()
    for side in 0..2 {
      _ = (asked.so_far(side), asked.sides[side].differences_so_far())
    }
  }

  unasked.finish()
  expect asked.sent == unasked.sent and asked.models() == unasked.models()
  for side in 0..2 { expect asked.changes(side) == unasked.changes(side) }
}

test "what a side has so far outlasts any refused message but an invalid one" {
  var pair = following()
  pair.run_to(20)
  before = (pair.so_far(0), pair.sides[0].differences_so_far())
  expect before.0.list.size == 2 and before.1.size() == 5

  twentieth = copy pair.sent[19]
  expect pair.refusal_of(0, twentieth[..twentieth.size - 1]) == :damaged
  expect pair.refusal_of(0, twentieth) == :repeated
  expect (pair.so_far(0), pair.sides[0].differences_so_far()) == before

  // An empty message asks for values, which a follower doesn't have to send.
  expect pair.refusal_of(0, forged(pair.latest(), [])) == :invalid
  expect pair.has_nothing(0)
}

// A side whose first value is long falls behind, and is sent values before it has read its own.
fn lopsided(seed: u64, changes: Int) -> [Model; 2] {
  (first, second) = drifted(seed, 40, changes)
  var models = [first, second], rng = random.new(~seed)
  for edit model in models {
    for key in ["", "3", "5"] {
      if rng.below(2) == 0 { model[key.bytes] = rng.bytes(rng.below(400)) }
    }
  }

  models
}

test "applying changes so far, and going on with this sync or a new one, gives the same maps" (
  seed: u64,
  changes: u8,
  role: Role,
  limits: (SmallLimit, SmallLimit),
) {
  models = lopsided(seed, changes / 4)
  var unbroken = Pair(models, role, limits)
  unbroken.finish()
  unbroken.check_results(models, role)

  var pair = Pair(models, role, limits), rng = random.new(seed), attempts: u64 = 1
  while not pair.is_over {
    pair.step()
    if rng.below(3) == 0 { pair.apply_so_far(rng.below(2)) }
    if attempts < 4 and rng.below(unbroken.sent.size) == 0 {
      attempts += 1
      pair.apply_so_far(rng.below(2))
      pair = Pair(pair.models(), role, limits, (attempts, attempts))
    }
  }

  pair.apply()
  expect pair.models() == unbroken.models()
}

test "a side that merges may apply a value before it has sent its own under that key" {
  phone = model_with([("film", film("p")), ("kiwi", "a"), ("plum", "z")])
  laptop = model_with([("kiwi", "ab"), ("pear", "green"), ("plum", "blue")])
  var pair = Pair([phone, laptop], :merge)
  pair.run_to(20)
  expect pair.so_far(0).list == [put("kiwi", "ab"), put("pear", "green")]

  pair.apply_so_far(0)
  pair.finish()
  expect pair.changes(0).is_empty()
    and pair.changes(1) == [put("film", film("p")), put("plum", "z")]
}

test "it still sends a value that it has written since, or that it was sent under another key" {
  phone = model_with([("film", film("p")), ("kiwi", "a"), ("lime", "ab")])
  var pair = Pair([phone, model_with([("kiwi", "ab"), ("pear", "green")])], :merge)
  pair.run_to(20)
  pair.apply_so_far(0)
  pair.maps[0].put("pear", "greener")
  pair.finish()
  expect pair.changes(1) == [put("film", film("p")), put("lime", "ab"), put("pear", "greener")]
}

fn long_film() -> Model { model_with([("a film", "p".repeat(1_000_000))]) }

fn files_with(value: Str) -> Model {
  Map.of_pairs(List.filled_by(20_000, number => (file(number), copy value.bytes)))
}

// The phone applies its changes so far after every 100th message that it gets.
fn merged_eagerly(phone: Model, laptop: Model, max_messages: Int, max_bytes: Int) -> Pair {
  var pair = Pair([phone, laptop], :merge, (1200, 65_536)), delivered = 0
  while not pair.is_over {
    pair.step()
    delivered += 1
    if delivered % 200 == 0 { pair.apply_so_far(0) }
    expect pair.sent.size <= max_messages
  }

  expect pair.sent_by(0).sum(message => message.size) < max_bytes
  pair.apply()
  merged = plain_outcome(:merge, phone, laptop)
  expect merged.size == 20_001 and pair.models() == [merged, merged]
  pair
}

test "a side that keeps its changes while it sends a long value doesn't send them back" {
  set_time_limit(120s)
  _ = merged_eagerly(long_film(), files_with("l".repeat(1000)), 1800, 1_100_000)
}

test "nor those that replaced values of its own, though it still sends one that's greater" {
  set_time_limit(120s)
  var phone = long_film()
  for key, value in files_with("a") { phone[key] = value }
  phone[file(10_000)] = "z".bytes

  pair = merged_eagerly(phone, files_with("l".repeat(1000)), 2600, 1_600_000)
  expect pair.changes(1) == [put("a film", "p".repeat(1_000_000)), put(file(10_000), "z")]
}

// No two of its values are alike, and each is long enough to be picked out of a stream. Some are
// far longer, so that either side may fall behind.
fn model_of_unique_values(edit rng: random.Rng) -> Model {
  var model = Model()
  for _ in 0..rng.below(20) {
    model[file(rng.below(20))] = rng.bytes(if rng.below(5) == 0 { 500 } else { 16 })
  }

  model
}

test "a merge gives the right maps and sends no value back, whenever either side applies changes" (
  seed: u64,
  limits: (SmallLimit, SmallLimit),
  steps_between: u8,
) {
  var rng = random.new(seed)
  models = [model_of_unique_values(edit rng), model_of_unique_values(edit rng)]
  var pair = Pair(models, :merge, limits)
  while not pair.is_over {
    pair.step()
    if rng.below(1 + steps_between % 8) == 0 { pair.apply_so_far(rng.below(2)) }
  }

  for side in 0..2 {
    stream = pair.sent_by(side).flat_map(message => copy without_checksum(message))
    expect not models[1 - side].any((_, value) => stream.contains(value))
  }

  pair.apply()
  merged = plain_outcome(:merge, models[0], models[1])
  expect pair.models() == [merged, merged]
}
