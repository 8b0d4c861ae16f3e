// What a side has found before its exchange is over.

import random
import rangemap { Differences, MessageLimit }
import ./helpers { Count, Limit, Model, drifted, file, plain_differences }
import ./pair { Pair }

fn lists_of(found: Differences) -> [List<List<u8>>; 3] {
  [found.only_here, found.only_there, found.different]
}

// Each of its lists is in order, with no key twice, and only has keys that the other's list has.
fn is_part_of(found: Differences, whole: Differences) -> Bool {
  wholes = lists_of(whole)
  for way, keys in lists_of(found) {
    listed = Set.of(keys)
    if keys != wholes[way].filter(key => listed.has(key)) { return false }
  }

  true
}

// Runs a whole exchange, and checks what each side has found after each message.
fn check_growth(models: [Model; 2], limits: (MessageLimit, MessageLimit)) {
  all = [plain_differences(models[0], models[1]), plain_differences(models[1], models[0])]
  var pair = Pair(models, none, limits), listed = [Differences {}, Differences {}]
  expect pair.sides.all(side => side.differences_so_far() == Differences {})
  while not pair.is_over {
    turn = pair.step()
    found = pair.sides[turn].differences_so_far()
    expect is_part_of(listed[turn], found) and is_part_of(found, all[turn])
    listed[turn] = found
  }

  expect listed == all
}

test "the differences so far are real and in order, stay listed, and end as the result" (
  seed: u64,
  size: Count,
  changes: u8,
  limits: (Limit, Limit),
) {
  (original, changed) = drifted(seed, size, changes / 4)
  check_growth([original, changed], limits)
}

test "the differences so far stay listed if the maps change meanwhile" (seed: u64) {
  (first, second) = drifted(seed, 700, 30)
  var pair = Pair([first, second], limits: (300, 300)), rng = random.new(~seed)
  var listed = [Differences {}, Differences {}]
  while not pair.is_over {
    turn = pair.step()
    found = pair.sides[turn].differences_so_far()
    expect is_part_of(listed[turn], found)
    listed[turn] = found

    key = "{rng.below(1500)}"
    edit map = pair.maps[rng.below(2)]
    if rng.below(2) == 0 { map.put(key, "newer") } else { map.remove(key) }
  }

  for side in 0..2 { expect pair.sides[side].differences() == listed[side] }
}

test "both sides have many of 1,000 differences halfway through" {
  set_time_limit(120s)
  var models = [Model(), Model()]
  for number in 0..100_000 {
    models[0][file(number)] = "v1".bytes
    models[1][file(number)] = if number % 100 == 0 { "v2".bytes } else { "v1".bytes }
  }

  all = Differences { different: List.filled_by(1000, at => file(100 * at)) }
  var pair = Pair(models)
  pair.run_to(600)
  for side in pair.sides {
    found = side.differences_so_far()
    expect side.differences() is none and found.size() >= 400 and is_part_of(found, all)
  }

  pair.finish()
  for side in pair.sides {
    expect side.differences_so_far() == all and side.differences() == all
  }
}

test "a new device's differences fill in, though they're all in one answer" {
  all = List.filled_by(10_000, file)
  var pair = Pair([Model(), Map.of(all, key => (copy key, List<u8>()))])
  pair.run_to(100)
  expect pair.sides.all(side => side.differences() is none)

  found = pair.sides[0].differences_so_far()
  expect found.size() >= 4500 and found == Differences { only_there: all[..found.size()] }
  expect pair.sides[1].differences_so_far() == Differences { only_here: all }
}

test "long answers fill in among others, whichever side starts" {
  var few = Model(), many = Model()
  for number in 0..each(1, 40) { few[file(700 * number)] = "v2".bytes }
  for number in 1..2500 { many[file(number)] = "v1".bytes }
  check_growth(each([few, many], [many, few]), each((1200, 1200), (5000, 700)))
}
