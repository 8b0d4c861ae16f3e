import random
import rangemap { Differences, Exchange, MessageLimit, RangeMap }

// Short keys from three bytes often repeat, or start with one another. They include the empty key.
pub table Letter | byte: u8 {
  least          | 0
  middle         | 'm'
  greatest       | 255
}

pub type Word = List<Letter> where it.size <= 4

pub fn spell(word: Word) -> List<u8> { word.map(letter => letter.byte) }

// The plain version of a RangeMap.
pub type Model = Map<List<u8>, List<u8>>

pub fn model_of(pairs: [(Word, Word)]) -> Model {
  Map.of(pairs, ((key, value)) => (spell(key), spell(value)))
}

pub fn map_of(model: Model) -> RangeMap {
  var map = RangeMap.new()
  for key, value in model { map.put(key, value) }
  map
}

// The plain version of an exchange.
pub fn plain_differences(here: Model, there: Model) -> Differences {
  Differences {
    only_here: here.keys().filter(key => not there.has(key)).sorted(),
    only_there: there.keys().filter(key => not here.has(key)).sorted(),
    different: here.keys().filter(key => there.has(key) and there[key] != here[key]).sorted(),
  }
}

// Returns a model of `size` entries, and a copy that has had some random changes.
pub fn drifted(seed: u64, size: Int, changes: Int) -> (Model, Model) {
  var original = Model(), rng = random.new(seed)
  for number in 0..size { original["{2 * number}".bytes] = "old".bytes }

  var changed = copy original
  for _ in 0..changes {
    key = "{rng.below(2 * size + 100)}"
    if rng.below(2) == 0 {
      changed[key.bytes] = "new".bytes
    } else {
      _ = changed.swap_remove(key.bytes)
    }
  }

  (original, changed)
}

// Runs a whole exchange, checks its messages' sizes and both sides' results, and returns the sizes.
pub fn check_exchange(
  first: Model,
  second: Model,
  first_limit: MessageLimit,
  second_limit: MessageLimit,
  ids: (u64, u64) = (1, 1),
) -> List<Int> {
  maps = [map_of(first), map_of(second)]
  (starter, opening) = Exchange.start(maps[0], first_limit, ids.0)
  var sides = [starter, Exchange.join(second_limit, ids.1)]
  var in_flight = some(opening)
  var sizes = List<Int>()
  while in_flight is some(message) {
    sender = sizes.size % 2
    expect message.size <= if sender == 0 { first_limit } else { second_limit }
    sizes.push(message.size)

    receiver = 1 - sender
    expect sides[receiver].differences() is none
    in_flight = sides[receiver].receive(maps[receiver], message)
  }

  expect sides[0].differences() == plain_differences(first, second)
  expect sides[1].differences() == plain_differences(second, first)
  sizes
}
