// Inputs that many tests draw, and the plain versions of a map and an exchange.

import random
import rangemap { Differences, RangeMap }

pub type Limit = Int where 9 <= it <= 2000
pub type SmallLimit = Int where 9 <= it <= 100
pub type Count = Int where 0 <= it <= 600

// One of the bits of an id.
pub type Bit = Int where 0 <= it < 64

pub fn file(number: Int) -> List<u8> { "file/{number.zero_pad(6)}".into_bytes() }

// Short keys from three bytes often repeat, or start with one another. They include the empty key.
pub table Letter | byte: u8 {
  least          | 0
  middle         | 'm'
  greatest       | 255
}

pub type Word = List<Letter> where it.size <= 4
pub type WordPairs = List<(Word, Word)>

pub fn spell(word: Word) -> List<u8> { word.map(letter => letter.byte) }

// The plain version of a RangeMap.
pub type Model = Map<List<u8>, List<u8>>

pub fn model_of(pairs: [(Word, Word)]) -> Model {
  Map.of(pairs, ((key, value)) => (spell(key), spell(value)))
}

pub fn map_of(model: Model) -> RangeMap {
  var map = RangeMap.new()
  for key, value in model { map.put(key, value) }
  map
}

// The plain version of an exchange.
pub fn plain_differences(here: Model, there: Model) -> Differences {
  Differences {
    only_here: here.keys().filter(key => not there.has(key)).sorted(),
    only_there: there.keys().filter(key => not here.has(key)).sorted(),
    different: here.keys().filter(key => there.has(key) and there[key] != here[key]).sorted(),
  }
}

// Returns a model of `size` entries, and a copy that has had some random changes.
pub fn drifted(seed: u64, size: Int, changes: Int) -> (Model, Model) {
  var original = Model(), rng = random.new(seed)
  for number in 0..size { original["{2 * number}".bytes] = "old".bytes }

  var changed = copy original
  for _ in 0..changes {
    key = "{rng.below(2 * size + 100)}"
    if rng.below(2) == 0 {
      changed[key.bytes] = "new".bytes
    } else {
      _ = changed.swap_remove(key.bytes)
    }
  }

  (original, changed)
}
