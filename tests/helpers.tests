import rangemap { RangeMap }

// Short keys from three bytes often repeat, or start with one another. They include the empty key.
pub table Letter | byte: u8 {
  least          | 0
  middle         | 'm'
  greatest       | 255
}

pub type Word = List<Letter> where it.size <= 4

pub fn spell(word: Word) -> List<u8> { word.map(letter => letter.byte) }

// The plain version of a RangeMap.
pub type Model = Map<List<u8>, List<u8>>

pub fn model_of(pairs: [(Word, Word)]) -> Model {
  Map.of(pairs, ((key, value)) => (spell(key), spell(value)))
}

pub fn map_of(model: Model) -> RangeMap {
  var map = RangeMap.new()
  for key, value in model { map.put(key, value) }
  map
}
