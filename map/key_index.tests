// A key is a few letters, after a run of bytes that can take it up to or past what's indexed.
table Run | size: Int {
  absent  | 0
  stride  | 31
  nearly  | 253
}

table Letter | byte: u8 {
  least      | 0
  middle     | 'm'
  greatest   | 255
}

type Letters = List<Letter> where it.size <= 4
data Key { front: Letter?, run: Run, letters: Letters }

fn spell(key: Key) -> List<u8> {
  front: List<u8> = if key.front is some(letter) { [letter.byte] } else { [] }
  whole = front + List.filled(key.run.size, u8('m')) + key.letters.map(letter => letter.byte)
  copy whole.first_items(max_indexed)
}

fn decoded(index: KeyIndex) -> List<List<u8>> {
  var key = ShortKey.new(), keys = List<List<u8>>()
  for slot in 0..index.count {
    index.decode_next(slot, edit key)
    keys.push(key.bytes())
  }

  keys
}

type Step = insert(Key) | remove(u8) | split_and_join(u8) | search(Key)

test "an index behaves like a sorted list" (steps: List<Step>) {
  var index = KeyIndex.new(), model = List<List<u8>>()
  for step in steps {
    match step {
      :insert(key) => {
        bytes = spell(key)
        if model.size < max_keys and (bytes.size == max_indexed or not model.has(bytes)) {
          index.insert(index.search(ShortKey.new(bytes)), ShortKey.new(bytes))
          model.insert(model.count(other => other < bytes), bytes)
        }
      }
      :remove(pick) => if not model.is_empty() {
        index.remove(pick % model.size)
        model.remove(pick % model.size)
      }
      :split_and_join(pick) => if not model.is_empty() {
        slot = pick % model.size
        rest = index.split_off(slot)
        expect decoded(index) == model[..slot] and decoded(rest) == model[slot..]
        index.append_from(rest, 0)
      }
      :search(key) => {
        bytes = spell(key)
        place = index.search(ShortKey.new(bytes))
        expect place.slot == model.count(other => other < bytes)
        expect place.is_match == model.has(bytes)
      }
    }

    expect decoded(index) == model
    for slot, bytes in model {
      place = index.search(ShortKey.new(bytes))
      expect place.is_match and place.slot == model.find(bytes)
      expect index.shared(slot)
        == if slot == 0 { 0 } else { bytes.common_prefix(model[slot - 1]).size }
    }
  }
}

test "a full index holds the longest keys that share nothing" {
  var index = KeyIndex.new()
  keys = List.filled_by(max_keys, number => List.filled(max_indexed, u8(number)))
  for key in reverse keys {
    index.insert(index.search(ShortKey.new(key)), ShortKey.new(key))
  }

  expect decoded(index) == keys
  expect index.search(ShortKey.new([255])).slot == max_keys
}
