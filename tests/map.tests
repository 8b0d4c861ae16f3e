import rangemap { RangeMap }
import ./helpers { Model, Word, spell }

test "a key has the value that was last put under it" {
  var map = RangeMap.new()
  expect map.put("pear", "green") is none
  expect map.put("pear", "yellow") == "green".bytes
  expect map.get("pear") == "yellow".bytes and map.get("pea") is none
  expect map.remove("pear") == "yellow".bytes
  expect map.remove("pear") is none and map.size() == 0
}

test "an empty key and an empty value are like any others" {
  var map = RangeMap.new()
  map.put("", "")
  expect map.has("") and map.get("") == "".bytes
}

test "a copy of a map doesn't change with the original" {
  var map = RangeMap.new()
  map.put("pear", "green")
  snapshot = copy map
  map.put("pear", "yellow")
  expect snapshot.get("pear") == "green".bytes and map.get("pear") == "yellow".bytes
}

type Step = put(Word, u8) | remove(Word) | get(Word)

test "it behaves like a Map whose keys are sorted" (steps: List<Step>) {
  var map = RangeMap.new(), model = Model()
  for step in steps {
    match step {
      :put(word, value) => expect map.put(spell(word), [value]) == model.put(spell(word), [value])
      :remove(word) => expect map.remove(spell(word)) == model.swap_remove(spell(word))
      :get(word) => {
        key = spell(word)
        expect map.get(key).map(value => copy value) == model.get(key)
        expect map.has(key) == model.has(key)
        expect map.rank(key) == model.count((other, _) => other < key)
      }
    }
  }

  expect List.filled_by(map.size(), at => copy map.entry_at(at).key) == model.keys().sorted()
}
