// The maps that many tests sync, and the plain version of a sync.

import rangemap { Change, KeyRange, RangeMap, Role }
import ./helpers { Model }

pub fn model_with(pairs: [(Str, Str)]) -> Model {
  Map.of(pairs, ((key, value)) => (copy key.bytes, copy value.bytes))
}

pub fn apple(color: Str) -> Model { model_with([("apple", color)]) }

pub fn phone() -> Model {
  model_with([("apple", "red"), ("fig", ""), ("kiwi", "a"), ("plum", "blue")])
}

pub fn laptop() -> Model {
  model_with([("apple", "green"), ("kiwi", "ab"), ("pear", "green"), ("plum", "blue")])
}

// A value that takes many messages.
pub fn film(letter: Str) -> Text { letter.repeat(100_000) }

pub fn contents_of(map: RangeMap) -> Model {
  Map.of_pairs(map.entries(KeyRange.all()).map(entry => (copy entry.key, copy entry.value)))
}

pub fn put(key: [u8], value: [u8]) -> Change { Change { key, value } }

pub fn removal(key: [u8]) -> Change { Change { key, value: none } }

pub table partner_of(role: Role) -> Role {
  :lead   => :follow
  :follow => :lead
  :merge  => :merge
}

// The plain version of a sync: what a side's map should become.
pub fn plain_outcome(role: Role, here: Model, there: Model) -> Model {
  match role {
    :lead => here
    :follow => there
    :merge => {
      var merged = copy here
      for key, value in there {
        if not here.has(key) or here[key] < value { merged[key] = value }
      }

      merged
    }
  }
}

pub fn plain_changes(role: Role, here: Model, there: Model) -> List<Change> {
  outcome = plain_outcome(role, here, there)
  Set.of(here.keys() + outcome.keys())
    .keys()
    .sorted()
    .filter(key => outcome.get(key) != here.get(key))
    .map(key => Change { key, value: outcome.get(key) })
}
