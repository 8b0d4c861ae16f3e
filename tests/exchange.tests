import ./helpers { Limit, Model, WordPairs, drifted, file, model_of }
import ./pair { check_exchange }

const no_limit = Int.max_value()

type LargeCount = Int where 0 <= it <= 1200

test "maps with odd keys" (
  common: WordPairs,
  first: WordPairs,
  second: WordPairs,
  limits: (Limit, Limit),
  ids: (u64, u64),
) {
  _ = check_exchange([model_of(common + first), model_of(common + second)], limits, ids)
}

test "maps that have drifted apart" (
  seed: u64,
  size: LargeCount,
  changes: LargeCount,
  limits: (Limit, Limit),
) {
  (original, changed) = drifted(seed, size, changes)
  _ = check_exchange([original, changed], limits)
}

test "maps whose sizes are where listing gives way to splitting" {
  first = drifted(1, each(0, 1, 32, 33, 512, 513), 0).0
  second = drifted(1, each(0, 1, 32, 33, 512, 513), 0).0
  limit = each(20, no_limit)
  _ = check_exchange([first, second], (limit, limit))
}

test "maps with no key in common" {
  var first = Model(), second = Model()
  are_interleaved = each(true, false)
  for number in 0..1500 {
    key = number.zero_pad(4)
    is_first = if are_interleaved { number % 2 == 0 } else { number < 750 }
    if is_first { first[key.bytes] = [] } else { second[key.bytes] = [] }
  }

  _ = check_exchange([first, second], (300, 300))
}

test "keys that are far longer than a message, and each start with the one before" {
  var first = Model()
  for size in 0..70 { first[List.filled(1000 + size, u8(0))] = [] }

  var second = copy first
  second[List.filled(1040, u8(0))] = [1]
  second[List.filled(20_000, u8(255))] = []
  _ = check_exchange([first, second], (9, 64))
}

test "values are never sent" {
  var first = Model(), second = Model()
  first["film".bytes] = List.filled(100_000, u8(1))
  second["film".bytes] = List.filled(100_000, u8(2))
  expect check_exchange([first, second], (no_limit, no_limit)).sum() < 100
}

test "equal maps agree in three messages" {
  (original, same) = drifted(1, 5000, 0)
  sizes = check_exchange([original, same])
  expect sizes.size == 3 and sizes.sum() < 500
}

test "one difference among 20,000 entries takes five messages and under 2 KB" {
  original = drifted(1, 20_000, 0).0
  var changed = copy original
  changed["7778".bytes] = "new".bytes
  sizes = check_exchange([original, changed])
  expect sizes.size == 5 and sizes.sum() < 2000
}

fn thousand_files() -> Model {
  var files = Model()
  for number in 0..1000 { files[file(number)] = "v1".bytes }
  files
}

test "ids may be equal, and may be the least or the greatest number" {
  ids: (u64, u64) = each((0, 0), (u64.max_value(), 7))
  expect check_exchange([thousand_files(), thousand_files()], ids: ids).size <= 3
}

test "one side may send its id a byte at a time, and the other all at once" {
  var changed = thousand_files()
  changed["file/000500".bytes] = "v2".bytes
  limits = each((9, 65_536), (65_536, 9))
  _ = check_exchange([thousand_files(), changed], limits)
}
