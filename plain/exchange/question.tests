import ./listing { Listed }

// Returns a map whose keys are the bytes from 0 up to `size`.
fn counting_map(size: Int) -> RangeMap {
  var map = RangeMap.new()
  for key in 0..size { map.put([u8(key)], "") }
  map
}

fn fingerprinted(map: RangeMap, range: KeyRange = KeyRange.all()) -> Question {
  Question { range, description: :fingerprint(map.fingerprint(range)) }
}

test "a range is confirmed if it matches, listed if it's small, and otherwise split" {
  question = fingerprinted(counting_map(100))
  expect question.answer(counting_map(100)) is :same
  expect question.answer(counting_map(0)) is :listing([])
  expect question.answer(counting_map(32)) is :listing(_)
  expect question.answer(counting_map(33)) is :split(_)
}

test "a listing is answered with findings, which raise nothing more" {
  opening = Question.opening()
  [question] = opening.follow_ups(opening.answer(counting_map(2))) else panic("one question")
  answer = question.answer(counting_map(3))
  expect answer == :findings(Differences { only_here: [[2]] })
  expect question.accepts(answer) and question.follow_ups(answer).is_empty()
}

test "an answer has to be of the right kind" {
  listed = Question { range: KeyRange.all(), description: :listing([]) }
  expect not Question.opening().accepts(:same)
  expect not fingerprinted(counting_map(1)).accepts(:findings(Differences {}))
  expect not listed.accepts(:same) and not listed.accepts(:listing([]))
  expect not listed.accepts(describe(counting_map(100), KeyRange.all()))
}

test "a description has to be in order, and stay in its range" {
  question = fingerprinted(counting_map(1), KeyRange.less_than([20]))
  expect question.accepts(describe(counting_map(20), KeyRange.all()))
  expect not question.accepts(describe(counting_map(21), KeyRange.all()))
  expect not question.accepts(describe(counting_map(100), KeyRange.all()))

  listed = Listed { key: [1], fingerprint: [0; 16] }
  expect not question.accepts(:listing([listed, listed]))
}

test "findings have to agree with what was listed" {
  range = KeyRange.less_than([9])
  question = Question { range, description: :listing(list(counting_map(2), range)) }
  expect question.accepts(:findings(Differences {
    only_here: [[5]],
    only_there: [[0]],
    different: [[1]],
  }))

  impossible = each(
    Differences { only_here: [[1]] },
    Differences { only_here: [[9]] },
    Differences { only_here: [[5], [5]] },
    Differences { only_there: [[5]] },
    Differences { only_there: [[0], [0]] },
    Differences { different: [[5]] },
    Differences { different: [[1], [0]] },
    Differences { only_there: [[0]], different: [[0]] },
  )

  expect not question.accepts(:findings(impossible))
}
