import bytes
import ./answer as answers { Answer, Listed, Split }

fn accepts(question: Question, answer: Answer) -> Bool {
  question.accepts(wire.read(bytes.encode(answer)) else panic("it's spelled in the usual way"))
}

fn listing_of(keys: [u8]) -> Answer {
  :listing(keys.map(key => Listed { key: [key], fingerprint: [0; 16] }))
}

fn split_at(cuts: [u8]) -> Answer {
  :split(Split {
    cuts: cuts.map(cut => List.filled(1, cut)),
    fingerprints: List.filled(16, [0; 16]),
  })
}

fn counting_from(first: Int) -> List<u8> { List.filled_by(15, at => u8(first + at)) }

fn asked_by(answer: Answer, range: KeyRange) -> Asked {
  Asked { range, record: bytes.encode(answer), is_split: answer is :split(_) }
}

test "a split asks about each of its parts in turn" {
  var asked = asked_by(split_at(counting_from(10)), KeyRange.at_least([5]))
  expect asked.question().range.owned() == KeyRange.between([5], [10])
  asked.answered = 1
  expect asked.question().range.owned() == KeyRange.between([10], [11])
  asked.answered = 15
  expect asked.question().range.owned() == KeyRange.at_least([24])
}

test "an answer has to be of the right kind" {
  listed = asked_by(listing_of([]), KeyRange.all())
  split = asked_by(split_at(counting_from(1)), KeyRange.all())
  expect not accepts(Asked.opening().question(), :same) and accepts(split.question(), :same)
  expect not accepts(split.question(), :findings(Differences {}))
  expect not accepts(listed.question(), each(:same, listing_of([]), split_at(counting_from(1))))
}

test "a description has to be in order, and stay in its range" {
  range = KeyRange.between([5], [20])
  question = Question { range: Span.of(range), description: :fingerprint }
  expect accepts(question, listing_of([5, 19])) and accepts(question, split_at(counting_from(5)))

  var repeated = counting_from(5)
  repeated[7] = repeated[6]
  impossible = each(
    listing_of([4]),
    listing_of([5, 20]),
    listing_of([6, 6]),
    listing_of([7, 6]),
    split_at(counting_from(4)),
    split_at(counting_from(6)),
    split_at(counting_from(5).reversed()),
    split_at(repeated),
  )

  expect not accepts(question, impossible)
}

test "findings have to agree with what was listed" {
  asked = asked_by(listing_of([0, 1]), KeyRange.less_than([9]))
  possible = Differences { only_here: [[5]], only_there: [[0]], different: [[1]] }
  expect accepts(asked.question(), :findings(possible))

  impossible = each(
    Differences { only_here: [[1]] },
    Differences { only_here: [[9]] },
    Differences { only_here: [[5], [5]] },
    Differences { only_there: [[5]] },
    Differences { only_there: [[0], [0]] },
    Differences { different: [[5]] },
    Differences { different: [[1], [0]] },
    Differences { only_there: [[0]], different: [[0]] },
  )

  expect not accepts(asked.question(), :findings(impossible))
}

test "findings that are still arriving are believed up to their first impossible key" {
  asked = asked_by(listing_of([2, 6]), KeyRange.between([1], [9]))
  expect asked.question().count_possible([[1], [5], [7]]) == 3
  expect asked.question().count_possible([[1], [5], [each(4, 5, 6, 9)], [8]]) == 2
  expect asked.question().count_possible([[0], [5]]) == 0

  split = asked_by(split_at(counting_from(10)), KeyRange.all())
  expect split.question().count_possible([[1]]) == 0
}
