// Why Arrivals gives back the values that were sent, however their stream was cut.

part of values

pub spec fn record_of(value: [u8]?) -> [u8] {
  if value is some(bytes) { [is_present] + bytes } else { [] }
}

pub spec fn stream_of(values: [List<u8>?]) -> [u8] {
  opaque

  claim (result.size == 0) == (values.size == 0)

  if values.size == 0 { [] } else { framed(record_of(values[0])) + stream_of(values[1..]) }
}

pub proof fn stream_grows(values: [List<u8>?], value: List<u8>?) {
  claim stream_of(values + [value]) == stream_of(values) + framed(record_of(value))
}

// What a proof expects of the other side: the values that it has written so far, and the bytes of
// them that it hasn't sent yet.
pub spec data ComingValues { values: List<List<u8>?> = [], later: List<u8> = [] }

spec fn ComingValues.record_at(self, at: Int) -> [u8] { record_of(@values.get(at) else none) }

// That side has sent the whole of a stream of `count` values.
pub spec fn ComingValues.is_over(self, count: Int) -> Bool {
  @values.size == count and @later.size == 0
}

// That side may have written more values since, and has sent this piece.
pub spec fn ComingValues.goes_on_from(self, before: ComingValues, piece: [u8]) -> Bool {
  before.values.is_prefix_of(@values)
    and piece + @later == before.later + stream_of(@values[before.values.size..])
}

pub spec fn are_sendable(values: [List<u8>?]) -> Bool {
  every value in values { record_of(value).size <= 1 << 56 }
}

// These values have arrived, and these bytes and those that come later spell the others.
spec fn is_stream(values: [List<u8>?], bytes: [u8], coming: ComingValues) -> Bool {
  are_sendable(coming.values)
    and values.is_prefix_of(coming.values)
    and bytes + coming.later == stream_of(coming.values[values.size..])
}

// With this piece, it has all of the stream but the bytes that come later.
pub spec fn Arrivals.awaits(self, piece: [u8], coming: ComingValues) -> Bool {
  is_stream(@values, @partial + piece, coming)
}

// It has all but the bytes that come later, and if there are none, it has every value.
pub spec fn Arrivals.is_waiting_for(self, coming: ComingValues) -> Bool {
  @awaits([], coming) and (coming.later.size == 0) == (@values.size == coming.values.size)
}

proof fn next_value_comes_first(values: [List<u8>?], bytes: [u8], coming: ComingValues) {
  require is_stream(values, bytes, coming) and values.size < coming.values.size

  spec record = coming.record_at(values.size)
  spec size = framed(record).size
  claim begins_with(bytes, record)
  claim if bytes.size >= size {
    is_stream(values + [coming.values[values.size]], bytes[size..], coming)
  } else {
    coming.later.size > 0
  }
}
