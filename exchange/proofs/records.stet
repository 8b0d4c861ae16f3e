// Why a record's size reads back, or is seen to be cut short.

part of records

pub proof fn size_reads_back(bytes: [u8], record: [u8]) {
  require begins_with(bytes, record)

  spec body = leb128.encoding(record.size).size
  claim if bytes.size < body {
    leb128.end(bytes, 0) == 0 and bytes.size < 10
  } else {
    leb128.end(bytes, 0) == body and leb128.first(bytes) == record.size
  }

  claim if body <= bytes.size < body + record.size { bytes[body..].is_prefix_of(record) }
  claim if bytes.size >= body + record.size { bytes[body..body + record.size] == record }

  // A size that has arrived whole reads back, and one that hasn't has no end.
  leb128.reads_back(leb128.encoding(record.size), u64(record.size))
  if bytes.size < body {
    unfinished_size(bytes, record.size)
    no_end_is_found(bytes, 0)
  }
}

// A number that's cut short has no byte that ends it.
proof fn unfinished_size(bytes: [u8], size: Int) {
  require size >= 0
    and bytes.is_prefix_of(leb128.encoding(size))
    and bytes.size < leb128.encoding(size).size
  claim every byte in bytes { byte >= 128 }
  decreases size

  if bytes.size > 0 { unfinished_size(bytes[1..], size / 128) }
}

proof fn no_end_is_found(bytes: [u8], at: Int) {
  require every byte in bytes { byte >= 128 }
  claim leb128.end(bytes, at) == 0
  decreases max(10 - at, 0)

  if 0 <= at < 10 { no_end_is_found(bytes, at + 1) }
}
