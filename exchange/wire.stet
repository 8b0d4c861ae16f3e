// Writes answers in the bytes that `bytes.encode` gives an Answer, and reads them without copying.
// `stet doc BYTES.binary` describes the format.

import bytes
import ../map/entry { Fingerprint }
import ./answer { Answer, max_listed, part_count }
import ./differences { Differences }
import ./records { framed }
import ./said as meaning { Mention, Note, Parts, Said }

part proofs/wire

// How each answer starts. These spell the names of its case and its fields.
pub const same: [u8; 3] = [0xc0, 0x37, 0x87]
const split_start: [u8; 9] = [0xc1, 0x5b, 0xaa, 0x82, 0x52, 0x2b, 0xb9, 0x95, 0x70]
const listing_start: [u8; 3] = [0xc1, 0x58, 0xbd]
const listed_names: [u8; 5] = [0x02, 0x79, 0xa0, 0xf7, 0xfe]
const findings_start: [u8; 10] = [0xc1, 0x24, 0x4b, 0x83, 0x7c, 0x49, 0xed, 0x54, 0xfb, 0x67]

// A value's head gives its kind and its size.
table Kind | first_byte: u8 {
  string   | 64
  list     | 96
  records  | 160
}

// A smaller size is in the head's first byte. For any other, that says how many bytes it takes.
const min_long_size = 24

inline fn put_head(edit out: List<u8>, kind: Kind, size: Size) {
  claim out == old out + head_of(kind, size)

  if size < min_long_size { return out.push(kind.first_byte + u8(size)) }
  width = head_size(size) - 1
  out.push(kind.first_byte + u8(min_long_size - 1 + width))
  for at in 0..width { out.push(u8.wrap(size >> (8 * at))) }
}

inline fn head_size(size: Size) -> Int {
  claim 1 <= result <= 9

  if size < min_long_size { 1 } else { 1 + (u64(size).bit_width() + 7) / 8 }
}

pub inline fn put_key(edit out: List<u8>, key: [u8]) {
  claim out == old out + string_of(key)

  put_head(edit out, :string, key.size)
  out.extend(key)
}

// Returns how many bytes `put_key` adds.
inline fn key_size(key: [u8]) -> Int { head_size(key.size) + key.size }

pub inline fn put_fingerprint(edit out: List<u8>, fingerprint: Fingerprint) {
  claim out == old out + string_of(fingerprint)

  put_head(edit out, :string, fingerprint.size)
  out.extend(fingerprint)
}

// Each of the split's cuts has to follow, by `put_key`.
pub fn begin_split(edit out: List<u8>, fingerprints: [Fingerprint]) {
  require fingerprints.size == part_count
  claim out == old out + split_head(fingerprints)

  out.extend(split_start)
  for at, fingerprint in fingerprints {
    invariant out == old out + split_start + strings_of(fingerprints[..at])

    put_fingerprint(edit out, fingerprint)
  }

  put_head(edit out, :list, part_count - 1)
}

// Each entry's key and fingerprint have to follow.
pub fn begin_listing(edit out: List<u8>, count: Size) {
  claim out == old out + listing_head(count)

  out.extend(listing_start)
  if count == 0 { return put_head(edit out, :list, 0) }
  put_head(edit out, :records, count)
  out.extend(listed_names)
}

// The keys that are only here have to follow, and then `end_findings`.
pub fn begin_findings(edit out: List<u8>, only_here: Size) {
  claim out == old out + findings_head(only_here)

  out.extend(findings_start)
  put_head(edit out, :list, only_here)
}

pub fn end_findings(edit out: List<u8>, only_there: [List<u8>], different: [List<u8>]) {
  claim out == old out + list_of(only_there) + list_of(different)

  put_list(edit out, only_there)
  put_list(edit out, different)
}

inline fn put_list(edit out: List<u8>, keys: [List<u8>]) {
  claim out == old out + list_of(keys)

  put_head(edit out, :list, keys.size)
  put_keys(edit out, keys)
}

pub inline fn put_keys(edit out: List<u8>, keys: [List<u8>]) {
  claim out == old out + strings_of(keys)

  for key in keys { put_key(edit out, key) }
}

// Returns the size of the whole record.
pub fn findings_size(found: Differences) -> Size {
  claim result == spelling(:findings(found)).size

  size = findings_start.size
    + keys_size(found.only_here)
    + keys_size(found.only_there)
    + keys_size(found.different)
  Size.of(size) else panic("the keys fit in memory")
}

fn keys_size(keys: [List<u8>]) -> i128 {
  claim result == list_of(keys).size and 0 <= result <= (keys.size + 1) << 60

  var size: i128 = head_size(keys.size)
  for at, key in keys {
    invariant size == head_size(keys.size) + strings_of(keys[..at]).size
      and 0 <= size <= (at + 1) << 60

    size += key_size(key)
  }

  size
}

// An answer whose descriptions borrow the record that it was read from.
pub type Heard = same | split(HeardSplit) | listing(List<HeardEntry>) | findings(Differences)

pub data HeardSplit { cuts: [[u8]; part_count - 1], fingerprints: [[u8]; part_count] }
pub data HeardEntry { key: [u8], fingerprint: [u8] }

pub spec fn Heard.said(self) -> Said {
  match self {
    :same => :same
    :split(split) => :split(split.parts())
    :listing(listing) => :listing(mentions_in(listing))
    :findings(found) => :findings(found)
  }
}

pub spec fn HeardSplit.parts(self) -> Parts { Parts { cuts: @cuts, fingerprints: @fingerprints } }

pub spec fn mentions_in(listing: [HeardEntry]) -> [Mention] {
  claim result.size == listing.size
  claim every at in 0..listing.size {
    result[at] == Mention { key: listing[at].key, fingerprint: listing[at].fingerprint }
  }

  listing.map(listed => Mention { key: listed.key, fingerprint: listed.fingerprint })
}

// Reads a record that's spelled as this package writes it. For any other, try `respell`.
// `expected` is only there to let a proof say which answer it has in mind.
pub fn read(record: [u8], expected: ProofOnly<Said> = no_expectation()) -> Heard? {
  claim if result is some(heard) { spells(record, heard.said()) }
  claim if spells(record, expected) { result is some(heard) and heard.said() == expected }

  proof starts_tell_kind(expected, record)
  var input = Reader { rest: record }
  heard: Heard = if input.skip(same) {
    :same
  } else if input.skip(split_start) {
    :split(
      try input.split(
        proof_only(
          if expected is :split(parts) { parts } else { Parts { cuts: [], fingerprints: [] } }
        )
      )
    )
  } else if input.skip(listing_start) {
    :listing(
      try input.listing(proof_only(if expected is :listing(listing) { listing } else { [] }))
    )
  } else if input.skip(findings_start) {
    :findings(
      try input.findings(
        proof_only(if expected is :findings(found) { found } else { Differences {} })
      )
    )
  } else {
    return none
  }

  prove record == spelling(heard.said()) + input.rest
  if input.rest.is_empty() { heard } else { none }
}

fn no_expectation() -> ProofOnly<Said> { proof_only(:same) }

// The format lets a writer spell an answer in other ways, such as by leaving out an empty list.
pub fn respell(record: [u8]) -> List<u8>? { bytes.encode(try bytes.try_decode<Answer>(record)) }

// If an unfinished record is findings, moves the keys that it has so far of its first list to
// `keys`. Returns how it would have started without them, and how many bytes that replaces.
pub fn shed_keys(
  unfinished: [u8],
  edit keys: List<List<u8>>,
  expected: ProofOnly<Said>,
) -> (List<u8>, Size)? {
  claim if result is some((start, used)) {
    start.size <= used <= unfinished.size
  } else {
    keys == old keys
  }

  claim if result is some((start, used)) and unfinished.is_prefix_of(spelling(expected)) {
    count = keys.size - old keys.size
    0 < count <= first_list(expected).size
      and keys == old keys + first_list(expected)[..count]
      and spelling(without_first(expected, count)) == start + spelling(expected)[used..]
  }

  spec whole = spelling(expected)
  spec all = first_list(expected)
  spec is_expected = unfinished.is_prefix_of(whole)
  var input = Reader { rest: unfinished }
  if not input.skip(findings_start) { return none }
  var left = try input.head(:list), unused = input.rest.size
  count = left
  proof if is_expected { findings_start_tells_count(expected, count) }
  while left > 0 and input.key() is some(key) {
    invariant unused == input.rest.size <= unfinished.size
      and input.rest == unfinished[unfinished.size - unused..]
    invariant if is_expected {
      keys == old keys + all[..count - left]
        and unfinished.size - unused
          == findings_head(count).size + strings_of(all[..count - left]).size
    }

    decreases left

    proof if is_expected { next_key_is_expected(expected, count - left, key) }
    keys.push(key)
    left -= 1
    unused = input.rest.size
  }

  if left == count { return none }
  var start = List<u8>()
  begin_findings(edit start, left)
  proof if is_expected { findings_divide(expected, count - left) }
  (start, unfinished.size - unused)
}

type Reader { rest: [u8] }

inline fn Reader.skip(edit self, expected: [u8]) -> Bool {
  claim result == expected.is_prefix_of(old @rest)
  claim old @rest == if result { expected + @rest } else { @rest }

  @rest = @rest.strip_prefix(expected) else return false
  true
}

inline fn Reader.next_bytes(edit self, count: Int) -> [u8]? {
  from self
  claim (result is not none) == (0 <= count <= old @rest.size)
  claim if result is some(bytes) { bytes.size == count and old @rest == bytes + @rest }

  bytes = try @rest.slice(0, count)
  @rest = @rest[count..]
  bytes
}

inline fn Reader.head(edit self, kind: Kind) -> Size? {
  claim result == size_in(old @rest, kind)
  claim if result is some(size) { old @rest == head_of(kind, size) + @rest }

  small = Int(try @rest.first()) - kind.first_byte
  if not 0 <= small < 32 { return none }
  @rest = @rest[1..]
  if small < min_long_size { return small }

  digits = try @next_bytes(small - (min_long_size - 1))
  size = try Size.of(if digits.size == 1 { digits[0] } else { digits.load_le64_padded() })
  if head_size(size) == 1 + digits.size { size } else { none }
}

inline fn Reader.key(edit self) -> [u8]? {
  claim result == string_in(old @rest)
  claim if result is some(key) { old @rest == string_of(key) + @rest }

  @next_bytes(try @head(:string))
}

inline fn Reader.fingerprint(edit self) -> [u8]? {
  claim if string_in(old @rest) is some(string) and string.size == 16 { result == string }
  claim if result is some(fingerprint) {
    fingerprint.size == 16 and old @rest == string_of(fingerprint) + @rest
  }

  if @head(:string) == 16 { @next_bytes(16) } else { none }
}

fn Reader.split(edit self, expected: ProofOnly<Parts>) -> HeardSplit? {
  spec is_expected = is_valid(:split(expected)) and parts_of(expected).is_prefix_of(old @rest)
  claim if result is some(split) {
    is_valid(:split(split.parts())) and old @rest == parts_of(split.parts()) + @rest
  }

  claim if is_expected { result is some(split) and split.parts() == expected }

  nothing = @rest[..0]
  var split = HeardSplit { cuts: [nothing; part_count - 1], fingerprints: [nothing; part_count] }
  for number in 0..part_count {
    invariant old @rest == strings_of(split.fingerprints[..number]) + @rest
    invariant if is_expected {
      split.fingerprints[..number] == expected.fingerprints[..number]
    }

    proof if is_expected {
      next_string_is_read(expected.fingerprints, number, old @rest, @rest)
    }

    spec done = split.fingerprints[..number]
    split.fingerprints[number] = try @fingerprint()
    prove split.fingerprints[..number] == done
  }

  proof if is_expected { list_is_read(expected.cuts, @rest) }
  if @head(:list) != part_count - 1 { return none }
  spec cuts = @rest
  for number in 0..part_count - 1 {
    invariant cuts == strings_of(split.cuts[..number]) + @rest
    invariant if is_expected { split.cuts[..number] == expected.cuts[..number] }

    proof if is_expected { next_string_is_read(expected.cuts, number, cuts, @rest) }
    spec done = split.cuts[..number]
    split.cuts[number] = try @key()
    prove split.cuts[..number] == done
  }

  split
}

fn Reader.listing(edit self, expected: ProofOnly<List<Mention>>) -> List<HeardEntry>? {
  spec is_expected = is_valid(:listing(expected))
    and (count_of(expected.size) + mentions_of(expected)).is_prefix_of(old @rest)
  claim if result is some(listing) {
    is_valid(:listing(mentions_in(listing)))
      and old @rest == count_of(listing.size) + mentions_of(mentions_in(listing)) + @rest
  }

  claim if is_expected { result is some(listing) and mentions_in(listing) == expected }

  var listing = List<HeardEntry>()
  proof if is_expected { count_is_read(expected.size, @rest) }
  if @skip([Kind.list.first_byte]) { return listing }
  count = try @head(:records)
  if not 1 <= count <= max_listed or not @skip(listed_names) { return none }
  listing.reserve(count)
  spec mentions = @rest
  prove old @rest == count_of(count) + mentions
  for at in 0..count {
    invariant listing.size == at and mentions == mentions_of(mentions_in(listing)) + @rest
    invariant if is_expected { mentions_in(listing) == expected[..at] }

    proof if is_expected { next_mention_is_read(expected, at, mentions, @rest) }
    spec done = mentions_in(listing)
    listing.push(HeardEntry { key: try @key(), fingerprint: try @fingerprint() })
    prove mentions_in(listing)[..at] == done
      and mentions_in(listing)[..at + 1] == mentions_in(listing)
  }

  listing
}

inline fn Reader.findings(edit self, expected: ProofOnly<Differences>) -> Differences? {
  spec is_expected = lists_of(expected).is_prefix_of(old @rest)
  claim if result is some(found) { old @rest == lists_of(found) + @rest }
  claim if is_expected { result == expected }

  only_here = try @keys(proof_only(expected.only_here))

  only_there = try @keys(proof_only(expected.only_there))
  Differences { only_here, only_there, different: try @keys(proof_only(expected.different)) }
}

fn Reader.keys(edit self, expected: ProofOnly<List<List<u8>>>) -> List<List<u8>>? {
  spec is_expected = are_strings(expected) and list_of(expected).is_prefix_of(old @rest)
  claim if result is some(keys) { old @rest == list_of(keys) + @rest }
  claim if is_expected { result == expected }

  proof if is_expected { list_is_read(expected, @rest) }
  var keys = List<List<u8>>()
  count = try @head(:list)
  spec strings = @rest
  for at in 0..count {
    invariant keys.size == at and strings == strings_of(keys) + @rest
    invariant if is_expected { keys == expected[..at] }

    proof if is_expected { next_string_is_read(expected, at, strings, @rest) }
    keys.push(try @key())
  }

  keys
}
