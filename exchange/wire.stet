// Writes answers in the bytes that `bytes.encode` gives an Answer, and reads them without copying.
// `stet doc BYTES.binary` describes the format.

// Messages come from outside, so no index or sum may be left to fail at run time.
must only panic explicitly

import bytes
import ../map/entry { Fingerprint }
import ./answer { Answer, max_listed, part_count }
import ./differences { Differences }

// How each answer starts. These spell the names of its case and its fields.
pub const same: [u8; 3] = [0xc0, 0x37, 0x87]
const split_start: [u8; 9] = [0xc1, 0x5b, 0xaa, 0x82, 0x52, 0x2b, 0xb9, 0x95, 0x70]
const listing_start: [u8; 3] = [0xc1, 0x58, 0xbd]
const listed_names: [u8; 5] = [0x02, 0x79, 0xa0, 0xf7, 0xfe]
const findings_start: [u8; 10] = [0xc1, 0x24, 0x4b, 0x83, 0x7c, 0x49, 0xed, 0x54, 0xfb, 0x67]

// A value's head gives its kind and its size.
table Kind | first_byte: u8 {
  string   | 64
  list     | 96
  records  | 160
}

// A smaller size is in the head's first byte. For any other, that says how many bytes it takes.
const min_long_size = 24

inline fn put_head(edit out: List<u8>, kind: Kind, size: Size) {
  if size < min_long_size { return out.push(kind.first_byte + u8(size)) }
  width = head_size(size) - 1
  out.push(kind.first_byte + u8(min_long_size - 1 + width))
  for at in 0..width { out.push(u8.wrap(size >> (8 * at))) }
}

inline fn head_size(size: Size) -> Int {
  if size < min_long_size { 1 } else { 1 + (u64(size).bit_width() + 7) / 8 }
}

pub inline fn put_key(edit out: List<u8>, key: [u8]) {
  put_head(edit out, :string, key.size)
  out.extend(key)
}

// Returns how many bytes `put_key` adds.
inline fn key_size(key: [u8]) -> Int { head_size(key.size) + key.size }

pub inline fn put_fingerprint(edit out: List<u8>, fingerprint: Fingerprint) {
  put_head(edit out, :string, fingerprint.size)
  out.extend(fingerprint)
}

// Each of the split's cuts has to follow, by `put_key`.
pub fn begin_split(edit out: List<u8>, fingerprints: [Fingerprint]) {
  require fingerprints.size == part_count

  out.extend(split_start)
  for fingerprint in fingerprints { put_fingerprint(edit out, fingerprint) }
  put_head(edit out, :list, part_count - 1)
}

// Each entry's key and fingerprint have to follow.
pub fn begin_listing(edit out: List<u8>, count: Size) {
  out.extend(listing_start)
  if count == 0 { return put_head(edit out, :list, 0) }
  put_head(edit out, :records, count)
  out.extend(listed_names)
}

// The keys that are only here have to follow, and then `end_findings`.
pub fn begin_findings(edit out: List<u8>, only_here: Size) {
  out.extend(findings_start)
  put_head(edit out, :list, only_here)
}

pub fn end_findings(edit out: List<u8>, only_there: [List<u8>], different: [List<u8>]) {
  for keys in [only_there, different] {
    put_head(edit out, :list, keys.size)
    for key in keys { put_key(edit out, key) }
  }
}

// Returns the size of the whole record.
pub fn findings_size(found: Differences) -> Size {
  size = findings_start.size
    + keys_size(found.only_here)
    + keys_size(found.only_there)
    + keys_size(found.different)
  Size.of(size) else panic("the keys fit in memory")
}

fn keys_size(keys: [List<u8>]) -> i128 {
  var size: i128 = head_size(keys.size)
  for key in keys { size += key_size(key) }
  size
}

// An answer whose descriptions borrow the record that it was read from.
pub type Heard = same | split(HeardSplit) | listing(List<HeardEntry>) | findings(Differences)

pub data HeardSplit { cuts: [[u8]; part_count - 1], fingerprints: [[u8]; part_count] }
pub data HeardEntry { key: [u8], fingerprint: [u8] }

// Reads a record that's spelled as this package writes it. For any other, try `respell`.
pub fn read(record: [u8]) -> Heard? {
  var input = Reader { rest: record }
  heard: Heard = if input.skip(same) {
    :same
  } else if input.skip(split_start) {
    :split(try input.split())
  } else if input.skip(listing_start) {
    :listing(try input.listing())
  } else if input.skip(findings_start) {
    :findings(Differences {
      only_here: try input.keys(),
      only_there: try input.keys(),
      different: try input.keys(),
    })
  } else {
    return none
  }

  if input.rest.is_empty() { heard } else { none }
}

// The format lets a writer spell an answer in other ways, such as by leaving out an empty list.
pub fn respell(record: [u8]) -> List<u8>? { bytes.encode(try bytes.try_decode<Answer>(record)) }

// If an unfinished record is findings, moves the keys that it has so far of its first list to
// `keys`. Returns how it would have started without them, and how many bytes that replaces.
pub fn shed_keys(unfinished: [u8], edit keys: List<List<u8>>) -> (List<u8>, Size)? {
  claim if result is some((_, used)) { used <= unfinished.size }

  var input = Reader { rest: unfinished }
  if not input.skip(findings_start) { return none }
  var left = try input.head(:list), unused = input.rest.size
  count = left
  while left > 0 and input.key() is some(key) {
    keys.push(key)
    left -= 1
    unused = input.rest.size
  }

  if left == count { return none }
  var start = List<u8>()
  begin_findings(edit start, left)
  (start, unfinished.size - unused)
}

type Reader { rest: [u8] }

inline fn Reader.skip(edit self, expected: [u8]) -> Bool {
  @rest = @rest.strip_prefix(expected) else return false
  true
}

inline fn Reader.next_bytes(edit self, count: Int) -> [u8]? {
  from self

  bytes = try @rest.slice(0, count)
  @rest = @rest[count..]
  bytes
}

inline fn Reader.head(edit self, kind: Kind) -> Size? {
  small = Int(try @rest.first()) - kind.first_byte
  if not 0 <= small < 32 { return none }
  @rest = @rest[1..]
  if small < min_long_size { return small }

  digits = try @next_bytes(small - (min_long_size - 1))
  size = try Size.of(if digits.size == 1 { digits[0] } else { digits.load_le64_padded() })
  if head_size(size) == 1 + digits.size { size } else { none }
}

inline fn Reader.key(edit self) -> [u8]? { @next_bytes(try @head(:string)) }

inline fn Reader.fingerprint(edit self) -> [u8]? {
  if @head(:string) == 16 { @next_bytes(16) } else { none }
}

fn Reader.split(edit self) -> HeardSplit? {
  nothing = @rest[..0]
  var split = HeardSplit { cuts: [nothing; part_count - 1], fingerprints: [nothing; part_count] }
  for number in 0..part_count { split.fingerprints[number] = try @fingerprint() }
  if @head(:list) != part_count - 1 { return none }
  for number in 0..part_count - 1 { split.cuts[number] = try @key() }
  split
}

fn Reader.listing(edit self) -> List<HeardEntry>? {
  var listing = List<HeardEntry>()
  if @skip([Kind.list.first_byte]) { return listing }
  count = try @head(:records)
  if not 1 <= count <= max_listed or not @skip(listed_names) { return none }
  listing.reserve(count)
  for _ in 0..count {
    listing.push(HeardEntry { key: try @key(), fingerprint: try @fingerprint() })
  }

  listing
}

fn Reader.keys(edit self) -> List<List<u8>>? {
  var keys = List<List<u8>>()
  for _ in 0..try @head(:list) { keys.push(try @key()) }
  keys
}
