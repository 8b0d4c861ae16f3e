// The bytes of each answer, and why they read back as that answer.

part of wire

// The record is this answer, as this package writes it.
pub spec fn spells(record: [u8], said: Said) -> Bool { is_valid(said) and record == spelling(said) }

// A record as it is in a stream, after its size.
pub spec fn stream_of(notes: [Note]) -> [u8] {
  opaque

  claim if notes.size == 0 { result.size == 0 }

  notes.flat_map(note => framed(spelling(note.said)))
}

pub proof fn streams_join(front: [Note], back: [Note]) {
  claim stream_of(front + back) == stream_of(front) + stream_of(back)
  claim if front.size == 1 { stream_of(front) == framed(spelling(front[0].said)) }
  claim if back.size == 1 { stream_of(back) == framed(spelling(back[0].said)) }
}

pub spec fn are_sendable(notes: [Note]) -> Bool {
  every note in notes { is_valid(note.said) and spelling(note.said).size <= 1 << 56 }
}

pub spec fn is_valid(said: Said) -> Bool {
  match said {
    :split(parts) => parts.cuts.size == part_count - 1
      and are_strings(parts.cuts)
      and parts.fingerprints.size == part_count
      and every fingerprint in parts.fingerprints { fingerprint.size == 16 }
    :listing(listing) => listing.size <= max_listed and every mention in listing {
      mention.key.size <= 1 << 56 and mention.fingerprint.size == 16
    }
    :same | :findings(_) => true
  }
}

spec fn are_strings(keys: [List<u8>]) -> Bool {
  keys.size <= 1 << 56 and every key in keys { key.size <= 1 << 56 }
}

pub spec fn spelling(said: Said) -> [u8] {
  opaque

  claim result.size >= same.size

  match said {
    :same => same
    :split(parts) => split_start + parts_of(parts)
    :listing(listing) => listing_head(listing.size) + mentions_of(listing)
    :findings(found) => findings_start + lists_of(found)
  }
}

spec fn parts_of(parts: Parts) -> [u8] { strings_of(parts.fingerprints) + list_of(parts.cuts) }

spec fn lists_of(found: Differences) -> [u8] {
  list_of(found.only_here) + list_of(found.only_there) + list_of(found.different)
}

pub spec fn split_head(fingerprints: [List<u8>]) -> [u8] {
  split_start + strings_of(fingerprints) + head_of(:list, part_count - 1)
}

pub spec fn listing_head(count: Int) -> [u8] { listing_start + count_of(count) }

pub spec fn findings_head(count: Int) -> [u8] { findings_start + head_of(:list, count) }

spec fn count_of(count: Int) -> [u8] {
  if count == 0 { head_of(:list, 0) } else { head_of(:records, count) + listed_names }
}

pub spec fn mentions_of(listing: [Mention]) -> [u8] {
  opaque

  listing.flat_map(mention => string_of(mention.key) + string_of(mention.fingerprint))
}

pub spec fn list_of(keys: [List<u8>]) -> [u8] { head_of(:list, keys.size) + strings_of(keys) }

pub spec fn strings_of(keys: [List<u8>]) -> [u8] {
  opaque

  keys.flat_map(key => string_of(key))
}

pub spec fn string_of(key: [u8]) -> [u8] { head_of(:string, key.size) + key }

spec fn head_of(kind: Kind, size: Int) -> [u8] {
  opaque

  claim if 0 <= size <= 1 << 56 { result.size == head_size(size) }

  if not 0 <= size <= 1 << 56 { return [] }
  if size < min_long_size { return [u8(kind.first_byte + size)] }
  width = head_size(size) - 1
  [u8(kind.first_byte + min_long_size - 1 + width)] + digits_of(size)[..width]
}

spec fn digits_of(size: Size) -> [u8] {
  opaque

  claim result.size == 8 and every at in 0..8 { result[at] == u8.wrap(size >> (8 * at)) }

  range_list(0, 8).map(at => u8.wrap(size >> (8 * at)))
}

// The size in the head that some bytes start with.
spec fn size_in(bytes: [u8], kind: Kind) -> Size? {
  opaque

  small = Int(try bytes.first()) - kind.first_byte
  if not 0 <= small < 32 { return none }
  if small < min_long_size { return small }
  width = small - (min_long_size - 1)
  if width >= bytes.size { return none }
  size = little_endian(bytes[1..1 + width])
  if 0 <= size <= 1 << 56 and head_size(size) == 1 + width { size } else { none }
}

// The string that some bytes start with.
spec fn string_in(bytes: [u8]) -> [u8]? {
  opaque

  size = try size_in(bytes, :string)
  if head_size(size) + size <= bytes.size {
    bytes[head_size(size)..head_size(size) + size]
  } else {
    none
  }
}

// The keys that an Inbox may take out of an answer early.
pub spec fn first_list(said: Said) -> [List<u8>] {
  if said is :findings(found) { found.only_here } else { [] }
}

pub spec fn without_first(said: Said, count: Int) -> Said {
  :findings(found) = said else return said
  if not 0 <= count <= found.only_here.size { return said }
  :findings(Differences { ..found, only_here: found.only_here[count..] })
}

proof fn digits_read_back(size: Size, width: Int) {
  require 1 <= width <= 8 and size < 1 << (8 * width)
  claim little_endian(digits_of(size)[..width]) == size
}

proof fn head_is_read(kind: Kind, size: Size, bytes: [u8]) {
  require head_of(kind, size).is_prefix_of(bytes)
  claim size_in(bytes, kind) == size

  if size >= min_long_size { digits_read_back(size, head_size(size) - 1) }
}

proof fn string_is_read(key: [u8], bytes: [u8]) {
  require key.size <= 1 << 56 and string_of(key).is_prefix_of(bytes)
  claim string_in(bytes) == key

  head_is_read(:string, key.size, bytes)
}

proof fn list_is_read(keys: [List<u8>], bytes: [u8]) {
  require are_strings(keys) and list_of(keys).is_prefix_of(bytes)
  claim size_in(bytes, :list) == keys.size
    and strings_of(keys).is_prefix_of(bytes[head_size(keys.size)..])

  head_is_read(:list, keys.size, bytes)
}

proof fn count_is_read(count: Size, bytes: [u8]) {
  require count <= max_listed and count_of(count).is_prefix_of(bytes)
  claim [Kind.list.first_byte].is_prefix_of(bytes) == (count == 0)
  claim count == 0
    or (size_in(bytes, :records) == count and listed_names.is_prefix_of(bytes[head_size(count)..]))
}

pub proof fn strings_join(keys: [List<u8>], at: Int) {
  require 0 <= at <= keys.size
  claim strings_of(keys) == strings_of(keys[..at]) + strings_of(keys[at..])
}

pub proof fn one_more_string(keys: [List<u8>], at: Int) {
  require 0 <= at < keys.size
  claim strings_of(keys[..at + 1]) == strings_of(keys[..at]) + string_of(keys[at])
}

pub proof fn string_is_added(keys: [List<u8>], key: [u8]) {
  claim strings_of(keys + [key]) == strings_of(keys) + string_of(key)
}

pub proof fn one_more_mention(listing: [Mention], at: Int) {
  require 0 <= at < listing.size
  claim mentions_of(listing[..at + 1])
    == mentions_of(listing[..at]) + string_of(listing[at].key) + string_of(listing[at].fingerprint)
}

proof fn next_string_is_read(keys: [List<u8>], at: Int, bytes: [u8], rest: [u8]) {
  require 0 <= at < keys.size and keys[at].size <= 1 << 56 and strings_of(keys).is_prefix_of(bytes)
  require bytes == strings_of(keys[..at]) + rest
  claim string_in(rest) == keys[at]

  string_is_read(keys[at], rest)
}

proof fn next_mention_is_read(listing: [Mention], at: Int, bytes: [u8], rest: [u8]) {
  require 0 <= at < listing.size
    and is_valid(:listing(listing))
    and mentions_of(listing).is_prefix_of(bytes)
  require bytes == mentions_of(listing[..at]) + rest
  claim string_in(rest) == listing[at].key and string_of(listing[at].key).size <= rest.size
  claim string_in(rest[string_of(listing[at].key).size..]) == listing[at].fingerprint

  string_is_read(listing[at].key, rest)
}

pub proof fn starts_tell_kind(said: Said, record: [u8]) {
  claim if record == spelling(said) {
    same.is_prefix_of(record) == (said is :same)
      and split_start.is_prefix_of(record) == (said is :split(_))
      and listing_start.is_prefix_of(record) == (said is :listing(_))
      and findings_start.is_prefix_of(record) == (said is :findings(_))
      and (record == same) == (said is :same)
  }
}

// What follows the first list of some findings.
pub spec fn findings_tail(said: Said) -> [u8] {
  if said is :findings(found) { list_of(found.only_there) + list_of(found.different) } else { [] }
}

pub proof fn findings_divide(said: Said, count: Int) {
  require said is :findings(_) and 0 <= count <= first_list(said).size

  spec all = first_list(said)
  spec rest = strings_of(all[count..]) + findings_tail(said)
  claim spelling(said) == findings_head(all.size) + strings_of(all[..count]) + rest
  claim spelling(without_first(said, count)) == findings_head(all.size - count) + rest

  strings_join(all, count)
}

proof fn findings_start_tells_count(said: Said, count: Size) {
  require findings_head(count).is_prefix_of(spelling(said))
  claim said is :findings(_) and count == first_list(said).size

  head_is_read(:list, count, spelling(said)[findings_start.size..])
  head_is_read(:list, first_list(said).size, spelling(said)[findings_start.size..])
}

proof fn next_key_is_expected(said: Said, at: Int, key: [u8]) {
  require 0 <= at < first_list(said).size and key.size <= 1 << 56

  spec all = first_list(said)
  spec start = findings_head(all.size).size + strings_of(all[..at]).size

  require start <= spelling(said).size and string_of(key).is_prefix_of(spelling(said)[start..])

  claim key == all[at] and strings_of(all[..at + 1]) == strings_of(all[..at]) + string_of(key)

  string_is_read(key, spelling(said)[start..])
  string_is_read(all[at], spelling(said)[start..])
}

pub proof fn descriptions_spell(said: Said) {
  claim if said is :split(parts) and parts.cuts.size == part_count - 1 {
    spelling(said) == split_head(parts.fingerprints) + strings_of(parts.cuts)
  }

  claim if said is :listing(listing) {
    spelling(said) == listing_head(listing.size) + mentions_of(listing)
  }
}

// Writing a fingerprint over the blank one of a draft brings a record one step closer.
pub proof fn fingerprint_fills_in(
  draft: [Mention],
  listing: [Mention],
  at: Int,
  front: [u8],
  record: [u8],
) {
  require 0 <= at < draft.size == listing.size and draft[at].key == listing[at].key
  require draft[at].fingerprint.size == 16 and listing[at].fingerprint.size == 16
  require record == front + mentions_of(listing[..at]) + mentions_of(draft[at..])
  require mentions_of(listing[..at]).size == mentions_of(draft[..at]).size

  spec end = front.size + mentions_of(draft[..at + 1]).size
  claim 16 <= end <= record.size
    and mentions_of(listing[..at + 1]).size == mentions_of(draft[..at + 1]).size
  claim record[..end - 16] + listing[at].fingerprint + record[end..]
    == front + mentions_of(listing[..at + 1]) + mentions_of(draft[at + 1..])
}
