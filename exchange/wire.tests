import ./answer as answers { Listed, Split }

fn written(answer: Answer) -> List<u8> {
  var out = List<u8>()
  match answer {
    :same => out.extend(same)
    :split(parts) => {
      begin_split(edit out, parts.fingerprints)
      for cut in parts.cuts { put_key(edit out, cut) }
    }
    :listing(entries) => {
      begin_listing(edit out, entries.size)
      for listed in entries {
        put_key(edit out, listed.key)
        put_fingerprint(edit out, listed.fingerprint)
      }
    }
    :findings(found) => {
      begin_findings(edit out, found.only_here.size)
      for key in found.only_here { put_key(edit out, key) }
      end_findings(edit out, found.only_there, found.different)
    }
  }

  out
}

fn owned(heard: Heard) -> Answer {
  match heard {
    :same => :same
    :split(parts) => :split(Split {
      cuts: parts.cuts.map(cut => copy cut),
      fingerprints: parts.fingerprints.map(fingerprint => as_fingerprint(fingerprint)),
    })
    :listing(entries) => :listing(entries.map(listed => Listed {
      key: listed.key,
      fingerprint: as_fingerprint(listed.fingerprint),
    }))
    :findings(found) => :findings(found)
  }
}

fn as_fingerprint(spelled: [u8]) -> Fingerprint { copy spelled }

fn check_round_trip(answer: Answer) {
  record = bytes.encode(answer)
  expect written(answer) == record
  if answer is :findings(found) { expect findings_size(found) == record.size }
  expect read(record).map(heard => owned(heard)) == answer
}

test "an answer has the bytes that the library gives it" (answer: Answer) {
  check_round_trip(answer)
}

// No generated Answer is a split, since its lists have to be of just the right sizes.
test "so has a split" (cuts: [List<u8>; 15], fingerprints: [Fingerprint; 16]) {
  check_round_trip(:split(Split { cuts: cuts[..], fingerprints: fingerprints[..] }))
}

test "a size is written in as few bytes as it takes" {
  size = each(0, 1, 23, 24, 32, 255, 256, 65_535, 65_536)
  key = List.filled(size, u8(7))
  check_round_trip(:findings(Differences { only_here: List.filled(size, []), different: [key] }))
  check_round_trip(:split(Split {
    cuts: List.filled(15, key),
    fingerprints: List.filled(16, [1; 16]),
  }))

  check_round_trip(:listing(List.filled(min(size, max_listed), Listed {
    key,
    fingerprint: [1; 16],
  })))

  var out = List<u8>()
  put_key(edit out, key)
  expect key_size(key) == out.size
}

fn check_reading(record: [u8]) {
  expected = bytes.try_decode<Answer>(record)
  if read(record) is some(heard) { expect owned(heard) == expected }
  respelled = respell(record) else {
    expect expected is none
    return
  }

  expect read(respelled).map(heard => owned(heard)) == expected
}

test "a changed record is read as the library reads it" (answer: Answer, at: u16, byte: u8) {
  var record = bytes.encode(answer)
  check_reading(record[..at % record.size])
  check_reading(record + [byte])
  record[at % record.size] = byte
  check_reading(record)
}

test "a size in more bytes than it takes is refused" {
  head: List<u8> = each([88, 1], [89, 1, 0], [95, 255, 255, 255, 255, 255, 255, 255, 255])
  record = concat([findings_start, [97], head, "a", [96, 96]])
  expect read(record) is none and respell(record) is none
}

test "findings may leave out their empty lists" {
  record: List<u8> = [0xc1, 0x24, 0x4b, 0x80]
  expect read(record) is none
  expect respell(record) == bytes.encode(Answer.findings(Differences {}))
}

test "a split with any byte changed is read as the library reads it" {
  cuts = List.filled_by(15, number => List.filled(2 * number, u8(number)))
  record = bytes.encode(Answer.split(Split { cuts, fingerprints: List.filled(16, [1; 16]) }))
  for at in 0..record.size {
    for change in [u8(1), 32, 255] {
      var changed = copy record
      changed[at] +%= change
      check_reading(changed)
    }
  }
}
