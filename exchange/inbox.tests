import bytes
import ./answer as answers { Answer }
import ./differences { Differences }

// Returns the findings that a stream has, when it arrives in pieces of a size.
fn findings_in(stream: [u8], piece_size: Int) -> List<Differences> {
  var inbox = Inbox.new(), heard = List<Differences>()
  coming: ProofOnly<ComingAnswers> = proof_only(ComingAnswers {})
  for piece in stream.chunks(piece_size) {
    inbox.receive(piece, coming, (_, take answer, _) => {
      if take answer is :findings(found) { heard.push(found) }
    })

    expect inbox.partial.size < min_shed + 2 * longest_key
  }

  heard
}

const longest_key = 5000

fn framed_stream(records: [List<u8>]) -> List<u8> {
  var stream = List<u8>()
  for record in records { cursor.put_length_prefixed(edit stream, record) }
  stream
}

fn many_keys(count: Int, size: Int) -> List<List<u8>> {
  List.filled_by(count, number => "{number}".pad_start(size).into_bytes())
}

test "long findings arrive whole, and are never held whole as bytes" {
  (count, size) = each((3000, 0), (300, 30), (24, 200), (3, longest_key))
  long = Differences { only_here: many_keys(count, size), different: many_keys(2, longest_key / 2) }
  sent = [long, Differences { only_there: [[1]] }, long]
  stream = framed_stream(sent.map(found => bytes.encode(Answer.findings(found))))
  expect findings_in(stream, each(1, 1000, 4099, 100_000)) == sent
}

test "long findings with a byte changed are read as the library reads them" (at: u16, byte: u8) {
  var record = bytes.encode(Answer.findings(Differences { only_here: many_keys(200, 30) }))
  record[at % record.size] = byte
  match bytes.try_decode<Answer>(record) {
    some(:findings(found)) => expect findings_in(framed_stream([record]), 500) == [found]
    else => expect findings_in(framed_stream([record]), 500) fails :invalid
  }
}
