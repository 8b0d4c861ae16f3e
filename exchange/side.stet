// What one side has to say, at each stage from hearing a description to having its answer heard.
//
// A reply is only worked out and written when a message has room for it. So the replies to many
// descriptions are worked out together, and a long list of keys is never held twice.

// Messages come from outside, so no index or sum may be left to fail at run time.
must only panic explicitly

import parallel
import ../map/tree as trees { Tree }
import ./answer { PartNumber, part_count }
import ./differences { Differences }
import ./outbox { Outbox }
import ./question { Asked }
import ./refusal { Refusal }
import ./rules { Reply, Told }
import ./wire { Heard }

// The most replies to work out at once, and the most keys to write at once.
const batch_size = 256

// Fewer replies than this are done sooner than other threads could start on them.
const min_parallel = 8

pub data Side {
  told: Deque<Told> = Deque(),      // These have no reply yet.
  replies: Deque<Reply> = Deque(),  // These have yet to be written.
  keys_written: Size = 0,           // How far the first reply has got, if it's findings.
  outbox: Outbox = Outbox.new(),

  // What the other side has yet to answer, in the order that it will.
  open: Deque<Asked> = Deque(),
  found: Differences = Differences {},
}

pub fn Side.has_nothing_to_say(self) -> Bool {
  @told.is_empty() and @replies.is_empty() and @outbox.size() == 0
}

// Takes the answer to the first open question.
pub inline fn Side.hear(edit self, tree: Tree, take answer: Heard, record: [u8]) fails Refusal {
  // A peer can answer a question early, before it has been sent.
  while @open.is_empty() and @write_more(tree) {}
  edit asked = @open.first() else fail :invalid

  // Most answers confirm a part of a split, and there's no need to work out which.
  if not (answer is :same and asked.is_split) {
    question = asked.question()
    if not question.accepts(answer) { fail :invalid }
    match take answer {
      :findings(theirs) => @found.append(theirs.mirrored())
      else =>
        @told.push_back(Told { range: question.range.owned(), record, said: proof_only(:same) })
    }
  }

  if asked.is_split and asked.answered < part_count - 1 {
    asked.answered += 1
  } else {
    @open.pop_front()
  }
}

pub fn Side.ask(edit self, take asked: Asked) {
  @outbox.queue(asked.record)
  @open.push_back(asked)
}

// Adds a little to the outbox, or returns false if there's nothing to add.
pub fn Side.write_more(edit self, tree: Tree) -> Bool {
  if @replies.is_empty() { @work_out_replies(tree) }
  reply = @replies.pop_front() else return false
  match take reply.answers {
    :parts(described) => @write_parts(described)
    :findings(found) => @write_findings(found)
  }

  true
}

fn Side.work_out_replies(edit self, tree: Tree) {
  var batch = List<Told>()
  while batch.size < batch_size and @told.pop_front() is some(told) { batch.push(told) }
  replies = if batch.size < min_parallel {
    batch.map(told => rules.reply_to(told, tree))
  } else {
    parallel.map(batch, told => rules.reply_to(told, tree))
  }

  @replies = Deque.of(replies)
}

fn Side.write_parts(edit self, take described: List<(PartNumber, Asked)>) {
  var next = 0
  for (number, asked) in take described {
    @outbox.queue_copies(wire.same, number - next)
    @ask(asked)
    next = number + 1
  }

  @outbox.queue_copies(wire.same, part_count - next)
}

fn Side.write_findings(edit self, take found: Differences) {
  var piece = List<u8>()
  piece.reserve(128)
  if @keys_written == 0 {
    @outbox.begin_record(wire.findings_size(found))
    wire.begin_findings(edit piece, found.only_here.size)
  }

  end = min(@keys_written + batch_size, found.only_here.size)
  for at in @keys_written..end { wire.put_key(edit piece, found.only_here[at]) }
  @keys_written = end

  if @keys_written < found.only_here.size {
    @replies.push_front(Reply { answers: :findings(found), notes: proof_only([]) })
  } else {
    wire.end_findings(edit piece, found.only_there, found.different)
    @found.append(found)
    @keys_written = 0
  }

  @outbox.extend(piece)
}
