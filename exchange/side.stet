// What one side has to say, at each stage from hearing a description to having its answer heard.
//
// A reply is only worked out and written when a message has room for it. So the replies to many
// descriptions are worked out together, and a long list of keys is never held twice.

import parallel
import ../map/entry { Entry }
import ../map/tree as trees { Tree }
import ./answer { PartNumber, part_count }
import ./differences { Differences, Way }
import ./outbox { Outbox, copies_of }
import ./question { Asked }
import ./records { framed }
import ./refusal { Refusal }
import ./rules { Reply, Told, are_described, is_asked_by }
import ./said as meaning {
  Note, Query, bounds_of, queries_of, raised, raised_by, raised_join, reports,
}
import ./wire {
  Heard, are_sendable, findings_tail, spelling, spells, stream_of, streams_join, strings_of,
}

part proofs/side

// The most replies to work out at once, and the most keys to write at once.
const batch_size = 256

// Fewer replies than this are done sooner than other threads could start on them.
const min_parallel = 8

pub data Side {
  told: Deque<Told> = Deque(),      // These have no reply yet.
  replies: Deque<Reply> = Deque(),  // These have yet to be written.
  unfinished: Differences? = none,  // These are being written.
  keys_written: Size = 0,           // How far that has got.
  outbox: Outbox = Outbox.new(),

  // What the other side has yet to answer, in the order that it will.
  open: Deque<Asked> = Deque(),
  found: Differences = Differences {},

  // The answers that it has begun to write, and those that it has taken, each with its question.
  said: ProofOnly<List<Note>> = proof_only([]),
  heard: ProofOnly<List<Note>> = proof_only([]),
  is_starter: ProofOnly<Bool>,
}

pub fn Side.start(tree: Tree) -> Side {
  claim result.is_sound() and result.is_truthful(tree.row()) and result.is_starter
  claim result.heard.size == 0 and result.outbox.gone.size == 0 and result.outbox.size() > 0
  claim not result.open.is_empty() and result.has_nothing_to_write()

  asked = rules.describe_all(tree)
  var side = Side {
    is_starter: proof_only(true),
    said: proof_only([Note { query: Query {}, said: asked.said }]),
  }

  spec opening = asked
  side.ask(asked)
  proof starter_is_sound(side, opening)
  side
}

pub fn Side.join() -> Side {
  claim result.is_sound() and not result.is_starter and result.has_nothing_to_say()
  claim result.heard.size == 0 and result.said.size == 0 and result.outbox.gone.size == 0

  Side { is_starter: proof_only(false), open: Deque.of([Asked.opening()]) }
}

pub fn Side.has_nothing_to_say(self) -> Bool { @has_nothing_to_write() and @outbox.size() == 0 }

pub fn Side.has_nothing_to_write(self) -> Bool {
  @told.is_empty() and @replies.is_empty() and @unfinished is none
}

// Takes the answer to the first open question.
pub inline fn Side.hear(edit self, tree: Tree, take answer: Heard, record: [u8]) fails Refusal {
  spec note = Note {
    query: (old self).open_queries().first() else Query {},
    said: (old answer).said(),
  }

  proved require @is_sound() and (answer is :findings(_) or spells(record, answer.said()))
  claim @is_sound()
  claim if (old self).open_queries().size > 0 and note.makes_sense() {
    succeeds and @has_heard(old self, [note])
  }

  // A peer can answer a question early, before it has been sent.
  proof nothing_open_asks_nothing(self)
  while @open.is_empty() and @write_more(tree) {
    invariant @is_sound() and if (old self).open_queries().size > 0 { identical(self, old self) }
    decreases (@told.size + @replies.size, @keys_left())
  }

  if @open.is_empty() { fail :invalid }
  @take_answer(answer, record)
}

inline fn Side.take_answer(edit self, take answer: Heard, record: [u8]) fails Refusal {
  spec note = Note {
    query: (old self).open_queries().first() else Query {},
    said: (old answer).said(),
  }

  proved require @is_sound() and not @open.is_empty()
  proved require answer is :findings(_) or spells(record, answer.said())
  claim @is_sound() and succeeds == note.makes_sense()
  claim if succeeds { @has_heard(old self, [note]) }

  spec before = self
  proof first_open_is_asked(self)
  edit asked = @open[0]
  spec first = asked

  // Most answers confirm a part of a split, and there's no need to work out which.
  if not (answer is :same and asked.is_split) {
    question = asked.question()
    if not question.accepts(answer) { fail :invalid }
    match take answer {
      :findings(theirs) => @found.append(theirs.mirrored())
      else => {
        @told.push_back(Told.new(question.range.owned(), record, proof_only(note.said)))
      }
    }
  }

  if asked.is_split and asked.answered < part_count - 1 {
    asked.answered += 1
  } else {
    @open.pop_front()
  }

  @heard = proof_only(@heard + [note])
  proof first_is_answered(before.open.items(), @open.items())
  proof answer_is_taken(before, self, note)
}

fn Side.ask(edit self, take asked: Asked) {
  claim @outbox.has_added(old @outbox, framed(asked.record))
    and identical(@open.items(), (old @open).items() + [asked])

  @outbox.queue(asked.record)
  @open.push_back(asked)
}

// Adds a little to the outbox, or returns false if there's nothing to add.
pub fn Side.write_more(edit self, tree: Tree) -> Bool {
  proved require @is_sound()
  claim @is_sound() and @has_gone_on(old self, tree.row())
  claim result == not (old self).has_nothing_to_write()
  claim if result {
    @outbox.size() > (old @outbox).size() and @has_less_to_write(old self)
  } else {
    identical(self, old self)
  }

  if @unfinished is not none {
    @write_keys()
    return true
  }

  if @has_nothing_to_write() { return false }
  if @replies.is_empty() { @work_out_replies(tree) }
  @write_reply()
  true
}

fn Side.work_out_replies(edit self, tree: Tree) {
  proved require @is_sound() and @replies.is_empty() and not @told.is_empty()
  claim @is_sound() and @replies.size > 0 and @told.size + @replies.size == old @told.size
  claim every reply in @replies.items() { reply.is_true_of(tree.row()) }

  spec before = self
  var batch = List<Told>()
  while batch.size < batch_size and @told.pop_front() is some(told) {
    // No description is lost, or taken out of turn.
    invariant identical(batch + @told.items(), before.told.items())
    decreases batch_size - batch.size

    batch.push(told)
  }

  replies = replies_to(batch, tree)
  @replies = Deque.of(replies)
  proof replies_are_worked_out(before, self, batch)
}

inline fn replies_to(batch: [Told], tree: Tree) -> List<Reply> {
  claim are_replies_to(result, batch) and every reply in result { reply.is_true_of(tree.row()) }

  if batch.size < min_parallel {
    batch.map(told => rules.reply_to(told, tree))
  } else {
    parallel.map(batch, told => rules.reply_to(told, tree))
  }
}

// Writes the first reply, or if it's findings, begins to.
inline fn Side.write_reply(edit self) {
  proved require @is_sound() and not @replies.is_empty() and @unfinished is none
  claim @is_sound() and @outbox.gone == old @outbox.gone and @outbox.size() > (old @outbox).size()
  claim identical(@replies.items(), (old @replies).items()[1..])
    and @said == old @said + (old @replies)[0].notes

  spec before = self
  reply = @replies.pop_front() else never
  notes = reply.notes
  prove reply.is_sound()
  proof unfold reply.is_sound()
  match take reply.answers {
    :parts(described) => {
      proof described_are_sendable(described, notes)
      @write_parts(described, notes)
    }
    :findings(found) => {
      @outbox.begin_record(wire.findings_size(found))
      (@unfinished, @keys_written) = (found, 0)
      proof streams_join([], notes)
      proof raised_join([], notes)
      proof asked_join([], [])
    }
  }

  @said = proof_only(@said + notes)
  proof reply_is_begun(before, self, notes)
}

fn Side.write_parts(
  edit self,
  take described: List<(PartNumber, Asked)>,
  notes: ProofOnly<List<Note>>,
) {
  proved require notes.size == part_count and are_described(described, notes)
  proved require are_sound(@open.items())
  claim @has_written(old self, notes) and @outbox.size() > (old @outbox).size()

  spec all = described
  var next = 0
  for at, (number, asked) in take described {
    invariant next == if at == 0 { 0 } else { all[at - 1].0 + 1 }
    invariant @has_written(old self, notes[..next])

    proof confirmations_add_copies(notes, next, number)
    proof one_more_is_asked(notes, number, @open.items(), asked)
    @outbox.queue_copies(wire.same, number - next)
    @ask(asked)
    next = number + 1
  }

  proof confirmations_add_copies(notes, next, part_count)
  @outbox.queue_copies(wire.same, part_count - next)
  proof stream_is_not_empty(notes)
}

// Writes some more of the unfinished findings.
fn Side.write_keys(edit self) {
  proved require @is_sound() and @unfinished is not none
  claim @is_sound() and @outbox.gone == old @outbox.gone and @outbox.size() > (old @outbox).size()
  claim @keys_left() < (old self).keys_left()

  found = @unfinished.take() else never
  var piece = List<u8>()
  piece.reserve(128)
  if @keys_written == 0 { wire.begin_findings(edit piece, found.only_here.size) }

  end = min(@keys_written + batch_size, found.only_here.size)
  proof keys_come_next(found, @keys_written, end)
  wire.put_keys(edit piece, found.only_here[@keys_written..end])
  @keys_written = end
  if end < found.only_here.size {
    @unfinished = found
  } else {
    wire.end_findings(edit piece, found.only_there, found.different)
    @found.append(found)
  }

  @outbox.extend(piece)
}

// One answer can have every key of a map, so this includes the findings that are on their way, in
// either direction. `arriving` has the first keys of the answer to the first open question.
pub fn Side.found_so_far(self, arriving: [List<u8>]) -> Differences {
  proved require @is_sound()
  claim @has_found(result, arriving)

  var found = copy @found
  if @unfinished is some(leaving) { found.append(leaving) }
  if @open.first() is some(asked) {
    found.append(Differences { only_there: arriving[..asked.question().count_possible(arriving)] })
  }

  found.sort()
  found
}

pub fn Side.sort_findings(edit self) {
  proved require @is_sound()
  claim @is_sound()

  @found.sort()
}
