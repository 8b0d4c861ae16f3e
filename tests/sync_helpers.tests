import rangemap { Change, Changes, KeyRange, MessageLimit, RangeMap, Refusal, Role, Sync }
import ./helpers { Model, map_of, plain_differences }

pub type Message = List<u8>

pub fn model_with(pairs: [(Str, Str)]) -> Model {
  Map.of(pairs, ((key, value)) => (copy key.bytes, copy value.bytes))
}

pub fn phone() -> Model {
  model_with([("apple", "red"), ("fig", ""), ("kiwi", "a"), ("plum", "blue")])
}

pub fn laptop() -> Model {
  model_with([("apple", "green"), ("kiwi", "ab"), ("pear", "green"), ("plum", "blue")])
}

// A value that takes many messages.
pub fn film(letter: Str) -> Text { letter.repeat(100_000) }

pub fn contents_of(map: RangeMap) -> Model {
  Map.of_pairs(map.entries(KeyRange.all()).map(entry => (copy entry.key, copy entry.value)))
}

pub fn put(key: [u8], value: [u8]) -> Change { Change { key, value } }

pub fn removal(key: [u8]) -> Change { Change { key, value: none } }

pub table partner_of(role: Role) -> Role {
  :lead   => :follow
  :follow => :lead
  :merge  => :merge
}

// The plain version of a sync: what a side's map should become.
pub fn plain_outcome(role: Role, here: Model, there: Model) -> Model {
  match role {
    :lead => here
    :follow => there
    :merge => {
      var merged = copy here
      for key, value in there {
        if not here.has(key) or here[key] < value { merged[key] = value }
      }

      merged
    }
  }
}

pub fn plain_changes(role: Role, here: Model, there: Model) -> List<Change> {
  outcome = plain_outcome(role, here, there)
  Set.of(here.keys() + outcome.keys())
    .keys()
    .sorted()
    .filter(key => outcome.get(key) != here.get(key))
    .map(key => Change { key, value: outcome.get(key) })
}

// Two sides of a sync. The one that starts is at 0, and the one that joins is at 1.
pub data Pair {
  maps: [RangeMap; 2],
  sides: [Sync; 2],
  limits: [MessageLimit; 2],
  sent: List<Message>,
  is_over: Bool = false,
}

// `role` is the starter's.
pub fn Pair.new(
  models: [Model; 2],
  role: Role,
  limits: (MessageLimit, MessageLimit) = (1200, 1200),
  ids: (u64, u64) = (1, 1),
) -> Pair {
  maps = [map_of(models[0]), map_of(models[1])]
  (starter, opening) = Sync.start(maps[0], role, limits.0, ids.0)
  expect opening.size <= limits.0
  sides = [starter, Sync.join(partner_of(role), limits.1, ids.1)]
  Pair { maps, sides, limits: [limits.0, limits.1], sent: [opening] }
}

// Returns the side that the latest message is for.
pub fn Pair.receiver(self) -> Int { @sent.size % 2 }

pub fn Pair.latest(self) -> Message { @sent[@sent.size - 1] }

// Delivers the latest message.
pub fn Pair.step(edit self) {
  turn = @receiver()
  expect @has_no_result(turn)
  if @sides[turn].receive(@maps[turn], @latest()) is some(reply) {
    expect reply.size <= @limits[turn]
    @sent.push(reply)
  } else {
    @is_over = true
  }
}

// Goes on until this many messages have been accepted, counting both directions.
pub fn Pair.run_to(edit self, count: Int) {
  while @sent.size <= count {
    expect not @is_over
    @step()
  }
}

pub fn Pair.finish(edit self) {
  while not @is_over { @step() }
}

// Gives a side a message that it has to refuse.
pub fn Pair.refusal_of(edit self, side: Int, message: [u8]) -> Refusal {
  _ = @sides[side].receive(@maps[side], message) catch refusal { return refusal }
  panic("the message was accepted")
}

pub fn Pair.has_no_result(self, side: Int) -> Bool {
  @sides[side].changes() is none and @sides[side].differences() is none
}

pub fn Pair.changes(self, side: Int) -> List<Change> {
  @sides[side].changes()?.list else panic("this side has finished")
}

pub fn Pair.so_far(self, side: Int) -> Changes { @sides[side].changes_so_far(@maps[side]) }

pub fn Pair.apply_so_far(edit self, side: Int) { @so_far(side).apply_to(edit @maps[side]) }

pub fn Pair.has_nothing_so_far(self, side: Int) -> Bool {
  @so_far(side).list.is_empty() and @sides[side].differences_so_far().size() == 0
}

pub fn Pair.apply(edit self) {
  for side in 0..2 {
    changes = @sides[side].changes() else panic("both sides have finished")
    changes.apply_to(edit @maps[side])
  }
}

pub fn Pair.models(self) -> [Model; 2] { [contents_of(@maps[0]), contents_of(@maps[1])] }

pub fn Pair.bytes_sent(self) -> Int { @sent.sum(message => message.size) }

// Checks both results against the plain version's, and both maps once they have been applied.
pub fn Pair.check_results(edit self, models: [Model; 2], role: Role) {
  roles = [role, partner_of(role)]
  for side in 0..2 {
    expect @sides[side].differences() == plain_differences(models[side], models[1 - side])
    expect @changes(side) == plain_changes(roles[side], models[side], models[1 - side])
  }

  outcomes = [
    plain_outcome(roles[0], models[0], models[1]),
    plain_outcome(roles[1], models[1], models[0]),
  ]
  for _ in 0..2 {
    @apply()
    expect @models() == outcomes
  }
}

// Runs a whole sync, checks it, and returns its messages' sizes.
pub fn check_sync(
  models: [Model; 2],
  role: Role,
  limits: (MessageLimit, MessageLimit) = (1200, 1200),
  ids: (u64, u64) = (1, 1),
) -> List<Int> {
  var pair = Pair(models, role, limits, ids)
  pair.finish()
  pair.check_results(models, role)
  pair.sent.map(message => message.size)
}
