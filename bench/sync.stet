// Times two devices that keep a file index in step. Its arguments are the number of entries and of
// rounds, which default to 1,000,000 and 100.
//
// It prints a digest of every answer and message, so that two builds can be compared, and logs the
// times. Those leave out making up the input.

import random
import rangemap { Differences, Exchange, KeyRange, MessageLimit, RangeMap }
import ./paths as file_paths { Paths }

type Phase =
  | fill_in_order
  | fill_shuffled
  | lookups
  | fingerprints
  | changes
  | exchanges
  | copying
  | new_device

type Change = put(List<u8>, List<u8>) | remove(List<u8>)

type Load {
  paths: Paths,
  rng: random.Rng,
  noise: List<u8>,  // Values are cut from this.
  times: List<Duration> = List.filled(Phase.all.size, 0s),
  digest: u64 = 0,
}

fn main() {
  size = Env.args().get(0)?.to_int() else 1_000_000
  rounds = Env.args().get(1)?.to_int() else 100
  var rng = random.new(1)
  var load = Load { paths: Paths.new(size, edit rng), noise: rng.bytes(1 << 16), rng }

  var order = List.filled_by(size, number => u32(number))
  var laptop = load.fill(order, :fill_in_order)
  load.rng.shuffle(edit order)
  var phone = load.fill(order, :fill_shuffled)

  for round in 0..rounds {
    load.work_on(edit laptop)
    load.work_on(edit phone)
    exchange = load.exchange(laptop, phone, if round % 2 == 0 { 1200 } else { 65_536 }, :exchanges)
    found = exchange.differences() else panic("the exchange has finished")
    load.copy_across(found, edit laptop, edit phone)
  }

  last = load.exchange(RangeMap.new(), phone, 65_536, :new_device)
  if last.differences()?.only_there.size != phone.size() { panic("the new device missed keys") }

  // This comes last, so that both maps are still in memory during that exchange.
  if laptop.fingerprint(KeyRange.all()) != phone.fingerprint(KeyRange.all()) {
    panic("the copies are out of step")
  }

  Console.print("{phone.size()} entries, digest {load.digest.hex(16)}")
  var total = 0s
  for phase in Phase.all {
    Log.line("{phase}: {load.times[Int(phase)].ms()} ms")
    total += load.times[Int(phase)]
  }

  Log.line("total: {total.ms()} ms")
}

fn Load.fill(edit self, order: [u32], phase: Phase) -> RangeMap {
  var map = RangeMap.new()
  for batch in order.chunks(1000) {
    keys = batch.map(number => copy @paths.at(number))
    start = Clock.monotonic()
    for at, number in batch { map.put(keys[at], @value_for(number)) }
    @charge(phase, start)
  }

  map
}

// One device's share of a round.
fn Load.work_on(edit self, edit map: RangeMap) {
  keys = List.filled_by(5000, at => if at % 10 == 0 { @new_key(@pick()) } else { @key(@pick()) })
  var start = Clock.monotonic()
  for key in keys { @note(map.get(key)?.le64(0) else 0) }
  @charge(:lookups, start)

  ranges = List.filled_by(2000, at => @range(if at % 2 == 0 { 100 } else { @paths.size() }))
  start = Clock.monotonic()
  for range in ranges { @note(map.fingerprint(range).load_le64(0)) }
  @charge(:fingerprints, start)

  changes = @changes(@rng.between(1, 2000))
  start = Clock.monotonic()
  for change in changes {
    previous = match change {
      :put(key, value) => map.put(key, value)
      :remove(key) => map.remove(key)
    }

    @note(previous?.le64(0) else 0)
  }

  @charge(:changes, start)
}

// Runs an exchange, and returns the side that started it.
fn Load.exchange(
  edit self,
  first: RangeMap,
  second: RangeMap,
  limit: MessageLimit,
  phase: Phase,
) -> Exchange {
  start = Clock.monotonic()
  (started, opening) = Exchange.start(first, limit, id: 1)
  var starter = started, joiner = Exchange.join(limit, id: 1), message = opening
  while joiner.receive(second, message) is some(reply) {
    @note(reply.load_le64(reply.size - 8))  // A message's checksum covers all those before it.
    message = starter.receive(first, reply) else break
    @note(message.load_le64(message.size - 8))
  }

  @charge(phase, start)
  starter
}

fn Load.copy_across(edit self, found: Differences, edit here: RangeMap, edit there: RangeMap) {
  start = Clock.monotonic()
  for key in found.only_here { there.put(key, here.get(key) else panic("it's here")) }
  for key in found.only_there { here.put(key, there.get(key) else panic("it's there")) }
  for key in found.different {
    there.put(key, here.get(key) else panic("it's on both sides"))
  }

  @charge(:copying, start)
}

// Half of the changes are scattered, and half are in runs of neighboring keys.
fn Load.changes(edit self, count: Int) -> List<Change> {
  var changes = List.filled_by(count / 2, _ => @change(@rng.below(3), @pick()))
  while changes.size < count {
    kind = @rng.below(3)
    first = @pick()
    for at in 0..min(@rng.between(5, 100), count - changes.size) {
      changes.push(@change(kind, (first + at) % @paths.size()))
    }
  }

  changes
}

fn Load.change(edit self, kind: Int, number: Int) -> Change {
  value = copy @value_for(@pick())
  match kind {
    0 => :put(@key(number), value)
    1 => :put(@new_key(number), value)
    else => :remove(@key(number))
  }
}

fn Load.range(edit self, max_width: Int) -> KeyRange {
  first = @pick()
  last = first + @rng.below(min(max_width, @paths.size() - first))
  KeyRange.between(@paths.at(first), @paths.at(last))
}

fn Load.pick(edit self) -> Int { @rng.below(@paths.size()) }

fn Load.key(self, number: Int) -> List<u8> { copy @paths.at(number) }

// Returns a key that sorts close to one of the first ones.
fn Load.new_key(edit self, number: Int) -> List<u8> {
  concat([@paths.at(number).first_items(file_paths.max_size - 3), "~{@rng.below(100)}"])
}

fn Load.value_for(self, number: Int) -> [u8] {
  start = number % (@noise.size - 64)
  @noise[start..start + 16 + number % 49]
}

fn Load.note(edit self, answer: u64) { @digest = (@digest.rotate_left(5) ^ answer) *% 0x9e37_79b9 }

fn Load.charge(edit self, phase: Phase, start: MonotonicTime) {
  @times[Int(phase)] += Clock.monotonic() - start
}
