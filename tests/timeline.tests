// Devices with timers of their own, on a carrier that takes time and has an outage.

import random
import rangemap { Role }
import ./device { Device, Habits }
import ./device_helpers {
  SampleLimit, have_results, partner_habits, phone_and_laptop, usual_resends,
}

data Delivery { due: Duration, receiver: Int, message: List<u8> }

// Two devices with timers of their own, which start again when they send a message.
type Timeline {
  devices: [Device; 2],
  waits: [Duration; 2],
  delay: Duration,
  outage: (Duration, Duration),  // Every message that's due between these times is lost.
  is_erratic: Bool = false,      // If so, it doubles some messages, and brings any of them early.
  rng: random.Rng = random.new(0),
  now: Duration = 0s,
  alarms: [Duration; 2] = [0s, 0s],
  on_the_way: List<Delivery> = [],
  joiner_may_miss: Bool = false,
}

// Goes on until the devices have their results, which they must by the deadline.
fn Timeline.finish_by(edit self, deadline: Duration) {
  @alarms = @waits
  @send(0, copy @devices[0].last_sent)
  while not have_results(@devices) {
    if @joiner_may_miss and @devices[0].has_finished() and not @devices[1].is_waiting() { return }
    @step()
    expect @now <= deadline
  }
}

fn Timeline.step(edit self) {
  side = if @alarms[0] <= @alarms[1] { 0 } else { 1 }
  if @on_the_way.find_min_by(delivery => delivery.due) is some(next)
      and @on_the_way[next].due < @alarms[side] {
    @deliver(@on_the_way.remove(next))
  } else {
    @now = @alarms[side]
    @alarms[side] = @now + @waits[side]
    @send(side, @devices[side].on_timeout())
  }
}

fn Timeline.deliver(edit self, delivery: Delivery) {
  @now = delivery.due
  side = delivery.receiver
  reply = @devices[side].on_message(delivery.message) else return

  // A joiner's tries can only all fail if they begin before the outage is over.
  if side == 1 and not @devices[0].has_finished() { @joiner_may_miss = @now < @outage.1 }
  @alarms[side] = @now + @waits[side]
  @send(side, reply)
}

fn Timeline.send(edit self, sender: Int, reply: List<u8>?) {
  message = reply else return
  for _ in 0..if @is_erratic { 1 + @rng.below(2) } else { 1 } {
    due = @now + if @is_erratic { @delay * @rng.below(5) / 4 } else { @delay }
    if @outage.0 <= due < @outage.1 { continue }
    @on_the_way.push(Delivery { due, receiver: 1 - sender, message })
  }
}

test "devices whose timers are nearly equal finish, whenever the joiner comes online" {
  habits = Habits { limit: 1200, first_resends: usual_resends, role: :follow }
  var timeline = Timeline {
    devices: phone_and_laptop(habits, partner_habits(habits)),
    waits: each([1s, 980ms], [980ms, 1s]),
    delay: 600ms,
    outage: (0s, 100ms * each(0..=40)),
  }

  timeline.finish_by(1m)
}

// These are few, so that one device often gives up just as the other does.
type Seconds = Int where 1 <= it <= 4
type Resends = Int where 1 <= it <= 4

data Settings { wait: Seconds, resends: Resends, limit: SampleLimit }

fn Settings.habits(self, role: Role?, id_step: u64) -> Habits {
  Habits { limit: @limit.bytes, first_resends: @resends, id_step, role }
}

type Percent = Int where 0 <= it < 100

test "devices finish after any outage, whatever their timers, if the joiner outwaits a round trip" (
  phone: Settings,
  laptop: Settings,
  role: Role?,
  id_byte: u8,
  round_trip: Percent,
  is_erratic: Bool,
  seed: u64,
) {
  id_step: u64 = 1 << (8 * (id_byte % 8))
  habits = (phone.habits(role, id_step), partner_habits(laptop.habits(role, id_step)))
  delay = 1s * laptop.wait * laptop.resends * round_trip / 200
  for start in [0s, delay * (2 + Int(seed % 8))] {
    for length in 0..20 {
      var timeline = Timeline {
        devices: phone_and_laptop(habits.0, habits.1),
        waits: [1s * phone.wait, 1s * laptop.wait],
        delay,
        outage: (start, start + 1s * length),
        is_erratic,
        rng: random.new(seed),
      }

      timeline.finish_by(1h)
    }
  }
}
