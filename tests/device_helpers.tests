// What the simulations in carrier.tests, series.tests and timeline.tests share.

import rangemap { MessageLimit, Role }
import ./device { Device, Habits }
import ./helpers { Model, map_of, plain_differences }
import ./session { Outcome }
import ./sync_helpers { apple, partner_of, plain_changes }

pub const usual_resends = 3

pub table SampleLimit | bytes: MessageLimit {
  least               | 9
  small               | 13
  roomy               | 64
  usual               | 1200
}

pub fn each_role() -> Role? { each(none, some(Role.follow), some(Role.merge)) }

pub fn partner_habits(habits: Habits) -> Habits {
  Habits { ..habits, role: habits.role.map(partner_of) }
}

pub fn expected_outcome(habits: Habits, here: Model, there: Model) -> Outcome {
  Outcome {
    differences: plain_differences(here, there),
    changes: habits.role.map(role => plain_changes(role, here, there)) else [],
  }
}

// A phone that starts and a laptop that joins, whose apples differ.
pub fn phone_and_laptop(phone: Habits, laptop: Habits) -> [Device; 2] {
  [
    Device(map_of(apple("red")), phone, is_starter: true),
    Device(map_of(apple("green")), laptop, is_starter: false),
  ]
}

// Returns whether both of those have a result, and checks any that they have.
pub fn have_results(devices: [Device; 2]) -> Bool {
  models = [apple("red"), apple("green")]
  for at, device in devices {
    if device.found is some(found) {
      expect found == expected_outcome(device.habits, models[at], models[1 - at])
    }
  }

  devices.all(device => device.found is not none)
}
