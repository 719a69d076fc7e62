// What goes wrong in a simulation, and how often. By default, nothing does.
import random { Rng }
import ./calendar { hour }
import ./campaign { Amount, Percent }

pub data Faults {
  lost_message_percent: Percent = 0,
  repeated_message_percent: Percent = 0,
  delayed_message_percent: Percent = 0,
  max_delay_minutes: Amount = 30,
  failed_move_percent: Percent = 0,
  failed_reinstall_percent: Percent = 0,
  max_overrun_percent: Percent = 0,  // A transfer takes up to this much longer than its estimate.
  hours_between_crashes: Amount? = none,  // This is the average for each node.
  max_downtime_minutes: Amount = 60,
}

pub fn happens(edit rng: Rng, chance: Percent) -> Bool { rng.below(100) < chance }

pub fn Faults.transfer_minutes(self, edit rng: Rng, estimate: Amount) -> Int {
  estimate + rng.below(estimate * @max_overrun_percent / 100 + 1)
}

// Returns none if nodes never crash.
pub fn Faults.uptime_minutes(self, edit rng: Rng) -> Int? {
  1 + rng.below(2 * (try @hours_between_crashes) * hour)
}

pub fn Faults.downtime_minutes(self, edit rng: Rng) -> Int { 1 + rng.below(@max_downtime_minutes) }
