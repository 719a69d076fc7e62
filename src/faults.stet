// What goes wrong in a simulation, and how often. By default, nothing does.
import random { Rng }
import ./campaign { Amount, Percent }

pub data Faults {
  lost_message_percent: Percent = 0,
  repeated_message_percent: Percent = 0,
  delayed_message_percent: Percent = 0,
  max_delay_minutes: Amount = 30,
}

pub fn happens(edit rng: Rng, chance: Percent) -> Bool { rng.below(100) < chance }
