// The simulated network. A message arrives in the minute that it's sent, unless a fault strikes.
import random { Rng }
import ./faults { Faults, happens }

pub data Traffic { sent: Int = 0, lost: Int = 0, repeated: Int = 0, delayed: Int = 0 }

pub type Network { faults: Faults, rng: Rng, pub readonly traffic: Traffic = Traffic {} }

pub fn Network.new(faults: Faults, take rng: Rng) -> Network { Network { faults, rng } }

// Decides the fate of one message. Returns how many minutes each copy of it takes to arrive.
pub fn Network.transmit(edit self) -> List<Int> {
  @traffic.sent += 1
  if happens(edit @rng, @faults.lost_message_percent) {
    @traffic.lost += 1
    return []
  }

  var delays: List<Int> = [0]
  if happens(edit @rng, @faults.delayed_message_percent) {
    @traffic.delayed += 1
    delays[0] = @delay()
  }

  // The second copy is always late, which is when it can do the most harm.
  if happens(edit @rng, @faults.repeated_message_percent) {
    @traffic.repeated += 1
    delays.push(@delay())
  }

  delays
}

fn Network.delay(edit self) -> Int { 1 + @rng.below(@faults.max_delay_minutes) }

test "each fault can be made certain" (seed: u8) {
  var perfect = Network(Faults {}, random.new(seed))
  expect perfect.transmit() == [0]

  var dead = Network(Faults { lost_message_percent: 100 }, random.new(seed))
  expect dead.transmit().is_empty() and dead.traffic == Traffic { sent: 1, lost: 1 }

  faults = Faults {
    repeated_message_percent: 100,
    delayed_message_percent: 100,
    max_delay_minutes: 1,
  }

  var echoing = Network(faults, random.new(seed))
  expect echoing.transmit() == [1, 1]
  expect echoing.traffic == Traffic { sent: 1, repeated: 1, delayed: 1 }
}
