// Works out what it takes to meet a deadline, by running the campaign with each change.
import parallel
import ./calendar { Minute }
import ./campaign { Campaign }
import ./faults { Faults }
import ./simulation

pub const seed_count = 20

// `finish` is that of the run without faults, and is none if its time ran out.
pub data Forecast { finish: Minute?, runs_in_time: Int }

pub data Advice { deadline: Minute, as_it_stands: Forecast }

pub fn Advice.can_meet_deadline(self) -> Bool { is_in_time(@as_it_stands.finish, @deadline) }

pub fn advise(campaign: Campaign, faults: Faults, deadline: Minute) -> Advice {
  Advice { deadline, as_it_stands: forecast(campaign, faults, deadline) }
}

fn finish_time(campaign: Campaign, faults: Faults = Faults {}, seed: Int = 1) -> Minute? {
  ended = simulation.run(campaign, faults, seed)
  if ended.is_finished() { ended.now } else { none }
}

fn is_in_time(finish: Minute?, deadline: Minute) -> Bool { finish is some(at) and at <= deadline }

fn forecast(campaign: Campaign, faults: Faults, deadline: Minute) -> Forecast {
  finishes = parallel.filled_by(seed_count, index => finish_time(campaign, faults, index + 1))
  Forecast {
    finish: finish_time(campaign),
    runs_in_time: finishes.count(finish => is_in_time(finish, deadline)),
  }
}
