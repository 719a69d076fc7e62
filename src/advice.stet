// Works out what it takes to meet a deadline, by running the campaign with each change.
import parallel
import ./calendar { Minute }
import ./campaign { Campaign }
import ./faults { Faults }
import ./simulation
import ./what_if { with_spares }

pub const seed_count = 20
pub const max_more_spares = 10

// `finish` is that of the run without faults, and is none if its time ran out.
pub data Forecast { finish: Minute?, runs_in_time: Int }

pub data Spares { count: Size, forecast: Forecast }

// A campaign that's in time as it stands is offered nothing.
pub data Advice { deadline: Minute, as_it_stands: Forecast, spares: Spares? = none }

pub fn Advice.is_needed(self) -> Bool { not is_in_time(@as_it_stands.finish, @deadline) }

pub fn Advice.can_meet_deadline(self) -> Bool { not @is_needed() or @spares is not none }

pub fn advise(campaign: Campaign, faults: Faults, deadline: Minute) -> Advice {
  var advice = Advice { deadline, as_it_stands: forecast(campaign, faults, deadline) }
  if not advice.is_needed() { return advice }

  if fewest_spares(campaign, deadline) is some(count) {
    advised = with_spares(campaign, count)
    advice.spares = Spares { count, forecast: forecast(advised, faults, deadline) }
  }

  advice
}

fn finish_time(campaign: Campaign, faults: Faults = Faults {}, seed: Int = 1) -> Minute? {
  ended = simulation.run(campaign, faults, seed)
  if ended.is_finished() { ended.now } else { none }
}

fn is_in_time(finish: Minute?, deadline: Minute) -> Bool { finish is some(at) and at <= deadline }

fn forecast(campaign: Campaign, faults: Faults, deadline: Minute) -> Forecast {
  finishes = parallel.filled_by(seed_count, index => finish_time(campaign, faults, index + 1))
  Forecast {
    finish: finish_time(campaign),
    runs_in_time: finishes.count(finish => is_in_time(finish, deadline)),
  }
}

// Another spare changes the plan, and not always for the better, so each count is tried in turn.
fn fewest_spares(campaign: Campaign, deadline: Minute) -> Size? {
  for count in 1..=max_more_spares {
    if is_in_time(finish_time(with_spares(campaign, count)), deadline) { return count }
  }

  none
}
