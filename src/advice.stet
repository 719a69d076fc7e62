// Works out what it takes to meet a deadline, by running the campaign with each change.
import parallel
import ./calendar { Minute }
import ./campaign { Campaign, CustomerId }
import ./faults { Faults }
import ./simulation
import ./timeline { Entry }
import ./what_if { with_spares, with_waivers }

pub const seed_count = 20
pub const max_more_spares = 10

// `finish` is that of the run without faults, and is none if its time ran out.
pub data Forecast { finish: Minute?, runs_in_time: Int }

// `exceptions` are the starts of the customer's moves that its freezes would have forbidden.
pub data Waiver { customer: CustomerId, exceptions: List<Minute> }

pub data Waivers { list: List<Waiver>, forecast: Forecast }
pub data Spares { count: Size, forecast: Forecast }

// A campaign that's in time as it stands is offered nothing.
pub data Advice {
  deadline: Minute,
  as_it_stands: Forecast,
  waivers: Waivers? = none,
  spares: Spares? = none,
}

pub fn Advice.is_needed(self) -> Bool { not is_in_time(@as_it_stands.finish, @deadline) }

pub fn Advice.can_meet_deadline(self) -> Bool {
  not @is_needed() or @waivers is not none or @spares is not none
}

pub fn advise(
  campaign: Campaign,
  faults: Faults,
  deadline: Minute,
  refused: [CustomerId],
) -> Advice {
  claim result.deadline == deadline and result.as_it_stands.finish == finish_time(campaign)

  // Advice is true: the run finishes when promised, in time, and needs all that's advised.
  claim if result.waivers is some(offer) {
    listed = offer.list.map(waiver => waiver.customer)
    offer.forecast.finish == finish_time(with_waivers(campaign, listed))
      and offer.forecast.finish is some(at)
      and at <= deadline
      and every id in listed {
        not is_enough(campaign, listed.filter(other => other != id), deadline)
      }
  }

  claim if result.spares is some(offer) {
    offer.forecast.finish == finish_time(with_spares(campaign, offer.count))
      and offer.forecast.finish is some(at)
      and at <= deadline
      and 1 <= offer.count <= 10
      and not is_in_time(finish_time(campaign), deadline)
      and every fewer in 1..offer.count {
        not is_in_time(finish_time(with_spares(campaign, fewer)), deadline)
      }
  }

  // Each alternative is offered whenever it's needed and would work.
  claim if result.is_needed() and result.spares is none and not campaign.servers.is_empty() {
    every count in 1..=10 {
      not is_in_time(finish_time(with_spares(campaign, count)), deadline)
    }
  }

  claim if result.is_needed() and result.waivers is none {
    not is_enough(campaign, askable(campaign, refused), deadline)
      and every id in askable(campaign, refused) { not is_enough(campaign, [id], deadline) }
  }

  // Nobody is asked who has refused, or has no freeze to waive.
  claim if result.waivers is some(offer) {
    every waiver in offer.list {
      not refused.has(waiver.customer)
        and not campaign.customers[waiver.customer].calendar.freezes.is_empty()
    }
  }

  var advice = Advice { deadline, as_it_stands: forecast(campaign, faults, deadline) }
  if not advice.is_needed() { return advice }

  if choose_waivers(campaign, askable(campaign, refused), deadline) is some(chosen) {
    advised = with_waivers(campaign, chosen)
    timeline = simulation.run(advised).timeline
    advice.waivers = Waivers {
      list: chosen.map(id => Waiver {
        customer: id,
        exceptions: exceptions(campaign, id, timeline),
      }),
      forecast: forecast(advised, faults, deadline),
    }
  }

  if fewest_spares(campaign, deadline) is some(count) {
    advised = with_spares(campaign, count)
    advice.spares = Spares { count, forecast: forecast(advised, faults, deadline) }
  }

  advice
}

// Blame changes no plan, and advice names no freezes, so no machine has to count as nearly empty.
fn finish_time(campaign: Campaign, faults: Faults = Faults {}, seed: Int = 1) -> Minute? {
  ended = simulation.run(Campaign { ..campaign, nearly_empty_percent: 0 }, faults, seed)
  if ended.is_finished() { ended.now } else { none }
}

fn is_in_time(finish: Minute?, deadline: Minute) -> Bool { finish is some(at) and at <= deadline }

fn forecast(campaign: Campaign, faults: Faults, deadline: Minute) -> Forecast {
  finishes = parallel.filled_by(seed_count, index => finish_time(campaign, faults, index + 1))
  Forecast {
    finish: finish_time(campaign),
    runs_in_time: finishes.count(finish => is_in_time(finish, deadline)),
  }
}

// A customer that's already waived has no freezes left.
fn askable(campaign: Campaign, refused: [CustomerId]) -> List<CustomerId> {
  claim every id: CustomerId {
    result.has(id)
      == (campaign.customers.get(Int(id)) is some(customer)
        and not customer.calendar.freezes.is_empty()
        and not refused.has(id))
  }

  var ids = List<CustomerId>()
  for id: CustomerId, customer in campaign.customers {
    if not customer.calendar.freezes.is_empty() and not refused.has(id) { ids.push(id) }
  }

  ids
}

fn is_enough(campaign: Campaign, waived: [CustomerId], deadline: Minute) -> Bool {
  is_in_time(finish_time(with_waivers(campaign, waived)), deadline)
}

// A waiver changes the plan, and not always for the better. So one alone may be enough even if all
// of them together aren't.
fn choose_waivers(
  campaign: Campaign,
  askable: [CustomerId],
  deadline: Minute,
) -> List<CustomerId>? {
  claim match result {
    some(chosen) => is_enough(campaign, chosen, deadline) and every id in chosen { askable.has(id) }
    none => not is_enough(campaign, askable, deadline)
      and every id in askable { not is_enough(campaign, [id], deadline) }
  }

  claim if result is some(chosen) and not is_enough(campaign, [], deadline) {
    every id in chosen {
      not is_enough(campaign, chosen.filter(other => other != id), deadline)
    }
  }

  if best_single_waiver(campaign, askable, deadline) is some(id) { return [id] }
  if not is_enough(campaign, askable, deadline) { return none }
  drop_needless_waivers(campaign, askable, deadline)
}

// A tie goes to the first.
fn best_single_waiver(campaign: Campaign, askable: [CustomerId], deadline: Minute) -> CustomerId? {
  claim match result {
    some(id) => askable.has(id) and is_enough(campaign, [id], deadline)
    none => every id in askable { not is_enough(campaign, [id], deadline) }
  }

  finishes = parallel.map(askable, id => finish_time(with_waivers(campaign, [id])))
  var best: (CustomerId, Minute)? = none
  for place, finish in finishes {
    at = finish else continue
    if at <= deadline and (best is not some((_, earliest)) or at < earliest) {
      best = (askable[place], at)
    }
  }

  (try best).0
}

// A waiver may only have been needed to make up for one that's dropped later, so this goes round
// again until nothing changes.
fn drop_needless_waivers(
  campaign: Campaign,
  enough: [CustomerId],
  deadline: Minute,
) -> List<CustomerId> {
  proved require is_enough(campaign, enough, deadline)

  claim is_enough(campaign, result, deadline) and every id in result { enough.has(id) }
  claim every id in result {
    not is_enough(campaign, result.filter(other => other != id), deadline)
  }

  var kept = copy enough
  loop {
    before = copy kept
    for place, id in before {
      invariant kept.size < before.size
        or (kept == before and every tried in before[..place] {
          not is_enough(campaign, before.filter(other => other != tried), deadline)
        })

      others = kept.filter(other => other != id)
      if is_enough(campaign, others, deadline) { kept = others }
    }

    if kept.size == before.size { return kept }
  }
}

// `campaign` still has the customer's freezes, and `timeline` is of a run without them.
fn exceptions(campaign: Campaign, id: CustomerId, timeline: [Entry]) -> List<Minute> {
  customer = campaign.customers[id]
  timeline
    .filter(entry => entry.event is :move_started(move, _, _) and move.customer == id)
    .map(entry => entry.at)
    .filter(start => customer.calendar.is_frozen_during(start, customer.minutes_needed()))
}

// Another spare changes the plan, and not always for the better, so each count is tried in turn.
fn fewest_spares(campaign: Campaign, deadline: Minute) -> Size? {
  claim if result is some(count) {
    1 <= count <= 10 and is_in_time(finish_time(with_spares(campaign, count)), deadline)
  }

  claim every fewer in 1..(result else 11) {
    not is_in_time(finish_time(with_spares(campaign, fewer)), deadline)
  }

  for count in 1..=max_more_spares {
    if is_in_time(finish_time(with_spares(campaign, count)), deadline) { return count }
  }

  none
}
