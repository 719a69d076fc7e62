// Finds the customers whose freezes are tying up nearly empty machines, and counts for how long.
import ./calendar { Freeze, Minute }
import ./campaign { Campaign, CustomerId, ServerId }
import ./chances { Losses }
import ./fleet { Fleet, Loads }
import ./holdups_spec { is_fair, is_worth_emptying, loses_a_move }
import ./planner

pub data Holdup { customer: CustomerId, server: ServerId, freeze: Freeze }

pub data Tally { minutes: Int = 0, lowest_load: Int }

// `tallies` are counted as far as `checked_at`.
pub type Holdups {
  tallies: Map<Holdup, Tally> = Map(),
  current: List<Holdup> = [],
  pub readonly checked_at: Minute,
  // The latest freeze that cost each customer a chance, however full its server was.
  last_losses: Map<CustomerId, Freeze> = Map(),
}
  claim every holdup in @current { @tallies.has(holdup) }

pub fn Holdups.new(start: Minute) -> Holdups { Holdups { checked_at: start } }

// The controller may have been down since it last checked, and a freeze may have ended meanwhile.
pub fn Holdups.tallies_at(self, now: Minute) -> Map<Holdup, Tally> {
  claim every holdup: Holdup { result.has(holdup) == @tallies.has(holdup) }

  var tallies = copy @tallies
  for holdup in @current {
    tallies[holdup].minutes += min(now, holdup.freeze.end) - @checked_at
  }

  tallies
}

// Returns the freeze that cost the customer a chance to move, if the campaign had no other after
// it.
pub fn Holdups.stranding_freeze(self, campaign: Campaign, id: CustomerId) -> Freeze? {
  freeze = try @last_losses.get(id)
  if campaign.next_start(campaign.customers[id], freeze.end) is none { freeze } else { none }
}

// Returns the holdups that haven't been seen before. The plan has no upgrade for those in
// `unplaced`.
pub fn Holdups.update(
  edit self,
  campaign: Campaign,
  fleet: Fleet,
  unplaced: [CustomerId],
  now: Minute,
) -> List<Holdup> {
  // Nobody is blamed unless its freeze cost it a chance to leave a nearly empty machine.
  claim every holdup in result { is_fair(campaign, fleet, fleet.loads(campaign), holdup, now) }
  claim every holdup: Holdup {
    @tallies.has(holdup) == ((old @tallies).has(holdup) or result.has(holdup))
  }

  loads = fleet.loads(campaign)
  losses = chances.find_losses(campaign, fleet, loads, unplaced, now)
  for id: CustomerId, _ in campaign.customers {
    if losses[id] is some(freeze) { @last_losses[id] = freeze }
  }

  suspects = @find_suspects(campaign, fleet, loads, losses, now)
  @record(keep_wanted(campaign, fleet, suspects, now), loads, now)
}

// Counts the time since the last check, and makes `found` the current holdups. Returns those of
// them that haven't been seen before.
fn Holdups.record(edit self, take found: List<Holdup>, loads: Loads, now: Minute) -> List<Holdup> {
  claim every holdup in result { found.has(holdup) and not (old @tallies).has(holdup) }
  claim every holdup: Holdup {
    @tallies.has(holdup) == ((old @tallies).has(holdup) or result.has(holdup))
  }

  @tallies = @tallies_at(now)
  @checked_at = now

  news = found.filter(holdup => not @tallies.has(holdup))
  for place, holdup in found {
    invariant every other: Holdup {
      @tallies.has(other) == ((old @tallies).has(other) or found[..place].has(other))
    }

    load = loads[holdup.server]
    edit tally = @tallies.get_or_insert(holdup, Tally { lowest_load: load })
    tally.lowest_load = min(tally.lowest_load, load)
  }

  @current = found
  news
}

// Returns the freezes that hold customers on nearly empty machines, whether or not those machines
// are wanted empty.
fn Holdups.find_suspects(
  self,
  campaign: Campaign,
  fleet: Fleet,
  loads: Loads,
  losses: Losses,
  now: Minute,
) -> List<Holdup> {
  proved require every id: CustomerId {
    if losses.get(id) is some(some(freeze)) {
      loses_a_move(campaign, fleet, loads, id, freeze, now)
    }
  }

  claim every holdup in result {
    if is_worth_emptying(campaign, fleet, holdup.server) {
      @tallies.has(holdup) or is_fair(campaign, fleet, loads, holdup, now)
    }
  }

  var suspects = List<Holdup>()
  for id: CustomerId, _ in campaign.customers {
    view = fleet.customers[id]
    if view.move is not none or not is_nearly_empty(campaign, view.home, loads[view.home]) {
      continue
    }

    freeze = @ongoing_freeze(id, view.home, now) else losses[id] else continue
    suspects.push(Holdup { customer: id, server: view.home, freeze })
  }

  suspects
}

// Once a freeze has cost a customer a window, it's to blame until it ends.
fn Holdups.ongoing_freeze(self, id: CustomerId, home: ServerId, now: Minute) -> Freeze? {
  @current.first_where(
    each => each.customer == id and each.server == home and now < each.freeze.end
  )?.freeze
}

fn is_nearly_empty(campaign: Campaign, server: ServerId, load: Int) -> Bool {
  load * 100 <= campaign.servers[server].capacity * campaign.nearly_empty_percent
}

// Returns the holdups whose machines are wanted empty. One on the last version is only drained to
// make room for a customer that's behind.
fn keep_wanted(campaign: Campaign, fleet: Fleet, holdups: [Holdup], now: Minute) -> List<Holdup> {
  claim every holdup in result {
    holdups.has(holdup) and is_worth_emptying(campaign, fleet, holdup.server)
  }

  up_to_date = Set.of(holdups.map(holdup => holdup.server))
    .keys()
    .filter(server => fleet.servers[server].version == campaign.target())

  // The planner only drains a server that fits a waiting customer, so this filter should drop none.
  // But the planner isn't proved, and checking its answer here is what proves the claim above.
  wanted = planner.drained_without_freezes(campaign, fleet, up_to_date, now)
    .filter(server => fits_somebody_behind(campaign, fleet, server))
  holdups.filter(holdup => {
    fleet.servers[holdup.server].version != campaign.target() or wanted.has(holdup.server)
  })
}

fn fits_somebody_behind(campaign: Campaign, fleet: Fleet, server: ServerId) -> Bool {
  claim if result { is_worth_emptying(campaign, fleet, server) }

  for id: CustomerId, customer in campaign.customers {
    is_behind = fleet.version_of(id) != campaign.target()
    if is_behind and customer.size <= campaign.servers[server].capacity { return true }
  }

  false
}
