// Finds the customers whose freezes are tying up nearly empty machines, and counts for how long.
import ./calendar { Freeze, Minute }
import ./campaign { Campaign, CustomerId, ServerId }
import ./fleet { Fleet, Loads }
import ./holdups_spec {
  costs_a_window, could_take, has_somewhere_to_go, is_fair, is_worth_emptying, may_be_emptied,
}
import ./planner

pub data Holdup { customer: CustomerId, server: ServerId, freeze: Freeze }

pub data Tally { minutes: Int = 0, lowest_load: Int }

// `tallies` are counted as far as `checked_at`.
pub type Holdups {
  tallies: Map<Holdup, Tally> = Map(),
  current: List<Holdup> = [],
  pub readonly checked_at: Minute,
  // The latest freeze that cost each customer a chance, however full its server was.
  last_losses: Map<CustomerId, Freeze> = Map(),
}
  claim every holdup in @current { @tallies.has(holdup) }

pub fn Holdups.new(start: Minute) -> Holdups { Holdups { checked_at: start } }

// The controller may have been down since it last checked, and a freeze may have ended meanwhile.
pub fn Holdups.tallies_at(self, now: Minute) -> Map<Holdup, Tally> {
  claim every holdup: Holdup { result.has(holdup) == @tallies.has(holdup) }

  var tallies = copy @tallies
  for holdup in @current {
    tallies[holdup].minutes += min(now, holdup.freeze.end) - @checked_at
  }

  tallies
}

// Returns the freeze that cost the customer a chance to move, if the campaign had no other after
// it.
pub fn Holdups.stranding_freeze(self, campaign: Campaign, id: CustomerId) -> Freeze? {
  freeze = try @last_losses.get(id)
  customer = campaign.customers[id]
  length = customer.minutes_needed()
  if customer.calendar.next_start(freeze.end, campaign.end - length, length) is none {
    freeze
  } else {
    none
  }
}

// Returns the holdups that haven't been seen before.
pub fn Holdups.update(edit self, campaign: Campaign, fleet: Fleet, now: Minute) -> List<Holdup> {
  // Nobody is blamed unless its freeze cost it a chance to leave a nearly empty machine.
  claim every holdup in result { is_fair(campaign, fleet, fleet.loads(campaign), holdup, now) }
  claim every holdup: Holdup {
    @tallies.has(holdup) == ((old @tallies).has(holdup) or result.has(holdup))
  }

  @tallies = @tallies_at(now)
  @checked_at = now

  loads = fleet.loads(campaign)
  var found = List<Holdup>()
  for id: CustomerId, _ in campaign.customers {
    invariant every holdup in found {
      @tallies.has(holdup) or is_fair(campaign, fleet, loads, holdup, now)
    }

    view = fleet.customers[id]
    if view.move is not none { continue }
    costly = costly_freeze(campaign, fleet, loads, id, now)
    if costly is some(freeze) { @last_losses[id] = freeze }

    if not is_nearly_empty(campaign, view.home, loads[view.home]) { continue }
    freeze = @ongoing_freeze(id, view.home, now) else costly else continue
    if not is_wanted_empty(campaign, fleet, view.home, now) { continue }
    found.push(Holdup { customer: id, server: view.home, freeze })
  }

  news = found.filter(holdup => not @tallies.has(holdup))
  for place, holdup in found {
    invariant every other: Holdup {
      @tallies.has(other) == ((old @tallies).has(other) or found[..place].has(other))
    }

    load = loads[holdup.server]
    edit tally = @tallies.get_or_insert(holdup, Tally { lowest_load: load })
    tally.lowest_load = min(tally.lowest_load, load)
  }

  @current = found
  news
}

fn is_nearly_empty(campaign: Campaign, server: ServerId, load: Int) -> Bool {
  load * 100 <= campaign.servers[server].capacity * campaign.nearly_empty_percent
}

// A machine on the last version is only emptied to make room for a customer that's behind.
fn is_wanted_empty(campaign: Campaign, fleet: Fleet, server: ServerId, now: Minute) -> Bool {
  claim if result { is_worth_emptying(campaign, fleet, server) }

  if fleet.servers[server].version != campaign.target() { return true }
  for id: CustomerId, customer in campaign.customers {
    is_behind = fleet.version_of(id) != campaign.target()
    if is_behind and customer.size <= campaign.servers[server].capacity {
      return planner.would_drain_without_freezes(campaign, fleet, server, now)
    }
  }

  false
}

// Once a freeze has cost a customer a window, it's to blame until it ends.
fn Holdups.ongoing_freeze(self, id: CustomerId, home: ServerId, now: Minute) -> Freeze? {
  @current.first_where(
    each => each.customer == id and each.server == home and now < each.freeze.end
  )?.freeze
}

// Returns the freeze that takes away the customer's next chance to move.
fn costly_freeze(
  campaign: Campaign,
  fleet: Fleet,
  loads: Loads,
  id: CustomerId,
  now: Minute,
) -> Freeze? {
  claim if result is some(freeze) {
    may_make_way = may_be_emptied(campaign, fleet, loads, fleet.customers[id].home, now)
    has_somewhere_to_go(campaign, fleet, loads, id, may_make_way)
      and costs_a_window(campaign, fleet, id, freeze, now)
  }

  customer = campaign.customers[id]
  if customer.calendar.freezes.all(freeze => freeze.end <= now) { return none }

  rested = max(now, fleet.customers[id].rests_until)
  ready = try room_ready_at(campaign, fleet, loads, id, now)
  customer.calendar.blocking_freeze(rested, ready, campaign.end, customer.minutes_needed())
}

// Returns how soon another server could take the customer, or none if it has nowhere to go.
fn room_ready_at(
  campaign: Campaign,
  fleet: Fleet,
  loads: Loads,
  id: CustomerId,
  now: Minute,
) -> Minute? {
  claim (result is not none) == has_somewhere_to_go(campaign, fleet, loads, id, true)

  customer = campaign.customers[id]
  version = fleet.version_of(id)
  nearest = try campaign.nearest_stop(customer, version)
  stop = campaign.next_stop(version)
  var soonest: Minute? = none
  for server: ServerId, machine in campaign.servers {
    if server == fleet.customers[id].home or loads[server] + customer.size > machine.capacity {
      continue
    }

    view = fleet.servers[server]
    if loads[server] > 0 {
      if view.version is some(running) and nearest <= running <= stop { return now }
      continue
    }

    // Taking up an empty server frees nothing, so that's only done for a full upgrade.
    installed = if view.version == stop {
      view.due else now
    } else {
      now + campaign.reinstall_minutes
    }

    if installed <= now { return now }
    soonest = min(installed, soonest else installed)
  }

  soonest
}
