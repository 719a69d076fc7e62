// Finds the customers whose freezes are tying up nearly empty machines, and counts for how long.
import ./calendar { Freeze, Minute }
import ./campaign { Campaign, Customer, CustomerId, ServerId, VersionId }
import ./fleet { Fleet, Loads }
import ./holdups_spec {
  costs_a_window, could_leave, could_take, has_somewhere_to_go, is_fair, is_worth_emptying,
  may_be_emptied,
}
import ./planner

pub data Holdup { customer: CustomerId, server: ServerId, freeze: Freeze }

pub data Tally { minutes: Int = 0, lowest_load: Int }

// `tallies` are counted as far as `checked_at`.
pub type Holdups {
  tallies: Map<Holdup, Tally> = Map(),
  current: List<Holdup> = [],
  pub readonly checked_at: Minute,
  // The latest freeze that cost each customer a chance, however full its server was.
  last_losses: Map<CustomerId, Freeze> = Map(),
}
  claim every holdup in @current { @tallies.has(holdup) }

pub fn Holdups.new(start: Minute) -> Holdups { Holdups { checked_at: start } }

// The controller may have been down since it last checked, and a freeze may have ended meanwhile.
pub fn Holdups.tallies_at(self, now: Minute) -> Map<Holdup, Tally> {
  claim every holdup: Holdup { result.has(holdup) == @tallies.has(holdup) }

  var tallies = copy @tallies
  for holdup in @current {
    tallies[holdup].minutes += min(now, holdup.freeze.end) - @checked_at
  }

  tallies
}

// Returns the freeze that cost the customer a chance to move, if the campaign had no other after
// it.
pub fn Holdups.stranding_freeze(self, campaign: Campaign, id: CustomerId) -> Freeze? {
  freeze = try @last_losses.get(id)
  if campaign.next_start(campaign.customers[id], freeze.end) is none { freeze } else { none }
}

// Returns the holdups that haven't been seen before. The plan has no room for those in `unplaced`.
pub fn Holdups.update(
  edit self,
  campaign: Campaign,
  fleet: Fleet,
  unplaced: [CustomerId],
  now: Minute,
) -> List<Holdup> {
  // Nobody is blamed unless its freeze cost it a chance to leave a nearly empty machine.
  claim every holdup in result { is_fair(campaign, fleet, fleet.loads(campaign), holdup, now) }
  claim every holdup: Holdup {
    @tallies.has(holdup) == ((old @tallies).has(holdup) or result.has(holdup))
  }

  @tallies = @tallies_at(now)
  @checked_at = now

  loads = fleet.loads(campaign)
  drain_times = find_drain_times(campaign, fleet, loads, unplaced, now)
  var suspects = List<Holdup>()
  for id: CustomerId, _ in campaign.customers {
    invariant every holdup in suspects {
      if is_worth_emptying(campaign, fleet, holdup.server) {
        @tallies.has(holdup) or is_fair(campaign, fleet, loads, holdup, now)
      }
    }

    view = fleet.customers[id]
    if view.move is not none { continue }
    costly = costly_freeze(campaign, fleet, loads, id, drain_times[view.home], now)
    if costly is some(freeze) { @last_losses[id] = freeze }

    if not is_nearly_empty(campaign, view.home, loads[view.home]) { continue }
    freeze = @ongoing_freeze(id, view.home, now) else costly else continue
    suspects.push(Holdup { customer: id, server: view.home, freeze })
  }

  found = keep_wanted(campaign, fleet, suspects, now)
  news = found.filter(holdup => not @tallies.has(holdup))
  for place, holdup in found {
    invariant every other: Holdup {
      @tallies.has(other) == ((old @tallies).has(other) or found[..place].has(other))
    }

    load = loads[holdup.server]
    edit tally = @tallies.get_or_insert(holdup, Tally { lowest_load: load })
    tally.lowest_load = min(tally.lowest_load, load)
  }

  @current = found
  news
}

fn is_nearly_empty(campaign: Campaign, server: ServerId, load: Int) -> Bool {
  load * 100 <= campaign.servers[server].capacity * campaign.nearly_empty_percent
}

// Returns the holdups whose machines are wanted empty. One on the last version is only emptied to
// make room for a customer that's behind.
fn keep_wanted(campaign: Campaign, fleet: Fleet, holdups: [Holdup], now: Minute) -> List<Holdup> {
  claim every holdup in result {
    holdups.has(holdup) and is_worth_emptying(campaign, fleet, holdup.server)
  }

  up_to_date = Set.of(holdups.map(holdup => holdup.server))
    .keys()
    .filter(server => fleet.servers[server].version == campaign.target())
  drained = planner.drained_without_freezes(campaign, fleet, up_to_date, now)
  holdups.filter(holdup => {
    fleet.servers[holdup.server].version != campaign.target()
      or (drained.has(holdup.server) and fits_somebody_behind(campaign, fleet, holdup.server))
  })
}

fn fits_somebody_behind(campaign: Campaign, fleet: Fleet, server: ServerId) -> Bool {
  claim if result { is_worth_emptying(campaign, fleet, server) }

  for id: CustomerId, customer in campaign.customers {
    is_behind = fleet.version_of(id) != campaign.target()
    if is_behind and customer.size <= campaign.servers[server].capacity { return true }
  }

  false
}

// Once a freeze has cost a customer a window, it's to blame until it ends.
fn Holdups.ongoing_freeze(self, id: CustomerId, home: ServerId, now: Minute) -> Freeze? {
  @current.first_where(
    each => each.customer == id and each.server == home and now < each.freeze.end
  )?.freeze
}

// Returns how soon customers could be moved off each server just to empty it. That's once its
// one_move customers have gone, so it's none if one of them has to stay. Finding their room is
// slow, so it's also none if no other customer there has a freeze to blame.
fn find_drain_times(
  campaign: Campaign,
  fleet: Fleet,
  loads: Loads,
  unplaced: [CustomerId],
  now: Minute,
) -> SideTable<ServerId, Minute?> {
  claim every server: ServerId {
    if result.get(server) is some(some(_)) { may_be_emptied(campaign, fleet, loads, server, now) }
  }

  var times = SideTable<ServerId, Minute?>.filled(campaign.servers, none)
  for id: CustomerId, customer in campaign.customers {
    if not customer.is_one_move and has_freeze_left(customer, now) {
      times[fleet.customers[id].home] = now
    }
  }

  for id: CustomerId, customer in campaign.customers {
    if not customer.is_one_move { continue }
    home = fleet.customers[id].home
    others_gone = times[home] else continue
    start = if unplaced.has(id) { none } else { departure(campaign, fleet, loads, id, now) }
    times[home] = start.map(at => max(others_gone, at + customer.move_minutes))
  }

  times
}

fn has_freeze_left(customer: Customer, now: Minute) -> Bool {
  customer.calendar.freezes.any(freeze => now < freeze.end)
}

// Returns how soon the customer could leave for an upgrade.
fn departure(
  campaign: Campaign,
  fleet: Fleet,
  loads: Loads,
  id: CustomerId,
  now: Minute,
) -> Minute? {
  claim if result is not none { could_leave(campaign, fleet, loads, id, now) }

  view = fleet.customers[id]
  if view.move is not none { return now }

  ready = try room_ready_at(campaign, fleet, loads, id, none, now)
  rested = max(now, view.rests_until)
  campaign.next_start(campaign.customers[id], max(rested, ready))
}

// Returns the freeze that takes away the customer's next chance to move.
fn costly_freeze(
  campaign: Campaign,
  fleet: Fleet,
  loads: Loads,
  id: CustomerId,
  drain_time: Minute?,
  now: Minute,
) -> Freeze? {
  claim if result is some(freeze) {
    has_somewhere_to_go(campaign, fleet, loads, id, drain_time is not none)
      and costs_a_window(campaign, fleet, id, freeze, now)
  }

  customer = campaign.customers[id]
  if not has_freeze_left(customer, now) { return none }

  rested = max(now, fleet.customers[id].rests_until)
  ready = try room_ready_at(campaign, fleet, loads, id, drain_time, now)
  customer.calendar.blocking_freeze(rested, ready, campaign.end, customer.minutes_needed())
}

// Returns how soon another server could take the customer, or none if it has nowhere to go. A move
// that only serves to empty its server has to wait for `drain_time`.
fn room_ready_at(
  campaign: Campaign,
  fleet: Fleet,
  loads: Loads,
  id: CustomerId,
  drain_time: Minute?,
  now: Minute,
) -> Minute? {
  claim (result is not none)
    == has_somewhere_to_go(campaign, fleet, loads, id, drain_time is not none)

  customer = campaign.customers[id]
  version = fleet.version_of(id)
  oldest = try campaign.oldest_allowed(customer, version)
  stop = campaign.next_stop(version)
  prove every to: VersionId {
    (Int(to) < campaign.versions.size and campaign.may_move(customer, version, to))
      == (oldest <= to <= stop)
  }

  var soonest: Minute? = none
  for server: ServerId, machine in campaign.servers {
    invariant (soonest is not none) == any other: ServerId {
      Int(other) < server and could_take(campaign, fleet, loads, other, id, drain_time is not none)
    }

    if server == fleet.customers[id].home or loads[server] + customer.size > machine.capacity {
      continue
    }

    // Taking up an empty server frees nothing, so that's only done on the next stop.
    view = fleet.servers[server]
    to = if loads[server] > 0 { view.version else continue } else { stop }
    if not oldest <= to <= stop { continue }

    is_ready = view.version == to and view.reinstall is none
    if is_ready and fleet.customers[id].former_homes.has(server) { continue }

    installed = if view.version == to {
      view.reinstall?.due else now
    } else {
      now + campaign.reinstall_minutes
    }

    allowed = if campaign.reaches_next_stop(version, to) { now } else { drain_time else continue }
    ready = max(installed, allowed)
    if ready <= now { return now }
    soonest = min(ready, soonest else ready)
  }

  soonest
}
