// Works out when each customer could next move, going by the controller's picture, and which freeze
// takes that chance away.
import ./calendar { Freeze, Minute }
import ./campaign { Campaign, Customer, CustomerId, ServerId, VersionId }
import ./fleet { Fleet, Loads }
import ./holdups_spec {
  costs_a_window, could_leave, could_take, has_somewhere_to_go, may_be_emptied,
}

// Returns how soon customers could be moved off each server just to empty it. That's once its
// one_move customers have gone, so it's none if one of them has to stay. Finding their room is
// slow, so it's also none if no other customer there has a freeze to blame.
pub fn find_drain_times(
  campaign: Campaign,
  fleet: Fleet,
  loads: Loads,
  unplaced: [CustomerId],
  now: Minute,
) -> SideTable<ServerId, Minute?> {
  claim every server: ServerId {
    if result.get(server) is some(some(_)) { may_be_emptied(campaign, fleet, loads, server, now) }
  }

  var times = SideTable<ServerId, Minute?>.filled(campaign.servers, none)
  for id: CustomerId, customer in campaign.customers {
    if not customer.is_one_move and has_freeze_left(customer, now) {
      times[fleet.customers[id].home] = now
    }
  }

  for id: CustomerId, customer in campaign.customers {
    if not customer.is_one_move { continue }
    home = fleet.customers[id].home
    others_gone = times[home] else continue
    start = if unplaced.has(id) { none } else { departure(campaign, fleet, loads, id, now) }
    times[home] = start.map(at => max(others_gone, at + customer.move_minutes))
  }

  times
}

fn has_freeze_left(customer: Customer, now: Minute) -> Bool {
  customer.calendar.freezes.any(freeze => now < freeze.end)
}

// Returns how soon the customer could leave for an upgrade.
fn departure(
  campaign: Campaign,
  fleet: Fleet,
  loads: Loads,
  id: CustomerId,
  now: Minute,
) -> Minute? {
  claim if result is not none { could_leave(campaign, fleet, loads, id, now) }

  view = fleet.customers[id]
  if view.move is not none { return now }

  ready = try room_ready_at(campaign, fleet, loads, id, none, now)
  rested = max(now, view.rests_until)
  campaign.next_start(campaign.customers[id], max(rested, ready))
}

// Returns the freeze that takes away the customer's next chance to move.
pub fn costly_freeze(
  campaign: Campaign,
  fleet: Fleet,
  loads: Loads,
  id: CustomerId,
  drain_time: Minute?,
  now: Minute,
) -> Freeze? {
  claim if result is some(freeze) {
    has_somewhere_to_go(campaign, fleet, loads, id, drain_time is not none)
      and costs_a_window(campaign, fleet, id, freeze, now)
  }

  customer = campaign.customers[id]
  if not has_freeze_left(customer, now) { return none }

  rested = max(now, fleet.customers[id].rests_until)
  ready = try room_ready_at(campaign, fleet, loads, id, drain_time, now)
  customer.calendar.blocking_freeze(rested, ready, campaign.end, customer.minutes_needed())
}

// Returns how soon another server could take the customer, or none if it has nowhere to go. A move
// that only serves to empty its server has to wait for `drain_time`.
fn room_ready_at(
  campaign: Campaign,
  fleet: Fleet,
  loads: Loads,
  id: CustomerId,
  drain_time: Minute?,
  now: Minute,
) -> Minute? {
  claim (result is not none)
    == has_somewhere_to_go(campaign, fleet, loads, id, drain_time is not none)

  customer = campaign.customers[id]
  version = fleet.version_of(id)
  oldest = try campaign.oldest_allowed(customer, version)
  stop = campaign.next_stop(version)
  prove every to: VersionId {
    (Int(to) < campaign.versions.size and campaign.may_move(customer, version, to))
      == (oldest <= to <= stop)
  }

  var soonest: Minute? = none
  for server: ServerId, machine in campaign.servers {
    invariant (soonest is not none) == any other: ServerId {
      Int(other) < server and could_take(campaign, fleet, loads, other, id, drain_time is not none)
    }

    if server == fleet.customers[id].home or loads[server] + customer.size > machine.capacity {
      continue
    }

    // Taking up an empty server frees nothing, so that's only done on the next stop.
    view = fleet.servers[server]
    to = if loads[server] > 0 { view.version else continue } else { stop }
    if not oldest <= to <= stop { continue }

    is_ready = view.version == to and view.reinstall is none
    if is_ready and fleet.customers[id].former_homes.has(server) { continue }

    installed = if view.version == to {
      view.reinstall?.due else now
    } else {
      now + campaign.reinstall_minutes
    }

    allowed = if campaign.reaches_next_stop(version, to) { now } else { drain_time else continue }
    ready = max(installed, allowed)
    if ready <= now { return now }
    soonest = min(ready, soonest else ready)
  }

  soonest
}
