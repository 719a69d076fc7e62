// Works out when each customer could next move, going by the controller's picture, and which freeze
// takes that chance away.
import ./calendar { Freeze, Minute }
import ./campaign { Campaign, Customer, CustomerId, ServerId, VersionId }
import ./fleet { Fleet, Loads }
import ./holdups_spec {
  costs_a_window, could_leave, could_take, has_somewhere_to_go, loses_a_move, may_be_drained,
}

// The moves that a search for room counts.
type Moves = upgrades_only | with_drains(from: Minute)

// The freeze that takes away each customer's next chance to move, if one does.
pub type Losses = SideTable<CustomerId, Freeze?>

// The plan has no upgrade for the customers in `unplaced`.
pub fn find_losses(
  campaign: Campaign,
  fleet: Fleet,
  loads: Loads,
  unplaced: [CustomerId],
  now: Minute,
) -> Losses {
  claim every id: CustomerId {
    if result.get(id) is some(some(freeze)) {
      loses_a_move(campaign, fleet, loads, id, freeze, now)
    }
  }

  var frozen = List<CustomerId>(), drain_sources = List<ServerId>()
  for id: CustomerId, customer in campaign.customers {
    invariant every other in frozen { fleet.customers.get(other)?.move is none }

    view = fleet.customers[id]
    if view.move is not none or not has_freeze_left(customer, now) { continue }
    frozen.push(id)
    if not customer.is_one_move { drain_sources.push(view.home) }
  }

  // Finding the one_move customers' room is slow, so this only asks about the servers that matter.
  moves_off = find_moves_off(campaign, fleet, loads, drain_sources, unplaced, now)
  var losses = Losses.filled(campaign.customers, none)
  for id in frozen {
    moves: Moves = if campaign.customers[id].is_one_move {
      :upgrades_only
    } else {
      moves_off[fleet.customers[id].home] else panic("its home was asked about")
    }

    losses[id] = costly_freeze(campaign, fleet, loads, id, moves, now)
  }

  losses
}

fn has_freeze_left(customer: Customer, now: Minute) -> Bool {
  customer.calendar.freezes.any(freeze => now < freeze.end)
}

// Returns the moves by which customers may leave each of these servers, and none for any other.
// Drains wait until a server's one_move customers have gone, and so are ruled out if one has to
// stay.
fn find_moves_off(
  campaign: Campaign,
  fleet: Fleet,
  loads: Loads,
  servers: [ServerId],
  unplaced: [CustomerId],
  now: Minute,
) -> SideTable<ServerId, Moves?> {
  claim every server: ServerId {
    if result.get(server) is some(some(:with_drains(_))) {
      may_be_drained(campaign, fleet, loads, server, now)
    }
  }

  var moves_off = SideTable<ServerId, Moves?>.filled(campaign.servers, none)
  for server in servers { moves_off[server] = :with_drains(now) }

  for id: CustomerId, customer in campaign.customers {
    if not customer.is_one_move { continue }
    home = fleet.customers[id].home
    some(:with_drains(others_gone)) = moves_off[home] else continue
    start = if unplaced.has(id) { none } else { departure(campaign, fleet, loads, id, now) }
    moves_off[home] = match start {
      some(at) => :with_drains(max(others_gone, at + customer.move_minutes))
      none => :upgrades_only
    }
  }

  moves_off
}

// Returns how soon the customer could leave for an upgrade.
fn departure(
  campaign: Campaign,
  fleet: Fleet,
  loads: Loads,
  id: CustomerId,
  now: Minute,
) -> Minute? {
  claim if result is not none { could_leave(campaign, fleet, loads, id, now) }

  customer = campaign.customers[id]
  view = fleet.customers[id]
  if view.move is not none { return now }

  ready = try room_ready_at(campaign, fleet, loads, id, :upgrades_only, now)
  rested = max(now, view.rests_until)
  campaign.next_start(customer, max(rested, ready))
}

// Returns the freeze that takes away the customer's next chance to move.
fn costly_freeze(
  campaign: Campaign,
  fleet: Fleet,
  loads: Loads,
  id: CustomerId,
  moves: Moves,
  now: Minute,
) -> Freeze? {
  claim if result is some(freeze) {
    has_somewhere_to_go(campaign, fleet, loads, id, moves is :with_drains(_))
      and costs_a_window(campaign, fleet, id, freeze, now)
  }

  customer = campaign.customers[id]
  rested = max(now, fleet.customers[id].rests_until)
  ready = try room_ready_at(campaign, fleet, loads, id, moves, now)
  customer.calendar.blocking_freeze(rested, ready, campaign.end, customer.minutes_needed())
}

// Returns how soon another server could take the customer, or none if it has nowhere to go.
fn room_ready_at(
  campaign: Campaign,
  fleet: Fleet,
  loads: Loads,
  id: CustomerId,
  moves: Moves,
  now: Minute,
) -> Minute? {
  claim (result is not none)
    == has_somewhere_to_go(campaign, fleet, loads, id, moves is :with_drains(_))

  customer = campaign.customers[id]
  version = fleet.version_of(id)
  oldest = try campaign.oldest_allowed(customer, version)
  stop = campaign.next_stop(version)
  prove every to: VersionId {
    (Int(to) < campaign.versions.size and campaign.may_move(customer, version, to))
      == (oldest <= to <= stop)
  }

  var soonest: Minute? = none
  for server: ServerId, machine in campaign.servers {
    invariant (soonest is not none) == any other: ServerId {
      Int(other) < server
        and could_take(campaign, fleet, loads, other, id, moves is :with_drains(_))
    }

    if server == fleet.customers[id].home or loads[server] + customer.size > machine.capacity {
      continue
    }

    // Taking up an empty server frees nothing, so that's only done on the next stop.
    view = fleet.servers[server]
    to = if loads[server] > 0 { view.version else continue } else { stop }
    if not oldest <= to <= stop { continue }

    is_ready = view.version == to and view.reinstall is none
    if is_ready and fleet.customers[id].former_homes.has(server) { continue }

    installed = if view.version == to {
      view.reinstall?.due else now
    } else {
      now + campaign.reinstall_minutes
    }

    allowed = match moves {
      _ if campaign.reaches_next_stop(version, to) => now
      :with_drains(from) => from
      :upgrades_only => continue
    }

    ready = max(installed, allowed)
    if ready <= now { return now }
    soonest = min(ready, soonest else ready)
  }

  soonest
}
