// The terms in which the claims about blame are written. They're about the controller's picture.
import ./calendar { Freeze }
import ./campaign { Campaign, CustomerId, ServerId, VersionId }
import ./fleet { Fleet, Loads }
import ./holdups { Holdup }

// The server has room for the customer, and runs a version that it may move to, or is empty and
// could be given one. The customer wouldn't be going back, and unless drains count, it would be
// getting an upgrade.
pub spec fn could_take(
  campaign: Campaign,
  fleet: Fleet,
  loads: Loads,
  server: ServerId,
  id: CustomerId,
  counts_drains: Bool,
) -> Bool {
  customer = campaign.customers.get(Int(id)) else return false
  machine = campaign.servers.get(Int(server)) else return false
  load = loads.get(server) else return false
  view = fleet.customers.get(id) else return false
  if server == view.home or load + customer.size > machine.capacity { return false }

  from = fleet.servers.get(view.home)?.version else return false
  there = fleet.servers.get(server) else return false
  has_left = view.former_homes.has(server) and there.reinstall is none
  if load <= 0 {
    last = campaign.versions.size - 1
    return Int(from) <= last
      and (not customer.is_one_move or campaign.may_move(customer, from, campaign.target()))
      and not (has_left and there.version is some(kept) and is_next_stop(campaign, from, kept))
      and (counts_drains or Int(from) < last)
  }

  to = there.version else return false
  Int(to) < campaign.versions.size
    and campaign.may_move(customer, from, to)
    and not has_left
    and (counts_drains or campaign.is_upgrade(from, to))
}

// An empty server is given this version for the customer, unless it has it already.
spec fn is_next_stop(campaign: Campaign, from: VersionId, to: VersionId) -> Bool {
  campaign.skips_nothing(from, to)
    and (Int(to) == campaign.versions.size - 1 or campaign.is_upgrade(from, to))
}

pub spec fn has_somewhere_to_go(
  campaign: Campaign,
  fleet: Fleet,
  loads: Loads,
  id: CustomerId,
  counts_drains: Bool,
) -> Bool {
  any server: ServerId {
    could_take(campaign, fleet, loads, server, id, counts_drains)
  }
}

// The customer is on its way, or has room for an upgrade and a window before the campaign ends.
pub spec fn could_leave(
  campaign: Campaign,
  fleet: Fleet,
  loads: Loads,
  id: CustomerId,
  now: Int,
) -> Bool {
  customer = campaign.customers.get(Int(id)) else return false
  view = fleet.customers.get(id) else return false
  length = customer.move_minutes + customer.retreat_minutes
  view.move is not none
    or (has_somewhere_to_go(campaign, fleet, loads, id, false)
      and not customer.calendar.has_no_start(now, campaign.end - length + 1, length))
}

// No one_move customer has to stay on the server.
pub spec fn may_be_drained(
  campaign: Campaign,
  fleet: Fleet,
  loads: Loads,
  server: ServerId,
  now: Int,
) -> Bool {
  every id: CustomerId {
    if campaign.customers.get(Int(id))?.is_one_move == true
        and fleet.customers.get(id)?.home == server {
      could_leave(campaign, fleet, loads, id, now)
    }
  }
}

// The freeze is the customer's own, and takes away a window that comes after any rest and within
// the campaign. The customer has no other chance to move until the freeze is over.
pub spec fn costs_a_window(
  campaign: Campaign,
  fleet: Fleet,
  id: CustomerId,
  freeze: Freeze,
  now: Int,
) -> Bool {
  customer = campaign.customers.get(Int(id)) else return false
  view = fleet.customers.get(id) else return false
  calendar = customer.calendar
  length = customer.move_minutes + customer.retreat_minutes
  rested = max(now, view.rests_until)
  calendar.freezes.has(freeze)
    and calendar.has_no_start(rested, freeze.end, length)
    and any start: Int {
      calendar.loses_chance(rested, start, campaign.end, length) and freeze.overlaps(start, length)
    }
}

// The customer is at home, and the freeze costs it a move that the rules allow.
pub spec fn loses_a_move(
  campaign: Campaign,
  fleet: Fleet,
  loads: Loads,
  id: CustomerId,
  freeze: Freeze,
  now: Int,
) -> Bool {
  view = fleet.customers.get(id) else return false
  counts_drains = may_be_drained(campaign, fleet, loads, view.home, now)
  view.move is none
    and has_somewhere_to_go(campaign, fleet, loads, id, counts_drains)
    and costs_a_window(campaign, fleet, id, freeze, now)
}

spec fn is_outdated(campaign: Campaign, fleet: Fleet, server: ServerId) -> Bool {
  fleet.servers.get(server)?.version.map(version => Int(version)) != campaign.versions.size - 1
}

// The machine isn't on the last version, or it could hold a customer that isn't.
pub spec fn is_worth_emptying(campaign: Campaign, fleet: Fleet, server: ServerId) -> Bool {
  if is_outdated(campaign, fleet, server) { return true }
  machine = campaign.servers.get(Int(server)) else return false
  any id: CustomerId {
    campaign.customers.get(Int(id)) is some(customer)
      and fleet.customers.get(id) is some(view)
      and is_outdated(campaign, fleet, view.home)
      and customer.size <= machine.capacity
  }
}

pub spec fn is_fair(
  campaign: Campaign,
  fleet: Fleet,
  loads: Loads,
  holdup: Holdup,
  now: Int,
) -> Bool {
  view = fleet.customers.get(holdup.customer) else return false
  machine = campaign.servers.get(Int(holdup.server)) else return false
  load = loads.get(holdup.server) else return false
  view.home == holdup.server
    and is_worth_emptying(campaign, fleet, holdup.server)
    and load * 100 <= machine.capacity * campaign.nearly_empty_percent
    and loses_a_move(campaign, fleet, loads, holdup.customer, holdup.freeze, now)
}
