// The terms in which the claims about blame are written. They're about the controller's picture.
import ./calendar { Freeze }
import ./campaign { Campaign, CustomerId, ServerId }
import ./fleet { Fleet, Loads }
import ./holdups { Holdup }

// The server has room for the customer, and runs a version that it may move to, or is empty and
// could be given one.
pub spec fn could_take(
  campaign: Campaign,
  fleet: Fleet,
  loads: Loads,
  server: ServerId,
  id: CustomerId,
) -> Bool {
  customer = campaign.customers.get(Int(id)) else return false
  machine = campaign.servers.get(Int(server)) else return false
  load = loads.get(server) else return false
  home = fleet.customers.get(id)?.home else return false
  if server == home or load + customer.size > machine.capacity { return false }

  from = fleet.servers.get(home)?.version else return false
  if load <= 0 {
    return not customer.is_one_move or campaign.may_move(customer, from, campaign.target())
  }

  to = fleet.servers.get(server)?.version else return false
  Int(to) < campaign.versions.size and campaign.may_move(customer, from, to)
}

pub spec fn has_somewhere_to_go(
  campaign: Campaign,
  fleet: Fleet,
  loads: Loads,
  id: CustomerId,
) -> Bool {
  any server: ServerId { could_take(campaign, fleet, loads, server, id) }
}

// The freeze is the customer's own, and takes away a window that comes after any rest and within
// the campaign. The customer has no other chance to move until the freeze is over.
pub spec fn costs_a_window(
  campaign: Campaign,
  fleet: Fleet,
  id: CustomerId,
  freeze: Freeze,
  now: Int,
) -> Bool {
  customer = campaign.customers.get(Int(id)) else return false
  view = fleet.customers.get(id) else return false
  calendar = customer.calendar
  length = customer.move_minutes + customer.retreat_minutes
  rested = max(now, view.rests_until)
  calendar.freezes.has(freeze)
    and calendar.has_no_start(rested, freeze.end, length)
    and any start: Int {
      calendar.loses_chance(rested, start, campaign.end, length) and freeze.overlaps(start, length)
    }
}

spec fn is_outdated(campaign: Campaign, fleet: Fleet, server: ServerId) -> Bool {
  fleet.servers.get(server)?.version.map(version => Int(version)) != campaign.versions.size - 1
}

// The machine isn't on the last version, or it could hold a customer that isn't.
pub spec fn is_worth_emptying(campaign: Campaign, fleet: Fleet, server: ServerId) -> Bool {
  if is_outdated(campaign, fleet, server) { return true }
  machine = campaign.servers.get(Int(server)) else return false
  any id: CustomerId {
    campaign.customers.get(Int(id)) is some(customer)
      and fleet.customers.get(id) is some(view)
      and is_outdated(campaign, fleet, view.home)
      and customer.size <= machine.capacity
  }
}

pub spec fn is_fair(
  campaign: Campaign,
  fleet: Fleet,
  loads: Loads,
  holdup: Holdup,
  now: Int,
) -> Bool {
  view = fleet.customers.get(holdup.customer) else return false
  machine = campaign.servers.get(Int(holdup.server)) else return false
  load = loads.get(holdup.server) else return false
  view.home == holdup.server
    and view.move is none
    and is_worth_emptying(campaign, fleet, holdup.server)
    and load * 100 <= machine.capacity * campaign.nearly_empty_percent
    and has_somewhere_to_go(campaign, fleet, loads, holdup.customer)
    and costs_a_window(campaign, fleet, holdup.customer, holdup.freeze, now)
}
