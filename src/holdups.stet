// Finds the customers whose freezes are tying up nearly empty machines, and counts for how long.
import ./calendar { Freeze, Minute }
import ./campaign { Campaign, CustomerId, ServerId }
import ./fleet { Fleet }

pub data Holdup { customer: CustomerId, server: ServerId, freeze: Freeze }

pub data Tally { minutes: Int = 0, lowest_load: Int }

pub type Holdups {
  pub readonly tallies: Map<Holdup, Tally> = Map(),
  current: List<Holdup> = [],
  checked_at: Minute,
}

pub fn Holdups.new(start: Minute) -> Holdups { Holdups { checked_at: start } }

// Returns the holdups that haven't been seen before.
pub fn Holdups.update(edit self, campaign: Campaign, fleet: Fleet, now: Minute) -> List<Holdup> {
  for holdup in @current { @tallies[holdup].minutes += now - @checked_at }
  @checked_at = now

  loads = fleet.loads(campaign)
  var found = List<Holdup>()
  for id: CustomerId, _ in campaign.customers {
    view = fleet.customers[id]
    if view.move is not none or fleet.version_of(id) == campaign.target() { continue }
    if not is_nearly_empty(campaign, view.home, loads[view.home]) { continue }
    freeze = @freeze_holding(campaign, id, now) else continue
    found.push(Holdup { customer: id, server: view.home, freeze })
  }

  news = found.filter(holdup => not @tallies.has(holdup))
  for holdup in found {
    load = loads[holdup.server]
    edit tally = @tallies.get_or_insert(holdup, Tally { lowest_load: load })
    tally.lowest_load = min(tally.lowest_load, load)
  }

  @current = found
  news
}

fn is_nearly_empty(campaign: Campaign, server: ServerId, load: Int) -> Bool {
  load * 100 <= campaign.servers[server].capacity * campaign.nearly_empty_percent
}

// Once a freeze has cost a customer a window, it's to blame until it ends.
fn Holdups.freeze_holding(self, campaign: Campaign, id: CustomerId, now: Minute) -> Freeze? {
  if @current.first_where(each => each.customer == id and now < each.freeze.end) is some(holdup) {
    return holdup.freeze
  }

  customer = campaign.customers[id]
  customer.calendar.blocking_freeze(now, campaign.end, customer.minutes_needed())
}
