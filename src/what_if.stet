// Makes the campaign that an edited file would describe.
import ./campaign { Campaign, Customer, CustomerId, Machine }

spec fn only_loses_freezes(before: Customer, after: Customer) -> Bool {
  after.calendar.freezes.is_empty()
    and after.calendar.windows == before.calendar.windows
    and after == Customer { ..before, calendar: after.calendar }
}

pub fn with_waivers(campaign: Campaign, waived: [CustomerId]) -> Campaign {
  // A waiver lifts that customer's freezes, and changes nothing else.
  claim result == Campaign { ..campaign, customers: result.customers }
  claim if waived.is_empty() { identical(result, campaign) }
  claim result.customers.size == campaign.customers.size
  claim every id: CustomerId {
    if campaign.customers.get(Int(id)) is some(before) {
      after = result.customers[id]
      if waived.has(id) { only_loses_freezes(before, after) } else { after == before }
    }
  }

  var changed = copy campaign
  for id: CustomerId, _ in campaign.customers {
    if waived.has(id) { changed.customers[id].calendar.freezes = [] }
  }

  changed
}

// Each spare is empty, has the last version, and is as large as the largest server.
pub fn with_spares(campaign: Campaign, count: Size) -> Campaign {
  require count == 0 or not campaign.servers.is_empty()

  claim result == Campaign { ..campaign, servers: result.servers }
  claim result.servers.size == campaign.servers.size + count
  claim result.servers[..campaign.servers.size] == campaign.servers
  claim every spare in result.servers[campaign.servers.size..] {
    Int(spare.first_version) == campaign.versions.size - 1
      and campaign.servers.any(server => server.capacity == spare.capacity)
      and campaign.servers.all(server => server.capacity <= spare.capacity)
  }

  var changed = copy campaign
  if count == 0 { return changed }

  capacity = campaign.servers.map(server => server.capacity).max() else panic("there's a server")
  taken = Set.of(campaign.servers.map(server => server.name))
  var number = 0
  for _ in 0..count {
    number += 1
    while taken.has("spare-{number}") { number += 1 }
    spare = Machine { name: "spare-{number}", capacity, first_version: campaign.target() }
    changed.servers.push(spare)
  }

  changed
}
