// Makes the campaign that an edited file would describe.
import ./campaign { Campaign, CustomerId, Machine }

pub fn with_waivers(campaign: Campaign, waived: [CustomerId]) -> Campaign {
  var changed = copy campaign
  for id: CustomerId, _ in campaign.customers {
    if waived.has(id) { changed.customers[id].calendar.freezes = [] }
  }

  changed
}

// Each spare is empty, has the last version, and is as large as the largest server.
pub fn with_spares(campaign: Campaign, count: Size) -> Campaign {
  require count == 0 or not campaign.servers.is_empty()

  var changed = copy campaign
  if count == 0 { return changed }

  capacity = campaign.servers.map(server => server.capacity).max() else panic("there's a server")
  taken = Set.of(campaign.servers.map(server => server.name))
  var number = 0
  for _ in 0..count {
    number += 1
    while taken.has("spare-{number}") { number += 1 }
    spare = Machine { name: "spare-{number}", capacity, first_version: campaign.target() }
    changed.servers.push(spare)
  }

  changed
}
