// Makes the campaign that an edited file would describe.
import ./campaign { Campaign, CustomerId }

pub fn with_waivers(campaign: Campaign, waived: [CustomerId]) -> Campaign {
  var changed = copy campaign
  for id: CustomerId, _ in campaign.customers {
    if waived.has(id) { changed.customers[id].calendar.freezes = [] }
  }

  changed
}
