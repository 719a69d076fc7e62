// Campaigns that the tests of several modules share.
import ./campaign { Campaign, CustomerId, ServerId, VersionId }
import ./campaign_file

pub const small_json: [u8] = embed "../examples/small.json"

// Returns the text of examples/small.json, with each pair's first text replaced by its second.
pub fn small_json_with(changes: [(Str, Str)]) -> List<u8> {
  var source = copy small_json
  for (from, to) in changes {
    if not source.contains(from) { panic("the example doesn't contain {from}") }
    source = source.replace(from, to)
  }

  source
}

pub fn small(changes: [(Str, Str)] = []) -> Campaign {
  campaign_file.parse(small_json_with(changes)).0
}

pub fn version_id(campaign: Campaign, name: Str) -> VersionId {
  place = campaign.versions.find_where(each => each.name == name) else panic("no such version")
  VersionId.at(campaign.versions, place)
}

pub fn server_id(campaign: Campaign, name: Str) -> ServerId {
  place = campaign.servers.find_where(each => each.name == name) else panic("no such server")
  ServerId.at(campaign.servers, place)
}

pub fn customer_id(campaign: Campaign, name: Str) -> CustomerId {
  place = campaign.customers.find_where(each => each.name == name) else panic("no such customer")
  CustomerId.at(campaign.customers, place)
}
