// Campaigns that the tests of several modules share. Each starts on Monday, March 1, 2027, and a
// day is written as its month and date, as in "03-20".
import json
import time
import ./calendar { Minute, day }
import ./campaign { Amount, Campaign, CustomerId, ServerId, VersionId }
import ./campaign_file {
  CampaignFile, CustomerEntry, FreezeEntry, ServerEntry, VersionEntry, midnight_before,
}

fn date(text: Str) -> time.Date {
  time.Date.parse("2027-{text}") else panic("{text} isn't a day")
}

pub fn end_of(last_day: Str) -> Minute { midnight_before(date(last_day)) + day }

pub const small_json: [u8] = embed "../examples/small.json"

// Returns the text of examples/small.json, with each pair's first text replaced by its second.
pub fn small_json_with(changes: [(Str, Str)]) -> List<u8> { with_changes(small_json, changes) }

pub fn with_changes(original: [u8], changes: [(Str, Str)]) -> List<u8> {
  var source = copy original
  for (from, to) in changes {
    if not source.contains(from) { panic("the example doesn't contain {from}") }
    source = source.replace(from, to)
  }

  source
}

pub fn small(changes: [(Str, Str)] = []) -> Campaign {
  campaign_file.parse(small_json_with(changes)).0
}

pub fn version_id(campaign: Campaign, name: Str) -> VersionId {
  place = campaign.versions.find_where(each => each.name == name) else panic("no such version")
  VersionId.at(campaign.versions, place)
}

pub fn server_id(campaign: Campaign, name: Str) -> ServerId {
  place = campaign.servers.find_where(each => each.name == name) else panic("no such server")
  ServerId.at(campaign.servers, place)
}

pub fn customer_id(campaign: Campaign, name: Str) -> CustomerId {
  place = campaign.customers.find_where(each => each.name == name) else panic("no such customer")
  CustomerId.at(campaign.customers, place)
}

// Each customer fills a server, and they can all only move in one short window a week.
pub fn crowded_json(customer_count: Size) -> Text {
  json.encode(CampaignFile {
    first_day: date("03-01"),
    last_day: date("03-31"),
    versions: [VersionEntry { name: "1" }, VersionEntry { name: "2" }],
    servers: List.filled_by(customer_count, n => {
      ServerEntry { name: "s{n}", capacity: 100, version: "1" }
    }),
    customers: List.filled_by(customer_count, n => CustomerEntry {
      name: "c{n}",
      size: 100,
      server: "s{n}",
      move_minutes: 60,
      retreat_minutes: 30,
      windows: ["Tue 01:00-03:00"],
    }),
  })
}

pub const deadline_json: [u8] = embed "../examples/deadline.json"
pub const three_freezes_json: [u8] = embed "../test/three_freezes.json"

pub fn client(name: Str, size: Amount, server: Str, window: Str) -> CustomerEntry {
  CustomerEntry { name, size, server, move_minutes: 30, retreat_minutes: 15, windows: [window] }
}

// Bank has `one_move`.
pub fn bank(size: Amount, server: Str) -> CustomerEntry {
  CustomerEntry { ..client("Bank", size, server, "daily 01:00-03:00"), one_move: true }
}

pub fn school(size: Amount, server: Str) -> CustomerEntry {
  client("School", size, server, "daily 14:00-15:00")
}

// The customer takes an hour to move, and half an hour to retreat.
pub fn slow(customer: CustomerEntry) -> CustomerEntry {
  CustomerEntry { ..customer, move_minutes: 60, retreat_minutes: 30 }
}

// Adds a freeze, which includes both days.
pub fn frozen(customer: CustomerEntry, first: Str, last: Str) -> CustomerEntry {
  freeze = FreezeEntry { from: date(first), to: date(last) }
  CustomerEntry { ..customer, freezes: customer.freezes + [freeze] }
}

// A required version is marked with a star. Each server is a capacity and a version, and they're
// named a, b, c and so on.
pub fn file_with(
  versions: [Str],
  servers: [(Amount, Str)],
  customers: [CustomerEntry],
  last_day: Str = "03-14",
) -> CampaignFile {
  CampaignFile {
    first_day: date("03-01"),
    last_day: date(last_day),
    versions: versions.map(name => {
      VersionEntry { name: name.trim_suffix("*"), required: name.ends_with("*") }
    }),
    servers: List.filled_by(servers.size, n => {
      ServerEntry { name: "abcdef"[n..n + 1], capacity: servers[n].0, version: servers[n].1 }
    }),
    customers,
  }
}

// The Saturdays in March are the 6th, 13th, 20th and 27th.
pub fn solo(window: Str = "Sat 22:00-06:00") -> CustomerEntry {
  slow(client("Solo", 10, "a", window))
}

pub fn mill(size: Amount) -> CustomerEntry { slow(client("Mill", size, "a", "Sat 22:00-04:00")) }

// The customer has a to itself, on version 1 of 2. The spare, b, is a capacity and a version.
pub fn lone(
  customer: CustomerEntry,
  spare: (Amount, Str) = (100, "2"),
  last_day: Str = "03-31",
) -> CampaignFile {
  file_with(["1", "2"], [(100, "1"), spare], [customer], last_day)
}

pub const no_servers_json = """
  \{
    "first_day": "2027-03-01", "last_day": "2027-03-31",
    "versions": [\{"name": "1"}], "servers": [], "customers": []
  }
  """
