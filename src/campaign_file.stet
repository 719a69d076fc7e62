// The JSON file that describes a campaign, and the checks that turn it into a Campaign.
import json { Json }
import time
import ./calendar { Calendar, Freeze, Minute, Window, day, hour }
import ./campaign { Amount, Campaign, Customer, Machine, Percent, ServerId, Version, VersionId }
import ./faults { Faults }

pub data VersionEntry { name: Text, required: Bool = false }
pub data ServerEntry { name: Text, capacity: Amount, version: Text }
pub data FreezeEntry { from: time.Date, to: time.Date } where from <= to, "ends before it begins"

pub data CustomerEntry {
  name: Text,
  size: Amount,
  server: Text,
  move_minutes: Amount,
  retreat_minutes: Amount,
  windows: List<Text>,
  freezes: List<FreezeEntry> = [],
  one_move: Bool? = none,  // This is optional so that a sample leaves it out.
}

pub CustomerEntry is Json { null_is_none = false }

pub data CampaignFile {
  first_day: time.Date,
  last_day: time.Date,
  reinstall_minutes: Amount = 120,
  nearly_empty_percent: Percent = 25,
  versions: List<VersionEntry>,
  servers: List<ServerEntry>,
  customers: List<CustomerEntry>,
  faults: Faults = Faults {},
}

pub CampaignFile is Json

pub data InvalidCampaign { message: Text }

pub const weekday_names: [Str; 7] = ["Mon", "Tue", "Wed", "Thu", "Fri", "Sat", "Sun"]

fn is_name(text: Str) -> Bool {
  not text.is_blank() and not text.chars.any(c => c.is_unsafe_to_print())
}

fn invalid(message: Str) -> InvalidCampaign { InvalidCampaign { message } }

pub fn parse(source: [u8]) -> (Campaign, Faults) {
  file = json.decode_strict<CampaignFile>(source) catch e { fail invalid("{e}") }
  (file.to_campaign(), file.faults)
}

pub fn CampaignFile.to_campaign(self) -> Campaign {
  if @last_day < @first_day { fail invalid("last_day is before first_day") }
  if @versions.is_empty() { fail invalid("there has to be at least one version") }

  version_places = places_by_name("version", @versions.map(entry => entry.name))
  server_places = places_by_name("server", @servers.map(entry => entry.name))
  _ = places_by_name("customer", @customers.map(entry => entry.name))

  var campaign = Campaign {
    start: midnight_before(@first_day),
    end: midnight_before(@last_day) + day,
    versions: @versions.map(entry => Version { name: entry.name, is_required: entry.required }),
    servers: [],
    customers: [],
    reinstall_minutes: @reinstall_minutes,
    nearly_empty_percent: @nearly_empty_percent,
  }

  for entry in @servers {
    place = version_places.get(entry.version)
      else fail invalid("server {entry.name} runs an unknown version, {entry.version}")
    first_version = VersionId.at(campaign.versions, place)
    campaign.servers.push(Machine { name: entry.name, capacity: entry.capacity, first_version })
  }

  for entry in @customers {
    place = server_places.get(entry.server)
      else fail invalid("customer {entry.name} lives on an unknown server, {entry.server}")
    campaign.customers.push(entry.to_customer(ServerId.at(campaign.servers, place)))
  }

  check_loads(campaign.servers, campaign.customers)
  campaign
}

fn places_by_name(kind: Str, names: [Text]) -> Map<Text, Int> {
  var places = Map<Text, Int>()
  for place, name in names {
    if not is_name(name) {
      fail invalid("a {kind}'s name can't be blank or hold control characters")
    }

    if places.has(name) { fail invalid("two {kind}s are named {name}") }
    places[name] = place
  }

  places
}

fn check_loads(servers: [Machine], customers: [Customer]) {
  var loads = List.filled(servers.size, 0)
  for customer in customers { loads[Int(customer.first_home)] += customer.size }
  for place, server in servers {
    if loads[place] > server.capacity {
      fail invalid("server {server.name} holds {loads[place]}, but has room for {server.capacity}")
    }
  }
}

fn CustomerEntry.to_customer(self, home: ServerId) -> Customer {
  windows = @windows.flat_map(text => {
    parse_windows(text)
      else fail invalid("customer {@name}: \"{text}\" isn't a window like \"Mon-Fri 22:00-04:00\"")
  })

  freezes = @freezes.map(entry => {
    Freeze { start: midnight_before(entry.from), end: midnight_before(entry.to) + day }
  })

  Customer {
    name: @name,
    size: @size,
    first_home: home,
    move_minutes: @move_minutes,
    retreat_minutes: @retreat_minutes,
    calendar: Calendar { windows, freezes },
    is_one_move: @one_move else false,
  }
}

pub fn midnight_before(date: time.Date) -> Minute { Int(date.day_number()) * day }

// Reads a text such as "Mon-Fri 22:00-04:00". The days are those on which a window opens.
fn parse_windows(text: Str) -> List<Window>? {
  (days, some(hours)) = text.cut(' ') else return none
  (from, some(to)) = hours.cut('-') else return none
  opens = try parse_time(from)
  closes = if to == "24:00" { day } else { try parse_time(to) }
  if closes == opens { return none }  // This could mean no time or all day.

  length = if closes > opens { closes - opens } else { closes + day - opens }
  (try parse_days(days)).map(weekday => Window { opens: weekday * day + opens, length })
}

// Monday is 0. A range may run over the weekend, as "Fri-Mon" does.
fn parse_days(text: Str) -> List<Int>? {
  (from, to) = (if text == "daily" { "Mon-Sun" } else { text }).cut('-')
  first = try weekday_names.find(from)
  last = try weekday_names.find(to else from)
  List.filled_by((last - first).floor_mod(7) + 1, offset => (first + offset) % 7)
}

fn parse_time(text: Str) -> Int? {
  if text.size != "00:00".size { return none }
  clock = try time.TimeOfDay.parse(text)
  clock.hour * hour + clock.minute
}
