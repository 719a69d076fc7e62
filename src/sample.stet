// Makes up a campaign of any size, to try the program on or to start a real file from.
import random { Rng }
import time
import ./campaign_file { CampaignFile, CustomerEntry, FreezeEntry, ServerEntry, VersionEntry }
import ./faults { Faults }

const first_day = time.Date { year: 2027, month: 3, day: 1 }
const capacity = 150

const places: [Str; 16] = [
  "Alder", "Bright", "Copper", "Delta", "Ember", "Fjord", "Granite", "Harbor",
  "Iris", "Juniper", "Kestrel", "Lumen", "Maple", "North", "Orchid", "Pioneer",
]

const trades: [Str; 15] = [
  "Air", "Bank", "Clinic", "Dairy", "Energy", "Freight", "Games", "Hotels",
  "Insurance", "Labs", "Media", "Payroll", "Retail", "Schools", "Tax",
]

// The largest customer's move and retreat fit in each of these.
const windows: [Str; 6] = [
  "daily 01:00-05:00",
  "daily 23:00-03:00",
  "Mon-Fri 19:00-23:00",
  "Tue-Thu 02:00-06:00",
  "Sat-Sun 08:00-16:00",
  "Sat 22:00-04:00",
]

const everyday_faults = Faults {
  lost_message_percent: 2,
  repeated_message_percent: 1,
  delayed_message_percent: 5,
  failed_move_percent: 4,
  failed_reinstall_percent: 8,
  max_overrun_percent: 25,
  hours_between_crashes: 1500,
}

pub fn make(customer_count: Size, spare_count: Size, seed: Int) -> CampaignFile {
  var rng = random.new(seed)
  var servers = List<ServerEntry>(), customers = List<CustomerEntry>(), room = 0
  for index in 0..customer_count {
    size = if rng.chance(0.15) { rng.between(15, 40) } else { rng.between(1, 12) }
    if size > room {
      servers.push(make_server(edit rng, servers.size))
      room = rng.between(capacity * 2 / 3, capacity)
    }

    room -= size
    customers.push(make_customer(edit rng, index, size, servers[servers.size - 1].name))
  }

  for _ in 0..spare_count { servers.push(make_server(edit rng, servers.size)) }

  CampaignFile {
    first_day,
    last_day: days_in(364),
    versions: [
      VersionEntry { name: "7.0" },
      VersionEntry { name: "7.1" },
      VersionEntry { name: "8.0", required: true },
      VersionEntry { name: "8.1" },
      VersionEntry { name: "9.0" },
    ],
    servers,
    customers,
    faults: everyday_faults,
  }
}

fn make_server(edit rng: Rng, index: Int) -> ServerEntry {
  version = ["7.0", "7.0", "7.1", "7.1", "8.1"][rng.below(5)]
  ServerEntry { name: "host-{(index + 1).zero_pad(2)}", capacity, version }
}

fn make_customer(edit rng: Rng, index: Int, size: Int, server: Str) -> CustomerEntry {
  // The two lists' sizes have no common factor, so every pair comes up before any is repeated.
  round = index / (places.size * trades.size)
  suffix = if round == 0 { "" } else { " {round + 1}" }
  CustomerEntry {
    name: "{places[index % places.size]} {trades[index % trades.size]}{suffix}",
    size,
    server,
    move_minutes: 15 + 3 * size,
    retreat_minutes: 10 + size,
    windows: [windows[rng.below(windows.size)]],
    freezes: if rng.chance(0.08) { [make_freeze(edit rng)] } else { [] },
  }
}

fn make_freeze(edit rng: Rng) -> FreezeEntry {
  start = rng.below(30)
  FreezeEntry { from: days_in(start), to: days_in(start + rng.between(7, 75)) }
}

fn days_in(days: Int) -> time.Date { first_day.plus_days(days) else panic("that's within a year") }

test "a sample is a valid campaign" (customer_count: u8, seed: Int) {
  expect make(customer_count, 1, seed).to_campaign().customers.size == customer_count
}

expect make(1000, 0, 1).to_campaign().customers.size == 1000
