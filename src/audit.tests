// Runs generated campaigns under heavy faults, and checks the rules from outside the nodes. The
// checks are written from the spec, and read the generated values instead of the Campaign.
import time
import ./calendar { Minute }
import ./campaign { CustomerId, Percent }
import ./campaign_file { CampaignFile, CustomerEntry, FreezeEntry, ServerEntry, VersionEntry }
import ./faults { Faults }
import ./simulation { Simulation }

type Small = Int where 0 <= it <= 3
type Weekday = Int where 0 <= it <= 6
type Hour = Int where 0 <= it <= 23
type Hours = Int where 1 <= it <= 23
type Minutes = Int where 1 <= it <= 120
type Share = Int where 1 <= it <= 10
type Chance = Percent where it <= 40

// A tenant with no weekday has a window every day.
data Tenant {
  size: Share,
  server: Small,
  move_minutes: Minutes,
  retreat_minutes: Minutes,
  weekday: Weekday?,
  opens: Hour,
  hours: Hours,
  freeze: (Weekday, Weekday)?,
}

data Hardware { version: Small, extra_room: Share }

data World { is_required: [Bool; 4], servers: [Hardware; 4], tenants: List<Tenant> }

const a_monday = time.Date { year: 2027, month: 3, day: 1 }
const weekdays: [Str; 7] = ["Mon", "Tue", "Wed", "Thu", "Fri", "Sat", "Sun"]

fn date(days: Int) -> time.Date { a_monday.plus_days(days) else panic("that's a date") }

fn World.capacity(self, server: Int) -> Int {
  @servers[server].extra_room
    + @tenants.sum(each => if each.server == server { Int(each.size) } else { 0 })
}

fn World.file(self, days: Int) -> CampaignFile {
  CampaignFile {
    first_day: a_monday,
    last_day: date(days - 1),
    versions: List.filled_by(4, n => VersionEntry { name: "v{n}", required: @is_required[n] }),
    servers: List.filled_by(4, n => {
      ServerEntry { name: "s{n}", capacity: @capacity(n), version: "v{@servers[n].version}" }
    }),
    customers: List.filled_by(@tenants.size, n => @tenants[n].entry("c{n}")),
  }
}

fn Tenant.entry(self, name: Str) -> CustomerEntry {
  days = if @weekday is some(weekday) { weekdays[weekday] } else { "daily" }
  CustomerEntry {
    name,
    size: @size,
    server: "s{@server}",
    move_minutes: @move_minutes,
    retreat_minutes: @retreat_minutes,
    windows: ["{days} {@opens.zero_pad(2)}:00-{((@opens + @hours) % 24).zero_pad(2)}:00"],
    freezes: if @freeze is some((first, more)) {
      [FreezeEntry { from: date(first), to: date(first + more) }]
    } else {
      []
    },
  }
}

fn Tenant.may_be_offline(self, minutes_in: Minute) -> Bool {
  if @freeze is some((first, more)) and first <= minutes_in / 1440 <= first + more { return false }
  since_opening = minutes_in / 60 + 7 * 24 - @opens
  since_opening % 24 < @hours and (@weekday is none or @weekday == since_opening / 24 % 7)
}

// What the audit last saw of a customer.
data Sighting { server: Int, version: Int, is_online: Bool = true }

fn audit_customers(world: World, simulation: Simulation, edit sightings: List<Sighting>) {
  hosts = simulation.hosts.items
  for id: CustomerId, _ in simulation.campaign.customers {
    tenant = world.tenants[Int(id)]
    edit seen = sightings[Int(id)]
    expect hosts.count(host => host.stay(id) == :living) <= 1

    if hosts.find_where(host => host.stay(id) == :living) is some(server) {
      version = Int(hosts[server].version() else panic("a customer lives on a blank server"))
      expect version >= seen.version
      for skipped in seen.version + 1..version { expect not world.is_required[skipped] }
      seen = Sighting { server, version }
      continue
    }

    // An offline customer has somewhere to go back to.
    expect hosts[seen.server].rooms.has(id)
    expect hosts[seen.server].version().map(version => Int(version)) == seen.version
    if seen.is_online {
      start = simulation.now - simulation.campaign.start
      for offset in 0..tenant.move_minutes + tenant.retreat_minutes {
        expect tenant.may_be_offline(start + offset)
      }

      seen.is_online = false
    }
  }
}

fn audit_servers(world: World, simulation: Simulation) {
  for server, host in simulation.hosts.items {
    expect host.rooms.keys().sum(id => Int(world.tenants[Int(id)].size)) <= world.capacity(server)
    expect host.rooms.is_empty() or host.system is :running(_)
  }
}

fn audit(world: World, faults: Faults, seed: Int) {
  var simulation = Simulation(world.file(14).to_campaign(), faults, seed)
  var sightings = world.tenants.map(tenant => {
    Sighting { server: tenant.server, version: world.servers[tenant.server].version }
  })

  while simulation.step() {
    audit_customers(world, simulation, edit sightings)
    audit_servers(world, simulation)
  }
}

test "the rules hold after every step, whatever goes wrong" (
  world: World,
  chances: [Chance; 5],
  max_delay: Minutes,
  uptime: Hours,
  seed: Int,
) {
  set_time_limit(120s)
  faults = Faults {
    lost_message_percent: chances[0],
    repeated_message_percent: chances[1],
    delayed_message_percent: chances[2],
    max_delay_minutes: max_delay * max_delay,
    failed_move_percent: chances[3],
    failed_reinstall_percent: chances[4],
    max_overrun_percent: 50,
    hours_between_crashes: uptime,
  }

  audit(world, faults, seed)
}

// Moving one whole server at a time would always finish this campaign.
fn finishes_with_one_spare(world: World, faults: Faults = Faults {}) -> Bool {
  var file = world.file(3650)
  capacity = file.servers.map(server => server.capacity).max() else panic("there are four")
  file.servers.push(ServerEntry { name: "spare", capacity, version: "v0" })
  for edit server in file.servers { server.capacity = capacity }
  for edit customer in file.customers { customer.windows.push("Sun 10:00-14:00") }

  campaign = file.to_campaign()
  simulation.run(campaign, faults).controller.is_done(campaign)
}

test "with servers of one size, one spare is enough" (world: World, failures: Chance) {
  set_time_limit(120s)
  faults = Faults { failed_move_percent: failures, failed_reinstall_percent: failures }
  expect finishes_with_one_spare(world, faults)
}

fn tenant(
  size: Share,
  server: Small,
  weekday: Weekday? = none,
  freeze: (Weekday, Weekday)? = none,
) -> Tenant {
  Tenant { size, server, move_minutes: 1, retreat_minutes: 1, weekday, opens: 0, hours: 1, freeze }
}

test "the last spare isn't spent on parts of several servers" {
  expect finishes_with_one_spare(World {
    is_required: [false, true, false, false],
    servers: [
      Hardware { version: 1, extra_room: 1 },
      Hardware { version: 0, extra_room: 1 },
      Hardware { version: 0, extra_room: 1 },
      Hardware { version: 2, extra_room: 1 },
    ],
    tenants: [tenant(2, 0, 0, (1, 6)), tenant(2, 0), tenant(4, 0), tenant(4, 0), tenant(4, 0)]
      + [tenant(1, 1, 3, (3, 3)), tenant(5, 1), tenant(7, 1), tenant(7, 1)]
      + [tenant(3, 2, 0, (3, 4)), tenant(6, 2), tenant(7, 2)]
      + [tenant(6, 3), tenant(3, 3, 2, (2, 4))],
  })
}
