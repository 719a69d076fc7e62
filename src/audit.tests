// Runs generated campaigns under heavy faults, and checks the rules from outside the nodes. The
// checks are written from the spec, and read the generated values instead of the Campaign.
import ./campaign { CustomerId, ServerId, VersionId }
import ./campaign_file { ServerEntry }
import ./faults { Faults }
import ./fleet { Fleet }
import ./planner { Plan, Trip }
import ./simulation { Simulation }
import ./worlds {
  Chance, Days, Diary, FrozenDays, Hardware, Share, Small, Tenant, Weather, Weekday, World, date,
}

// What the audit last saw of a customer.
data Sighting { server: Int, version: Int, is_online: Bool = true }

fn audit_customers(
  world: World,
  diaries: [Diary],
  simulation: Simulation,
  edit sightings: List<Sighting>,
) {
  hosts = simulation.hosts.items
  for id: CustomerId, _ in simulation.campaign.customers {
    tenant = world.tenants[Int(id)]
    edit seen = sightings[Int(id)]
    expect hosts.count(host => host.stay(id) == :living) <= 1

    if hosts.find_where(host => host.stay(id) == :living) is some(server) {
      version = Int(hosts[server].version() else panic("a customer lives on a blank server"))
      expect version >= seen.version
      for skipped in seen.version + 1..version { expect not world.is_required[skipped] }
      if world.is_one_move(Int(id)) and server != seen.server { expect version == 3 }
      seen = Sighting { server, version }
      continue
    }

    // An offline customer has somewhere to go back to.
    expect hosts[seen.server].rooms.has(id)
    expect hosts[seen.server].version().map(version => Int(version)) == seen.version
    if seen.is_online {
      expect diaries[Int(id)].time_left(simulation.now) >= tenant.needs()
      if world.is_one_move(Int(id)) { expect seen.version < 3 and not world.is_stuck(Int(id)) }
      seen.is_online = false
    }
  }
}

fn audit_servers(world: World, simulation: Simulation) {
  for server, host in simulation.hosts.items {
    expect host.rooms.keys().sum(id => Int(world.tenants[Int(id)].size)) <= world.capacity(server)
    expect host.rooms.is_empty() or host.system is :running(_)
  }
}

fn planned_version(fleet: Fleet, plan: Plan, trip: Trip) -> VersionId {
  plan.reinstalls.first_where(each => each.0 == trip.to)?.1
    else fleet.servers[trip.to].version
    else panic("a blank server is booked")
}

fn is_upgrade(world: World, from: Int, to: Int) -> Bool {
  from < to and (to == 3 or world.is_required[to])
}

// Every move of a one_move customer that's ordered is to the last version, from an older one.
// Nobody is sent short of its next stop until each one_move customer has left its server.
fn audit_plan(world: World, simulation: Simulation) {
  fleet = simulation.controller.fleet
  plan = planner.plan(simulation.campaign, fleet, simulation.now)
  for trip in plan.trips {
    from = Int(fleet.version_of(trip.customer))
    to = planned_version(fleet, plan, trip)
    if world.is_one_move(Int(trip.customer)) { expect from < 3 and Int(to) == 3 }
    if is_upgrade(world, from, Int(to)) { continue }

    for neighbor, view in fleet.customers.items {
      if view.home == fleet.customers[trip.customer].home { expect not world.is_one_move(neighbor) }
    }
  }
}

fn audit(world: World, faults: Faults, seed: Int) {
  var simulation = Simulation(world.campaign(), faults, seed)
  diaries = world.diaries()
  var sightings = world.tenants.map(tenant => {
    Sighting { server: tenant.server, version: world.servers[tenant.server].version }
  })

  while simulation.step() {
    audit_customers(world, diaries, simulation, edit sightings)
    audit_servers(world, simulation)
  }

  // The planner keeps the rules too, so no server has had to turn a customer away.
  for host in simulation.hosts.items { expect not host.verdicts.values().has(:failed(:refused)) }
}

test "the rules hold after every step, whatever goes wrong" (
  world: World,
  weather: Weather,
  seed: Int,
) {
  set_time_limit(120s)
  audit(world, weather.faults(), seed)
}

test "no plan moves a one_move customer to make room, or others off a server that it stays on" (
  surroundings: World,
  one_moves: [Bool; 4],
  weather: Weather?,
  seed: Int,
) {
  set_time_limit(120s)
  world = World { ..surroundings, one_moves }
  var simulation = Simulation(world.campaign(), weather?.faults() else Faults {}, seed)
  while simulation.step() {
    if simulation.controller.holdups.checked_at == simulation.now { audit_plan(world, simulation) }
  }
}

// A plan's promise of room doesn't count here. Only where the customers end up does.
test "no one_move customer is left on a server after somebody was drained off it" (
  surroundings: World,
  tenants: [Tenant; 5],
  one_move: Small,
  weather: Weather?,
  seed: Int,
) {
  set_time_limit(120s)
  var one_moves = [false; 4]
  one_moves[one_move] = true
  world = World { ..surroundings, tenants: copy tenants[..], one_moves }
  ended = simulation.run(world.campaign(), weather?.faults() else Faults {}, seed)
  var homes = world.tenants.map(tenant => Int(tenant.server)), passed_over = Set<Int>()
  for entry in ended.timeline {
    if entry.event is :arrived(move) {
      homes[Int(move.customer)] = Int(move.to)
      _ = passed_over.swap_remove(Int(move.customer))
    }

    :move_started(move, from, _) = entry.event else continue
    if is_upgrade(world, Int(from), Int(move.version)) { continue }
    for neighbor, home in homes {
      if home == Int(move.from) and world.is_one_move(neighbor) { passed_over.add(neighbor) }
    }
  }

  expect passed_over.is_empty()
}

test "a customer's calendar permits just the minutes that its file does" (
  world: World,
  tenant: Tenant,
) {
  set_time_limit(120s)
  campaign = World { ..world, tenants: [tenant] }.campaign()
  expect (campaign.start, campaign.end) == (world.start(), world.end())

  calendar = campaign.customers[0].calendar
  diary = world.diary(tenant)
  for now in campaign.start..campaign.end {
    expect calendar.fits(now, 1) == (diary.time_left(now) > 0)
  }
}

// The campaign's only customer is online, and a server on its next version has room for it.
fn has_room_waiting(world: World, simulation: Simulation) -> Bool {
  if world.is_stuck(0) { return false }
  hosts = simulation.hosts.items
  id = CustomerId.at(simulation.campaign.customers, 0)
  home = hosts.first_where(host => host.stay(id) == :living) else return false
  var stop = Int(home.version() else panic("a customer lives on a blank server")) + 1
  while stop < 3 and not world.is_required[stop] { stop += 1 }

  hosts.any(host => {
    host.version().map(version => Int(version)) == stop
      and world.capacity(Int(host.id)) >= world.tenants[0].size
  })
}

test "without faults, a lone customer passes up no minute at which it could move on" (
  surroundings: World,
  tenant: Tenant,
) {
  set_time_limit(120s)
  world = World { ..surroundings, tenants: [tenant] }
  diary = world.diary(tenant)
  var simulation = Simulation(world.campaign(), Faults {}, 1), is_running = true
  while is_running {
    since = simulation.now
    could_move = has_room_waiting(world, simulation)
    is_running = simulation.step()
    if not could_move { continue }
    for minute in since..simulation.now { expect diary.time_left(minute) < tenant.needs() }
  }
}

// Nobody is booked to wait for a reinstall that outlasts its open window, while a ready server on
// that version has room that's due to nobody. Room may be due to a customer that isn't booked yet,
// as may a whole server, so this only judges plans that find everybody an upgrade.
fn audit_waits(world: World, diaries: [Diary], simulation: Simulation) {
  fleet = simulation.controller.fleet
  now = simulation.now
  plan = planner.plan(simulation.campaign, fleet, now)
  var loads = fleet.loads(simulation.campaign)
  for id: CustomerId, customer in simulation.campaign.customers {
    if fleet.customers[id].move is none and Int(fleet.version_of(id)) == 3 { continue }
    trip = plan.trips.first_where(each => each.customer == id) else return
    to = planned_version(fleet, plan, trip)
    if not is_upgrade(world, Int(fleet.version_of(id)), Int(to)) { return }
    loads[trip.to] += customer.size
  }

  for trip in plan.trips {
    tenant = world.tenants[Int(trip.customer)]
    ready = if not plan.reinstalls.any(each => each.0 == trip.to) {
      fleet.servers[trip.to].reinstall?.due else continue
    } else {
      now + world.reinstall_time()
    }

    time_left = diaries[Int(trip.customer)].time_left(now)
    if now < fleet.customers[trip.customer].rests_until or time_left < tenant.needs() { continue }
    if time_left - max(ready - now, 0) >= tenant.needs() { continue }

    for server: ServerId, _ in simulation.campaign.servers {
      view = fleet.servers[server]
      is_ready = view.reinstall is none and not plan.reinstalls.any(each => each.0 == server)
      if is_ready and view.version == planned_version(fleet, plan, trip) {
        expect loads[server] + tenant.size > world.capacity(Int(server))
      }
    }
  }
}

// Drawn campaigns seldom have two spares, or a window that closes during a reinstall.
test "no plan lets a window go by for a reinstall, beside ready room that nobody is due to get" (
  surroundings: World,
  guests: [(Share, Bool, Small); 4],
  weather: Weather?,
  seed: Int,
) {
  set_time_limit(120s)
  var world = World {
    ..surroundings,
    tenants: guests[..].map(((size, is_second, hour)) => Tenant {
      ..tenant(size, if is_second { 1 } else { 0 }),
      periods: [:timed(:daily, (hour, 0), (1, 0), none)],
    }),
  }

  for spare in [2, 3] { world.servers[spare].extra_room = 10 }
  diaries = world.diaries()
  var simulation = Simulation(world.campaign(), weather?.faults() else Faults {}, seed)
  while simulation.step() {
    if simulation.controller.holdups.checked_at == simulation.now {
      audit_waits(world, diaries, simulation)
    }
  }
}

// Moving one whole server at a time would always finish this campaign, unless someone is stuck.
fn finishes_with_one_spare(world: World, faults: Faults = Faults {}) -> Bool {
  var file = world.file()
  file.last_day = date(3650)
  capacity = file.servers.map(server => server.capacity).max() else panic("there are four")
  file.servers.push(ServerEntry { name: "spare", capacity, version: "v0" })
  for edit server in file.servers { server.capacity = capacity }
  for edit customer in file.customers { customer.windows.push("Sun 10:00-14:00") }

  campaign = file.to_campaign()
  simulation.run(campaign, faults).is_finished()
}

test "with servers of one size, one spare is enough" (world: World, failures: Chance) {
  set_time_limit(120s)
  faults = Faults { failed_move_percent: failures, failed_reinstall_percent: failures }
  expect finishes_with_one_spare(World { ..world, one_moves: none }, faults)

  is_anyone_stuck = List.filled_by(world.tenants.size, n => world.is_stuck(n)).has(true)
  expect finishes_with_one_spare(world, faults) == not is_anyone_stuck
}

fn tenant(
  size: Share,
  server: Small,
  weekday: Weekday? = none,
  freeze: (Weekday, Weekday)? = none,
) -> Tenant {
  days: Days = if weekday is some(day) { :from(day, 0) } else { :daily }
  Tenant {
    size,
    server,
    move_minutes: 1,
    retreat_minutes: 1,
    periods: [:timed(days, (0, 0), (1, 0), none)],
    freezes: if freeze is some((first, more)) { [FrozenDays { first, more }] } else { [] },
  }
}

test "the last spare isn't spent on parts of several servers" {
  expect finishes_with_one_spare(World {
    is_required: [false, true, false, false],
    servers: [
      Hardware { version: 1, extra_room: 1 },
      Hardware { version: 0, extra_room: 1 },
      Hardware { version: 0, extra_room: 1 },
      Hardware { version: 2, extra_room: 1 },
    ],
    tenants: [tenant(2, 0, 0, (1, 6)), tenant(2, 0), tenant(4, 0), tenant(4, 0), tenant(4, 0)]
      + [tenant(1, 1, 3, (3, 3)), tenant(5, 1), tenant(7, 1), tenant(7, 1)]
      + [tenant(3, 2, 0, (3, 4)), tenant(6, 2), tenant(7, 2)]
      + [tenant(6, 3), tenant(3, 3, 2, (2, 4))],
  })
}
