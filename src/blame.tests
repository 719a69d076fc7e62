// Checks on drawn campaigns that the right freezes are blamed, and for the right time.
import ./calendar { Freeze, Minute }
import ./campaign { CustomerId, ServerId }
import ./faults { Faults }
import ./fleet { Fleet }
import ./holdups { Holdup, Tally }
import ./planner
import ./simulation { Simulation }
import ./worlds { Diary, FrozenDays, Hardware, Tenant, Weather, World, midnight }

// The rules in NOTES.md, followed a minute at a time. Like the program, it looks at the
// controller's picture whenever a plan is made.
data Model {
  world: World,
  diaries: List<Diary>,
  holding: Map<CustomerId, Holdup> = Map(),
  tallies: Map<Holdup, Tally> = Map(),
  first_seen: List<(Minute, Holdup)> = [],
  last_losses: Map<CustomerId, Freeze> = Map(),
  reinstalls_ordered: Map<Int, Minute> = Map(),
  unplaced: List<CustomerId> = [],
}

fn Model.count(edit self, from: Minute, to: Minute) {
  for _, holdup in @holding {
    for minute in from..to {
      if minute < holdup.freeze.end { @tallies[holdup].minutes += 1 }
    }
  }
}

// Whose room goes to another is up to the planner, so this asks the real one.
fn Model.look(edit self, simulation: Simulation, before_plan: Fleet) {
  @unplaced = planner.plan(simulation.campaign, before_plan, simulation.now).unplaced
  for view in simulation.controller.fleet.servers.items {
    if view.reinstall?.order is some(order) {
      _ = @reinstalls_ordered.get_or_insert(order.number, simulation.now)
    }
  }

  before = replace(edit @holding, Map())
  for id: CustomerId, _ in simulation.campaign.customers {
    view = simulation.controller.fleet.customers[id]
    if view.move is not none { continue }
    costly = @costly_freeze(simulation, id)
    if costly is some(freeze) { @last_losses[id] = freeze }

    load = @load(simulation, view.home)
    if not is_nearly_empty(@world, view.home, load) { continue }
    holdup = match before.get(id) {
      some(ongoing) if simulation.now < ongoing.freeze.end => ongoing
      else => Holdup { customer: id, server: view.home, freeze: costly else continue }
    }

    if version_on(simulation, view.home) == 3 and not @would_be_drained(simulation, view.home) {
      continue
    }

    @holding[id] = holdup
    if not @tallies.has(holdup) { @first_seen.push((simulation.now, holdup)) }
    edit tally = @tallies.get_or_insert(holdup, Tally { lowest_load: load })
    if load < tally.lowest_load { tally.lowest_load = load }
  }
}

// The rule is about what the planner would do, so this asks the real one.
fn Model.would_be_drained(self, simulation: Simulation, server: ServerId) -> Bool {
  fleet = simulation.controller.fleet
  var thawed = copy @world
  for place, view in fleet.customers.items {
    if view.home == server { thawed.tenants[place].freezes = [] }
  }

  planner.plan(thawed.campaign(), fleet, simulation.now).trips
    .any(trip => fleet.customers[trip.customer].home == server)
}

fn is_nearly_empty(world: World, server: ServerId, load: Int) -> Bool {
  load <= world.capacity(Int(server)) * world.nearly_empty_percent / 100
}

fn version_on(simulation: Simulation, server: ServerId) -> Int? {
  Int(try simulation.controller.fleet.servers[server].version)
}

fn Model.load(self, simulation: Simulation, server: ServerId) -> Int {
  var load = 0
  for place, view in simulation.controller.fleet.customers.items {
    if view.home == server or view.move?.to == server { load += @world.tenants[place].size }
  }

  load
}

// Returns when the last of the server's one_move customers could be gone, or none if one has to
// stay.
fn Model.free_of_one_moves(self, simulation: Simulation, server: ServerId) -> Minute? {
  var latest = simulation.now
  for id: CustomerId, _ in simulation.campaign.customers {
    view = simulation.controller.fleet.customers[id]
    if view.home != server or not @world.is_one_move(Int(id)) { continue }
    tenant = @world.tenants[Int(id)]
    start = if view.move is not none {
      simulation.now
    } else {
      ready = max(view.rests_until, try @offers(simulation, id, none).min())
      if @unplaced.has(id) { return none }
      try first_minute(ready, @world.end(), at => @diaries[Int(id)].time_left(at) >= tenant.needs())
    }

    latest = max(latest, start + tenant.move_minutes)
  }

  latest
}

// The customer has left the server, which hasn't been given a version since, and isn't getting one.
fn has_left(simulation: Simulation, id: CustomerId, server: ServerId) -> Bool {
  simulation.controller.fleet.servers[server].reinstall is none
    and simulation.timeline.last_where(entry => match entry.event {
      :arrived(move) => move.customer == id and move.from == server
      :reinstalled(order) => order.server == server
      else => false
    })?.event is some(:arrived(_))
}

// Returns when each server that has room for the customer could take it. It may only be drained,
// with no upgrade, from the time that's given.
fn Model.offers(
  self,
  simulation: Simulation,
  id: CustomerId,
  drains_from: Minute?,
) -> List<Minute> {
  home = simulation.controller.fleet.customers[id].home
  current = version_on(simulation, home) else panic("a home has a version")
  var stop = min(current + 1, 3)
  while stop < 3 and not @world.is_required[stop] { stop += 1 }

  is_one_move = @world.is_one_move(Int(id))
  if is_one_move and (current == 3 or @world.is_stuck(Int(id))) { return [] }

  var offers = List<Minute>()
  for server: ServerId, _ in simulation.campaign.servers {
    load = @load(simulation, server)
    if server == home or @world.capacity(Int(server)) - load < @world.tenants[Int(id)].size {
      continue
    }

    version = version_on(simulation, server)
    if (load > 0 or version == stop) and has_left(simulation, id, server) { continue }
    is_upgrade = current < 3 and (load == 0 or version == stop)
    allowed = if is_upgrade { simulation.now } else { drains_from else continue }
    if load > 0 {
      if is_one_move and version != 3 { continue }
      if version is some(running) and current <= running <= stop { offers.push(allowed) }
    } else if version != stop {
      offers.push(max(allowed, simulation.now + @world.reinstall_time()))
    } else if simulation.controller.fleet.servers[server].reinstall?.order is some(order) {
      offers.push(max(allowed, @reinstalls_ordered[order.number] + @world.reinstall_time()))
    } else {
      offers.push(allowed)
    }
  }

  offers
}

fn Model.costly_freeze(self, simulation: Simulation, id: CustomerId) -> Freeze? {
  tenant = @world.tenants[Int(id)]
  diary = @diaries[Int(id)]
  needs = tenant.needs()
  if tenant.freezes.is_empty() { return none }

  rested = max(simulation.now, simulation.controller.fleet.customers[id].rests_until)
  drains_from = @free_of_one_moves(simulation, simulation.controller.fleet.customers[id].home)
  ready = max(rested, try @offers(simulation, id, drains_from).min())
  chance = try first_minute(ready, @world.end(), minute => diary.window_left(minute) >= needs)
  too_late = chance + min(diary.window_left(chance) - needs + 1, 1440)
  if first_minute(rested, too_late, minute => diary.time_left(minute) >= needs) is not none {
    return none
  }

  tenant.frozen_days()
    .map(((first, last)) => Freeze { start: midnight(first), end: midnight(last + 1) })
    .filter(freeze => {
      first_minute(chance, chance + needs, minute => freeze.start <= minute < freeze.end)
        is not none
    })
    .max_by(freeze => freeze.end)
}

fn Model.stranding_freeze(self, id: CustomerId) -> Freeze? {
  freeze = try @last_losses.get(id)
  needs = @world.tenants[Int(id)].needs()
  later = first_minute(freeze.end, @world.end(), at => @diaries[Int(id)].time_left(at) >= needs)
  if later is none { freeze } else { none }
}

fn first_minute(from: Minute, before: Minute, is_wanted: fn(Minute) -> Bool) -> Minute? {
  for minute in from..before {
    if is_wanted(minute) { return minute }
  }

  none
}

// However late the controller's news is, the servers bear out what it says of them.
fn expect_true_of_servers(world: World, simulation: Simulation, holdup: Holdup) {
  host = simulation.hosts[holdup.server]
  expect host.stay(holdup.customer) == :living
  expect is_nearly_empty(world, holdup.server, host.load())
  expect simulation.hosts.items.any(each => {
    not each.rooms.is_empty() and each.version() is some(version) and Int(version) < 3
  })

  size = world.tenants[Int(holdup.customer)].size
  expect simulation.hosts.items.any(other => {
    other.id != host.id and other.load() + size <= world.capacity(Int(other.id))
  })
}

fn compare_with_model(world: World, faults: Faults, seed: Int) {
  var simulation = Simulation(world.campaign(), faults, seed)
  var model = Model { world, diaries: world.diaries() }
  var checked_at: Minute? = none
  loop {
    before = copy simulation.controller.fleet
    if not simulation.step() { break }
    if checked_at == simulation.controller.holdups.checked_at { continue }
    model.count(checked_at else simulation.now, simulation.now)
    model.look(simulation, before)
    checked_at = simulation.now
    for _, holdup in model.holding {
      if model.first_seen.has((simulation.now, holdup)) {
        expect_true_of_servers(world, simulation, holdup)
      }
    }
  }

  model.count(checked_at else simulation.now, simulation.now)
  expect simulation.tallies() == model.tallies
  expect model.first_seen == simulation.timeline.filter_map(entry => {
    if entry.event is :tied_up(holdup) { (entry.at, holdup) } else { none }
  })

  for id: CustomerId, _ in simulation.campaign.customers {
    expect simulation.controller.holdups.stranding_freeze(simulation.campaign, id)
      == model.stranding_freeze(id)
  }

  // Nobody is blamed for a freeze and then leaves before it's over.
  for (at, holdup) in model.first_seen {
    expect not simulation.timeline.any(entry => {
      entry.event is :move_started(move, _, _)
        and move.customer == holdup.customer
        and at <= entry.at < holdup.freeze.end
    })
  }
}

test "just the freezes that tie up machines are named, for the right time" (world: World) {
  set_time_limit(120s)
  compare_with_model(world, Faults {}, 1)
}

test "under any faults, just the freezes that tie up machines are named, for the right time" (
  world: World,
  weather: Weather,
  seed: Int,
) {
  set_time_limit(120s)
  compare_with_model(world, weather.faults(), seed)
}

// The model would agree with a controller that seldom looked.
test "freezes are checked every midnight, and whenever a customer or a server settles" (
  world: World,
) {
  set_time_limit(120s)
  var simulation = Simulation(world.campaign(), Faults {}, 1)
  var checks = Set<Minute>()
  while simulation.step() { checks.add(simulation.controller.holdups.checked_at) }

  for at in world.start()..simulation.now by 1440 { expect checks.has(at) }
  for entry in simulation.timeline {
    if entry.event is :released(_) | :reinstalled(_) and entry.at < simulation.now {
      expect checks.has(entry.at)
    }
  }
}

fn first_departure(simulation: Simulation) -> Minute? {
  simulation.timeline.first_where(entry => {
    entry.event is :move_started(move, _, _) and Int(move.customer) == 0
  })?.at
}

// This doesn't use the model. It runs the campaign again, without the first customer's freezes.
fn departure_without_freezes(world: World) -> Minute? {
  var thawed = copy world
  thawed.tenants[0].freezes = []
  first_departure(simulation.run(thawed.campaign()))
}

fn would_have_left_sooner(world: World) -> Bool {
  could = departure_without_freezes(world) else return false
  did = first_departure(simulation.run(world.campaign())) else return true
  did - could >= min(world.diary(world.tenants[0]).window_left(could), 1440)
}

fn is_anyone_blamed(world: World) -> Bool {
  not simulation.run(world.campaign()).tallies().is_empty()
}

test "a lone customer is blamed just if it would have left in an earlier window" (
  surroundings: World,
  tenant: Tenant,
) {
  set_time_limit(120s)
  world = World {
    ..surroundings,
    nearly_empty_percent: 100,
    is_required: [false; 4],
    tenants: [tenant],
  }

  expect is_anyone_blamed(world) == would_have_left_sooner(world)
}

type Anchor = behind_required_version | too_large | no_window | has_rival

// The first customer shares a server with a one_move customer that can't leave. Another server is
// in use on the same version, by a customer that can't either.
test "beside a one_move customer that stays, nobody is blamed who wouldn't have left anyway" (
  surroundings: World,
  tenant: Tenant,
  anchor: Anchor,
) {
  set_time_limit(120s)
  always = Tenant { ..tenant, server: 0, size: 1, periods: [:all_day(:daily)], freezes: [] }
  never_free = Tenant {
    ..always,
    move_minutes: 60,
    periods: [:timed(:daily, (0, 0), (1, 0), none)],
  }

  neighbor = match anchor {
    :behind_required_version => always
    :too_large => Tenant { ..always, size: 10 }
    :has_rival => Tenant { ..always, size: 9 }
    :no_window => never_free
  }

  var world = World {
    ..surroundings,
    nearly_empty_percent: 100,
    tenants: [Tenant { ..tenant, server: 0 }, neighbor, Tenant { ..never_free, server: 1 }],
    one_moves: [false, true, false, true],
  }

  world.is_required[2] = anchor is :behind_required_version
  for server in [0, 1] { world.servers[server].version = 1 }
  for server in [2, 3] {
    world.servers[server].extra_room = min(world.servers[server].extra_room, 9)
  }

  // The spares have room for just one of the two neighbors, and none for the first customer.
  if anchor is :has_rival {
    world.tenants[0].size = 10
    world.tenants.push(neighbor)
    for server, room in [1, 10, 9, 8] { world.servers[server].extra_room = room }
  }

  is_blamed =
    simulation.run(world.campaign()).tallies().any((holdup, _) => Int(holdup.customer) == 0)
  if is_blamed { expect departure_without_freezes(world) is not none }
}

// The neighbor is too large for the spares, so its only way forward is the first customer's
// machine.
fn with_neighbor(surroundings: World, tenant: Tenant, neighbor: Tenant) -> World {
  var world = World {
    ..surroundings,
    nearly_empty_percent: 100,
    tenants: [
      Tenant { ..tenant, server: 0, size: 2 },
      Tenant { ..neighbor, server: 1, size: 10, freezes: [] },
    ],
  }

  for server, room in [9, 1, 2, 2] { world.servers[server].extra_room = room }
  world
}

test "on any version, a customer is blamed if a freeze takes the window of its drain" (
  surroundings: World,
  tenant: Tenant,
  neighbor: Tenant,
) {
  set_time_limit(120s)
  world = with_neighbor(surroundings, tenant, neighbor)
  could = departure_without_freezes(world) else return
  diary = world.diary(tenant)
  too_late = could + min(diary.window_left(could), 1440)
  if first_minute(could, too_late, at => diary.time_left(at) >= tenant.needs()) is none {
    expect is_anyone_blamed(world)
  }
}

// The customer could still move on Monday at 00:00, but the neighbor's last window closes then.
// NOTES.md has this as a rule.
test "a freeze isn't blamed for a delay within a window, even one that leaves a neighbor behind" {
  tenant = Tenant {
    size: 1,
    server: 0,
    move_minutes: 1,
    retreat_minutes: 1,
    periods: [:timed(:daily, (16, 0), (8, 2), none)],
    freezes: [FrozenDays { first: 6, more: 0 }],
  }

  outdated = Hardware { version: 0, extra_room: 1 }
  surroundings = World {
    first_day: 6,
    more_days: 1,
    is_required: [false; 4],
    servers: [Hardware { version: 3, extra_room: 1 }, outdated, outdated, outdated],
    tenants: [],
  }

  world = with_neighbor(surroundings, tenant, Tenant { ..tenant, periods: [:all_day(:from(6, 0))] })
  expect would_have_left_sooner(world) and not is_anyone_blamed(world)
}
