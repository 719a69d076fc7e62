// Decides who should move where in the coming week, and which empty servers to reinstall for them.
//
// Empty machines are what a campaign runs short of, so room goes first to the customers of the
// servers that are closest to empty. If that leaves someone without room, servers are drained into
// the gaps on others. A bad plan can slow a campaign down, but it can't break a rule, since the
// servers check every order.
import ./calendar { Minute, week }
import ./campaign { Campaign, CustomerId, ServerId, VersionId }
import ./fleet { Fleet, Loads }
import ./protocol { Move }

pub data Trip { customer: CustomerId, to: ServerId, start: Minute }

// `unplaced` has the customers that could move this week, but weren't booked for an upgrade. Each
// either found no room for one, or already has the last version and needs none.
pub data Plan {
  trips: List<Trip>,
  reinstalls: List<(ServerId, VersionId)>,
  unplaced: List<CustomerId>,
}

// The versions from `oldest` to `newest`.
data Versions { oldest: VersionId, newest: VersionId }

// A customer that could start to move within a week, to `oldest_allowed` or a later version.
data Traveler {
  id: CustomerId,
  size: Int,
  version: VersionId,
  oldest_allowed: VersionId,
  start: Minute,
  former_homes: [ServerId],
}

// How soon all of a server's customers could move, if they had room. `not_in_time` means that one
// of them can't move before the campaign ends, or may not move at all.
type Outlook = this_week | later | not_in_time

// The customers of one server that aren't already moving. `hosts_one_move` counts those that are.
data Group {
  server: ServerId,
  travelers: List<Traveler> = [],
  load: Int = 0,
  outlook: Outlook = :this_week,
  hosts_one_move: Bool = false,
}

// A spare is empty, and may be given any version. The next spare has room set aside elsewhere for
// all of its customers. A server is draining if it has to make room for somebody that's waiting.
type Role = spare | occupied | receiving | next_spare | draining

// A server as the plan so far would leave it. Room isn't counted as free until its customer has
// really left. A server is ready unless a reinstall is planned or under way.
data Slot { version: VersionId?, free: Int, role: Role, is_ready: Bool }

type Slots = SideTable<ServerId, Slot>

// Whether a server is a spare, whether it needs a reinstall, and its free room. So the fullest
// server is the cheapest, and a spare is the last resort.
type Cost = (Bool, Bool, Int)

// A plan in which just the upgrades are booked. Its groups hold the travelers that are left.
data Draft { slots: Slots, ranked_groups: List<Group>, trips: List<Trip> }

pub fn plan(campaign: Campaign, fleet: Fleet, now: Minute) -> Plan {
  draft = Draft(campaign, fleet, now)
  var slots = take draft.slots, trips = take draft.trips
  trips.append(book_drains(campaign, edit slots, draft.ranked_groups))

  // A customer whose window is open waits for its server's reinstall only if it has time to.
  for edit trip in trips {
    if trip.start > now or slots[trip.to].is_ready { continue }
    match start_after_reinstall(campaign, fleet, trip, now) {
      some(start) => trip.start = start
      none => rebook_onto_ready_server(campaign, fleet, edit slots, edit trip)
    }
  }

  unplaced = draft.ranked_groups.flat_map(group => group.travelers.map(traveler => traveler.id))
  Plan { trips, reinstalls: find_reinstalls(campaign, fleet, slots), unplaced }
}

// Returns each of the servers that the plan would move anyone off, if nobody there had a freeze.
// Their customers take no part in the upgrades, so those are only booked once.
pub fn drained_without_freezes(
  campaign: Campaign,
  fleet: Fleet,
  servers: [ServerId],
  now: Minute,
) -> List<ServerId> {
  require servers.all(server => fleet.servers[server].version == campaign.target())

  if servers.is_empty() { return [] }
  draft = Draft(campaign, fleet, now)
  if waiting_sizes(campaign, draft.ranked_groups).is_empty() { return [] }

  var thawed = copy campaign
  for edit customer in thawed.customers { customer.calendar.freezes = [] }
  thawed_by_server = find_groups(thawed, fleet, now)
  servers.filter(server => {
    var slots = copy draft.slots
    groups = draft.ranked_groups.map(group => if group.server == server {
      thawed_by_server[server]
    } else {
      group
    })

    book_drains(campaign, edit slots, ranked(groups))
      .any(trip => fleet.customers[trip.customer].home == server)
  })
}

fn Draft.new(campaign: Campaign, fleet: Fleet, now: Minute) -> Draft {
  loads = fleet.loads(campaign)
  var slots = find_slots(campaign, fleet, loads)
  by_server = find_groups(campaign, fleet, now)
  var ranked_groups = ranked(take by_server.items)
  var trips = book_whole_server(campaign, fleet, loads, edit slots, edit ranked_groups)
  trips.append(book_upgrades(campaign, edit slots, edit ranked_groups))
  Draft { slots, ranked_groups, trips }
}

// Puts the groups in the order in which they get room: the soonest to empty, then the lightest.
fn ranked(take groups: List<Group>) -> List<Group> {
  groups.sort_by(group => (Int(group.outlook), group.load, Int(group.server)))
  groups
}

fn find_slots(campaign: Campaign, fleet: Fleet, loads: Loads) -> Slots {
  var slots = Slots.new()
  for id: ServerId, machine in campaign.servers {
    view = fleet.servers[id]
    role: Role = if loads[id] == 0 and view.reinstall is none { :spare } else { :occupied }
    slots.push(Slot {
      version: view.version,
      free: machine.capacity - loads[id],
      role,
      is_ready: view.reinstall is none,
    })
  }

  for view in fleet.customers.items {
    if view.move is some(move) { slots[move.to].role = :receiving }
  }

  slots
}

fn find_groups(campaign: Campaign, fleet: Fleet, now: Minute) -> SideTable<ServerId, Group> {
  var groups = SideTable<ServerId, Group>.new()
  for id: ServerId, _ in campaign.servers { groups.push(Group { server: id }) }

  for id: CustomerId, customer in campaign.customers {
    view = fleet.customers[id]
    edit group = groups[view.home]
    if customer.is_one_move { group.hosts_one_move = true }
    if view.move is not none { continue }

    group.load += customer.size
    version = fleet.version_of(id)
    oldest_allowed = campaign.oldest_allowed(customer, version) else {
      group.outlook = :not_in_time
      continue
    }

    earliest = max(now, view.rests_until)
    match campaign.next_start(customer, earliest) {
      some(start) if start <= earliest + week => {
        group.travelers.push(Traveler {
          id,
          size: customer.size,
          version,
          oldest_allowed,
          start,
          former_homes: view.former_homes,
        })
      }
      some(_) => if group.outlook is :this_week { group.outlook = :later }
      none => group.outlook = :not_in_time
    }
  }

  // Large customers are the hardest to fit, so they choose first.
  for edit group in groups.items { group.travelers.sort_by(traveler => -traveler.size) }
  groups
}

// Sets room aside on one server for everyone on another, and closes that one to arrivals. This
// means that there's always another empty machine to come. Without it, the last spare could be
// filled from several servers without emptying any, and leave the free room in gaps that are all
// too small to use.
fn book_whole_server(
  campaign: Campaign,
  fleet: Fleet,
  loads: Loads,
  edit slots: Slots,
  edit groups: List<Group>,
) -> List<Trip> {
  moves = fleet.customers.items.filter_map(view => view.move)
  for edit group in groups {
    from = group.server
    version = fleet.servers[from].version else continue
    if loads[from] == 0 or version == campaign.target() or group.outlook is :not_in_time {
      continue
    }

    // A customer that's on its way to some other server may yet come back, so it needs room too.
    // Former homes don't matter here, since none can have the next stop without a reinstall.
    leaving = moves.filter(move => move.from == from)
    versions = only(campaign.next_stop(version))
    to = cheapest_server(campaign, server => {
      slots[server].cost(loads[from] - room_held(campaign, leaving, server), versions)
    }) else continue

    slots[to].set_aside(loads[from] - room_held(campaign, leaving, to), versions)
    slots[from].role = :next_spare
    travelers = replace(edit group.travelers, [])
    return travelers.map(traveler => Trip { customer: traveler.id, to, start: traveler.start })
  }

  []
}

// Returns the room that the server already holds for these moves.
fn room_held(campaign: Campaign, moves: [Move], server: ServerId) -> Int {
  moves.sum(move => if move.to == server { Int(campaign.customers[move.customer].size) } else { 0 })
}

// Books as many travelers as fit onto their next version, and removes those from their groups.
fn book_upgrades(campaign: Campaign, edit slots: Slots, edit groups: List<Group>) -> List<Trip> {
  var trips = List<Trip>()
  for edit group in groups {
    group.travelers.retain(traveler => {
      stop = campaign.next_stop(traveler.version)
      if stop == traveler.version { return true }
      trips.push(book(campaign, edit slots, traveler, only(stop)) else return true)
      false
    })
  }

  trips
}

// Drains enough servers to make room for the travelers that are still waiting for an upgrade. A
// drain costs its customer an outage and is no upgrade, so none is booked for any other reason.
fn book_drains(campaign: Campaign, edit slots: Slots, groups: [Group]) -> List<Trip> {
  waiting = waiting_sizes(campaign, groups)
  smallest = waiting.min() else return []

  var trips = List<Trip>(), shortfall = waiting.sum()
  for group in groups {
    if shortfall <= 0 { break }
    capacity = campaign.servers[group.server].capacity
    if group.outlook is not :this_week
        or slots[group.server].role is :receiving
        or capacity < smallest {
      continue
    }

    booked = drain(campaign, edit slots, group) else continue
    shortfall -= capacity

    // A later plan may give a one_move customer's room away, or its move may fail. So its neighbors
    // have their room set aside, but stay until it has gone.
    if not group.hosts_one_move { trips.append(booked) }
  }

  trips
}

fn waiting_sizes(campaign: Campaign, groups: [Group]) -> List<Int> {
  groups
    .flat_map(group => group.travelers.filter(traveler => traveler.version != campaign.target()))
    .map(traveler => traveler.size)
}

// Books all of the group's travelers onto other servers, or none of them.
fn drain(campaign: Campaign, edit slots: Slots, group: Group) -> List<Trip>? {
  var trial = copy slots, trips = List<Trip>()
  trial[group.server].role = :draining
  for traveler in group.travelers {
    newest = campaign.next_stop(traveler.version)
    versions = Versions { oldest: traveler.oldest_allowed, newest }
    trips.push(try book(campaign, edit trial, traveler, versions))
  }

  slots = trial
  trips
}

// Returns when the reinstall of the trip's server is due, if the move and its retreat would then
// still fit the window that's open. The controller plans again at a trip's start, so nobody waits
// for a reinstall that's overdue.
fn start_after_reinstall(campaign: Campaign, fleet: Fleet, trip: Trip, now: Minute) -> Minute? {
  customer = campaign.customers[trip.customer]
  due = fleet.servers[trip.to].reinstall?.due else (now + campaign.reinstall_minutes)
  window_end = customer.calendar.closes_at(now, campaign.end)
  if now < due and due + customer.minutes_needed() <= window_end { due } else { none }
}

// This comes after all the bookings, so it only takes room that nobody else is due to get. If
// there's none, the trip stays as it is.
fn rebook_onto_ready_server(campaign: Campaign, fleet: Fleet, edit slots: Slots, edit trip: Trip) {
  to = find_ready_room(campaign, fleet, slots, trip) else return
  size = campaign.customers[trip.customer].size
  slots[trip.to].free += size
  slots[to].free -= size
  trip.to = to
}

// Returns the fullest ready server that could take the place of the trip's. A spare, or the next
// one, is the last resort.
fn find_ready_room(campaign: Campaign, fleet: Fleet, slots: Slots, trip: Trip) -> ServerId? {
  var candidates = List<ServerId>()
  for id: ServerId, _ in campaign.servers {
    slot = slots[id]
    if slot.is_ready
        and slot.version == slots[trip.to].version
        and slot.role is not :draining
        and slot.free >= campaign.customers[trip.customer].size
        and not fleet.customers[trip.customer].former_homes.has(id) {
      candidates.push(id)
    }
  }

  candidates.min_by(id => (slots[id].role is :spare | :next_spare, slots[id].free))
}

// A spare is only reinstalled if somebody is still booked onto it, or every customer has arrived.
fn find_reinstalls(campaign: Campaign, fleet: Fleet, slots: Slots) -> List<(ServerId, VersionId)> {
  has_everyone_arrived = fleet.has_everyone_arrived(campaign)
  var reinstalls = List<(ServerId, VersionId)>()
  for id: ServerId, machine in campaign.servers {
    slot = slots[id]
    version = if has_everyone_arrived and slot.role is :spare {
      campaign.target()
    } else if slot.free < machine.capacity {
      slot.version else continue
    } else {
      continue
    }

    if fleet.servers[id].version != version { reinstalls.push((id, version)) }
  }

  reinstalls
}

// Books the traveler onto a server with one of the versions. A former home only counts if it's
// reinstalled first.
fn book(campaign: Campaign, edit slots: Slots, traveler: Traveler, versions: Versions) -> Trip? {
  to = try cheapest_server(campaign, server => {
    slot = slots[server]
    cost = try slot.cost(traveler.size, versions)
    if slot.is_ready and slot.runs_one_of(versions) and traveler.former_homes.has(server) {
      return none
    }

    cost
  })

  slots[to].set_aside(traveler.size, versions)
  Trip { customer: traveler.id, to, start: traveler.start }
}

// A tie goes to the first. A server with no cost can't be used.
fn cheapest_server(campaign: Campaign, cost_of: fn(ServerId) -> Cost?) -> ServerId? {
  var best: (ServerId, Cost)? = none
  for id: ServerId, _ in campaign.servers {
    cost = cost_of(id) else continue
    if best is not some((_, lowest)) or cost < lowest { best = (id, cost) }
  }

  (try best).0
}

// Returns none unless the server is open to arrivals, has the room, and runs one of the versions or
// is a spare.
fn Slot.cost(self, room: Int, versions: Versions) -> Cost? {
  if @free < room or @role is :next_spare | :draining { return none }
  needs_reinstall = not @runs_one_of(versions)
  if needs_reinstall and @role is not :spare { return none }
  (@role is :spare, needs_reinstall, @free)
}

// A spare that runs none of the versions is given the newest.
fn Slot.set_aside(edit self, room: Int, versions: Versions) {
  if not @runs_one_of(versions) {
    @version = versions.newest
    @is_ready = false
  }

  @free -= room
  @role = :receiving
}

fn Slot.runs_one_of(self, versions: Versions) -> Bool {
  @version is some(version) and versions.oldest <= version <= versions.newest
}

fn only(version: VersionId) -> Versions { Versions { oldest: version, newest: version } }
