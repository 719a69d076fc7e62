// How the campaign stood when it ended. This asks the servers, and not the controller, which may
// not have heard the latest news.
import unicode
import ./calendar { Minute }
import ./campaign { CustomerId, ServerId, VersionId }
import ./narration { duration, freeze_dates, timestamp }
import ./protocol { Move }
import ./simulation { Simulation }

pub fn summarize(simulation: Simulation) -> Text {
  [
    outcome(simulation),
    pools(simulation),
    work_done(simulation),
    overruns(simulation),
    left_behind(simulation),
    tied_up_machines(simulation),
  ]
    .filter(section => not section.is_empty())
    .join("\n")
}

fn section(title: Str, rows: [List<Text>], alignments: [unicode.Align] = []) -> Text {
  if rows.is_empty() { return "" }
  lines = unicode.format_table(rows, alignments).lines().map(line => "  {line}\n")
  "{title}:\n{lines.join("")}"
}

fn outcome(simulation: Simulation) -> Text {
  campaign = simulation.campaign
  when = timestamp(campaign, simulation.now)
  if simulation.is_finished() {
    "The campaign finished on {when}, after {duration(simulation.now - campaign.start)}.\n"
  } else {
    "The campaign was unfinished when its time ran out on {when}.\n"
  }
}

fn pools(simulation: Simulation) -> Text {
  var rows: List<List<Text>> = [["version", "servers", "customers", "used", "capacity"]]
  for id: VersionId, version in simulation.campaign.versions {
    if pool_row(simulation, version.name, id) is some(row) { rows.push(row) }
  }

  if pool_row(simulation, "(none)", none) is some(row) { rows.push(row) }
  section("Pools", rows, [:left, :right, :right, :right, :right])
}

fn pool_row(simulation: Simulation, name: Str, version: VersionId?) -> List<Text>? {
  hosts = simulation.hosts.items.filter(host => host.version() == version)
  if hosts.is_empty() { return none }
  online = hosts.sum(host => host.rooms.count((_, room) => room.stay is :living))
  used = hosts.sum(host => host.load())
  [name, "{hosts.size}", "{online}", "{used}", "{hosts.sum(host => Int(host.capacity))}"]
}

fn work_done(simulation: Simulation) -> Text {
  timeline = simulation.timeline
  arrived = timeline.count(entry => entry.event is :arrived(_))
  retreated = timeline.count(entry => entry.event is :retreat_started(_, _))
  canceled = timeline.count(entry => entry.event is :move_canceled(_))
  reinstalled = timeline.count(entry => entry.event is :reinstalled(_))
  failed = timeline.count(entry => entry.event is :reinstall_failed(_, _))
  crashes = timeline.count(entry => entry.event is :crashed(_))
  traffic = simulation.network.traffic
  section("Work", [
    ["moves", "{arrived} arrived, {retreated} retreated, {canceled} canceled"],
    ["reinstalls", "{reinstalled} done, {failed} failed"],
    ["crashes", "{crashes}"],
    [
      "messages",
      "{traffic.sent} sent, {traffic.lost} lost, {traffic.delayed} delayed, {traffic.repeated} repeated",
    ],
  ])
}

// Lists the times that faults kept a customer offline after its window had closed.
fn overruns(simulation: Simulation) -> Text {
  campaign = simulation.campaign
  var window_ends = Map<Move, Minute>(), back_online = Map<Move, Minute>()
  for entry in simulation.timeline {
    if entry.event is :move_started(move, _, window_end) { window_ends[move] = window_end }
    if entry.event is :arrived(move) | :returned(move) { back_online[move] = entry.at }
  }

  section("Offline past the end of a window", window_ends.filter_map((move, window_end) => {
    excess = (back_online.get(move) else simulation.now) - window_end
    if excess <= 0 { return none }
    name = campaign.customers[move.customer].name
    [name, "{duration(excess)} past {timestamp(campaign, window_end)}"]
  }))
}

fn left_behind(simulation: Simulation) -> Text {
  campaign = simulation.campaign
  var rows = List<List<Text>>()
  for id: CustomerId, customer in campaign.customers {
    if simulation.hosts.items.first_where(host => host.stay(id) == :living) is not some(home) {
      rows.push([customer.name, "offline", "its move hadn't ended"])
      continue
    }

    version = home.version() else panic("a server with customers is running")
    if version == campaign.target() { continue }
    place = "{campaign.servers[home.id].name} ({campaign.versions[version].name})"
    rows.push([customer.name, place, obstacle(simulation, id, version)])
  }

  section("Not on {campaign.versions[campaign.target()].name}", rows)
}

fn obstacle(simulation: Simulation, id: CustomerId, version: VersionId) -> Text {
  campaign = simulation.campaign
  customer = campaign.customers[id]
  length = customer.minutes_needed()
  if customer.calendar.next_start_ignoring_freezes(simulation.now, length) is none {
    return "no window has the {duration(length)} that its move and retreat need"
  }

  stop = campaign.next_stop(version)
  if campaign.oldest_allowed(customer, version) is none {
    return "it may only move once, and can't skip {campaign.versions[stop].name}"
  }

  if simulation.controller.holdups.stranding_freeze(campaign, id) is some(freeze) {
    return "it's frozen from {freeze_dates(freeze)}"
  }

  has_room = simulation.hosts.items.any(host => {
    (host.version() == stop or host.rooms.is_empty())
      and host.load() + customer.size <= host.capacity
  })

  if has_room {
    "time ran out before its next move"
  } else {
    "there's no room on {campaign.versions[stop].name}"
  }
}

// The longest holdup comes first.
fn tied_up_machines(simulation: Simulation) -> Text {
  campaign = simulation.campaign
  holdups = simulation.tallies().entry_list().sorted_by(each => -each.value.minutes)
  if holdups.is_empty() { return "No freeze tied up a nearly empty machine.\n" }

  var rows: List<List<Text>> = [["customer", "freeze", "server", "down to", "tied up for"]]
  for MapEntry { key: holdup, value: tally } in holdups {
    machine = campaign.servers[holdup.server]
    rows.push([
      campaign.customers[holdup.customer].name,
      freeze_dates(holdup.freeze),
      machine.name,
      "{tally.lowest_load} of {machine.capacity}",
      duration(tally.minutes),
    ])
  }

  section("Freezes that tied up nearly empty machines", rows)
}
