// Works out from a printed timeline what the summary below it has to say.
import ./campaign { CustomerId }
import ./narration { freeze_dates }
import ./simulation { Simulation }
import ./story { Story, span }
import ./worlds { World }

// The timeline doesn't show messages, room that's set aside or when a holdup ends, so those come
// from `ended`, which is the same run.
pub fn expect_one_story(world: World, ended: Simulation, output: Str, exit_code: Int) {
  (timeline, some(summary)) = output.cut_text("The campaign ") else panic("there's no summary")
  told = Story.read(world, timeline.trim_end())
  expect exit_code == if is_finished(told) { 0 } else { 1 }

  expected = [outcome(told)]
    + pools(told, ended)
    + work(told, ended)
    + overruns(told)
    + left_behind(told, ended)
    + holdups(told, ended)
  lines = "The campaign {summary}".lines().map(line => line.words().list().join(" "))
  expect lines.filter(line => not line.is_empty()) == expected
}

fn titled(heading: Str, rows: [Text]) -> List<Text> {
  if rows.is_empty() { [] } else { heading.lines().map(line => "{line}") + rows }
}

fn is_finished(told: Story) -> Bool {
  told.versions.all(version => version == 3)
    and told.outages.all(outage => outage.ended is not none)
}

// The timeline of a finished campaign ends with the event that finished it.
fn outcome(told: Story) -> Text {
  if is_finished(told) {
    "The campaign finished on {told.stamp(told.now)}, after {span(told.now - told.world.start())}."
  } else {
    "The campaign was unfinished when its time ran out on {told.stamp(told.world.end())}."
  }
}

const servers = [0, 1, 2, 3]

fn used(told: Story, ended: Simulation, server: Int) -> Int {
  size = ended.hosts.items[server].rooms.keys().sum(id => Int(told.world.tenants[Int(id)].size))
  expect told.load(server) <= size <= told.world.capacity(server)
  size
}

fn pools(told: Story, ended: Simulation) -> List<Text> {
  var rows = List<Text>()
  for version in [some(0), some(1), some(2), some(3), none] {
    pool = servers.filter(server => told.versions[server] == version)
    if pool.is_empty() { continue }
    var online = 0
    for customer, home in told.homes {
      if pool.has(home) and told.is_online(customer) { online += 1 }
    }

    name: Text = if version is some(number) { "v{number}" } else { "(none)" }
    size = pool.sum(server => used(told, ended, server))
    rows.push(
      "{name} {pool.size} {online} {size} {pool.sum(server => told.world.capacity(server))}"
    )
  }

  titled("Pools:\nversion servers customers used capacity", rows)
}

fn work(told: Story, ended: Simulation) -> List<Text> {
  counts = told.counts
  traffic = ended.network.traffic
  titled("Work:", [
    "moves {counts.arrived} arrived, {counts.retreated} retreated, {counts.canceled} canceled",
    "reinstalls {counts.reinstalled} done, {counts.failed_reinstalls} failed",
    "crashes {counts.crashes}",
    "messages {traffic.sent} sent, {traffic.lost} lost, {traffic.delayed} delayed, {traffic.repeated} repeated",
  ])
}

fn overruns(told: Story) -> List<Text> {
  titled("Offline past the end of a window:", told.outages.filter_map(outage => {
    back = outage.ended else told.world.end()
    if back <= outage.window_end { return none }
    "c{outage.customer} {span(back - outage.window_end)} past {told.stamp(outage.window_end)}"
  }))
}

fn left_behind(told: Story, ended: Simulation) -> List<Text> {
  var rows = List<Text>()
  for id: CustomerId, _ in ended.campaign.customers {
    home = told.homes[Int(id)]
    if not told.is_online(Int(id)) {
      rows.push("c{Int(id)} offline its move hadn't ended")
    } else if told.version(home) < 3 {
      rows.push("c{Int(id)} s{home} (v{told.version(home)}) {reason(told, ended, id)}")
    }
  }

  titled("Not on v3:", rows)
}

fn reason(told: Story, ended: Simulation, id: CustomerId) -> Text {
  world = told.world
  tenant = world.tenants[Int(id)]
  if World { ..world, more_days: 7 }.diary(tenant).longest_window() < tenant.needs() {
    return "no window has the {span(tenant.needs())} that its move and retreat need"
  }

  var stop = told.version(told.homes[Int(id)]) + 1
  while stop < 3 and not world.is_required[stop] { stop += 1 }
  if world.is_stuck(Int(id)) { return "it may only move once, and can't skip v{stop}" }

  // src/blame.tests checks which freeze this is.
  if ended.controller.holdups.stranding_freeze(ended.campaign, id) is some(freeze) {
    expect told.outages.all(outage => outage.customer != Int(id) or outage.began < freeze.start)
    return "it's frozen from {freeze_dates(freeze)}"
  }

  has_room = servers.any(server => {
    size = used(told, ended, server)
    (size == 0 or told.versions[server] == stop) and size + tenant.size <= world.capacity(server)
  })

  if has_room { "time ran out before its next move" } else { "there's no room on v{stop}" }
}

// Each complaint in the timeline has a row, and there are no others.
fn holdups(told: Story, ended: Simulation) -> List<Text> {
  tallies = ended.tallies().entry_list()
  expect tallies.size == told.complaints.size
  if tallies.is_empty() { return ["No freeze tied up a nearly empty machine."] }

  rows = told.complaints.map(complaint => {
    MapEntry { key: holdup, value: tally } = tallies.first_where(each => {
      (Int(each.key.customer), Int(each.key.server), freeze_dates(each.key.freeze))
        == (complaint.customer, complaint.server, complaint.freeze)
    }) else panic("a complaint has no tally")

    expect 0 < tally.minutes <= min(holdup.freeze.end, told.world.end()) - complaint.at
    machine = "s{complaint.server} {tally.lowest_load} of {told.world.capacity(complaint.server)}"
    (tally.minutes, "c{complaint.customer} {complaint.freeze} {machine} {span(tally.minutes)}")
  })

  titled(
    "Freezes that tied up nearly empty machines:\ncustomer freeze server down to tied up for",
    rows.sorted_by(row => -row.0).map(row => row.1),
  )
}
