// Reads a printed timeline as a release manager would, knowing only the campaign. Each line has to
// follow from those before it, and keep the rules.
import time
import ./calendar { Minute }
import ./worlds { Diary, World, date, midnight, weekdays }

pub data Outage {
  customer: Int,
  to: Int,
  began: Minute,
  window_end: Minute,
  retreat_began: Minute? = none,
  ended: Minute? = none,
}

// `freeze` has the dates as they're printed.
pub data Complaint { at: Minute, customer: Int, server: Int, freeze: Text }

pub data Counts {
  arrived: Int = 0,
  retreated: Int = 0,
  canceled: Int = 0,
  late_confirmations: Int = 0,
  reinstalled: Int = 0,
  failed_reinstalls: Int = 0,
  crashes: Int = 0,
}

// Customers, servers and versions are the numbers in their names.
pub data Story {
  world: World,
  diaries: List<Diary>,
  now: Minute,
  homes: List<Int>,
  versions: List<Int?>,
  installing: Map<Int, Int> = Map(),
  // When each customer arrived from each server, which may not have heard of it yet.
  unconfirmed: Map<(Int, Int), Minute> = Map(),
  // Each customer and a server that it has left, until that has been reinstalled.
  former_homes: Set<(Int, Int)> = Set(),
  down: Set<Text> = Set(),
  last_restarts: Map<Text, Minute> = Map(),
  outages: List<Outage> = [],
  complaints: List<Complaint> = [],
  counts: Counts = Counts {},
}

pub fn Story.read(world: World, timeline: Str) -> Story {
  var story = Story {
    world,
    diaries: world.diaries(),
    now: world.start(),
    homes: world.tenants.map(tenant => Int(tenant.server)),
    versions: world.servers.map(server => some(Int(server.version))),
  }

  for line in timeline.lines() {
    (stamp, some(sentence)) = line.cut_text("  ") else panic("there's no time in: {line}")
    at = read_time(stamp)
    expect story.now <= at <= world.end() and stamp == story.stamp(at)
    story.now = at
    expect sentence == story.follow(sentence)
  }

  story
}

fn read_time(stamp: Str) -> Minute {
  [_, day, clock] = stamp.words().list() else panic("that isn't a time: {stamp}")
  days = time.Date.parse(day)?.day_number() else panic("that isn't a date: {day}")
  Int(days) * 1440 + number(clock[..2]) * 60 + number(clock[3..])
}

pub fn Story.stamp(self, at: Minute) -> Text {
  days = (at - midnight(0)) / 1440
  if at == @world.end() { return "{weekdays[(days - 1) % 7]} {date(days - 1)} 24:00" }
  "{weekdays[days % 7]} {date(days)} {(at % 1440 / 60).zero_pad(2)}:{(at % 60).zero_pad(2)}"
}

pub fn span(minutes: Int) -> Text {
  var text = ""
  if minutes >= 1440 { text.add("{minutes / 1440}d ") }
  if minutes / 60 % 24 > 0 { text.add("{minutes / 60 % 24}h ") }
  if minutes % 60 > 0 or minutes == 0 { text.add("{minutes % 60}m") }
  text.trim()
}

fn number(word: Str) -> Int {
  word.bytes.filter(byte => byte.is_digit()).to_int() else panic("there's no number in {word}")
}

pub fn Story.version(self, server: Int) -> Int {
  @versions[server] else panic("s{server} has no version")
}

// This leaves out room that's set aside, or kept until a confirmation comes.
pub fn Story.load(self, server: Int) -> Int {
  var load = 0
  for customer, home in @homes {
    if home == server { load += @world.tenants[customer].size }
  }

  load
}

pub fn Story.is_online(self, customer: Int) -> Bool {
  @outages.all(outage => outage.customer != customer or outage.ended is not none)
}

fn Story.outage_of(self, customer: Int) -> Int {
  @outages.find_where(outage => outage.customer == customer and outage.ended is none)
    else panic("c{customer} isn't offline")
}

// Takes in one event, and returns how its sentence ought to read.
fn Story.follow(edit self, sentence: Str) -> Text {
  (_, cause) = sentence.cut_text(": ")
  match sentence.words().list() {
    [customer, "leaves", _, _, _, to, ..] => @leave(number(customer), number(to))
    [customer, "stays", .., to] => @stay(number(customer), number(to))
    [customer, "is", "online", ..] => @arrive(number(customer))
    [customer, "retreats", ..] => @retreat(number(customer), cause else "")
    [customer, "is", "back", ..] => @come_back(number(customer))
    [server, "gets", .., customer] => @confirm(number(server), number(customer))
    [server, "is", "empty,", .., version] => @install(number(server), number(version))
    [server, "joins", ..] => @join(number(server))
    [server, "is", "left", ..] => @go_blank(number(server), cause else "")
    [_, "is", "nearly", _, _, customer, .., from, "to", to] =>
      @complain(number(customer), "{from} to {to}")
    [.., node, "crashes"] => {
      expect not @down.has(node)
      @down.add(node)
      @counts.crashes += 1
      "{node_name(node)} crashes"
    }
    [.., node, "restarts"] => {
      expect @down.has(node)
      _ = @down.swap_remove(node)
      @last_restarts[node] = @now
      "{node_name(node)} restarts"
    }
    else => panic("that isn't an event: {sentence}")
  }
}

fn node_name(word: Str) -> Text {
  if word == "controller" { "the controller" } else { "s{number(word)}" }
}

fn Story.is_up(self, server: Int) -> Bool { not @down.has("s{server}") }

fn Story.leave(edit self, customer: Int, to: Int) -> Text {
  from = @homes[customer]
  expect @is_online(customer) and @is_up(from) and from != to
  expect not @former_homes.has((customer, to))
  expect @version(from) <= @version(to)
  for skipped in @version(from) + 1..@version(to) { expect not @world.is_required[skipped] }
  if @world.is_one_move(customer) { expect @version(from) < 3 and @version(to) == 3 }
  left = @diaries[customer].time_left(@now)
  expect left >= @world.tenants[customer].needs()

  // A customer rests after a retreat.
  if @outages.last_where(outage => outage.customer == customer) is some(last) {
    expect last.retreat_began is none or (last.ended is some(back) and @now >= back + 12 * 60)
  }

  @outages.push(Outage { customer, to, began: @now, window_end: @now + left })
  "c{customer} leaves s{from} (v{@version(from)}) for s{to} (v{@version(to)}), with {span(left)} of its window left"
}

// A one_move customer may have been given room on the server while an order was on its way.
fn Story.may_have_taken_one_move(self, server: Int) -> Bool {
  @version(server) == 3 and any customer in 0..@homes.size {
    home = @homes[customer]
    @world.is_one_move(customer)
      and @world.tenants[customer].server != server
      and (home == server or @version(home) < 3)
  }
}

fn Story.stay(edit self, customer: Int, to: Int) -> Text {
  expect @is_online(customer)
  is_too_late = @diaries[customer].time_left(@now) < @world.tenants[customer].needs()
  expect is_too_late or @may_have_taken_one_move(@homes[customer])
  @counts.canceled += 1
  "c{customer} stays on s{@homes[customer]}, which cancels the move to s{to}"
}

fn Story.arrive(edit self, customer: Int) -> Text {
  tenant = @world.tenants[customer]
  place = @outage_of(customer)
  Outage { to, began, window_end, retreat_began, .. } = @outages[place]
  expect retreat_began is none and @is_up(to)
  expect began + tenant.move_minutes <= @now <= window_end - tenant.retreat_minutes

  @outages[place].ended = @now
  @unconfirmed[(customer, @homes[customer])] = @now
  @former_homes.add((customer, @homes[customer]))
  @homes[customer] = to
  expect @load(to) <= @world.capacity(to)
  @counts.arrived += 1
  "c{customer} is online on s{to} (v{@version(to)})"
}

fn Story.retreat(edit self, customer: Int, cause: Str) -> Text {
  place = @outage_of(customer)
  expect @outages[place].retreat_began is none and @is_up(@homes[customer])
  Outage { to, began, window_end, .. } = @outages[place]
  expect match cause {
    "the transfer ran out of time" => @now + @world.tenants[customer].needs() > window_end
    "a crash cut the work short" => @last_restarts.get("s{to}") is some(at) and at >= began
    else => cause == "the conversion failed"
  }

  @outages[place].retreat_began = @now
  @counts.retreated += 1
  "c{customer} retreats from s{to} to s{@homes[customer]}: {cause}"
}

fn Story.come_back(edit self, customer: Int) -> Text {
  place = @outage_of(customer)
  expect @outages[place].retreat_began is some(began)
    and began + @world.tenants[customer].retreat_minutes <= @now
  expect @is_up(@homes[customer])
  @outages[place].ended = @now
  "c{customer} is back online on s{@homes[customer]}"
}

fn Story.confirm(edit self, server: Int, customer: Int) -> Text {
  arrived = @unconfirmed.swap_remove((customer, server)) else panic("c{customer} hasn't left")
  expect arrived < @now and @is_up(server)
  @counts.late_confirmations += 1
  "s{server} gets a late confirmation, and frees the room that it kept for c{customer}"
}

fn Story.install(edit self, server: Int, version: Int) -> Text {
  expect @load(server) == 0 and @is_up(server) and not @installing.has(server)
  @unconfirmed.retain((pair, _) => pair.1 != server)
  @versions[server] = none
  @installing[server] = version
  "s{server} is empty, and starts to install v{version}"
}

fn Story.end_install(edit self, server: Int) -> Int {
  expect @is_up(server)
  @installing.swap_remove(server) else panic("s{server} isn't being reinstalled")
}

fn Story.join(edit self, server: Int) -> Text {
  version = @end_install(server)
  @versions[server] = version
  @former_homes.retain(pair => pair.1 != server)
  @counts.reinstalled += 1
  "s{server} joins the v{version} pool"
}

fn Story.go_blank(edit self, server: Int, cause: Str) -> Text {
  has_just_restarted = @last_restarts.get("s{server}") == @now
  expect cause
    == if has_just_restarted { "a crash cut the work short" } else { "the conversion failed" }
  @counts.failed_reinstalls += 1
  "s{server} is left blank, without v{@end_install(server)}: {cause}"
}

fn Story.complain(edit self, customer: Int, freeze: Str) -> Text {
  server = @homes[customer]
  expect @is_online(customer) and not @down.has("controller")
  expect @homes.any(home => @version(home) < 3)
  expect @load(server) * 100 <= @world.capacity(server) * @world.nearly_empty_percent
  expect @world.tenants[customer].frozen_days()
    .any(((first, last)) => { freeze == "{date(first)} to {date(last)}" })

  @complaints.push(Complaint { at: @now, customer, server, freeze })
  "s{server} is nearly empty, but c{customer} is frozen from {freeze}"
}
