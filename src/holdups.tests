import ./calendar { day, hour }
import ./campaign { Amount }
import ./campaign_file { CampaignFile, CustomerEntry }
import ./faults { Faults }
import ./fixtures { bank, client, customer_id, file_with, frozen, lone, server_id, small, solo }
import ./narration { duration, freeze_dates }
import ./simulation { run }

// Returns each holdup's customer, server, lowest load and whole hours.
fn holdups_with(changes: [(Str, Str)]) -> List<(Text, Text, Int, Int)> {
  campaign = small(changes)
  run(campaign).tallies().map((holdup, tally) => {
    customer = campaign.customers[holdup.customer].name
    (customer, campaign.servers[holdup.server].name, tally.lowest_load, tally.minutes / hour)
  })
}

// Bakery leaves birch at 15:00 on the first day.
const until_the_16th = 15 * 24 - 15

test "a holdup runs from when the server is nearly empty until the freeze ends" {
  expect holdups_with([]) == [("Tax Office", "birch", 10, until_the_16th)]
}

test "the campaign says how empty is nearly empty" {
  percent = each(9, 10, 40)
  found = holdups_with([(`"versions"`, "\"nearly_empty_percent\": {percent}, \"versions\"")])
  expect found.map(holdup => holdup.3) == match percent {
    9 => List<Int>()
    10 => [until_the_16th]
    else => [15 * 24]
  }
}

test "a freeze isn't blamed if the customer couldn't have moved anyway" {
  expect holdups_with([("daily 01:00-03:00", "daily 01:00-01:30")]).is_empty()
  expect holdups_with([("daily 01:00-03:00", "Sun 01:00-03:00"), ("03-15", "03-06")]).is_empty()
}

test "a freeze that only covers the customer's window is blamed while it waits for that" {
  changes = [
    ("daily 01:00-03:00", "Sun 01:00-03:00"),
    (`"from": "2027-03-01"`, `"from": "2027-03-07"`),
    ("03-15", "03-07"),
  ]
  expect holdups_with(changes).map(holdup => holdup.0) == ["Tax Office"]
}

test "a server on the last version that nobody needs isn't tied up" {
  changes = [(`"version": "7.1"`, `"version": "9.0"`), (`"size": 30`, `"size": 1`)]
  expect holdups_with(changes).is_empty()
}

fn blamed(file: CampaignFile, faults: Faults = Faults {}) -> List<Text> {
  run(file.to_campaign(), faults)
    .tallies()
    .map((holdup, tally) => "{freeze_dates(holdup.freeze)}: {duration(tally.minutes)}")
}

fn frozen_solo() -> CustomerEntry { frozen(solo(), "03-01", "03-20") }

// Solo's freeze, blamed from start to end.
const twenty_days: List<Text> = ["2027-03-01 to 2027-03-20: 20d"]

// A neighbor whose move and retreat take a minute each.
fn quick(name: Str, size: Amount, server: Str, windows: [Text]) -> CustomerEntry {
  CustomerEntry { name, size, server, move_minutes: 1, retreat_minutes: 1, windows }
}

fn big() -> CustomerEntry { quick("Big", 95, "b", ["Sun 12:00-13:00"]) }

// Big is on b, and can only be upgraded by moving to a. Whoever is on a already has the last
// version, and could be drained to c.
fn in_the_way(
  customers: [CustomerEntry],
  a_holds: Amount = 100,
  c_holds: Amount = 10,
) -> CampaignFile {
  file_with(["1", "2"], [(a_holds, "2"), (95, "1"), (c_holds, "2")], customers, last_day: "03-31")
}

test "a machine on the last version is tied up if another customer is waiting for it" {
  file = in_the_way([big(), frozen_solo()])
  delay = run(file.to_campaign()).now - run(in_the_way([big(), solo()]).to_campaign()).now
  expect delay == 14 * day
  expect blamed(file) == twenty_days
}

test "a machine on the last version isn't tied up for a customer that can't use it or needn't" {
  too_large = in_the_way([big(), frozen_solo()], a_holds: 94)
  has_no_window = in_the_way([CustomerEntry { ..big(), windows: [] }, frozen_solo()])
  has_room_already = in_the_way([CustomerEntry { ..big(), size: 90 }, frozen_solo()])
  expect blamed(each(too_large, has_no_window, has_room_already)).is_empty()
}

test "a freeze isn't blamed for a window that comes after the campaign" {
  expect blamed(lone(frozen(solo(), "03-06", "03-31"), last_day: "03-05")).is_empty()
  expect blamed(lone(frozen(solo(), "03-01", "03-31"), last_day: "03-05")).is_empty()

  // On the last day, the move and its retreat have until midnight.
  too_late = frozen(solo("Sat 22:31-06:00"), "03-06", "03-31")
  just_in_time = frozen(solo("Sat 22:30-06:00"), "03-06", "03-31")
  expect blamed(lone(too_late, last_day: "03-06")).is_empty()
  expect blamed(lone(just_in_time, last_day: "03-06")) == ["2027-03-06 to 2027-03-31: 6d"]
}

test "a freeze isn't blamed if the customer can move later in the same window" {
  in_two_parts = CustomerEntry { ..solo(), windows: ["Sat 22:00-24:00", "Sun 00:00-06:00"] }
  expect blamed(lone(frozen(solo(), "03-06", "03-06"))).is_empty()
  expect blamed(lone(frozen(solo(), "03-07", "03-07"))).is_empty()
  expect blamed(lone(frozen(in_two_parts, "03-06", "03-06"))).is_empty()
  expect blamed(lone(frozen(solo("Sat 22:00-01:30"), "03-06", "03-06"))).is_empty()
}

test "a freeze is blamed if the rest of its window is too short, or comes after the campaign" {
  too_short = lone(frozen(solo("Sat 22:00-01:29"), "03-06", "03-06"))
  too_late = lone(frozen(solo(), "03-06", "03-06"), last_day: "03-06")
  expect blamed(each(too_short, too_late)) == ["2027-03-06 to 2027-03-06: 6d"]
}

test "two freezes that take a window between them are blamed in turn" {
  customer = frozen(frozen(solo(), "03-06", "03-06"), "03-07", "03-07")
  expect blamed(lone(customer)) == ["2027-03-06 to 2027-03-06: 6d", "2027-03-07 to 2027-03-07: 1d"]
}

test "in a long window, a freeze is blamed if it puts the move off by a day" {
  a_day_late = frozen(solo("daily 00:00-24:00"), "03-01", "03-01")
  a_minute_less = CustomerEntry { ..a_day_late, windows: ["Mon 00:01-24:00", "Tue 00:00-24:00"] }
  expect blamed(lone(a_day_late)) == ["2027-03-01 to 2027-03-01: 1d"]
  expect blamed(lone(a_minute_less)).is_empty()
}

test "a freeze isn't blamed if the customer has nowhere to go" {
  expect blamed(lone(frozen_solo(), spare: (5, "2"))).is_empty()
  expect blamed(lone(frozen_solo(), spare: (9, "2"))).is_empty()
  expect blamed(lone(frozen_solo(), spare: (10, "2"))) == twenty_days
}

// The customer is on version 1. The only other server has room, but is kept in use on `version`.
fn beside_used_server(customer: CustomerEntry, versions: [Str], version: Str) -> CampaignFile {
  customers = [quick("Other", 50, "b", []), customer]
  file_with(versions, [(100, "1"), (100, version)], customers, last_day: "03-31")
}

test "room on a server that's in use counts only if the customer may take its version" {
  version = each("0", "1", "1.5", "2", "3")
  file = beside_used_server(frozen_solo(), ["0", "1", "1.5", "2*", "3"], version)
  expect blamed(file).is_empty() == (version is "0" | "3")
}

// The spare is reinstalled by 02:00.
test "a freeze isn't blamed for a window that closes before a spare could be ready" {
  too_soon = frozen(solo("daily 00:00-03:29"), "03-01", "03-01")
  just_in_time = frozen(solo("daily 00:00-03:30"), "03-01", "03-01")
  expect blamed(lone(too_soon, spare: (100, "1"))).is_empty()
  expect blamed(lone(just_in_time, spare: (100, "1"))) == ["2027-03-01 to 2027-03-01: 1d"]
}

test "a freeze is blamed for a window that opens just as a spare is ready, however late that is" {
  customer = solo("daily 02:00-03:30")
  expect blamed(lone(frozen(customer, "03-01", "03-01"), spare: (100, "1")))
    == ["2027-03-01 to 2027-03-01: 1d"]

  var file = lone(frozen(customer, "03-02", "03-02"), spare: (100, "1"))
  file.reinstall_minutes = 26 * hour
  expect blamed(file) == ["2027-03-02 to 2027-03-02: 1d"]
}

test "a freeze isn't blamed for a window that the customer would spend resting after a retreat" {
  file = lone(frozen(solo(), "03-07", "03-07"))
  expect blamed(file, Faults { failed_move_percent: 100 }).is_empty()
}

// The controller crashes within two hours, and stays down for more than the month that's left.
test "a holdup ends with its freeze or the campaign, even while the controller is down" {
  faults = Faults { hours_between_crashes: 1, max_downtime_minutes: 1_000_000_000 }
  expect blamed(lone(frozen_solo()), faults) == twenty_days
  expect blamed(lone(frozen_solo(), last_day: "03-10"), faults) == ["2027-03-01 to 2027-03-20: 10d"]
}

test "a controller that comes back after a freeze doesn't count the days since it ended" {
  campaign = lone(frozen_solo()).to_campaign()
  var holdups = Holdups(campaign.start)
  for days in [0, 25] {
    _ = holdups.update(campaign, Fleet(campaign), [], campaign.start + days * day)
  }

  expect holdups.tallies.values() == [Tally { minutes: 20 * day, lowest_load: 10 }]
}

fn frozen_one_move() -> CustomerEntry { CustomerEntry { ..frozen_solo(), one_move: true } }

test "a one_move customer is blamed for a freeze that puts off its one move" {
  expect blamed(lone(frozen_one_move())) == twenty_days
}

test "a one_move customer isn't blamed on the last version, or behind a required one" {
  expect blamed(in_the_way([big(), frozen_one_move()])).is_empty()

  versions: List<Str> = ["1", "2*", "3"]
  servers: List<(Amount, Str)> = [(100, "1"), (100, "2")]
  expect not blamed(file_with(versions, servers, [frozen_solo()], last_day: "03-31")).is_empty()
  expect blamed(file_with(versions, servers, [frozen_one_move()], last_day: "03-31")).is_empty()
}

test "room on a server that's in use counts for a one_move customer only on the last version" {
  version = each("1", "1.5", "2")
  file = beside_used_server(frozen_one_move(), ["1", "1.5", "2"], version)
  expect blamed(file).is_empty() == (version != "2")
}

test "nobody is blamed for a machine on the last version that a one_move neighbor stays on" {
  one_move = each(true, false)
  neighbor = CustomerEntry { ..quick("Other", 6, "a", ["daily 01:00-02:00"]), one_move }
  expect blamed(in_the_way([neighbor, big(), frozen_solo()], c_holds: 16)).is_empty() == one_move
}

test "room on a server that the customer has left doesn't count" {
  tax = frozen(client("Tax", 10, "a", "daily 01:00-03:00"), "03-01", "03-10")
  mill = client("Mill", 85, "b", "daily 01:00-03:00")
  campaign = file_with(["1", "2"], [(100, "1"), (100, "1")], [tax, mill]).to_campaign()
  has_left = each(false, true)
  var fleet = Fleet(campaign), holdups = Holdups(campaign.start)
  if has_left {
    fleet.customers[customer_id(campaign, "Tax")].former_homes = [server_id(campaign, "b")]
  }

  expect holdups.update(campaign, fleet, [], campaign.start).is_empty() == has_left
}

// Bank can leave on Sunday the 7th, if it fits on c. Tax could only be drained, to b.
fn beside_one_move(bank_size: Amount, last_frozen_day: Str) -> CampaignFile {
  file_with(
    ["1", "2"],
    [(100, "1"), (100, "1"), (9, "2")],
    [
      CustomerEntry { ..bank(bank_size, "a"), windows: ["Sun 10:00-12:00"] },
      frozen(client("Tax", 10, "a", "daily 01:00-03:00"), "03-01", last_frozen_day),
      client("Mill", 90, "b", "daily 01:00-03:00"),
    ],
  )
}

test "beside a one_move customer, a drain counts from when that one could have gone" {
  expect blamed(beside_one_move(9, "03-08")) == ["2027-03-01 to 2027-03-08: 8d"]
  expect blamed(beside_one_move(9, "03-07")).is_empty()
  expect blamed(beside_one_move(10, "03-08")).is_empty()
}

// Tax could only be drained, to b. That needs both Bank and Fund to get onto c.
test "a drain doesn't count if a one_move neighbor's only room is due to go to another" {
  room: Amount = each(7, 8)
  file = file_with(
    ["1", "2"],
    [(100, "1"), (100, "1"), (room, "2")],
    [
      bank(4, "a"),
      CustomerEntry { ..bank(4, "a"), name: "Fund" },
      frozen(client("Tax", 10, "a", "daily 01:00-03:00"), "03-01", "03-08"),
      client("Mill", 90, "b", "daily 01:00-03:00"),
    ],
  )

  expect blamed(file).is_empty() == (room == 7)
}
