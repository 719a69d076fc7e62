import ./calendar { day, hour }
import ./campaign { Amount, Campaign }
import ./campaign_file { CustomerEntry }
import ./faults { Faults }
import ./fixtures { bank, client, customer_id, file_with, frozen, lone, server_id, small }
import ./narration { duration, freeze_dates }
import ./simulation { run }

// Returns each holdup's customer, server, lowest load and whole hours.
fn holdups_with(changes: [(Str, Str)]) -> List<(Text, Text, Int, Int)> {
  campaign = small(changes)
  run(campaign).tallies().map((holdup, tally) => {
    customer = campaign.customers[holdup.customer].name
    (customer, campaign.servers[holdup.server].name, tally.lowest_load, tally.minutes / hour)
  })
}

// Bakery leaves birch at 15:00 on the first day.
const until_the_16th = 15 * 24 - 15

test "a holdup runs from when the server is nearly empty until the freeze ends" {
  expect holdups_with([]) == [("Tax Office", "birch", 10, until_the_16th)]
}

test "the campaign says how empty is nearly empty" {
  percent = each(9, 10, 40)
  found = holdups_with([(`"versions"`, "\"nearly_empty_percent\": {percent}, \"versions\"")])
  expect found.map(holdup => holdup.3) == match percent {
    9 => List<Int>()
    10 => [until_the_16th]
    else => [15 * 24]
  }
}

test "a freeze isn't blamed if the customer couldn't have moved anyway" {
  expect holdups_with([("daily 01:00-03:00", "daily 01:00-01:30")]).is_empty()
  expect holdups_with([("daily 01:00-03:00", "Sun 01:00-03:00"), ("03-15", "03-06")]).is_empty()
}

test "a freeze that only covers the customer's window is blamed while it waits for that" {
  changes = [
    ("daily 01:00-03:00", "Sun 01:00-03:00"),
    (`"from": "2027-03-01"`, `"from": "2027-03-07"`),
    ("03-15", "03-07"),
  ]
  expect holdups_with(changes).map(holdup => holdup.0) == ["Tax Office"]
}

test "a server on the last version that nobody needs isn't tied up" {
  changes = [(`"version": "7.1"`, `"version": "9.0"`), (`"size": 30`, `"size": 1`)]
  expect holdups_with(changes).is_empty()
}

fn blamed(campaign: Campaign, faults: Faults = Faults {}) -> List<Text> {
  run(campaign, faults)
    .tallies()
    .map((holdup, tally) => "{freeze_dates(holdup.freeze)}: {duration(tally.minutes)}")
}

// Solo already has the last version, and could be drained to b, which is too small for Big.
fn in_the_way(freezes: [(Int, Int)], changes: [(Str, Str)] = []) -> Campaign {
  big = `{"name": "Big", "size": 95, "server": "c", `
    + `"move_minutes": 1, "retreat_minutes": 1, "windows": ["Sun 12:00-13:00"]},`
  customers = "\"customers\": [{big}"
  scene: List<(Str, Str)> = [
    (`"version": "1"},`, `"version": "2"}, {"name": "c", "capacity": 95, "version": "1"},`),
    (`"b", "capacity": 100`, `"b", "capacity": 10`),
    (`"customers": [`, customers),
  ]

  lone(freezes, scene + changes)
}

test "a machine on the last version is tied up if another customer is waiting for it" {
  delay = run(in_the_way([(1, 20)])).now - run(in_the_way([])).now
  expect delay == 14 * day
  expect blamed(in_the_way([(1, 20)])) == ["2027-03-01 to 2027-03-20: 20d"]
}

test "it isn't if that customer is too large for it, can't move, or has room already" {
  change = each(
    (`"a", "capacity": 100`, `"a", "capacity": 94`),
    (`["Sun 12:00-13:00"]`, "[]"),
    (`"size": 95`, `"size": 90`),
  )

  expect blamed(in_the_way([(1, 20)], [change])).is_empty()
}

test "a freeze isn't blamed for a window that comes after the campaign" {
  expect blamed(lone([(6, 31)], [("03-31", "03-05")])).is_empty()
  expect blamed(lone([(1, 31)], [("03-31", "03-05")])).is_empty()

  // On the last day, the move and its retreat have until midnight.
  expect blamed(lone([(6, 31)], [("03-31", "03-06"), ("22:00", "22:31")])).is_empty()
  expect blamed(lone([(6, 31)], [("03-31", "03-06"), ("22:00", "22:30")]))
    == ["2027-03-06 to 2027-03-31: 6d"]
}

test "a freeze isn't blamed if the customer can move later in the same window" {
  expect blamed(lone([(6, 6)])).is_empty()
  expect blamed(lone([(7, 7)])).is_empty()
  expect blamed(lone([(6, 6)], [("22:00-06:00", `22:00-24:00", "Sun 00:00-06:00`)])).is_empty()
  expect blamed(lone([(6, 6)], [("06:00", "01:30")])).is_empty()
}

test "it is if the rest of the window is too short, or comes after the campaign" {
  change = each(("06:00", "01:29"), ("03-31", "03-06"))
  expect blamed(lone([(6, 6)], [change])) == ["2027-03-06 to 2027-03-06: 6d"]
}

test "two freezes that take a window between them are blamed in turn" {
  expect blamed(lone([(6, 6), (7, 7)]))
    == ["2027-03-06 to 2027-03-06: 6d", "2027-03-07 to 2027-03-07: 1d"]
}

test "in a long window, a freeze is blamed if it puts the move off by a day" {
  expect blamed(lone([(1, 1)], [("Sat 22:00-06:00", "daily 00:00-24:00")]))
    == ["2027-03-01 to 2027-03-01: 1d"]
  expect blamed(lone([(1, 1)], [("Sat 22:00-06:00", `Mon 00:01-24:00", "Tue 00:00-24:00`)]))
    .is_empty()
}

test "a freeze isn't blamed if the customer has nowhere to go" {
  expect blamed(lone([(1, 20)], [(`"b", "capacity": 100`, `"b", "capacity": 5`)])).is_empty()
  expect blamed(lone([(1, 20)], [(`"b", "capacity": 100`, `"b", "capacity": 9`)])).is_empty()
  expect blamed(lone([(1, 20)], [(`"b", "capacity": 100`, `"b", "capacity": 10`)]))
    == ["2027-03-01 to 2027-03-20: 20d"]
}

test "room on a server that's in use counts only if the customer may take its version" {
  neighbor = `{"name": "Other", "size": 50, "server": "b", `
    + `"move_minutes": 1, "retreat_minutes": 1, "windows": []},`
  version = each("0", "1", "1.5", "2", "3")
  campaign = lone(
    [(1, 20)],
    [
      (`{"name": "1"}`, `{"name": "0"}, {"name": "1"}, {"name": "1.5"}`),
      (`{"name": "2"}`, `{"name": "2", "required": true}, {"name": "3"}`),
      (`"version": "2"`, "\"version\": \"{version}\""),
      (`"customers": [`, "\"customers\": [{neighbor}"),
    ],
  )

  expect blamed(campaign).is_empty() == (version is "0" | "3")
}

// The spare is reinstalled by 02:00.
test "a freeze isn't blamed for a window that closes before a spare could be ready" {
  spare = (`"version": "2"`, `"version": "1"`)
  expect blamed(lone([(1, 1)], [spare, ("Sat 22:00-06:00", "daily 00:00-03:29")])).is_empty()
  expect blamed(lone([(1, 1)], [spare, ("Sat 22:00-06:00", "daily 00:00-03:30")]))
    == ["2027-03-01 to 2027-03-01: 1d"]
}

test "it is for one that opens just as the spare is ready, even after a long reinstall" {
  spare = (`"version": "2"`, `"version": "1"`)
  window = ("Sat 22:00-06:00", "daily 02:00-03:30")
  expect blamed(lone([(1, 1)], [spare, window])) == ["2027-03-01 to 2027-03-01: 1d"]

  slow = (`"versions"`, `"reinstall_minutes": 1560, "versions"`)
  expect blamed(lone([(2, 2)], [spare, window, slow])) == ["2027-03-02 to 2027-03-02: 1d"]
}

test "a freeze isn't blamed for a window that the customer would spend resting after a retreat" {
  expect blamed(lone([(7, 7)]), Faults { failed_move_percent: 100 }).is_empty()
}

// The controller crashes within two hours, and stays down for more than the month that's left.
test "a holdup ends with its freeze or the campaign, even while the controller is down" {
  faults = Faults { hours_between_crashes: 1, max_downtime_minutes: 1_000_000_000 }
  expect blamed(lone([(1, 20)]), faults) == ["2027-03-01 to 2027-03-20: 20d"]
  expect blamed(lone([(1, 20)], [("03-31", "03-10")]), faults) == ["2027-03-01 to 2027-03-20: 10d"]
}

test "a controller that comes back after a freeze doesn't count the days since it ended" {
  campaign = lone([(1, 20)])
  var holdups = Holdups(campaign.start)
  for days in [0, 25] {
    _ = holdups.update(campaign, Fleet(campaign), [], campaign.start + days * day)
  }

  expect holdups.tallies.values() == [Tally { minutes: 20 * day, lowest_load: 10 }]
}

const one_move = (`"Solo",`, `"Solo", "one_move": true,`)

test "a one_move customer is blamed for a freeze that puts off its one move" {
  expect blamed(lone([(1, 20)], [one_move])) == ["2027-03-01 to 2027-03-20: 20d"]
}

test "it isn't on the last version, or behind a required one, where it would stay anyway" {
  expect blamed(in_the_way([(1, 20)], [one_move])).is_empty()

  required = (`{"name": "2"}`, `{"name": "2", "required": true}, {"name": "3"}`)
  expect not blamed(lone([(1, 20)], [required])).is_empty()
  expect blamed(lone([(1, 20)], [required, one_move])).is_empty()
}

test "room on a server that's in use counts for it only on the last version" {
  neighbor = `{"name": "Other", "size": 50, "server": "b", `
    + `"move_minutes": 1, "retreat_minutes": 1, "windows": []},`
  version = each("1", "1.5", "2")
  campaign = lone(
    [(1, 20)],
    [
      one_move,
      (`{"name": "1"}`, `{"name": "1"}, {"name": "1.5"}`),
      (`"version": "2"`, "\"version\": \"{version}\""),
      (`"customers": [`, "\"customers\": [{neighbor}"),
    ],
  )

  expect blamed(campaign).is_empty() == (version != "2")
}

test "nor is its neighbor, for a machine on the last version that wouldn't be drained" {
  is_one_move = each(true, false)
  neighbor = "\{\"name\": \"Other\", \"size\": 6, \"server\": \"a\", \"one_move\": {is_one_move}, "
    + `"move_minutes": 1, "retreat_minutes": 1, "windows": ["daily 01:00-02:00"]},`
  changes: List<(Str, Str)> = [
    (`"b", "capacity": 10`, `"b", "capacity": 16`),
    (`"customers": [`, "\"customers\": [{neighbor}"),
  ]

  expect blamed(in_the_way([(1, 20)], changes)).is_empty() == is_one_move
}

test "room on a server that the customer has left doesn't count" {
  tax = frozen(client("Tax", 10, "a", "daily 01:00-03:00"), "03-01", "03-10")
  mill = client("Mill", 85, "b", "daily 01:00-03:00")
  campaign = file_with(["1", "2"], [(100, "1"), (100, "1")], [tax, mill]).to_campaign()
  has_left = each(false, true)
  var fleet = Fleet(campaign), holdups = Holdups(campaign.start)
  if has_left {
    fleet.customers[customer_id(campaign, "Tax")].former_homes = [server_id(campaign, "b")]
  }

  expect holdups.update(campaign, fleet, [], campaign.start).is_empty() == has_left
}

// Bank can leave on Sunday the 7th, if it fits on c. Tax could only be drained, to b.
fn beside_one_move(bank_size: Amount, last_frozen_day: Str) -> Campaign {
  file_with(
    ["1", "2"],
    [(100, "1"), (100, "1"), (9, "2")],
    [
      CustomerEntry { ..bank(bank_size, "a"), windows: ["Sun 10:00-12:00"] },
      frozen(client("Tax", 10, "a", "daily 01:00-03:00"), "03-01", last_frozen_day),
      client("Mill", 90, "b", "daily 01:00-03:00"),
    ],
  ).to_campaign()
}

test "beside a one_move customer, a drain counts from when that one could have gone" {
  expect blamed(beside_one_move(9, "03-08")) == ["2027-03-01 to 2027-03-08: 8d"]
  expect blamed(beside_one_move(9, "03-07")).is_empty()
  expect blamed(beside_one_move(10, "03-08")).is_empty()
}

// Tax could only be drained, to b. That needs both Bank and Fund to get onto c.
test "it doesn't count if a one_move customer's only room is due to go to another" {
  room: Amount = each(7, 8)
  campaign = file_with(
    ["1", "2"],
    [(100, "1"), (100, "1"), (room, "2")],
    [
      bank(4, "a"),
      CustomerEntry { ..bank(4, "a"), name: "Fund" },
      frozen(client("Tax", 10, "a", "daily 01:00-03:00"), "03-01", "03-08"),
      client("Mill", 90, "b", "daily 01:00-03:00"),
    ],
  ).to_campaign()

  expect blamed(campaign).is_empty() == (room == 7)
}
