import ./calendar { day, hour }
import ./campaign { Amount }
import ./fixtures { bank, client, customer_id, file_with, school, server_id, small }
import ./fleet { OpenReinstall, ServerView }
import ./protocol { Move, Reinstall }

// Describes the plan on the given day of the campaign, with times in hours since its start.
fn describe(campaign: Campaign, days: Int = 0, fleet: Fleet? = none) -> List<Text> {
  planned = plan(campaign, fleet else Fleet(campaign), campaign.start + days * day)
  reinstalls = planned.reinstalls.map(((server, version)) => {
    "{campaign.servers[server].name} gets {campaign.versions[version].name}"
  })

  reinstalls + planned.trips.map(trip => {
    hours = (trip.start - campaign.start) / hour
    "{campaign.customers[trip.customer].name} to {campaign.servers[trip.to].name} at {hours}"
  })
}

test "a spare gets the required version, and a frozen customer isn't booked" {
  expect describe(small()) == ["cedar gets 8.0", "Acme to cedar at 142", "Bakery to cedar at 14"]
}

test "scarce room goes to the server that can be emptied" {
  campaign = small([(`"cedar", "capacity": 100`, `"cedar", "capacity": 60`)])
  expect describe(campaign) == ["cedar gets 8.0", "Acme to cedar at 142"]

  // Once the freeze is over, birch is the closer of the two to empty.
  expect describe(campaign, days: 15)
    == ["cedar gets 8.0", "Bakery to cedar at 374", "Tax Office to cedar at 361"]
}

test "nobody is booked for a move that would outlast the campaign" {
  expect describe(small([("2027-03-31", "2027-03-06")]))
    == ["cedar gets 8.0", "Bakery to cedar at 14"]
}

test "the spares get the last version once every customer has it" {
  campaign =
    small([(`"version": "7.0"},`, `"version": "9.0"},`), (`"version": "7.1"`, `"version": "9.0"`)])
  expect describe(campaign) == ["cedar gets 9.0"]
}

const no_spare: (Str, Str) = (`"cedar", "capacity": 100`, `"cedar", "capacity": 1`)

test "with no spare, a server is drained into another, but never back to an older version" {
  expect describe(small([no_spare]), days: 15) == ["Acme to birch at 478"]
}

test "a server is drained only if all of its customers can leave" {
  changes = [no_spare, (`"version": "7.1"`, `"version": "7.0"`)]
  expect describe(small(changes), days: 15) == ["Bakery to ash at 374", "Tax Office to ash at 361"]

  // Tax Office is frozen at first, so ash has to be the one.
  expect describe(small(changes)) == ["Acme to birch at 142"]
  expect describe(small(changes + [("\"size\": 60", "\"size\": 61")]), days: 15).is_empty()
}

test "a server isn't drained while a one_move customer on it has no room on the last version" {
  customers = [bank(10, "a"), school(10, "a"), client("Mill", 70, "b", "Sat 08:00-16:00")]
  var file = file_with(["1", "2"], [(80, "1"), (100, "1")], customers)
  expect describe(file.to_campaign()).is_empty()

  file.customers[0].one_move = false
  expect describe(file.to_campaign()) == ["Bank to b at 1", "School to b at 14"]
}

test "the neighbor of a one_move customer with room is drained only once that one has gone" {
  customers = [bank(10, "a"), school(20, "a"), client("Mill", 70, "b", "Sat 08:00-16:00")]
  campaign = file_with(["1", "2"], [(80, "1"), (100, "1"), (10, "2")], customers).to_campaign()
  expect describe(campaign) == ["Bank to c at 1"]

  var fleet = Fleet(campaign)
  customer = customer_id(campaign, "Bank")
  from = server_id(campaign, "a")
  to = server_id(campaign, "c")
  fleet.customers[customer].move = Move {
    number: 1,
    customer,
    from,
    to,
    version: campaign.target(),
  }

  expect describe(campaign, fleet: fleet).is_empty()

  fleet.customers[customer].move = none
  fleet.customers[customer].home = to
  expect describe(campaign, fleet: fleet) == ["School to b at 14"]
}

test "a one_move customer isn't booked past a required version, or for a stop on it" {
  servers: List<(Amount, Str)> = [(100, "1"), (100, "2"), (100, "3")]
  file = file_with(["1", "2*", "3"], servers, [bank(10, "a"), school(10, "a")])
  expect describe(file.to_campaign()) == ["School to b at 14"]
}

test "no room is made for a one_move customer that's behind a required version" {
  customers = [bank(95, "a"), school(10, "b"), client("Shop", 10, "c", "Sun 10:00-12:00")]
  servers: List<(Amount, Str)> = [(100, "1"), (100, "3"), (100, "3")]
  expect describe(file_with(["1", "2*", "3"], servers, customers).to_campaign()).is_empty()
  expect describe(file_with(["1", "2", "3"], servers, customers).to_campaign())
    == ["School to c at 14"]
}

test "nobody is booked onto a server that it has left, unless that's to be reinstalled" {
  version = each("1", "2")
  customers = [school(10, "a"), client("Mill", 70, "c", "Sat 08:00-16:00")]
  campaign = file_with(["1", "2"], [(70, "2"), (10, version), (70, "1")], customers).to_campaign()
  expect describe(campaign).has("School to b at 14")

  var fleet = Fleet(campaign)
  fleet.customers[customer_id(campaign, "School")].former_homes = [server_id(campaign, "b")]
  expect describe(campaign, fleet: fleet)
    == if version == "1" { ["b gets 2", "School to b at 14"] } else { List<Text>() }
}

// Shop gets c. Mill and Bank get d, which will be ready at 02:00.
fn beside_idle_room(window: Str, shop_size: Amount = 50) -> Campaign {
  servers: List<(Amount, Str)> = [(100, "1"), (100, "1"), (100, "2"), (100, "1")]
  file_with(["1", "2"], servers, [
    client("Shop", shop_size, "a", "Sat 22:00-04:00"),
    client("Mill", 90, "b", "Sat 22:00-04:00"),
    client("Bank", 10, "b", window),
  ]).to_campaign()
}

test "a customer waits for a reinstall only if its move and retreat will still fit" {
  expect describe(beside_idle_room("Mon 00:00-02:45")).last() == "Bank to d at 2"
  expect describe(beside_idle_room("Mon 00:00-02:44")).last() == "Bank to c at 0"
}

test "a customer that can't wait for a reinstall takes no room that another is due to get" {
  expect describe(beside_idle_room("Mon 00:00-02:00", 90)).last() == "Bank to c at 0"
  expect describe(beside_idle_room("Mon 00:00-02:00", 91)).last() == "Bank to d at 0"
}

test "a customer doesn't wait for a reinstall that's overdue" {
  campaign = beside_idle_room("Mon 00:00-12:00")
  server = server_id(campaign, "d")
  version = campaign.target()
  var fleet = Fleet(campaign)
  fleet.servers[server] = ServerView {
    version,
    reinstall: OpenReinstall {
      order: Reinstall { number: 1, server, version },
      due: campaign.start,
    },
  }

  expect describe(campaign, fleet: fleet).last() == "Bank to c at 0"
}

test "a customer that can't wait may take the next spare's room, and then none is reinstalled" {
  window = each("Mon 00:00-02:00", "Mon 00:00-03:00")
  servers: List<(Amount, Str)> = [(100, "1"), (100, "2"), (100, "3"), (100, "1")]
  customers = [client("Bank", 20, "a", window), school(10, "b")]
  expect describe(file_with(["1", "2*", "3"], servers, customers).to_campaign())
    == if window.ends_with("02:00") {
      ["School to c at 14", "Bank to b at 0"]
    } else {
      ["d gets 2", "School to c at 14", "Bank to d at 2"]
    }
}
