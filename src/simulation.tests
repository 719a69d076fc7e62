import ./campaign { CustomerId }
import ./fixtures { customer_id, lone, small, solo }

fn versions_visited(simulation: Simulation, name: Str) -> List<Text> {
  customer = customer_id(simulation.campaign, name)
  simulation.timeline.filter_map(entry => {
    :arrived(move) = entry.event else return none
    if move.customer != customer { return none }
    simulation.campaign.versions[move.version].name
  })
}

test "one spare is enough to take everyone through the required version" {
  simulation = run(small())
  expect simulation.is_finished()
  expect versions_visited(simulation, each("Acme", "Bakery", "Tax Office")) == ["8.0", "9.0"]
  expect simulation.hosts.items.all(host => host.version() == simulation.campaign.target())
}

test "a window that fits exactly is used, and one that's a minute short isn't" {
  expect versions_visited(run(small([("22:00-04:00", "22:00-01:00")])), "Acme") == ["8.0", "9.0"]

  simulation = run(small([("22:00-04:00", "22:00-00:59")]))
  expect versions_visited(simulation, "Acme").is_empty()
  expect simulation.now == simulation.campaign.end
}

// The spare is reinstalled by 02:00, and the move and its retreat take until 03:30.
test "a window that's already open when a spare is ready is used" {
  window = each("Mon 02:00-03:30", "Mon 01:00-03:30")
  campaign = lone(solo(window), spare: (100, "1"), last_day: "03-07").to_campaign()
  expect versions_visited(run(campaign), "Solo") == ["2"]
}

// Tax Office's first move ends at 01:30, and its second needs another 45 minutes.
test "a window that fits two moves exactly is used for both" {
  simulation = run(small([("01:00-03:00", "01:00-02:15"), ("2027-03-31", "2027-03-16")]))
  expect versions_visited(simulation, "Tax Office") == ["8.0", "9.0"]
}

test "a campaign finishes on a bad network" (seed: u8) {
  faults = Faults {
    lost_message_percent: 20,
    repeated_message_percent: 20,
    delayed_message_percent: 20,
  }

  simulation = run(small([("2027-03-31", "2027-12-31")]), faults, seed)
  expect simulation.is_finished()
  expect versions_visited(simulation, "Acme") == ["8.0", "9.0"]
}

test "nothing happens on a dead network" {
  expect run(small(), Faults { lost_message_percent: 100 }).timeline.is_empty()
}

test "a campaign finishes despite failed conversions and crashes" (seed: u8) {
  faults = Faults {
    failed_move_percent: 30,
    failed_reinstall_percent: 30,
    max_overrun_percent: 100,
    hours_between_crashes: 12,
  }

  simulation = run(small([("2027-03-31", "2028-12-31")]), faults, seed)
  expect simulation.is_finished()
  expect versions_visited(simulation, "Acme") == ["8.0", "9.0"]
  expect simulation.timeline.any(entry => entry.event is :crashed(:controller))
}

test "when every conversion fails, every customer stays at home" {
  simulation = run(small(), Faults { failed_move_percent: 100 })
  expect simulation.timeline.any(entry => entry.event is :returned(_))
  for id: CustomerId, customer in simulation.campaign.customers {
    expect simulation.hosts[customer.first_home].stay(id) == :living
  }
}
