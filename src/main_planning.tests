// Whole campaigns in which a poor plan would cost a customer an outage, a window or its room.
import json
import server/scenarios { run_command }
import ./campaign { Amount }
import ./campaign_file { CampaignFile, CustomerEntry }
import ./fixtures { bank, client, file_with, frozen }
import ./main { expect_output, with_tool }
import ./simulation

const saturday_night = "Sat 22:00-04:00"

fn expect_finish(file: CampaignFile, when: Str) {
  outlook = "As it stands: finishes {when}; with faults, 20 of 20 runs in time"
  expect_output(json.encode(file), "advise -", "Deadline: {file.last_day}\n{outlook}")
}

// Returns the moves that `run` prints for the customer, each without what's left of its window.
fn moves_of(file: CampaignFile, name: Str) -> List<Text> {
  var moves = List<Text>()
  with_tool(() => {
    for line in run_command("run -", input: json.encode(file)).stdout.lines() {
      if line.contains("  {name} leaves ") { moves.push(line.cut(',').0) }
    }
  })

  moves
}

test "a customer isn't bounced between two servers that could each be drained" with scenarios {
  servers: List<(Amount, Str)> = [(130, "1"), (170, "1"), (100, "2"), (5, "1")]
  customers = [
    client("Mill", 90, "a", "Mon-Fri 19:00-23:00"),
    client("Bank", 15, "b", saturday_night),
    client("Dairy", 10, "b", saturday_night),
    client("Hotel", 20, "b", saturday_night),
    client("Cafe", 15, "b", "Sat-Sun 08:00-16:00"),
    client("Shop", 15, "b", saturday_night),
    client("Air", 65, "c", saturday_night),
    frozen(client("Tax", 5, "d", "daily 01:00-03:00"), "03-01", "04-30"),
  ]

  file = file_with(["1", "2", "3"], servers, customers, last_day: "12-31")
  expect moves_of(file, "Cafe").size <= 3
  expect_finish(file, "Sat 2027-05-01 03:30")
}

test "a customer takes idle room, and doesn't lose its window to a reinstall" with scenarios {
  monday = CustomerEntry {
    ..client("Bank", 10, "b", "Mon 00:00-02:00"),
    one_move: each(false, true),
  }

  servers: List<(Amount, Str)> = [(100, "1"), (100, "1"), (100, "2"), (100, "1")]
  customers = [
    client("Shop", 50, "a", saturday_night),
    client("Mill", 80, "b", saturday_night),
    frozen(monday, "03-02", "04-30"),
  ]

  file = file_with(["1", "2"], servers, customers, last_day: "04-30")
  expect moves_of(file, "Bank") == ["Mon 2027-03-01 00:00  Bank leaves b (1) for c (2)"]
  expect simulation.run(file.to_campaign()).tallies().is_empty()
  expect_finish(file, "Sun 2027-03-07 00:30")
}

test "a neighbor isn't drained, only to take the one_move customer's room" with scenarios {
  servers: List<(Amount, Str)> = [(60, "1"), (100, "1"), (10, "2"), (20, "1")]
  customers = [
    CustomerEntry { ..bank(10, "a"), windows: ["Sun 10:00-12:00"] },
    client("Shop", 40, "a", "Sat 08:00-16:00"),
    client("Cafe", 5, "a", "daily 01:00-03:00"),
    client("Mill", 15, "b", "daily 01:00-03:00"),
    frozen(client("Tax", 20, "d", "daily 01:00-03:00"), "03-01", "04-30"),
  ]

  file = file_with(["1", "2"], servers, customers, last_day: "05-31")
  expect moves_of(file, "Bank") == ["Sun 2027-03-07 10:00  Bank leaves a (1) for c (2)"]
  expect_finish(file, "Sat 2027-05-01 03:30")
}
