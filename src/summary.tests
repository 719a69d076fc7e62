import ./campaign { Campaign }
import ./faults { Faults }
import ./fixtures { lone, small }
import ./simulation { run }

test "slow transfers alone never keep a customer offline past its window" (seed: u8) {
  campaign = small([("22:00-04:00", "22:00-01:00")])
  expect overruns(run(campaign, Faults { max_overrun_percent: 100 }, seed)).is_empty()
}

test "a late verdict does, and that's reported" {
  // Acme's window has just the three minutes to spare that the first three messages use up.
  faults = Faults { delayed_message_percent: 100, max_delay_minutes: 1, max_overrun_percent: 100 }
  report = overruns(run(small([("22:00-04:00", "22:00-01:03")]), faults))
  expect report.contains("Acme") and report.contains("1m past Sun 2027-03-14 01:03")
}

fn reason(campaign: Campaign) -> Text {
  left_behind(run(campaign)).strip_prefix("Not on 2:\n  Solo  a (1)  ")?.trim()
    else panic("Solo is left on a")
}

test "a freeze that begins after the campaign isn't why a customer is left behind" {
  expect reason(lone([(6, 31)], [("03-31", "03-05")])) == "time ran out before its next move"
}

test "nor is one that covers no window, or that held a customer with nowhere to go" {
  expect reason(lone([(1, 31)], [("03-31", "03-05")])) == "time ran out before its next move"
  expect reason(lone([(1, 31)], [(`"b", "capacity": 100`, `"b", "capacity": 5`)]))
    == "there's no room on 2"
}

test "one that takes the last window is, though it ends before the campaign does" {
  size = each("10", "90")
  expect reason(lone([(1, 28)], [(`"size": 10`, "\"size\": {size}")]))
    == "it's frozen from 2027-03-01 to 2027-03-28"
}

test "a freeze is no longer the reason once the customer has had another chance" {
  simulation = run(lone([(1, 20)]), Faults { failed_move_percent: 100 })
  expect left_behind(simulation).ends_with("time ran out before its next move\n")
}
