import ./campaign_file { CampaignFile, CustomerEntry }
import ./faults { Faults }
import ./fixtures { frozen, lone, small, solo }
import ./simulation { run }

test "slow transfers alone never keep a customer offline past its window" (seed: u8) {
  campaign = small([("22:00-04:00", "22:00-01:00")])
  expect overruns(run(campaign, Faults { max_overrun_percent: 100 }, seed)).is_empty()
}

test "a late verdict keeps a customer offline past its window, and that's reported" {
  // Acme's window has just the three minutes to spare that the first three messages use up.
  faults = Faults { delayed_message_percent: 100, max_delay_minutes: 1, max_overrun_percent: 100 }
  report = overruns(run(small([("22:00-04:00", "22:00-01:03")]), faults))
  expect report.contains("Acme") and report.contains("1m past Sun 2027-03-14 01:03")
}

fn reason(file: CampaignFile) -> Text {
  left_behind(run(file.to_campaign())).strip_prefix("Not on 2:\n  Solo  a (1)  ")?.trim()
    else panic("Solo is left on a")
}

test "a freeze that begins after the campaign isn't why a customer is left behind" {
  customer = frozen(solo(), "03-06", "03-31")
  expect reason(lone(customer, last_day: "03-05")) == "time ran out before its next move"
}

test "a freeze isn't the reason if it covers no window, or its customer had nowhere to go" {
  customer = frozen(solo(), "03-01", "03-31")
  expect reason(lone(customer, last_day: "03-05")) == "time ran out before its next move"
  expect reason(lone(customer, spare: (5, "2"))) == "there's no room on 2"
}

test "a freeze that takes the last window is the reason, though it ends before the campaign" {
  customer = CustomerEntry { ..frozen(solo(), "03-01", "03-28"), size: each(10, 90) }
  expect reason(lone(customer)) == "it's frozen from 2027-03-01 to 2027-03-28"
}

test "a freeze is no longer the reason once the customer has had another chance" {
  campaign = lone(frozen(solo(), "03-01", "03-20")).to_campaign()
  simulation = run(campaign, Faults { failed_move_percent: 100 })
  expect left_behind(simulation).ends_with("time ran out before its next move\n")
}
