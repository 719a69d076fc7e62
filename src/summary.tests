import ./faults { Faults }
import ./fixtures { lone, small }
import ./simulation { run }

test "slow transfers alone never keep a customer offline past its window" (seed: u8) {
  campaign = small([("22:00-04:00", "22:00-01:00")])
  expect overruns(run(campaign, Faults { max_overrun_percent: 100 }, seed)).is_empty()
}

test "a late verdict does, and that's reported" {
  // Acme's window has just the three minutes to spare that the first three messages use up.
  faults = Faults { delayed_message_percent: 100, max_delay_minutes: 1, max_overrun_percent: 100 }
  report = overruns(run(small([("22:00-04:00", "22:00-01:03")]), faults))
  expect report.contains("Acme") and report.contains("1m past Sun 2027-03-14 01:03")
}

test "a freeze that begins after the campaign isn't why a customer is left behind" {
  expect left_behind(run(lone([(6, 31)], [("03-31", "03-05")])))
    == "Not on 2:\n  Solo  a (1)  time ran out before its next move\n"
}
