import ./fixtures { small, version_id }

test "optional versions may be skipped, and required ones may not" {
  campaign = small()
  [v70, v71, v80, v90] = ["7.0", "7.1", "8.0", "9.0"].map(name => version_id(campaign, name))
    else panic("there are four")
  expect [v70, v71, v80, v90].map(from => campaign.next_stop(from)) == [v80, v80, v90, v90]
  expect campaign.allows_step(v70, v70) and campaign.allows_step(v70, v71)
  expect campaign.allows_step(v70, v80) and campaign.allows_step(v80, v90)
  expect not campaign.allows_step(v71, v90) and not campaign.allows_step(v71, v70)
}
