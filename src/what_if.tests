import ./fixtures { small }

test "spares skip the names that servers have, even those of earlier spares" {
  campaign = small([("ash", "spare-3"), ("birch", "spare-2"), ("cedar", "spare-01")])
  expect with_spares(campaign, 3).servers.map(server => server.name)
    == ["spare-3", "spare-2", "spare-01", "spare-1", "spare-4", "spare-5"]
  expect with_spares(with_spares(campaign, 1), 2) == with_spares(campaign, 3)
}
