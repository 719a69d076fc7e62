// Small campaigns in which a waiver or a spare makes things worse, or helps in a roundabout way.
import ./briefing
import ./campaign_file { CampaignFile, CustomerEntry, FreezeEntry, ServerEntry, VersionEntry }
import ./fixtures { customer_id }
import ./worlds { date, midnight }

// The freeze is a first and a last day in March 2027.
fn guest(name: Str, size: Int, server: Int, days: Str, freeze: (Int, Int)?) -> CustomerEntry {
  CustomerEntry {
    name,
    size,
    server: "s{server}",
    move_minutes: 60,
    retreat_minutes: 30,
    windows: ["{days} 01:00-03:00"],
    freezes: match freeze {
      some((from, to)) => [FreezeEntry { from: date(from - 1), to: date(to - 1) }]
      none => []
    },
  }
}

// Each server is a capacity and one of three required versions.
fn in_march(servers: [(Int, Int)], customers: [CustomerEntry]) -> Campaign {
  CampaignFile {
    first_day: date(0),
    last_day: date(30),
    versions: List.filled_by(3, n => VersionEntry { name: "{n + 1}", required: true }),
    servers: List.filled_by(servers.size, n => {
      ServerEntry { name: "s{n}", capacity: servers[n].0, version: "{servers[n].1}" }
    }),
    customers,
  }.to_campaign()
}

fn ids(campaign: Campaign, names: [Str]) -> List<CustomerId> {
  names.map(name => customer_id(campaign, name))
}

fn advised(campaign: Campaign, deadline: Minute) -> List<CustomerId>? {
  (try advise(campaign, Faults {}, deadline, []).waivers).list.map(waiver => waiver.customer)
}

test "one waiver is advised even though all of them together are too late" {
  campaign = in_march(
    [(50, 1), (100, 3), (100, 1)],
    [guest("A", 20, 2, "Tue", (5, 10)), guest("B", 50, 2, "Thu", (1, 11))],
  )

  expect not is_enough(campaign, ids(campaign, ["A", "B"]), midnight(16))
  expect advised(campaign, midnight(16)) == ids(campaign, ["B"])
}

test "a waiver that seemed needed is dropped once a later one has been" {
  campaign = in_march(
    [(100, 1), (100, 1), (50, 2)],
    [
      guest("A", 50, 0, "Fri", (9, 18)),
      guest("B", 50, 2, "daily", (1, 11)),
      guest("C", 10, 1, "daily", (1, 15)),
      guest("D", 10, 0, "Fri", (3, 12)),
    ],
  )

  expect not is_enough(campaign, ids(campaign, ["B", "C", "D"]), midnight(26))
  expect advised(campaign, midnight(26)) == ids(campaign, ["C", "D"])
}

test "one spare is advised even though two are too late" {
  campaign = in_march(
    [(50, 2), (50, 1)],
    [guest("A", 50, 0, "Mon", (1, 10)), guest("B", 30, 1, "Tue", none)],
  )

  expect not is_in_time(finish_time(with_spares(campaign, 2)), midnight(15))
  expect advise(campaign, Faults {}, midnight(15), []).spares?.count == 1
}

test "a waiver can help by changing the plan, with no exception to ask for" {
  campaign = in_march(
    [(100, 3), (30, 2), (100, 1)],
    [guest("A", 10, 1, "Tue", (1, 6)), guest("B", 60, 2, "Mon", (1, 15))],
  )

  text = briefing.brief(campaign, advise(campaign, Faults {}, midnight(29), []))
  expect text.lines()[2..4] == [
    "With 1 waiver: finishes Mon 2027-03-29 04:00; with faults, 20 of 20 runs in time",
    "  B: none",
  ]
}

test "a move and its retreat that end just as a freeze begins need no exception" {
  customer = guest("A", 10, 0, "daily", (2, 20))
  cases = [("daily 22:30-24:00", 1), ("daily 22:31-00:01", 2)]
  for (window, count) in cases {
    campaign =
      in_march([(100, 1), (100, 2), (100, 3)], [CustomerEntry { ..customer, windows: [window] }])
    waivers = advise(campaign, Faults {}, midnight(5), []).waivers else panic("a waiver is enough")
    expect waivers.list[0].exceptions.size == count
  }
}
