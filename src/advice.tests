// Small campaigns in which a waiver or a spare makes things worse, or helps in a roundabout way.
import ./briefing
import ./campaign { Amount }
import ./fixtures { client, customer_id, end_of, file_with, frozen, slow }

fn ids(campaign: Campaign, names: [Str]) -> List<CustomerId> {
  names.map(name => customer_id(campaign, name))
}

fn advised(campaign: Campaign, deadline: Minute) -> List<CustomerId>? {
  (try advise(campaign, Faults {}, deadline, []).waivers).list.map(waiver => waiver.customer)
}

test "one waiver is advised even though all of them together are too late" {
  servers: List<(Amount, Str)> = [(50, "1"), (100, "3"), (100, "1")]
  customers = [
    frozen(slow(client("A", 20, "c", "Tue 01:00-03:00")), "03-05", "03-10"),
    frozen(slow(client("B", 50, "c", "Thu 01:00-03:00")), "03-01", "03-11"),
  ]

  campaign = file_with(["1", "2*", "3"], servers, customers, last_day: "03-31").to_campaign()
  expect not is_enough(campaign, ids(campaign, ["A", "B"]), end_of("03-16"))
  expect advised(campaign, end_of("03-16")) == ids(campaign, ["B"])
}

test "a waiver that seemed needed is dropped once a later one has been" {
  servers: List<(Amount, Str)> = [(100, "1"), (100, "1"), (50, "2")]
  customers = [
    frozen(slow(client("A", 50, "a", "Fri 01:00-03:00")), "03-09", "03-18"),
    frozen(slow(client("B", 50, "c", "daily 01:00-03:00")), "03-01", "03-11"),
    frozen(slow(client("C", 10, "b", "daily 01:00-03:00")), "03-01", "03-15"),
    frozen(slow(client("D", 10, "a", "Fri 01:00-03:00")), "03-03", "03-12"),
  ]

  campaign = file_with(["1", "2*", "3"], servers, customers, last_day: "03-31").to_campaign()
  expect not is_enough(campaign, ids(campaign, ["B", "C", "D"]), end_of("03-26"))
  expect advised(campaign, end_of("03-26")) == ids(campaign, ["C", "D"])
}

test "one spare is advised even though two are too late" {
  servers: List<(Amount, Str)> = [(50, "2"), (50, "1")]
  customers = [
    frozen(slow(client("A", 50, "a", "Mon 01:00-03:00")), "03-01", "03-10"),
    slow(client("B", 30, "b", "Tue 01:00-03:00")),
  ]

  campaign = file_with(["1", "2*", "3"], servers, customers, last_day: "03-31").to_campaign()
  expect not is_in_time(finish_time(with_spares(campaign, 2)), end_of("03-15"))
  expect advise(campaign, Faults {}, end_of("03-15"), []).spares?.count == 1
}

test "a waiver can help by changing the plan, with no exception to ask for" {
  servers: List<(Amount, Str)> = [(100, "3"), (30, "2"), (100, "1")]
  customers = [
    frozen(slow(client("A", 10, "b", "Tue 01:00-03:00")), "03-01", "03-06"),
    frozen(slow(client("B", 60, "c", "Mon 01:00-03:00")), "03-01", "03-15"),
  ]

  campaign = file_with(["1", "2*", "3"], servers, customers, last_day: "03-31").to_campaign()
  text = briefing.brief(campaign, advise(campaign, Faults {}, end_of("03-29"), []))
  expect text.lines()[2..4] == [
    "With 1 waiver: finishes Mon 2027-03-29 04:00; with faults, 20 of 20 runs in time",
    "  B: none",
  ]
}

test "a move and its retreat that end just as a freeze begins need no exception" {
  servers: List<(Amount, Str)> = [(100, "1"), (100, "2"), (100, "3")]
  cases = [("daily 22:30-24:00", 1), ("daily 22:31-00:01", 2)]
  for (window, count) in cases {
    customer = frozen(slow(client("A", 10, "a", window)), "03-02", "03-20")
    campaign = file_with(["1", "2*", "3"], servers, [customer], last_day: "03-31").to_campaign()
    waivers =
      advise(campaign, Faults {}, end_of("03-05"), []).waivers else panic("a waiver is enough")
    expect waivers.list[0].exceptions.size == count
  }
}
