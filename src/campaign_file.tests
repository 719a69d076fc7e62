import ./fixtures { small, small_json, small_json_with }

fn complaint(from: Str, to: Str) -> Text {
  _ = parse(small_json_with([(from, to)])) catch e { return e.message }
  "accepted"
}

test "the last day of a campaign or a freeze is included" {
  campaign = small()
  expect campaign.end - campaign.start == 31 * day
  expect campaign.customers[2].calendar.freezes
    == [Freeze { start: campaign.start, end: campaign.start + 15 * day }]
}

test "a window may run past midnight, and its days past Sunday" {
  expect parse_windows("Sun-Mon 22:30-04:00") == [
    Window { opens: 6 * day + 22 * hour + 30, length: 330 },
    Window { opens: 22 * hour + 30, length: 330 },
  ]

  expect parse_windows("Tue 00:00-24:00") == [Window { opens: day, length: day }]
  expect parse_windows("daily 01:00-02:00")?.size == 7
}

test "a malformed window is refused" {
  text = each(
    "",
    "Sat",
    "Sat 22:00",
    "Sat 01:00-01:00",
    "Sat 24:00-01:00",
    "Sat- 01:00-02:00",
    "Caturday 01:00-02:00",
    "Sat 01:00:30-02:00",
  )
  expect parse_windows(text) is none
}

test "a campaign that contradicts itself is refused" {
  expect complaint("2027-03-31", "2027-02-28") == "last_day is before first_day"
  expect complaint(`"cedar"`, `"ash"`) == "two servers are named ash"
  expect complaint(`"Bakery"`, `"Acme"`) == "two customers are named Acme"
  expect complaint(`"9.0"`, `"8.0"`) == "two versions are named 8.0"
  expect complaint(`{"name": "7.1"},`, "") == "server birch runs an unknown version, 7.1"
  expect complaint(`"server": "ash"`, `"server": "oak"`)
    == "customer Acme lives on an unknown server, oak"
  expect complaint(`"size": 30`, `"size": 91`) == "server birch holds 101, but has room for 100"
  expect complaint(`"size": 30`, `"size": 90`) == "accepted"
}

test "a bad or misspelled field is named" {
  expect complaint(`"size": 30`, `"size": 0`).contains("customers[1].size")
  expect complaint("2027-03-15", "2027-02-15").contains("ends before it begins")
  expect complaint("Acme", `A\nB`).contains("control characters")
  expect complaint("freezes", "freeze").contains("freeze")
}

test "one_move is false unless it's set" {
  value = each(true, false)
  campaign = small([(`"size": 30`, "\"size\": 30, \"one_move\": {value}")])
  expect campaign.customers.map(customer => customer.is_one_move) == [false, value, false]
}

test "any other value of one_move is refused by name" {
  value = each(`"yes"`, `"true"`, "1", "0", "null", "[]", `{}`)
  expect complaint(`"size": 30`, "\"size\": 30, \"one_move\": {value}")
    .contains("customers[1].one_move")
}

test "a damaged file is read or refused, without a panic" (position: u16, new_byte: u8?) {
  var input = copy small_json
  index = Int(position) % input.size
  if new_byte is some(byte) { input[index] = byte } else { input.truncate(index) }
  _ = parse(input) catch InvalidCampaign(_) {}
}
