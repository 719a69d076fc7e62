// What `advise` prints, and how it exits.
import json
import server/scenarios { run_command }
import ./campaign_file { CampaignFile, CustomerEntry }
import ./faults { Faults }
import ./fixtures {
  client, crowded_json, deadline_json, frozen, lone, no_servers_json, small_json, small_json_with,
  solo, three_freezes_json, with_changes,
}
import ./main { expect_output, with_tool }
import ./rehearsal { Question }
import ./worlds { DayCount, FrozenDays, Hardware, Small, Tenant, Weather, Weekday, World }

const nightly = "daily 21:00-23:00"

fn spares_advice(customer_count: Size, options: Str) -> (Text, Int) {
  result = run_command("advise - {options}", input: crowded_json(customer_count))
  (result.stdout.lines().last() else "", result.exit_code)
}

fn ask(question: Question) {
  var options = "--by {worlds.date(question.by)} --spares {question.spares}"
  for customer in question.waived { options.add(" --waive c{customer}") }
  for customer in question.refused { options.add(" --refused c{customer}") }
  file = CampaignFile { ..question.world.file(), faults: question.faults }
  with_tool(() => {
    result = run_command("advise - {options}", input: json.encode(file))
    expect result.stderr.is_empty()
    question.expect_answer(result.stdout, result.exit_code)
  })
}

fn server_on(version: Small) -> Hardware { Hardware { version, extra_room: 10 } }

test "a campaign is in time if it finishes at the midnight that ends the date" with scenarios {
  expect_output(
    json.encode(lone(frozen(solo(nightly), "03-01", "03-04"))),
    "advise - --by 2027-03-05",
    """
      Deadline: 2027-03-05
      As it stands: finishes Sat 2027-03-06 00:00; with faults, 20 of 20 runs in time
      """,
  )
}

test "advice's deadline is the campaign's last day by default" with scenarios {
  expect_output(
    json.encode(lone(frozen(solo(nightly), "03-01", "03-30"))),
    "advise -",
    """
      Deadline: 2027-03-31
      As it stands: finishes Wed 2027-03-31 24:00; with faults, 20 of 20 runs in time
      """,
  )
}

test "a campaign with nothing to do is in time on its first day" with scenarios {
  expect_output(
    no_servers_json,
    "advise - --by 2027-03-01",
    """
      Deadline: 2027-03-01
      As it stands: finishes Mon 2027-03-01 00:00; with faults, 20 of 20 runs in time
      """,
  )
}

test "advice starts from the waivers given, and faults change only its count of runs"
    with scenarios {
  dead_network = (`"servers"`, `"faults": {"lost_message_percent": 100}, "servers"`)
  expect_output(
    small_json_with([dead_network]),
    "advise - --by 2027-03-07 --waive 'Tax Office'",
    """
      Deadline: 2027-03-07
      As it stands: finishes Sun 2027-03-07 04:00; with faults, 0 of 20 runs in time
      """,
  )
}

test "advise exits with 1 if nothing helps, as when a window is too short" with scenarios {
  mill = CustomerEntry {
    ..client("Mill", 50, "a", "Sat 08:00-10:00"),
    move_minutes: 120,
    retreat_minutes: 60,
  }

  expect_output(
    json.encode(lone(frozen(mill, "03-01", "03-10"))),
    "advise -",
    """
      Deadline: 2027-03-31
      As it stands: unfinished; with faults, 0 of 20 runs in time
      With every waiver: not in time
      With up to 10 more spares: not in time
      """,
    exit_code: 1,
  )
}

test "a waiver's line has each move that the freeze would have forbidden" with scenarios {
  expect_output(
    small_json,
    "advise - --by 2027-03-14",
    """
      Deadline: 2027-03-14
      As it stands: finishes Tue 2027-03-16 04:00; with faults, 0 of 20 runs in time
      With 1 waiver: finishes Sun 2027-03-07 04:00; with faults, 20 of 20 runs in time
        Tax Office: Mon 2027-03-01 02:00, Tue 2027-03-02 01:00
      With up to 10 more spares: not in time
      """,
  )
}

test "of the waivers that are enough alone, the one that finishes first is advised" with scenarios {
  expect_output(
    deadline_json,
    "advise - --by 2027-03-11",
    """
      Deadline: 2027-03-11
      As it stands: finishes Sat 2027-03-13 12:00; with faults, 0 of 20 runs in time
      With 1 waiver: finishes Thu 2027-03-11 03:30; with faults, 20 of 20 runs in time
        School: Mon 2027-03-01 01:00
      With 1 more spare: finishes Thu 2027-03-11 04:00; with faults, 20 of 20 runs in time
      """,
  )
}

test "of two waivers that finish at the same time, the first in the file is advised"
    with scenarios {
  same_length =
    (`"move_minutes": 30, "retreat_minutes": 15`, `"move_minutes": 60, "retreat_minutes": 30`)
  expect_output(
    with_changes(deadline_json, [same_length]),
    "advise - --by 2027-03-11",
    """
      Deadline: 2027-03-11
      As it stands: finishes Sat 2027-03-13 12:00; with faults, 0 of 20 runs in time
      With 1 waiver: finishes Thu 2027-03-11 04:00; with faults, 20 of 20 runs in time
        Bank: Mon 2027-03-01 01:00
      With 1 more spare: finishes Thu 2027-03-11 04:00; with faults, 20 of 20 runs in time
      """,
  )
}

// Payroll's move ends as its freeze begins, so only its retreat overlaps it.
test "a list of waivers leaves out one that isn't needed" with scenarios {
  expect_output(
    three_freezes_json,
    "advise - --by 2027-03-07",
    """
      Deadline: 2027-03-07
      As it stands: unfinished; with faults, 0 of 20 runs in time
      With 2 waivers: finishes Thu 2027-03-04 03:30; with faults, 20 of 20 runs in time
        Payroll: Mon 2027-03-01 23:00
        Clinic: Wed 2027-03-03 02:00
      With up to 10 more spares: not in time
      """,
  )
}

test "a customer that refused isn't asked again" with scenarios {
  faults = (`"servers"`, `"faults": {"failed_move_percent": 20}, "servers"`)
  expect_output(
    with_changes(deadline_json, [faults]),
    "advise - --by 2027-03-11 --refused School",
    """
      Deadline: 2027-03-11
      As it stands: finishes Sat 2027-03-13 12:00; with faults, 0 of 20 runs in time
      With 1 waiver: finishes Thu 2027-03-11 04:00; with faults, 14 of 20 runs in time
        Bank: Mon 2027-03-01 01:00
      With 1 more spare: finishes Thu 2027-03-11 04:00; with faults, 10 of 20 runs in time
      """,
  )
}

test "the fewest spares are advised, up to 10 more than the campaign has" with scenarios {
  with_tool(() => {
    in_time = "with faults, 20 of 20 runs in time"
    first_week = "finishes Tue 2027-03-02 04:00; {in_time}"
    second_week = "finishes Tue 2027-03-09 04:00; {in_time}"
    expect spares_advice(1, "--by 2027-03-02") == ("With 1 more spare: {first_week}", 0)
    expect spares_advice(4, "--by 2027-03-09") == ("With 2 more spares: {second_week}", 0)
    expect spares_advice(10, "--by 2027-03-02") == ("With 10 more spares: {first_week}", 0)
    expect spares_advice(11, "--by 2027-03-02") == ("With up to 10 more spares: not in time", 1)
    expect spares_advice(13, "--by 2027-03-02 --spares 3")
      == ("With 10 more spares: {first_week}", 0)
  })
}

test "spares are still offered when everyone has refused, even twice" with scenarios {
  expect_output(
    deadline_json,
    "advise - --by 2027-03-11 --refused School --refused Bank --refused School",
    """
      Deadline: 2027-03-11
      As it stands: finishes Sat 2027-03-13 12:00; with faults, 0 of 20 runs in time
      With every waiver: not in time
      With 1 more spare: finishes Thu 2027-03-11 04:00; with faults, 20 of 20 runs in time
      """,
  )
}

test "advice on any campaign holds up when it's tried" (
  world: World,
  weather: Weather?,
  days: DayCount,
  waived: Small?,
  refused: Small?,
  spares: Small,
) with scenarios {
  set_time_limit(120s)
  known = [0, 1, 2, 3].filter(n => n < world.tenants.size)
  ask(Question {
    world,
    faults: weather?.faults() else Faults {},
    by: world.first_day + days % (world.more_days + 1),
    waived: known.filter(n => waived is some(id) and id == n),
    refused: known.filter(n => refused is some(id) and id == n and refused != waived),
    spares,
  })
}

// Freezes seldom decide whether a drawn campaign is in time, so here everyone starts with one.
test "advice holds up when freezes are all that's in the way" (
  tenants: [(Tenant, DayCount); 4],
  is_required: [Bool; 4],
  days: Weekday,
  refused: Small?,
) with scenarios {
  set_time_limit(120s)
  world = World {
    more_days: 20,
    is_required,
    servers: [server_on(0), server_on(1), server_on(2), server_on(3)],
    tenants: tenants[..].map(((tenant, more)) => Tenant {
      ..tenant,
      periods: [:timed(:daily, (22, 30), (4, 0), none)],
      freezes: [FrozenDays { first: 0, more }],
    }),
  }

  ask(Question {
    world,
    faults: Faults { failed_move_percent: 30 },
    by: days + 2,
    waived: [],
    refused: if refused is some(id) { [id] } else { [] },
    spares: 0,
  })
}
