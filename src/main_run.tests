// What `run` prints, and how it exits.
import json
import server/scenarios { CommandResult, run_command, write_file }
import ./campaign_file { CampaignFile, CustomerEntry }
import ./faults { Faults }
import ./fixtures { lone, mill, small_json, small_json_with }
import ./main { expect_output, with_tool }
import ./report { expect_one_story }
import ./simulation
import ./worlds { Hardware, Tenant, Weather, World }

const small_output: [u8] = embed "../test/small.out"

fn expect_unfinished(changes: [(Str, Str)], explanation: Str) {
  write_file("c.json", small_json_with(changes))
  result = run_command("run c.json --summary")
  expect result.exit_code == 1 and result.stdout.contains(explanation)
}

fn run_and_read(world: World, faults: Faults, seed: Int) {
  file = CampaignFile { ..world.file(), faults }
  ended = simulation.run(world.campaign(), faults, seed)
  with_tool(() => {
    result = run_command("run - --seed {seed}", input: json.encode(file))
    expect result.stderr.is_empty()
    expect_one_story(world, ended, result.stdout, result.exit_code)
  })
}

test "run prints the timeline and the summary" with scenarios {
  with_tool(() => {
    expect run_command("run small.json") == CommandResult { stdout: small_output.utf8_lossy() }
    expect run_command("run - --summary", input: small_json.utf8_lossy()).stdout
      .starts_with("The campaign finished")
  })
}

test "an unfinished campaign exits with 1, and says what each customer waits for" with scenarios {
  with_tool(() => {
    expect_unfinished([("2027-03-15", "9999-12-31")], "it's frozen from 2027-03-01 to 9999-12-31")
    expect_unfinished([("2027-03-15", "2027-03-31")], "it's frozen from 2027-03-01 to 2027-03-31")
    expect_unfinished([("22:00-04:00", "22:00-23:00")], "Acme  ash (7.0)  no window has the 3h")
    expect_unfinished(
      [("2027-03-31", "2027-03-12")],
      "cedar (8.0)  time ran out before its next move",
    )
    expect_unfinished(
      [(`"cedar", "capacity": 100`, `"cedar", "capacity": 5`), (`"size": 60`, `"size": 61`)],
      "there's no room on 8.0",
    )
  })
}

// The order takes a minute to reach cedar, so its answer is still on the way at midnight.
test "a move can use two windows that touch across the end of the week" with scenarios {
  customer = CustomerEntry { ..mill(25), windows: ["Sun 23:00-24:00", "Mon 00:00-00:30"] }
  var file = lone(customer, last_day: "03-14")
  file.faults.lost_message_percent = 100
  expect_output(
    json.encode(file),
    "run - --no-faults --summary",
    """
      The campaign finished on Mon 2027-03-08 02:00, after 7d 2h.

      Pools:
        version  servers  customers  used  capacity
        2              2          1    25       200

      Work:
        moves       1 arrived, 0 retreated, 0 canceled
        reinstalls  1 done, 0 failed
        crashes     0
        messages    55 sent, 0 lost, 0 delayed, 0 repeated

      No freeze tied up a nearly empty machine.
      """,
  )
}

test "the summary says so when two windows that touch are a minute too short" with scenarios {
  customer = CustomerEntry { ..mill(25), windows: ["Sun 23:00-24:00", "Mon 00:00-00:29"] }
  expect_output(
    json.encode(lone(customer, last_day: "03-14")),
    "run -",
    """
      The campaign was unfinished when its time ran out on Sun 2027-03-14 24:00.

      Pools:
        version  servers  customers  used  capacity
        1              1          1    25       100
        2              1          0     0       100

      Work:
        moves       0 arrived, 0 retreated, 0 canceled
        reinstalls  0 done, 0 failed
        crashes     0
        messages    0 sent, 0 lost, 0 delayed, 0 repeated

      Not on 2:
        Mill  a (1)  no window has the 1h 30m that its move and retreat need

      No freeze tied up a nearly empty machine.
      """,
    exit_code: 1,
  )
}

test "a campaign is finished when its servers are, though the controller hasn't heard"
    with scenarios {
  with_tool(() => {
    faults = `"faults": {"delayed_message_percent": 100, "max_delay_minutes": 1}`
    write_file("c.json", small_json_with([
      (`"version": "7.0"},`, `"version": "9.0"},`),
      (`"version": "7.1"`, `"version": "9.0"`),
      (`"2027-03-31"`, "\"2027-03-01\", \"reinstall_minutes\": 1439, {faults}"),
    ]))

    result = run_command("run c.json")
    expect result.stdout.contains("24:00  cedar joins the 9.0 pool")
    expect result.stdout.contains("The campaign finished on Mon 2027-03-01 24:00, after 1d.")
    expect result.exit_code == 0
  })
}

test "the timeline, the summary and the exit code tell one story" (
  world: World,
  weather: Weather?,
  seed: u8,
) with scenarios {
  set_time_limit(120s)
  run_and_read(world, weather?.faults() else Faults {}, seed)
}

// Drawn campaigns seldom have a move that's still going on when its window closes.
test "the output tells one story when news comes late in a window that ends the campaign" (seed: u8)
    with scenarios {
  set_time_limit(120s)
  tenant = Tenant {
    size: 1,
    server: 0,
    move_minutes: 30,
    retreat_minutes: 15,
    periods: [:timed(:daily, (23, 0), (1, 0), none)],
    freezes: [],
  }

  last_version = Hardware { version: 3, extra_room: 10 }
  world = World {
    more_days: 1,
    is_required: [false; 4],
    servers: [Hardware { version: 0, extra_room: 1 }, last_version, last_version, last_version],
    tenants: List.filled(8, tenant),
  }

  faults = Faults { lost_message_percent: 40, delayed_message_percent: 40, failed_move_percent: 40 }
  run_and_read(world, faults, seed)
}
