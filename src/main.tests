// These tests run the real main on a simulated machine.
import server/scenarios { CommandResult, run_command, write_file }
import ./campaign_file { CampaignFile, ServerEntry }
import ./fixtures { client, frozen, lone, no_servers_json, slow, small_json, small_json_with }
import ./report { expect_one_story }
import ./worlds { Hardware, Small, Tenant, Weather, World }

const small_output: [u8] = embed "../test/small.out"

pub fn with_tool(scene: fn()) {
  scenarios.run(main, autostart: false, () => {
    write_file("small.json", small_json)
    scene()
  })
}

// Runs the command with the file as its standard input.
pub fn expect_output(file: [u8], command: Str, lines: Str, exit_code: u8 = 0) {
  with_tool(() => {
    expect run_command(command, input: file) == CommandResult { exit_code, stdout: "{lines}\n" }
  })
}

pub fn expect_refusal(command: Str, message: Str) {
  expect run_command(command) == CommandResult { exit_code: 2, stderr: "pools: {message}\n" }
}

test "check accepts a good campaign, and says what's wrong with a bad one" with scenarios {
  with_tool(() => {
    expect run_command("check small.json") == CommandResult { stdout: "3 customers on 3 servers\n" }
    write_file("bad.json", small_json_with([("cedar", "ash")]))
    expect run_command("check bad.json")
      == CommandResult { exit_code: 2, stderr: "pools: two servers are named ash\n" }
    expect run_command("check x")
      == CommandResult { exit_code: 2, stderr: "pools: \"x\": no such file or folder\n" }
  })
}

test "run prints the timeline and the summary" with scenarios {
  with_tool(() => {
    expect run_command("run small.json") == CommandResult { stdout: small_output.utf8_lossy() }
    expect run_command("run - --summary", input: small_json.utf8_lossy()).stdout
      .starts_with("The campaign finished")
  })
}

test "the seed chooses the faults, and --no-faults turns them off" with scenarios {
  with_tool(() => {
    faults = `"faults": {"delayed_message_percent": 50}, "servers"`
    write_file("c.json", small_json_with([(`"servers"`, faults)]))
    expect run_command("run c.json --seed 7") == run_command("run c.json --seed 7")
    expect run_command("run c.json --seed 7") != run_command("run c.json --seed 8")
    expect run_command("run c.json --no-faults") == run_command("run small.json")
  })
}

test "a sample can be piped into a run" with scenarios {
  with_tool(() => {
    file = run_command("sample --customers 20").stdout
    expect run_command("run - --summary", input: file).exit_code == 0
    expect file.contains(`"freezes": []`) and not file.contains("one_move")
  })
}

fn run_and_read(world: World, faults: Faults, seed: Int) {
  file = campaign_file.CampaignFile { ..world.file(), faults }
  ended = simulation.run(world.campaign(), faults, seed)
  with_tool(() => {
    result = run_command("run - --seed {seed}", input: json.encode(file))
    expect result.stderr.is_empty()
    expect_one_story(world, ended, result.stdout, result.exit_code)
  })
}

test "the timeline, the summary and the exit code tell one story" (
  world: World,
  weather: Weather?,
  seed: u8,
) with scenarios {
  set_time_limit(120s)
  run_and_read(world, weather?.faults() else Faults {}, seed)
}

// Drawn campaigns seldom have a move that's still going on when its window closes.
test "the output tells one story when news comes late in a window that ends the campaign" (seed: u8)
    with scenarios {
  set_time_limit(120s)
  tenant = Tenant {
    size: 1,
    server: 0,
    move_minutes: 30,
    retreat_minutes: 15,
    periods: [:timed(:daily, (23, 0), (1, 0), none)],
    freezes: [],
  }

  last_version = Hardware { version: 3, extra_room: 10 }
  world = World {
    more_days: 1,
    is_required: [false; 4],
    servers: [Hardware { version: 0, extra_room: 1 }, last_version, last_version, last_version],
    tenants: List.filled(8, tenant),
  }

  faults = Faults { lost_message_percent: 40, delayed_message_percent: 40, failed_move_percent: 40 }
  run_and_read(world, faults, seed)
}

// The order takes a minute to reach cedar, so its answer is still on the way at midnight.
test "a campaign is finished when its servers are, though the controller hasn't heard"
    with scenarios {
  with_tool(() => {
    faults = `"faults": {"delayed_message_percent": 100, "max_delay_minutes": 1}`
    write_file("c.json", small_json_with([
      (`"version": "7.0"},`, `"version": "9.0"},`),
      (`"version": "7.1"`, `"version": "9.0"`),
      (`"2027-03-31"`, "\"2027-03-01\", \"reinstall_minutes\": 1439, {faults}"),
    ]))

    result = run_command("run c.json")
    expect result.stdout.contains("24:00  cedar joins the 9.0 pool")
    expect result.stdout.contains("The campaign finished on Mon 2027-03-01 24:00, after 1d.")
    expect result.exit_code == 0
  })
}

fn expect_unfinished(changes: [(Str, Str)], explanation: Str) {
  write_file("c.json", small_json_with(changes))
  result = run_command("run c.json --summary")
  expect result.exit_code == 1 and result.stdout.contains(explanation)
}

test "an unfinished campaign exits with 1, and says what each customer waits for" with scenarios {
  with_tool(() => {
    expect_unfinished([("2027-03-15", "9999-12-31")], "it's frozen from 2027-03-01 to 9999-12-31")
    expect_unfinished([("2027-03-15", "2027-03-31")], "it's frozen from 2027-03-01 to 2027-03-31")
    expect_unfinished([("22:00-04:00", "22:00-23:00")], "Acme  ash (7.0)  no window has the 3h")
    expect_unfinished(
      [("2027-03-31", "2027-03-12")],
      "cedar (8.0)  time ran out before its next move",
    )
    expect_unfinished(
      [(`"cedar", "capacity": 100`, `"cedar", "capacity": 5`), (`"size": 60`, `"size": 61`)],
      "there's no room on 8.0",
    )
  })
}

test "a damaged file is read or refused, without a panic" (position: u16, new_byte: u8?) {
  var input = copy small_json
  index = Int(position) % input.size
  if new_byte is some(byte) { input[index] = byte } else { input.truncate(index) }
  _ = campaign_file.parse(input) catch InvalidCampaign(_) {}
}

test "a waiver takes a customer's exact name, and may be repeated" with scenarios {
  with_tool(() => {
    waived = run_command("run small.json --waive 'Tax Office'")
    expect waived.stdout.contains("The campaign finished on Sun 2027-03-07 04:00")
    expect run_command("run small.json --waive 'Tax Office' --waive 'Tax Office'") == waived
    expect run_command("run small.json --waive Acme") == run_command("run small.json")
    expect_refusal("run small.json --waive Tax", `--waive: there's no customer named "Tax"`)

    write_file("c.json", small_json_with([("Tax Office", "-Büro")]))
    expect run_command("run c.json --waive -Büro").stdout
      == waived.stdout.replace("Tax Office", "-Büro")
  })
}

test "run prints just what it would for a file that's edited by hand" (
  world: World,
  weather: Weather?,
  waived: List<Small>,
  spares: Small,
) with scenarios {
  set_time_limit(120s)
  file = campaign_file.CampaignFile { ..world.file(), faults: weather?.faults() else Faults {} }
  var edited = copy file, options = " --spares {spares}"
  for place in waived.filter(place => place < file.customers.size) {
    edited.customers[place].freezes = []
    options.add(" --waive c{place}")
  }

  capacity = file.servers.sorted_by(server => server.capacity)[3].capacity
  for number in 1..=spares {
    edited.servers.push(ServerEntry { name: "spare-{number}", capacity, version: "v3" })
  }

  with_tool(() => {
    expect run_command("run -{options}", input: json.encode(file))
      == run_command("run -", input: json.encode(edited))
  })
}

test "the count of spares is from 0 to 1,000, and they need a server to copy" with scenarios {
  with_tool(() => {
    expect run_command("run small.json --spares 1000").stdout.contains(" 1003 ")
    for count in ["1001", "-1", "two", "1.5", "", "99999999999999999999"] {
      message = "--spares: \"{count}\" isn't a count from 0 to 1,000"
      expect_refusal("run small.json --spares '{count}'", message)
    }

    write_file("c.json", no_servers_json)
    expect run_command("run c.json --spares 0") == run_command("run c.json")
    message = "--spares: the file has no servers to take a capacity from"
    expect_refusal("run c.json --spares 1", message)
  })
}

test "a waiver and a spare get a stalled campaign done" with scenarios {
  with_tool(() => {
    tax_office = frozen(slow(client("Tax Office", 60, "a", "Tue 01:00-03:00")), "03-01", "03-20")
    var file = lone(tax_office, spare: (20, "2"))
    file.servers[1].name = "spare-1"
    write_file("c.json", json.encode(file))
    expect run_command("run c.json --waive 'Tax Office' --spares 1") == CommandResult {
      stdout: """
        Tue 2027-03-02 01:00  Tax Office leaves a (1) for spare-2 (2), with 2h of its window left
        Tue 2027-03-02 02:00  Tax Office is online on spare-2 (2)
        Tue 2027-03-02 02:00  a is empty, and starts to install 2
        Tue 2027-03-02 04:00  a joins the 2 pool

        The campaign finished on Tue 2027-03-02 04:00, after 1d 4h.

        Pools:
          version  servers  customers  used  capacity
          2              3          1    60       220

        Work:
          moves       1 arrived, 0 retreated, 0 canceled
          reinstalls  1 done, 0 failed
          crashes     0
          messages    55 sent, 0 lost, 0 delayed, 0 repeated

        No freeze tied up a nearly empty machine.

        """,
    }
  })
}

test "advise names the argument that's at fault" with scenarios {
  with_tool(() => {
    for date in ["2027-02-30", "2027-3-5", "2027-03-05T00:00", "Friday", ""] {
      message = "--by: \"{date}\" isn't a date like 2027-03-31"
      expect_refusal("advise small.json --by '{date}'", message)
    }

    for date in ["2027-02-28", "2027-04-01", "9999-12-31"] {
      message = "--by: {date} is outside the campaign, which runs from 2027-03-01 to 2027-03-31"
      expect_refusal("advise small.json --by {date}", message)
    }

    expect_refusal(
      "advise small.json --waive Nobody",
      `--waive: there's no customer named "Nobody"`,
    )
    expect_refusal(
      "advise small.json --refused acme",
      `--refused: there's no customer named "acme"`,
    )
    expect_refusal(
      "advise small.json --refused Bakery --refused Acme --waive Acme",
      `"Acme" can't be both waived and refused`,
    )
    expect_refusal("advise small.json --spares x", `--spares: "x" isn't a count from 0 to 1,000`)
  })
}
