// The command line's options and refusals, and the helpers that the main_*.tests files share. All
// of these tests run the real main on a simulated machine.
import server/scenarios { CommandResult, run_command, write_file }
import ./campaign_file { CampaignFile, ServerEntry }
import ./fixtures {
  client, file_with, frozen, lone, mill, no_servers_json, slow, small_json, small_json_with,
}
import ./worlds { Small, Weather, World }

pub fn with_tool(scene: fn()) {
  scenarios.run(main, autostart: false, () => {
    write_file("small.json", small_json)
    scene()
  })
}

// Runs the command with the file as its standard input.
pub fn expect_output(file: [u8], command: Str, lines: Str, exit_code: u8 = 0) {
  with_tool(() => {
    expect run_command(command, input: file) == CommandResult { exit_code, stdout: "{lines}\n" }
  })
}

pub fn expect_refusal(command: Str, message: Str) {
  expect run_command(command) == CommandResult { exit_code: 2, stderr: "pools: {message}\n" }
}

test "check accepts a good campaign, and says what's wrong with a bad one" with scenarios {
  with_tool(() => {
    expect run_command("check small.json") == CommandResult { stdout: "3 customers on 3 servers\n" }
    write_file("bad.json", small_json_with([("cedar", "ash")]))
    expect run_command("check bad.json")
      == CommandResult { exit_code: 2, stderr: "pools: two servers are named ash\n" }
    expect run_command("check x")
      == CommandResult { exit_code: 2, stderr: "pools: \"x\": no such file or folder\n" }
  })
}

test "check accepts a server that's exactly full, and refuses one that holds more" with scenarios {
  shop = client("Shop", 75, "a", "daily 01:00-03:00")
  var file = file_with(["1", "2"], [(100, "1"), (100, "2")], [mill(25), shop])
  expect_output(json.encode(file), "check -", "2 customers on 2 servers")

  file.customers[1].size = 76
  with_tool(() => {
    write_file("c.json", json.encode(file))
    expect_refusal("check c.json", "server a holds 101, but has room for 100")
  })
}

test "the seed chooses the faults, and --no-faults turns them off" with scenarios {
  with_tool(() => {
    faults = `"faults": {"delayed_message_percent": 50}, "servers"`
    write_file("c.json", small_json_with([(`"servers"`, faults)]))
    expect run_command("run c.json --seed 7") == run_command("run c.json --seed 7")
    expect run_command("run c.json --seed 7") != run_command("run c.json --seed 8")
    expect run_command("run c.json --no-faults") == run_command("run small.json")
  })
}

test "a sample can be piped into a run" with scenarios {
  with_tool(() => {
    file = run_command("sample --customers 20").stdout
    expect run_command("run - --summary", input: file).exit_code == 0
    expect file.contains(`"freezes": []`) and not file.contains("one_move")
  })
}

test "a waiver takes a customer's exact name, and may be repeated" with scenarios {
  with_tool(() => {
    waived = run_command("run small.json --waive 'Tax Office'")
    expect waived.stdout.contains("The campaign finished on Sun 2027-03-07 04:00")
    expect run_command("run small.json --waive 'Tax Office' --waive 'Tax Office'") == waived
    expect run_command("run small.json --waive Acme") == run_command("run small.json")
    expect_refusal("run small.json --waive Tax", `--waive: there's no customer named "Tax"`)

    write_file("c.json", small_json_with([("Tax Office", "-Büro")]))
    expect run_command("run c.json --waive -Büro").stdout
      == waived.stdout.replace("Tax Office", "-Büro")
  })
}

test "run prints just what it would for a file that's edited by hand" (
  world: World,
  weather: Weather?,
  waived: List<Small>,
  spares: Small,
) with scenarios {
  set_time_limit(120s)
  file = CampaignFile { ..world.file(), faults: weather?.faults() else Faults {} }
  var edited = copy file, options = " --spares {spares}"
  for place in waived.filter(place => place < file.customers.size) {
    edited.customers[place].freezes = []
    options.add(" --waive c{place}")
  }

  capacity = file.servers.sorted_by(server => server.capacity)[3].capacity
  for number in 1..=spares {
    edited.servers.push(ServerEntry { name: "spare-{number}", capacity, version: "v3" })
  }

  with_tool(() => {
    expect run_command("run -{options}", input: json.encode(file))
      == run_command("run -", input: json.encode(edited))
  })
}

test "the count of spares is from 0 to 1,000, and they need a server to copy" with scenarios {
  with_tool(() => {
    expect run_command("run small.json --spares 1000").stdout.contains(" 1003 ")
    for count in ["1001", "-1", "two", "1.5", "", "99999999999999999999"] {
      message = "--spares: \"{count}\" isn't a count from 0 to 1,000"
      expect_refusal("run small.json --spares '{count}'", message)
    }

    write_file("c.json", no_servers_json)
    expect run_command("run c.json --spares 0") == run_command("run c.json")
    message = "--spares: the file has no servers to take a capacity from"
    expect_refusal("run c.json --spares 1", message)
  })
}

test "a waiver and a spare get a stalled campaign done" with scenarios {
  with_tool(() => {
    tax_office = frozen(slow(client("Tax Office", 60, "a", "Tue 01:00-03:00")), "03-01", "03-20")
    var file = lone(tax_office, spare: (20, "2"))
    file.servers[1].name = "spare-1"
    write_file("c.json", json.encode(file))
    expect run_command("run c.json --waive 'Tax Office' --spares 1") == CommandResult {
      stdout: """
        Tue 2027-03-02 01:00  Tax Office leaves a (1) for spare-2 (2), with 2h of its window left
        Tue 2027-03-02 02:00  Tax Office is online on spare-2 (2)
        Tue 2027-03-02 02:00  a is empty, and starts to install 2
        Tue 2027-03-02 04:00  a joins the 2 pool

        The campaign finished on Tue 2027-03-02 04:00, after 1d 4h.

        Pools:
          version  servers  customers  used  capacity
          2              3          1    60       220

        Work:
          moves       1 arrived, 0 retreated, 0 canceled
          reinstalls  1 done, 0 failed
          crashes     0
          messages    55 sent, 0 lost, 0 delayed, 0 repeated

        No freeze tied up a nearly empty machine.

        """,
    }
  })
}

test "advise names the argument that's at fault" with scenarios {
  with_tool(() => {
    for date in ["2027-02-30", "2027-3-5", "2027-03-05T00:00", "Friday", ""] {
      message = "--by: \"{date}\" isn't a date like 2027-03-31"
      expect_refusal("advise small.json --by '{date}'", message)
    }

    for date in ["2027-02-28", "2027-04-01", "9999-12-31"] {
      message = "--by: {date} is outside the campaign, which runs from 2027-03-01 to 2027-03-31"
      expect_refusal("advise small.json --by {date}", message)
    }

    expect_refusal(
      "advise small.json --waive Nobody",
      `--waive: there's no customer named "Nobody"`,
    )
    expect_refusal(
      "advise small.json --refused acme",
      `--refused: there's no customer named "acme"`,
    )
    expect_refusal(
      "advise small.json --refused Bakery --refused Acme --waive Acme",
      `"Acme" can't be both waived and refused`,
    )
    expect_refusal("advise small.json --spares x", `--spares: "x" isn't a count from 0 to 1,000`)
  })
}

test "advise refuses to take its only frozen customer as both waived and refused" with scenarios {
  with_tool(() => {
    write_file("c.json", json.encode(lone(frozen(mill(25), "03-01", "03-20"), last_day: "03-14")))
    message = `"Mill" can't be both waived and refused`
    expect_refusal("advise c.json --waive Mill --refused Mill", message)
  })
}
