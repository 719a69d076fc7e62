// What the commands print for campaigns in which a customer has `one_move`.
import json
import server/scenarios { run_command, write_file }
import ./campaign { Amount }
import ./campaign_file { CampaignFile, CustomerEntry }
import ./fixtures { bank, client, file_with, frozen, school }
import ./main { expect_output, expect_refusal, with_tool }

// Only a stop on 1.1 for Bank would free a server.
fn deadlock() -> CampaignFile {
  file_with(["1", "1.1", "2"], [(100, "1"), (100, "1.1")], [bank(30, "a"), school(60, "b")])
}

test "a one_move that's neither true nor false is bad input" with scenarios {
  with_tool(() => {
    write_file("c.json", json.encode(deadlock()).replace(`"one_move":true`, `"one_move":"yes"`))
    for command in ["check", "run", "advise"] {
      expect_refusal("{command} c.json", `"customers[0].one_move": must be true or false`)
    }
  })
}

test "another customer makes room for one with one_move, on its server" with scenarios {
  customers = [bank(30, "a"), CustomerEntry { ..school(60, "b"), one_move: false }]
  expect_output(
    json.encode(file_with(["1", "2"], [(100, "1"), (100, "1")], customers)),
    "run -",
    """
      Mon 2027-03-01 14:00  School leaves b (1) for a (1), with 1h of its window left
      Mon 2027-03-01 14:30  School is online on a (1)
      Mon 2027-03-01 14:30  b is empty, and starts to install 2
      Mon 2027-03-01 16:30  b joins the 2 pool
      Tue 2027-03-02 01:00  Bank leaves a (1) for b (2), with 2h of its window left
      Tue 2027-03-02 01:30  Bank is online on b (2)
      Tue 2027-03-02 14:00  School leaves a (1) for b (2), with 1h of its window left
      Tue 2027-03-02 14:30  School is online on b (2)
      Tue 2027-03-02 14:30  a is empty, and starts to install 2
      Tue 2027-03-02 16:30  a joins the 2 pool

      The campaign finished on Tue 2027-03-02 16:30, after 1d 16h 30m.

      Pools:
        version  servers  customers  used  capacity
        2              2          2    90       200

      Work:
        moves       3 arrived, 0 retreated, 0 canceled
        reinstalls  2 done, 0 failed
        crashes     0
        messages    104 sent, 0 lost, 0 delayed, 0 repeated

      No freeze tied up a nearly empty machine.
      """,
  )
}

test "a one_move customer that starts on the last version stays, and another is drained"
    with scenarios {
  mill = CustomerEntry { ..client("Mill", 80, "a", "Sat 08:00-16:00"), one_move: true }
  servers: List<(Amount, Str)> = [(100, "2"), (100, "3"), (100, "3")]
  expect_output(
    json.encode(file_with(["1", "2*", "3"], servers, [mill, bank(30, "b"), school(40, "c")])),
    "run -",
    """
      Mon 2027-03-01 14:00  School leaves c (3) for b (3), with 1h of its window left
      Mon 2027-03-01 14:30  School is online on b (3)
      Sat 2027-03-06 08:00  Mill leaves a (2) for c (3), with 8h of its window left
      Sat 2027-03-06 08:30  Mill is online on c (3)
      Sat 2027-03-06 08:30  a is empty, and starts to install 3
      Sat 2027-03-06 10:30  a joins the 3 pool

      The campaign finished on Sat 2027-03-06 10:30, after 5d 10h 30m.

      Pools:
        version  servers  customers  used  capacity
        3              3          3   150       300

      Work:
        moves       2 arrived, 0 retreated, 0 canceled
        reinstalls  1 done, 0 failed
        crashes     0
        messages    61 sent, 0 lost, 0 delayed, 0 repeated

      No freeze tied up a nearly empty machine.
      """,
  )
}

test "a one_move customer waits for room, even if the campaign is left unfinished" with scenarios {
  expect_output(
    json.encode(deadlock()),
    "run -",
    """
      The campaign was unfinished when its time ran out on Sun 2027-03-14 24:00.

      Pools:
        version  servers  customers  used  capacity
        1              1          1    30       100
        1.1            1          1    60       100

      Work:
        moves       0 arrived, 0 retreated, 0 canceled
        reinstalls  0 done, 0 failed
        crashes     0
        messages    0 sent, 0 lost, 0 delayed, 0 repeated

      Not on 2:
        Bank    a (1)    there's no room on 2
        School  b (1.1)  there's no room on 2

      No freeze tied up a nearly empty machine.
      """,
    exit_code: 1,
  )
}

test "a spare gives a one_move customer the room that it waits for" with scenarios {
  expect_output(
    json.encode(deadlock()),
    "run - --spares 1",
    """
      Mon 2027-03-01 01:00  Bank leaves a (1) for spare-1 (2), with 2h of its window left
      Mon 2027-03-01 01:30  Bank is online on spare-1 (2)
      Mon 2027-03-01 14:00  School leaves b (1.1) for spare-1 (2), with 1h of its window left
      Mon 2027-03-01 14:30  School is online on spare-1 (2)
      Mon 2027-03-01 14:30  a is empty, and starts to install 2
      Mon 2027-03-01 14:30  b is empty, and starts to install 2
      Mon 2027-03-01 16:30  a joins the 2 pool
      Mon 2027-03-01 16:30  b joins the 2 pool

      The campaign finished on Mon 2027-03-01 16:30, after 16h 30m.

      Pools:
        version  servers  customers  used  capacity
        2              3          2    90       300

      Work:
        moves       2 arrived, 0 retreated, 0 canceled
        reinstalls  2 done, 0 failed
        crashes     0
        messages    86 sent, 0 lost, 0 delayed, 0 repeated

      No freeze tied up a nearly empty machine.
      """,
  )
}

test "nobody is drained off a server on which a one_move customer has to stay" with scenarios {
  customers = [
    client("Mill", 95, "a", "Sat 08:00-16:00"),
    bank(10, "b"),
    school(10, "b"),
    client("Shop", 30, "c", "Sun 10:00-12:00"),
  ]

  expect_output(
    json.encode(file_with(["1", "2"], [(100, "1"), (100, "2"), (60, "2")], customers)),
    "run -",
    """
      The campaign was unfinished when its time ran out on Sun 2027-03-14 24:00.

      Pools:
        version  servers  customers  used  capacity
        1              1          1    95       100
        2              2          3    50       160

      Work:
        moves       0 arrived, 0 retreated, 0 canceled
        reinstalls  0 done, 0 failed
        crashes     0
        messages    0 sent, 0 lost, 0 delayed, 0 repeated

      Not on 2:
        Mill  a (1)  there's no room on 2

      No freeze tied up a nearly empty machine.
      """,
    exit_code: 1,
  )
}

test "a move that ends in a retreat doesn't use up a customer's one move" with scenarios {
  var file = file_with(["1", "2"], [(100, "1"), (100, "2")], [bank(30, "a")])
  file.faults.failed_move_percent = 50
  expect_output(
    json.encode(file),
    "run - --seed 6",
    """
      Mon 2027-03-01 01:00  Bank leaves a (1) for b (2), with 2h of its window left
      Mon 2027-03-01 01:07  Bank retreats from b to a: the conversion failed
      Mon 2027-03-01 01:22  Bank is back online on a
      Tue 2027-03-02 01:00  Bank leaves a (1) for b (2), with 2h of its window left
      Tue 2027-03-02 01:30  Bank is online on b (2)
      Tue 2027-03-02 01:30  a is empty, and starts to install 2
      Tue 2027-03-02 03:30  a joins the 2 pool

      The campaign finished on Tue 2027-03-02 03:30, after 1d 3h 30m.

      Pools:
        version  servers  customers  used  capacity
        2              2          1    30       200

      Work:
        moves       1 arrived, 1 retreated, 0 canceled
        reinstalls  1 done, 0 failed
        crashes     0
        messages    56 sent, 0 lost, 0 delayed, 0 repeated

      No freeze tied up a nearly empty machine.
      """,
  )
}

test "a one_move customer stays behind a required version, and the summary says why"
    with scenarios {
  servers: List<(Amount, Str)> = [(100, "1"), (100, "2"), (100, "3")]
  file = file_with(["1", "2*", "3"], servers, [bank(30, "a"), school(60, "a")])
  with_tool(() => {
    result = run_command("run -", input: json.encode(file))
    expect result.exit_code == 1 and not result.stdout.contains("Bank leaves")
    expect result.stdout.contains(
      "Not on 3:\n  Bank  a (1)  it may only move once, and can't skip 2\n\n"
    )
  })
}

test "a waiver doesn't lift one_move, and advice is planned with it" with scenarios {
  var file = deadlock()
  file.customers[0] = frozen(file.customers[0], "03-01", "03-03")
  expect_output(
    json.encode(file),
    "advise - --by 2027-03-04",
    """
      Deadline: 2027-03-04
      As it stands: unfinished; with faults, 0 of 20 runs in time
      With every waiver: not in time
      With 1 more spare: finishes Thu 2027-03-04 03:30; with faults, 20 of 20 runs in time
      """,
  )

  with_tool(() => {
    expect run_command("run - --waive Bank", input: json.encode(file))
      == run_command("run -", input: json.encode(deadlock()))
  })
}
