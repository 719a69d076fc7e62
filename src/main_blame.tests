// Which freezes `run` names in its timeline and its summary.
import json
import server/scenarios
import ./campaign { Amount }
import ./campaign_file { CampaignFile, CustomerEntry }
import ./fixtures { bank, client, file_with, frozen, lone, mill }
import ./main { expect_output }

// Bank can't skip version 2, so it stays on a for good.
fn beside_bank(other_server: (Amount, Str), others: [CustomerEntry]) -> CampaignFile {
  tax = frozen(client("Tax", 10, "a", "daily 01:00-03:00"), "03-01", "03-20")
  customers = [bank(10, "a"), tax] + others
  file_with(["1", "2*", "3"], [(100, "1"), other_server], customers, last_day: "03-31")
}

test "a machine that's 25% full is nearly empty, and is tied up until the campaign ends"
    with scenarios {
  expect_output(
    json.encode(lone(frozen(mill(25), "03-01", "03-20"), last_day: "03-14")),
    "run -",
    """
      Mon 2027-03-01 00:00  a is nearly empty, but Mill is frozen from 2027-03-01 to 2027-03-20

      The campaign was unfinished when its time ran out on Sun 2027-03-14 24:00.

      Pools:
        version  servers  customers  used  capacity
        1              1          1    25       100
        2              1          0     0       100

      Work:
        moves       0 arrived, 0 retreated, 0 canceled
        reinstalls  0 done, 0 failed
        crashes     0
        messages    0 sent, 0 lost, 0 delayed, 0 repeated

      Not on 2:
        Mill  a (1)  it's frozen from 2027-03-01 to 2027-03-20

      Freezes that tied up nearly empty machines:
        customer  freeze                    server  down to    tied up for
        Mill      2027-03-01 to 2027-03-20  a       25 of 100  14d
      """,
    exit_code: 1,
  )
}

test "a machine that's 26% full isn't tied up, though a freeze leaves its customer behind"
    with scenarios {
  expect_output(
    json.encode(lone(frozen(mill(26), "03-01", "03-20"), last_day: "03-14")),
    "run -",
    """
      The campaign was unfinished when its time ran out on Sun 2027-03-14 24:00.

      Pools:
        version  servers  customers  used  capacity
        1              1          1    26       100
        2              1          0     0       100

      Work:
        moves       0 arrived, 0 retreated, 0 canceled
        reinstalls  0 done, 0 failed
        crashes     0
        messages    0 sent, 0 lost, 0 delayed, 0 repeated

      Not on 2:
        Mill  a (1)  it's frozen from 2027-03-01 to 2027-03-20

      No freeze tied up a nearly empty machine.
      """,
    exit_code: 1,
  )
}

test "a freeze isn't named if the campaign ends before its customer's first window" with scenarios {
  expect_output(
    json.encode(lone(frozen(mill(25), "03-01", "03-20"), last_day: "03-05")),
    "run -",
    """
      The campaign was unfinished when its time ran out on Fri 2027-03-05 24:00.

      Pools:
        version  servers  customers  used  capacity
        1              1          1    25       100
        2              1          0     0       100

      Work:
        moves       0 arrived, 0 retreated, 0 canceled
        reinstalls  0 done, 0 failed
        crashes     0
        messages    0 sent, 0 lost, 0 delayed, 0 repeated

      Not on 2:
        Mill  a (1)  time ran out before its next move

      No freeze tied up a nearly empty machine.
      """,
    exit_code: 1,
  )
}

test "a freeze isn't blamed for a drain off a server that a one_move customer stays on"
    with scenarios {
  expect_output(
    json.encode(beside_bank((100, "1"), [client("Mill", 85, "b", "daily 01:00-03:00")])),
    "run -",
    """
      The campaign was unfinished when its time ran out on Wed 2027-03-31 24:00.

      Pools:
        version  servers  customers  used  capacity
        1              2          3   105       200

      Work:
        moves       0 arrived, 0 retreated, 0 canceled
        reinstalls  0 done, 0 failed
        crashes     0
        messages    0 sent, 0 lost, 0 delayed, 0 repeated

      Not on 3:
        Bank  a (1)  it may only move once, and can't skip 2
        Tax   a (1)  there's no room on 2
        Mill  b (1)  there's no room on 2

      No freeze tied up a nearly empty machine.
      """,
    exit_code: 1,
  )
}

test "a freeze is blamed for an upgrade off a server that a one_move customer stays on"
    with scenarios {
  expect_output(
    json.encode(beside_bank((10, "2"), [])),
    "run -",
    """
      Mon 2027-03-01 00:00  a is nearly empty, but Tax is frozen from 2027-03-01 to 2027-03-20
      Sun 2027-03-21 01:00  Tax leaves a (1) for b (2), with 2h of its window left
      Sun 2027-03-21 01:30  Tax is online on b (2)

      The campaign was unfinished when its time ran out on Wed 2027-03-31 24:00.

      Pools:
        version  servers  customers  used  capacity
        1              1          1    10       100
        2              1          1    10        10

      Work:
        moves       1 arrived, 0 retreated, 0 canceled
        reinstalls  0 done, 0 failed
        crashes     0
        messages    18 sent, 0 lost, 0 delayed, 0 repeated

      Not on 3:
        Bank  a (1)  it may only move once, and can't skip 2
        Tax   b (2)  there's no room on 3

      Freezes that tied up nearly empty machines:
        customer  freeze                    server  down to    tied up for
        Tax       2027-03-01 to 2027-03-20  a       20 of 100  20d
      """,
    exit_code: 1,
  )
}
