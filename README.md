# pools

`pools` lets a release manager rehearse an upgrade campaign before running it for real. You describe
your servers, each of which runs one version of your software, and the customers that live on them.
The program simulates a controller that moves the customers to newer versions, and reinstalls each
emptied server to make room for the next arrivals. Meanwhile conversions fail, nodes crash and
messages go astray.

It prints the campaign's timeline, and names the customers that keep nearly empty machines from
being reused. If the campaign would miss a deadline, it can also say what would get it done in time.

## Terms
- A **window** is a weekly stretch of time in which a customer may be taken offline.
- A **freeze** is a range of dates in which a customer may not be taken offline, even in a window.
- A **move** takes a customer offline, and brings it back online on another server.
- A **retreat** brings a customer back online on its old server when a move fails. A move only
  starts if its estimate and its retreat both fit in the window, before the campaign ends. It's
  given up when only the time to retreat is left.
- An **upgrade** is a move to the last version, or to one that every customer is required to stop
  at. Any other move is a **drain**, which only serves to empty a server. No customer is moved back
  to a server that it has left, until that has been reinstalled. A retreat isn't such a move.
- A **waiver** is a customer's agreement to lift all of its freezes.
- A **spare** is an empty server.
- A freeze is **blamed** for tying up a machine if it costs its customer a window while that machine
  is nearly empty. [NOTES.md](NOTES.md) has the exact rules.

## Running a campaign
Build the program, and run the small example:

    stet build
    tmp/main run examples/small.json

It prints a timeline and then a summary. These are some of their lines:

    Mon 2027-03-01 14:00  Bakery leaves birch (7.1) for cedar (8.0), with 2h of its window left
    Mon 2027-03-01 15:00  Bakery is online on cedar (8.0)
    Mon 2027-03-01 15:00  birch is nearly empty, but Tax Office is frozen from 2027-03-01 to 2027-03-15

    The campaign finished on Tue 2027-03-16 04:00, after 15d 4h.

    Freezes that tied up nearly empty machines:
      customer    freeze                    server  down to    tied up for
      Tax Office  2027-03-01 to 2027-03-15  birch   10 of 100  14d 9h

So Tax Office's freeze kept birch waiting for two weeks, though only a tenth of it was in use.

The same file and `--seed` always give the same run. `--no-faults` shows the run without its faults,
and `--summary` leaves out the timeline. The exit code is 0 if the campaign finished, 1 if its time
ran out, and 2 for bad input.

`check` looks for mistakes in a file, and `sample` makes up a larger one. A file named `-` is read
from standard input.

    tmp/main check examples/small.json
    tmp/main sample --customers 300 | tmp/main run - --seed 2 --summary

## Meeting a deadline
`advise` says which waivers, or how many more spares, would get a campaign done by a date:

    tmp/main advise examples/deadline.json --by 2027-03-11

That prints:

    Deadline: 2027-03-11
    As it stands: finishes Sat 2027-03-13 12:00; with faults, 0 of 20 runs in time
    With 1 waiver: finishes Thu 2027-03-11 03:30; with faults, 20 of 20 runs in time
      School: Mon 2027-03-01 01:00
    With 1 more spare: finishes Thu 2027-03-11 04:00; with faults, 20 of 20 runs in time

The deadline is the file's `last_day` unless you give `--by`, and a run is in time if it finishes by
the midnight that ends that date. Every choice and time comes from runs without faults. The count is
of seeds 1 to 20 with the file's faults. A campaign that's late as it stands is offered two separate
alternatives:
- **Waivers.** If one is enough, it's the one that finishes earliest, then the first in the file.
  Otherwise, if all of them together are enough, it's a list from which no single customer can be
  dropped. Each customer's line lists its *exceptions*, which are the starts of the moves whose
  estimate and retreat overlap one of its freezes. The line says `none` if the waiver helps only by
  changing the plan. `--refused NAME` rules out that customer's waiver, and can be repeated.
- **Spares.** It's the fewest, from 1 to 10, that are enough with no further waivers.

`advise` exits with 0 if the campaign is in time as it stands or by either alternative, 1 if it
isn't, and 2 for bad input.

To try the advice, or to ask for more on top of it, give `run` or `advise` these options. They act
as if the file had been edited.
- `--waive NAME` lifts that customer's freezes, and can be repeated.
- `--spares N` adds 0 to 1,000 empty servers, each with the last version and the largest capacity
  in the file. They're named `spare-1`, `spare-2` and so on, skipping names that are taken.

## The campaign file
A campaign is a JSON file, such as [examples/small.json](examples/small.json). Times are in UTC, and
a range of dates includes both ends. Sizes and durations are whole numbers from 1 to a billion.

| Field | Meaning |
|-|-|
| `first_day`, `last_day` | The campaign runs on these days, and those between. |
| `versions` | These are listed oldest first. Everyone is headed for the last, and has to stop at each that's `required`. |
| `servers` | Each has a `name`, a `capacity` and a `version`. |
| `customers` | Each has a `name`, a `size`, a `server`, its estimated `move_minutes` and `retreat_minutes`, its `windows`, any `freezes`, and `one_move`, which is `true` or `false`, and false by default. |
| `reinstall_minutes` | A reinstall takes this long, which is 120 by default. |
| `nearly_empty_percent` | A server that's this full or less is nearly empty. It's 25 by default. |
| `faults` | These are the things that go wrong, and there are none by default. |

A window is written as `Sat 22:00-04:00`, `Mon-Fri 01:00-03:00` or `daily 00:00-24:00`. Its days are
those on which it opens, and windows that touch count as one.

| In `faults` | Meaning |
|-|-|
| `lost_message_percent`, `repeated_message_percent`, `delayed_message_percent` | Each is the chance that this happens to a message. |
| `max_delay_minutes` | A delayed or repeated message can be this late. It's 30 by default. |
| `failed_move_percent`, `failed_reinstall_percent` | Each is the chance that such a conversion fails partway. |
| `max_overrun_percent` | A move can take this much longer than its estimate. |
| `hours_between_crashes` | Each server, and the controller, crashes this often on average. |
| `max_downtime_minutes` | A crash can last this long. It's 60 by default. |

### A single outage
A customer with `"one_move": true` goes straight to the last version, in one move, and is never
drained. If it starts on the last version, it stays where it is.
- It waits until there's room, even if the campaign then ends later, or unfinished.
- A move that's canceled, or ends in a retreat, doesn't count, and it tries again.
- Others may be moved to make room for it, or onto its server. Until it has gone, they only leave
  that server for an upgrade.
- `--waive` doesn't lift `one_move`, and `advise` plans with it.

## Limits
### Of a run
- **A customer isn't always back in time.** A crash, or a lost or late message, can keep it offline
  past its window, and into a freeze. The summary lists each time that happened, but the exit code
  doesn't show it.
- **The planner doesn't always find a plan that exists.** With no spare, or servers of mixed sizes,
  it can stall where a cleverer plan would finish, or one in which somebody went back. The summary
  then says who has no room. It can also reinstall an empty server several times before it's used.
- **A `one_move` customer can't skip a required version.** If one lies between its own and the last,
  it isn't moved at all, and the campaign can't finish. The summary says, for example,
  `it may only move once, and can't skip 8.0`. Its server stays on the old version, which can leave
  other customers without room too.

### Of blame
- **A freeze that's blamed may have delayed nothing.** Blame is judged at the time. The customer
  might not have been moved anyway, as when its room later goes to another customer, or a `one_move`
  neighbor loses its room or keeps failing to move. Use `--waive` to see what a freeze cost.
- **A freeze can be given as the reason for being left behind when there's no room either.** Its
  waiver then may not get the customer moved.

### Of advice
- **Advice promises a finish for the whole waiver.** Getting only the listed exceptions can miss the
  deadline, since the rest of the freeze still changes the plan.
- **Advice is chosen without faults.** `advise` can exit with 0 though none of the 20 runs with
  faults is in time, so read that count.
- **A list of waivers needn't be the shortest.** A waiver changes the whole plan, and not always for
  the better. So `With every waiver: not in time` doesn't rule out that some smaller group would do.
- **Advice on a large campaign is slow.** It takes about 2 seconds for a sample of 300 customers,
  and 40 for 1,000.

## How it works
[protocol.stet](src/protocol.stet) has the messages. [host.stet](src/host.stet) has the rules that
each server follows, and [controller.stet](src/controller.stet) and
[planner.stet](src/planner.stet) have the controller's. [simulation.stet](src/simulation.stet) runs
them over [network.stet](src/network.stet). The servers check every order, so safety doesn't depend
on the controller. All nodes share one clock, and a crash doesn't damage what a node has stored.

[chances.stet](src/chances.stet) finds the freezes that cost customers a window, and
[holdups.stet](src/holdups.stet) counts how long those tie up machines.
[what_if.stet](src/what_if.stet) applies waivers and spares, and [advice.stet](src/advice.stet)
tries them by running the campaign again.

## What's proved
`stet prove` proves the rules in this section for every input.

### The servers
These hold of the servers' rules, whatever the controller orders, however messages are lost,
repeated or reordered, and whenever work fails or is cut short by a crash:
- A customer is taken offline only if its estimated move and its retreat fit in its windows, and
  overlap none of its freezes.
- No customer skips a required version, or goes back to an older one.
- A customer with `one_move` is only taken offline for a move from an older version to the last, and
  at most one of its moves arrives.
- While a server holds room for a `one_move` customer, nobody is taken offline there except for an
  upgrade.
- No customer comes online on a server that it has left, unless that has been reinstalled since.
- No server holds more than its capacity, counting arrivals and customers that might return.
- A server keeps a customer's room until that customer has come online elsewhere.
- A server is reinstalled only while it holds no room for anybody, and takes in nobody until a
  reinstall has succeeded.
- No customer is online on two servers at once.
- A customer comes back online only when its transfer has succeeded or its retreat has ended.
- A transfer starts only if its estimate leaves time to retreat. The destination sets an alarm that
  leaves that time too, and gives the transfer up if it rings.
- A server starts a move or a reinstall that it's ordered to, if these rules allow it and the move
  fits before the campaign ends. It sees a successful move through, and brings the customer back
  when it hears that a move has failed.

The proofs don't cover reading the file, or the simulator that delivers the messages, runs the jobs
and rings the alarms. It's also only tested that a server lets a slow transfer run until just the
time to retreat is left, and that it reports a failed transfer and the end of a reinstall. So is
that it picks up its work after a crash, asks again for a lost answer and winds up a canceled move.

### Blame
These hold whenever the controller first blames a freeze for tying up a machine, going by its own
picture of the servers, which can lag behind:
- The customer is on that machine, which is nearly empty. If the machine has the last version, it's
  large enough for some customer that doesn't.
- Another server has room for the customer, and is empty or runs a version that it may move to. With
  `one_move`, the customer also has to be just one move from the last version.
- That isn't a server that the customer has left, unless it would be reinstalled first.
- If the move would be a drain, each `one_move` customer on the machine is on its way, or has room
  for its own move and a window before the campaign ends.
- The freeze is the customer's own, and takes away a time at which its move and retreat would have
  fit, after the rest that follows a retreat and before the campaign ends.
- The customer has no other chance to move until the freeze ends. If the same window is still open
  then, the move is at least a day late.

It's only tested that a spare could have been reinstalled, and a `one_move` neighbor have gone, in
time for the window. So is that the plan doesn't give that neighbor's room to others, that a machine
on the last version would really have been drained, that the controller knows which servers a
customer has left, and that no freeze is missed.

### Planning
The calendar finds the first time at which a move fits, whenever there is one, and the version that
the planner aims for skips no required one. The rest of the planner is only tested.

### Waivers, spares and advice
These hold of the advice that's worked out, whenever its runs end:
- A waiver lifts that customer's freezes, and changes nothing else in the campaign. Spares follow
  the file's servers, have the last version and the largest capacity, and change nothing else.
- Without faults, a run with the advised waivers, or spares, finishes just when promised and by the
  deadline. It misses the deadline if any one waiver is dropped, or with any fewer spares.
- No waiver is advised for a customer that has refused, or has no freeze.
- A late campaign is offered waivers if one that can be asked for is enough, or all of those
  together are. It's offered spares if it has a server, and 1 to 10 are enough.

Those proofs are about runs in which no machine counts as nearly empty, since advice blames nobody.
It's only tested that this changes no finish. They also rely on the advice's own code to say when a
run finished, and whether it was late. It's only tested that this agrees with what `run` prints, and
that finishing right on the deadline is in time.

The claims are in host.stet, [handover.stet](src/handover.stet), holdups.stet, chances.stet,
what_if.stet, advice.stet, calendar.stet, campaign.stet and fleet.stet.

## What's checked as it runs
A file is refused if a server starts with more than its capacity, and each server checks that again
when it's created. A node panics if it's handed a message that's meant for another.

## What's only tested
`stet test --scripts` runs the tests. Many of them draw random campaigns, which have four servers
and last up to three weeks. Their windows have ranges of days and times to the minute, and both
windows and freezes may touch or overlap.
- **The file is read correctly.** Each minute of a drawn customer's calendar is compared with its
  file.
- **The simulator keeps the rules.** Drawn campaigns are run under heavy faults, and the servers'
  rules are checked from outside after every step ([audit.tests](src/audit.tests)).
- **Every freeze that ties up a machine is named, for the right time.** That's compared with a slow
  model, with and without faults, and so is the freeze that's given as the reason that a customer is
  left behind. A customer that's alone is also run again without its freezes, and has to be blamed
  just if it then leaves in an earlier window. One has to be blamed too if a freeze takes the window
  in which it would have been drained for a neighbor ([blame.tests](src/blame.tests)).
- **What's printed is true.** The timeline is read back and checked against the rules
  ([story.tests](src/story.tests)), and the summary and the exit code have to follow from it
  ([report.tests](src/report.tests)). What the timeline doesn't show, such as the counts of messages
  and how long a machine was tied up, is compared with the simulator's own state.
- **The rest of the advice is right.** That covers reading the options, the spares' names, which
  single waiver is best, the exceptions, the counts with faults, and what's printed. For drawn
  campaigns, the printed advice is tried on files that are edited by hand
  ([rehearsal.tests](src/rehearsal.tests)), and `run` with the options has to print just what it
  does for such a file.
- **The planner respects `one_move`.** It books such a customer only for the last version, and
  drains nobody off a server that it's on. Each plan of a drawn campaign is checked for that
  (audit.tests).
- **No window is lost to a reinstall** while a ready server has room that nobody else is due to get.
  Drawn plans in which everybody has an upgrade are checked for that (audit.tests).
- **The controller orders moves, and campaigns finish.** Without faults, a lone customer leaves in
  the first minute that it has both room and time. One spare is enough when the servers are all of
  one size, unless a required version holds back a `one_move` customer. Samples 1 to 100 all finish,
  within a limit on their average time ([samples.sh](test/samples.sh)).
- **Nearly empty machines don't make a run or advice slow** ([roomy.sh](test/roomy.sh)).
