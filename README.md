# pools

Simulates a campaign that carries customers through software versions. Each server runs one
version. A controller moves customers between servers in their own maintenance windows, and
reinstalls emptied servers to make room for the next arrivals, while conversions fail, nodes crash
and messages go astray. The program prints the timeline, and names the customers whose freezes tie
up nearly empty machines. It also says which waivers or spare servers would meet a deadline.

    stet build
    tmp/main run examples/small.json
    tmp/main sample --customers 300 | tmp/main run - --seed 2 --summary
    tmp/main advise examples/deadline.json --by 2027-03-11
    tmp/main check examples/small.json

The first run prints this, among other things:

    Mon 2027-03-01 14:00  Bakery leaves birch (7.1) for cedar (8.0), with 2h of its window left
    Mon 2027-03-01 15:00  Bakery is online on cedar (8.0)
    Mon 2027-03-01 15:00  birch is nearly empty, but Tax Office is frozen from 2027-03-01 to 2027-03-15

    Freezes that tied up nearly empty machines:
      customer    freeze                    server  down to    tied up for
      Tax Office  2027-03-01 to 2027-03-15  birch   10 of 100  14d 9h

The same file and seed always give the same run, and `--no-faults` shows the run without its faults.
The exit code is 0 if the campaign finished, 1 if its time ran out, and 2 for bad input.

## Meeting a deadline
Both `run` and `advise` take two options, which act as if the file had been edited:
- `--waive NAME` lifts that customer's freezes, and can be repeated.
- `--spares N` adds 0 to 1,000 empty servers, each with the last version and the largest capacity
  in the file. They're named `spare-1`, `spare-2` and so on, skipping names that are taken.

`advise` starts from the campaign as it stands with those. `--by DATE` sets the deadline, which is
`last_day` by default. A run is in time if it finishes by the midnight that ends that date.
`--refused NAME` rules out that customer's waiver, and can be repeated. The command above prints:

    Deadline: 2027-03-11
    As it stands: finishes Sat 2027-03-13 12:00; with faults, 0 of 20 runs in time
    With 1 waiver: finishes Thu 2027-03-11 03:30; with faults, 20 of 20 runs in time
      School: Mon 2027-03-01 01:00
    With 1 more spare: finishes Thu 2027-03-11 04:00; with faults, 20 of 20 runs in time

Every choice and time comes from runs without faults. The count is of seeds 1 to 20 with the file's
faults. A campaign that's late as it stands is offered two separate alternatives:
- **Waivers.** If one is enough, it's the one that finishes earliest, then the first in the file.
  Otherwise, if all of them together are enough, it's a list from which no single customer can be
  dropped. **That needn't be the shortest list.** Each customer's line has the exceptions to ask
  for: the start of each move whose estimate and retreat overlap one of its freezes.
- **Spares.** It's the fewest, from 1 to 10, that are enough with no further waivers.

A waiver changes the whole plan, and not always for the better. So a customer's line can say `none`,
and `With every waiver: not in time` doesn't rule out that some smaller group would do.

`advise` exits with 0 if the campaign is in time as it stands or by either alternative, 1 if it
isn't, and 2 for bad input. It takes about 2 seconds for a sample of 300, and 40 for 1,000.

## The campaign file
See [examples/small.json](examples/small.json), or the output of `sample`. Times are in UTC, and a
range of dates includes both ends. Sizes and durations are whole numbers from 1 to a billion.

| Field | Meaning |
|-|-|
| `first_day`, `last_day` | When the campaign runs. |
| `versions` | Oldest first. Everyone is headed for the last, and has to stop at each that's `required`. |
| `servers` | Each has a `name`, a `capacity` and a `version`. |
| `customers` | Each has a `name`, a `size`, a `server`, its estimated `move_minutes` and `retreat_minutes`, its `windows`, any `freezes`, and `one_move`, which is `true` or `false`, and false by default. |
| `reinstall_minutes` | 120 by default. |
| `nearly_empty_percent` | A server that's this full or less is nearly empty. It's 25 by default. |
| `faults` | None by default. |

A window is written as `Sat 22:00-04:00`, `Mon-Fri 01:00-03:00` or `daily 00:00-24:00`. Its days are
those on which it opens, and windows that touch count as one.

| In `faults` | Meaning |
|-|-|
| `lost_message_percent`, `repeated_message_percent`, `delayed_message_percent` | The chance for each message. |
| `max_delay_minutes` | How late a delayed or repeated message can be. It's 30 by default. |
| `failed_move_percent`, `failed_reinstall_percent` | The chance that each conversion fails partway. |
| `max_overrun_percent` | How much longer than its estimate a transfer can take. |
| `hours_between_crashes` | The average for each server, and for the controller. |
| `max_downtime_minutes` | How long a crash can last. It's 60 by default. |

### A single outage
A customer with `"one_move": true` goes straight to the last version, in one move, and is never
taken offline just to make room for others. If it starts on the last version, it stays where it is.
- It waits until there's room, even if the campaign then ends later, or unfinished.
- A move that's canceled, or ends in a retreat, doesn't count, and it tries again.
- Others may be moved to make room for it, or onto its server. Until it has gone, they only leave
  that server for a required version or the last, and never just to empty it.
- `--waive` doesn't lift `one_move`, and `advise` plans with it.

**It can't skip a required version.** If one lies between its own and the last, it isn't moved at
all, and the campaign can't finish. The summary says `it may only move once, and can't skip 8.0`.
Its server stays on the old version, which can leave other customers without room too.

## What the planner won't do
**A customer never goes back.** Once it has left a server and come online elsewhere, it isn't moved
to that server again until the server has been reinstalled. A retreat isn't affected.

**The planner doesn't always find a plan that exists.** With no spare, or servers of mixed sizes, it
can stall where a cleverer plan would finish, or one in which somebody went back. The summary then
says who has no room.

## How it works
[protocol.stet](src/protocol.stet) has the messages. [host.stet](src/host.stet) has the rules that
each server follows, and [controller.stet](src/controller.stet) and
[planner.stet](src/planner.stet) have the controller's. [simulation.stet](src/simulation.stet) runs
them over [network.stet](src/network.stet). The servers check every order, so safety doesn't depend
on the controller. All nodes share one clock, and a crash doesn't damage what a node has stored.
[what_if.stet](src/what_if.stet) applies waivers and spares, and [advice.stet](src/advice.stet)
tries them by running the campaign again.

## What's proved
### The servers
These hold of the servers' rules, whatever the controller orders, however messages are lost,
repeated or reordered, and whenever work fails or is cut short by a crash:
- A customer is taken offline only if its estimated move and its retreat fit in its windows, and
  overlap none of its freezes.
- No customer skips a required version, or goes back to an older one.
- A customer with `one_move` is only taken offline for a move from an older version to the last, and
  at most one of its moves arrives.
- While a server holds room for a `one_move` customer, nobody is taken offline there except for a
  newer version that's required or the last.
- No customer comes online on a server that it has left, unless that has been reinstalled since.
- No server holds more than its capacity, counting arrivals and customers that might return.
- A server keeps a customer's room until that customer has come online elsewhere.
- A server is reinstalled only while it holds no room for anybody, and takes in nobody until a
  reinstall has succeeded.
- No customer is online on two servers at once.
- A customer comes back online only when its transfer has succeeded or its retreat has ended.
- A transfer starts only if its estimate leaves time to retreat. The destination sets an alarm that
  leaves that time too, and gives the transfer up if it rings.
- A server starts a move or a reinstall that it's ordered to, if these rules allow it and the move
  fits before the campaign ends. It sees a successful move through, and brings the customer back
  when it hears that a move has failed.

**A customer isn't always back in time.** A crash, or a lost or late message, can keep it offline
past its window, and into a freeze. The summary lists each time that happened.

The proofs don't cover reading the file, or the simulator that delivers the messages, runs the jobs
and rings the alarms. It's also only tested that a server:
- lets a slow transfer run until just the time to retreat is left
- reports a failed transfer, and the end of a reinstall
- picks up its work after a crash, asks again for a lost answer and winds up a canceled move

### Blame
These hold whenever the controller first blames a freeze for tying up a machine, going by its own
picture of the servers, which can lag behind:
- The customer is on that machine, which is nearly empty. If the machine has the last version, it's
  large enough for some customer that doesn't.
- Another server has room for the customer, and is empty or runs a version that it may move to. With
  `one_move`, the customer also has to be just one move from the last version.
- That isn't a server that the customer has left, unless it would be reinstalled first.
- If the move would only serve to empty the machine, each `one_move` customer there is on its way,
  or has room for its own move and a window before the campaign ends.
- The freeze is the customer's own, and takes away a time at which its move and retreat would have
  fit, after any rest and before the campaign ends.
- The customer has no other chance to move until the freeze ends. If the same window is still open
  then, the move is at least a day late.

**A freeze that's blamed may have delayed nothing.** The customer might not have been moved without
it, as when its room, or a `one_move` neighbor's, goes to another customer later. Use `--waive` to
see what it cost.

It's only tested that a spare could have been reinstalled, and a `one_move` neighbor have gone, in
time for the window. So is that the plan doesn't give that neighbor's room to others, that a machine
on the last version would really have been emptied, that the controller knows which servers a
customer has left, and that no freeze is missed.

### Planning
The calendar finds the first time at which a move fits, whenever there is one, and the version that
the planner aims for skips no required one. The rest of the planner is only tested.

### Waivers, spares and advice
These hold of the advice that's worked out, whenever its runs end:
- A waiver lifts that customer's freezes, and changes nothing else in the campaign. Spares follow
  the file's servers, have the last version and the largest capacity, and change nothing else.
- Without faults, a run with the advised waivers, or spares, finishes just when promised and by the
  deadline. It misses the deadline if any one waiver is dropped, or with any fewer spares.
- No waiver is advised for a customer that has refused, or has no freeze.
- A late campaign is offered waivers if one that can be asked for is enough, or all of those
  together are. It's offered spares if it has a server, and 1 to 10 are enough.

Those proofs rely on the advice's own code to say when a run finished, and whether it was late. It's
only tested that this agrees with what `run` prints, and that finishing right on the deadline is in
time.

The claims are in host.stet, [handover.stet](src/handover.stet), [holdups.stet](src/holdups.stet),
what_if.stet, advice.stet, calendar.stet, campaign.stet and fleet.stet.

## What's checked as it runs
A file is refused if a server starts with more than its capacity, and each server checks that again
when it's created. A node panics if it's handed a message that's meant for another.

## What's only tested
The drawn campaigns have four servers and last up to three weeks. Their windows have ranges of days
and times to the minute, and both windows and freezes may touch or overlap.
- Reading the campaign file. Each minute of a drawn customer's calendar is compared with its file.
- The simulator. Drawn campaigns are run under heavy faults, and the servers' rules are checked from
  outside after every step ([audit.tests](src/audit.tests)).
- That every freeze that ties up a machine is named, for how long, and which freeze is given as the
  reason that a customer is left behind. These are compared with a slow model, with and without
  faults. A customer that's alone is also run again without its freezes, and has to be blamed just
  if it then leaves in an earlier window. One has to be blamed too if a freeze takes the window in
  which it would have made way for a neighbor ([blame.tests](src/blame.tests)).
- Everything that's printed. The timeline is read back and checked against the rules
  ([story.tests](src/story.tests)), and the summary and the exit code have to follow from it
  ([report.tests](src/report.tests)). What the timeline doesn't show, such as the counts of messages
  and the length of a holdup, is compared with the simulator's own state.
- The rest of the advice: reading the options, the spares' names, which single waiver is best, the
  exceptions, the counts with faults, and what's printed. For drawn campaigns, the printed advice is
  tried on files that are edited by hand ([rehearsal.tests](src/rehearsal.tests)), and `run` with
  the options has to print just what it does for such a file.
- That the planner books a `one_move` customer only for the last version, and books nobody just to
  empty a server that it's on. Each plan of a drawn campaign is checked for that (audit.tests).
- That no window is lost to a reinstall, while a ready server has room that nobody else is due to
  get. Drawn plans in which everybody has an upgrade are checked for that (audit.tests).
- That the controller orders moves, and that a campaign finishes. It's tested that without faults a
  lone customer leaves in the first minute that it has both room and time, and that one spare is
  enough when the servers are all of one size, unless a required version holds back a `one_move`
  customer. Samples 1 to 100 all finish, within a limit on their average time
  ([samples.sh](test/samples.sh)).
- That nearly empty machines don't make a run or advice slow ([roomy.sh](test/roomy.sh)).
