# Reviews

## 2027-01-09, at c8641f1
Two bugs were found. No run broke the rules on windows, versions, capacity or reinstalls.

### What was tried
- About 330,000 random campaigns of up to 13 servers, with and without `one_move` and faults. A
  separate script checked each timeline for windows, freezes, versions, capacity, reinstalls and
  `one_move`. With servers of one size, one spare and no `one_move` customer behind a required
  version, all 95,000 finished.
- 2,000 campaigns without `one_move`, under faults, printed the same as the build before that field.
- Odd windows, names, seeds and `one_move` values, years 0 to 9999, the largest durations, a dead
  network, no servers or customers, and files that are cut short, doubled or repeat a key.
- `run` and `advise` on 300 to 1,000 customers, with many freezes and with lightly loaded servers.

### Bug 1: a neighbor is moved to empty a server, and the `one_move` customer is then left on it
`run` this file:

    {"first_day": "2027-03-01", "last_day": "2027-03-31",
     "versions": [{"name": "1"}, {"name": "2"}],
     "servers": [{"name": "a", "capacity": 60, "version": "1"},
                 {"name": "b", "capacity": 100, "version": "1"},
                 {"name": "c", "capacity": 10, "version": "2"}],
     "customers": [
      {"name": "Bank", "size": 10, "server": "a", "move_minutes": 30, "retreat_minutes": 15,
       "windows": ["Sun 10:00-12:00"], "one_move": true},
      {"name": "Shop", "size": 40, "server": "a", "move_minutes": 30, "retreat_minutes": 15,
       "windows": ["Sat 08:00-16:00"]},
      {"name": "Cafe", "size": 5, "server": "a", "move_minutes": 30, "retreat_minutes": 15,
       "windows": ["daily 01:00-03:00"]},
      {"name": "Mill", "size": 15, "server": "b", "move_minutes": 30, "retreat_minutes": 15,
       "windows": ["daily 01:00-03:00"]}]}

**The right answer.** The ticket and README.md say that others aren't moved just to empty a server
on which a `one_move` customer has to stay. So either Bank gets the room on c and a is emptied, or
Cafe isn't moved from a to b. The first is possible: if Cafe's window is `Sun 14:00-16:00`, the
program does just that, and finishes on March 14.

**What it did.** Cafe has an outage that gains no version, and only serves to empty a. In the minute
that it lands, it's sent on to c, the only room that Bank could have had. Nobody moves again.

    Mon 2027-03-01 01:00  Cafe leaves a (1) for b (1), with 2h of its window left
    Mon 2027-03-01 01:30  Cafe is online on b (1)
    Mon 2027-03-01 01:30  Cafe leaves b (1) for c (2), with 1h 30m of its window left
    Mon 2027-03-01 02:00  Cafe is online on c (2)

It exits with 1, with Bank still on a, and `there's no room on 2` for Bank, Shop and Mill. This is
rare: it came up in 4 of 200,000 random campaigns that had no added spare.

### Bug 2: `advise` takes minutes when servers on the last version are lightly loaded

    tmp/main sample --customers 500 | python3 -c '
    import json, sys
    f = json.load(sys.stdin)
    for s in f["servers"]: s["capacity"] = 600
    for s in f["servers"][1::2]: s["version"] = "9.0"
    for c in f["customers"][::3]: c["freezes"] = [{"from": "2027-03-01", "to": "2027-04-15"}]
    json.dump(f, sys.stdout)' > tmp/roomy.json
    tmp/main advise tmp/roomy.json --by 2027-04-01

That's a roomy fleet that's half upgraded, in which a third of the customers are frozen.

**The right answer** is the same advice in seconds. With `"nearly_empty_percent": 0` the program
gives the same finishes and counts in 4.4 s. That setting only decides which freezes are named, and
`advise` names none.

**What it did.** It took 158 s, on four cores. With 1,000 customers it was stopped after 8 minutes,
against 30 s with that setting, and a single `run` took 8 s, against 0.1 s.

### For the owner to decide
README.md or NOTES.md allows each of these, but they could hurt a user. Each was seen.
1. **A `one_move` customer behind a required version is never moved, and strands others.** This is
   the open question in NOTES.md. With `one_move` on every 15th customer of the sample, 16 can't
   move, and 106 more are left without room. No waiver or spare lets the campaign finish.
2. **A freeze is blamed for a move that `one_move` rules out.** Take versions 1, 2 (required) and 3,
   and two servers of 100 on 1. One holds Bank (10, `one_move`) and Tax (10, frozen March 1 to 20),
   and the other Mill (85). Tax is named for tying up its server for `20d`. But it may not be moved
   just to empty Bank's server, and with `--waive Tax` nobody moves either. That fits NOTES.md's
   "somewhere to go", but hardly its rule 6, and a manager would ask the wrong customer for help.
3. **A `one_move` customer can be put on the only server that fits another, for good.** Take servers
   a (20), b (95) and d (50) on 1, and c (95) on 2. Bank (10, `one_move`, daily) is on a, and Mill
   (95, Saturdays) on b. Bank goes to c on the first night, and Mill never has room. Bank could have
   gone to d after a reinstall. Without `one_move`, it finishes in 6 days.
4. **Room can be held for weeks for a frozen customer, which isn't named.** Take a and b (100) on 1,
   and c (70) on 2. Tax (60, frozen March 1 to 25) is on a, and X (50) and Y (45) are on b, all with
   daily windows. Nobody moves until March 26, though X fits on c. Since a isn't nearly empty, the
   summary only says `No freeze tied up a nearly empty machine.`
5. **Advice can exit with 0 though it never works with faults.** For the sample of 1,000 with
   `--by 2027-04-01`, it advises 21 waivers, with `0 of 20 runs in time`.
6. **Faults keep customers offline past their windows.** With the sample's own faults, that happens
   in 35 of seeds 1 to 100. The summary lists it, but the exit code doesn't show it.
7. **A campaign that's stuck still runs to its last day.** If that's `9999-12-31`, the sample with
   one stuck customer takes 47 s without faults. With `2099-12-31` it takes 0.4 s.

## 2027-01-09, at 4220abb
Two more bugs were found, both in what the planner chooses. The code hasn't changed since the review
above, so its two bugs still stand.

### What was tried
- About 300,000 small random campaigns and 35,000 samples, some with mixed sizes, recurring freezes,
  slow reinstalls and heavy faults. These were searched for repeated moves and reinstalls, and the
  worst were shrunk. On 40,000, the summary's reasons were tried against `--waive` and `--spares`.
- `advise` on 8,000 campaigns. Every line matched a script that works it out from `run` alone, and
  the 4,834 without `one_move` matched the build before that field.
- The same 8,000 with windows and freezes given twice, freezes split into days, and dates moved
  back 57 years. The moves, and who was blamed, stayed the same.
- Odd and repeated options, odd names after `--waive`, a byte order mark, a link, a pipe and a full
  disk.
- `run` on 3,000 customers (3 s) and 10,000 (43 s), 1,000 spares, and `advise` on 600 customers that
  all freeze every month (70 s).

### Bug 1: a customer is bounced between two servers for months, and the campaign never finishes
`run` this file, which has no faults, freezes or `one_move`:

    {"first_day": "2027-03-01", "last_day": "2027-12-31",
     "versions": [{"name": "1"}, {"name": "2"}, {"name": "3"}],
     "servers": [{"name": "a", "capacity": 130, "version": "1"},
                 {"name": "b", "capacity": 170, "version": "1"},
                 {"name": "c", "capacity": 100, "version": "2"}],
     "customers": [
      {"name": "Mill", "size": 90, "server": "a", "move_minutes": 30, "retreat_minutes": 15,
       "windows": ["Mon-Fri 19:00-23:00"]},
      {"name": "Bank", "size": 15, "server": "b", "move_minutes": 30, "retreat_minutes": 15,
       "windows": ["Sat 22:00-04:00"]},
      {"name": "Dairy", "size": 10, "server": "b", "move_minutes": 30, "retreat_minutes": 15,
       "windows": ["Sat 22:00-04:00"]},
      {"name": "Hotel", "size": 20, "server": "b", "move_minutes": 30, "retreat_minutes": 15,
       "windows": ["Sat 22:00-04:00"]},
      {"name": "Cafe", "size": 15, "server": "b", "move_minutes": 30, "retreat_minutes": 15,
       "windows": ["Sat-Sun 08:00-16:00"]},
      {"name": "Shop", "size": 15, "server": "b", "move_minutes": 30, "retreat_minutes": 15,
       "windows": ["Sat 22:00-04:00"]},
      {"name": "Air", "size": 65, "server": "c", "move_minutes": 30, "retreat_minutes": 15,
       "windows": ["Sat 22:00-04:00"]}]}

**The right answer.** Every move is an outage, and NOTES.md allows one that gains no version only to
empty a server. This campaign can finish in 8 days, with nobody moved more than twice: Mill goes to
b, and a is reinstalled. The program does just that, and finishes on March 8, if Cafe is given
`"one_move": true`.

**What it did.** Cafe is taken offline **1,276 times**, back to back in each of its windows, and
never leaves version 1. Nobody else moves until December 27.

    Sat 2027-03-06 08:00  Cafe leaves b (1) for a (1), with 8h of its window left
    Sat 2027-03-06 08:30  Cafe is online on a (1)
    Sat 2027-03-06 08:30  Cafe leaves a (1) for b (1), with 7h 30m of its window left
    Sat 2027-03-06 09:00  Cafe is online on b (1)
    Sat 2027-03-06 09:00  Cafe leaves b (1) for a (1), with 7h of its window left

It exits with 1, the summary says `time ran out before its next move` for Cafe and four others, and
`advise` asks for a spare. This file was found by a search, but a shorter bounce shows up in the
program's own samples, with servers of one size. Here Orchid Air goes between host-03 and host-06
six times in 24 hours, and ends where it began:

    tmp/main sample --spares 0 --seed 1109 | tmp/main run - --no-faults | grep 'Orchid Air leaves'

That's rare: in 2 of 18,000 samples without faults, a customer was moved 8 times or more.

### Bug 2: a customer misses its window beside an idle server, and its freeze is blamed
`run` this file, in which the servers are all of one size and two are empty:

    {"first_day": "2027-03-01", "last_day": "2027-04-30",
     "versions": [{"name": "1"}, {"name": "2"}],
     "servers": [{"name": "a", "capacity": 100, "version": "1"},
                 {"name": "b", "capacity": 100, "version": "1"},
                 {"name": "c", "capacity": 100, "version": "2"},
                 {"name": "d", "capacity": 100, "version": "1"}],
     "customers": [
      {"name": "Shop", "size": 50, "server": "a", "move_minutes": 30, "retreat_minutes": 15,
       "windows": ["Sat 22:00-04:00"]},
      {"name": "Mill", "size": 80, "server": "b", "move_minutes": 30, "retreat_minutes": 15,
       "windows": ["Sat 22:00-04:00"]},
      {"name": "Bank", "size": 10, "server": "b", "move_minutes": 30, "retreat_minutes": 15,
       "windows": ["Mon 00:00-02:00"], "freezes": [{"from": "2027-03-02", "to": "2027-04-30"}]}]}

**The right answer.** Bank moves to c on March 1 at 00:00. Its window is open, its freeze hasn't
begun, and c is empty and on the last version. That takes nobody's room, since c never holds more
than Shop's 50. The program does just that, and finishes on March 7, if the spare d is **removed**,
or if Shop's size is raised to 85. README.md only warns of stalls with no spare or mixed sizes.

**What it did.** Nobody moves on March 1, and Bank never does. It exits with 1, and blames Bank:

    Not on 2:
      Bank  b (1)  it's frozen from 2027-03-02 to 2027-04-30

    Freezes that tied up nearly empty machines:
      customer  freeze                    server  down to    tied up for
      Bank      2027-03-02 to 2027-04-30  b       10 of 100  55d 1h 30m

`advise` then asks Bank for a waiver, or for a third spare. Without the freeze, Bank moves a week
late. With `one_move` it's left behind just the same, though the ticket only has it wait for room.

### For the owner to decide
README.md or NOTES.md allows each of these, but they could hurt a user. Each was seen.
1. **Getting just the exceptions that `advise` lists can still miss the deadline.** The promise is
   for a whole waiver, but README.md calls the listed times "the exceptions to ask for". Take a
   (50), c (100) and d (50) on 1, and b (100) on 2. Cafe (15) and Shop (30) are on a, and Tax (10,
   frozen March 1 to April 9) and Mill (60) on c. Shop's window is `Sat 22:00-04:00`, and the
   others' is `daily 01:00-05:00`. With `--by 2027-03-22` it promises March 7 for
   `Tax: Mon 2027-03-01 01:00`. With that whole day taken out of the freeze, it finishes on April 4.
   The same thing made 3 of 227 samples of 100 customers late.
2. **An empty server is reinstalled back and forth, with nobody arriving in between.** With
   `sample --seed 772` and `--no-faults`, host-04 is given 8.0 and 9.0 by turns, seven times on
   March 7. In 57 of 1,000 samples, some server had four or more reinstalls in a row. No campaign
   was seen to stall from it.
3. **A freeze can be given as the reason for being left behind when there's no room either.** Take
   an empty a (60) and b (200), both on 1. Mill (60) and Tax (15, frozen throughout) are on b, with
   daily windows. Mill takes all of a, and the summary says of Tax that `it's frozen`. With
   `--waive Tax` the moves are the same. About 350 of the 40,000 campaigns gave this reason for a
   customer whose waiver changed no move.
