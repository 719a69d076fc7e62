# Notes

## Rules that must always hold
1. A customer is taken offline only if its estimated move and its retreat both fit, back to back,
   in its windows and outside its freezes.
2. No customer skips a required version, or goes back to an older one.
3. No server holds more than its capacity, counting customers that are on their way in and those
   that might return.
4. A server is reinstalled only when no customer lives there or might return there.
5. No customer is lost, or online on two servers at once.
6. A customer is blamed for tying up a machine only if its freeze cost it a move that the rules
   allow. That's judged at the time, while it waits for the window, and not by what happens later.
7. Advice is true: `run --no-faults` with the advised waivers, or spares, finishes just when
   promised, by the deadline, and misses it if any one of them is dropped.
8. A waiver lifts that customer's freezes, and nothing else.
9. A customer with `one_move` is never taken offline just to make room for others. It only leaves
   an older version for the last one, so at most one of its moves arrives.
10. No customer is moved back to a server that it has left, unless that server has been reinstalled
    since. A customer has left once it's online elsewhere.
11. Nobody is drained off a server, that is, moved just to empty it, while a `one_move` customer is
    there. A neighbor waits for that customer to go, even if it loses a window by that.

## Other rules

### Moves and reinstalls
- A customer may make several moves in one window.
- Both a reinstall and the transfer of a customer's data are conversions that can fail. A failed
  reinstall leaves a machine blank until it's reinstalled again.
- A server that hears nothing waits for the answer, and never retreats unasked.
- A retreat never fails, though a crash makes it start again. After one, the customer rests, and
  isn't moved for 12 hours.
- An empty server is only reinstalled when somebody needs it, and never on the version that it has,
  just so that a customer could go back. Once every customer has the last version, the rest get it
  too. The campaign is finished as soon as they have it, whether or not the controller has heard.

### Planning
- The controller plans, and looks for freezes to blame, when news comes, when a move is due and
  every midnight, but at most once a minute. It notices no freeze while it's down.
- An upgrade goes straight to the next required version, or to the last one.
- Room goes first to the customers of the emptiest servers that could be emptied within a week. It's
  always kept for all the customers of one server, if they fit anywhere, so that the last spare
  isn't used up without freeing another.
- While someone is waiting for room, the planner drains whole servers, and never moves just one
  neighbor aside. A drain goes to the customer's own version or an optional newer one, and needs a
  window like any other move. If a `one_move` customer has room and a window in the coming week,
  room is kept for its neighbors' drains while they wait for it.
- A `one_move` customer gets no priority for room, and may be put on a server that another customer
  later needs emptied.
- A customer whose window is open waits for a reinstall only if that's due in time for its move, and
  isn't overdue. Otherwise it takes any room on a ready server of that version that nobody else is
  due to get. A server that's being drained for a waiting customer has no room to offer.

### Blame
- **Somewhere to go.** A customer has somewhere to go if another server has room for it, whoever
  gets that room in the end, and is empty or runs a version that it may move to. An empty server
  counts from when it could have the customer's next version, and one that the customer has left
  only once it's reinstalled. Room for a drain counts from when each `one_move` neighbor could have
  gone, and not while one has nowhere to go or no window left, or the week's plan gives its room to
  others. A `one_move` customer that may not move has nowhere to go, so it's never blamed.
- **A lost window.** A freeze costs a customer a window if it takes away the next one in which the
  move and its retreat would fit, after the customer has rested and has somewhere to go, and before
  the campaign ends. A delay within that window only counts if it's a day or more, even if a shorter
  one costs a neighbor its last window. If several freezes cover the first time at which the move
  would fit, the one that ends last is blamed.
- **A tied-up machine.** Such a freeze ties up the customer's machine while that's nearly empty,
  even if a neighbor that may never move keeps it in use too. It isn't named if the room went before
  the machine was nearly empty. A machine on the last version only counts while the planner would
  drain it if nobody on it had a freeze. "Tied up for" runs from when the lost window is the
  customer's next, which may be before the freeze starts, until the freeze ends or the machine fills
  up again. So it's the machine's wait, and not the delay that the freeze caused.
- **Left behind.** Such a freeze is given as the reason that its customer is left behind if it left
  no other window before the campaign ended. The machine needn't be nearly empty.

### Waivers, spares and advice
- A file has to be valid as it's written, before `--waive` and `--spares` change it.
- A file with no servers has no capacity to give a spare, so it only accepts `--spares 0`.
- Advice may take the spares past 1,000. With `--spares 995` it still tries 10 more, though
  `run --spares` stops at 1,000, so the rest would have to be written into the file.
- A customer can be asked for a waiver if it has any freeze, even one outside the campaign. One
  without a freeze may be waived or refused, which changes nothing. Nobody may be both.
- A list of several waivers is found by starting from all that can be asked for, and dropping each
  that isn't needed, in the file's order, until none can be dropped.
