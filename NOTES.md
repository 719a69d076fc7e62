# Notes

## Open questions
None.

## Rules that must always hold
1. A customer is taken offline only if its estimated move and its retreat both fit, back to back,
   in its maintenance hours and outside its freezes. A waived customer has no freezes.
2. No customer skips a required version, or goes back to an older one.
3. No server holds more than its capacity, counting customers that are on their way in and those
   that might return.
4. A server is reinstalled only when no customer lives there or might return there.
5. No customer is lost, or online on two servers at once.
6. A customer is blamed for tying up a machine only if its freeze cost it a move that the rules
   allow.
7. Advice is true: `run --no-faults` with the advised waivers, or spares, finishes just when
   promised, by the deadline, and misses it if any one of them is dropped.
8. A waiver lifts only that customer's freezes. Its windows, everyone else's freezes and every other
   rule still hold, `one_move` among them.
9. A customer with `one_move` is never taken offline just to make room for others. It only leaves
   an older version for the last one, so at most one of its moves arrives.
10. No customer is moved back to a server that it has left, unless that server has been reinstalled
    since. A customer has left once it's online elsewhere, so a retreat isn't affected.
11. Nobody is moved just to empty a server on which a `one_move` customer has to stay.

## Other rules
- Both a reinstall and the transfer of a customer's data are conversions that can fail.
- A server that hears nothing waits for the answer, and never retreats unasked, even if that keeps
  its customer offline past its window or into a freeze.
- The planner makes room only by emptying a whole server. It doesn't move one neighbor aside.
- An upgrade goes straight to the next required version, or to the last one.
- Room goes first to the customers of the emptiest servers that could be emptied within a week.
- Room is always kept for all the customers of one server, if they fit anywhere, so that the last
  spare isn't used up without freeing another.
- A customer whose window is open waits for a reinstall only if that's due in time for its move, and
  isn't overdue. Otherwise it takes any room on a ready server of that version that nobody else is
  due to get. A server that's being emptied for a customer that's waiting has no such room.
- While someone is waiting for room, a customer may be moved to its own version or an optional
  newer one, to empty its server. That move needs a window like any other.
- If a `one_move` customer has room and a window in the coming week, room is kept for such moves by
  its neighbors. They still wait until it has gone, even if they lose a window by that.
- A `one_move` customer gets no priority for room, and may be put on a server that another customer
  later needs emptied.
- A server isn't reinstalled on the version that it has, just so that a customer could go back.
- A customer may make several moves in one window.
- A move and its retreat also have to fit before the campaign ends.
- A transfer is given up when only the time to retreat is left in the window.
- A retreat never fails. A crash makes it start again.
- After a retreat, a customer isn't moved for 12 hours.
- A failed reinstall leaves a machine blank until it's reinstalled again.
- An empty server is only reinstalled when somebody needs it. Once every customer has the last
  version, the rest get it too. The campaign is finished as soon as they have it, whether or not the
  controller has heard.
- A freeze ties up a machine if the machine is nearly empty, and holds a customer whose next usable
  window the freeze takes away. That counts until the freeze ends or the machine fills up again.
- So "tied up for" is the machine's wait, and not the delay that the freeze caused. It starts once
  the lost window is the customer's next, which may be before the freeze does.
- A freeze that only makes a move later in the same window takes nothing away, unless that's by a
  day or more. A shorter delay goes unnamed even if it costs a neighbor its last window.
- A freeze is blamed even if a neighbor, which may never be able to move, keeps the machine in use.
- A machine on the last version is only tied up while the planner would empty it, to make room for
  another customer, if nobody on it had a freeze.
- A window is usable if the move and its retreat fit in it before the campaign ends, and after the
  customer has rested and has somewhere to go.
- A customer has somewhere to go if another server has room for it, and either is in use on a
  version that it may move to, or is empty. An empty one may have to be reinstalled first.
- Room on a server that it has left only counts once that's reinstalled.
- Room for a move that only serves to empty its server counts from when each `one_move` customer
  there could have gone. It doesn't count while one has nowhere to go or no window left, or while
  the week's plan gives its room to others.
- A `one_move` customer may only move to the last version. If it's there already, or a required
  version is in the way, it has nowhere to go, so its freezes are never blamed.
- That room is judged while the customer waits for the window, whoever gets it in the end. So a
  freeze can be named though the room would have gone anyway, and isn't named if the room went
  before its machine was nearly empty. A freeze can also be named if a `one_move` neighbor loses its
  room later, or its moves keep failing.
- If several freezes cover the first time at which the move would fit, the one that ends last is
  blamed.
- The controller looks for such freezes whenever it plans: when news comes, when a move is due, and
  every midnight, but at most once a minute. It notices none while it's down.
- A freeze is given as the reason that a customer is left behind if it took away a usable window,
  and left it no other before the campaign ended. Its machine needn't be nearly empty.
- A file has to be valid as it's written, before `--waive` and `--spares` change it.
- `--spares 0` adds nothing, so it's accepted for a file with no servers.
- Advice may take the spares past 1,000. With `--spares 995` it still tries 10 more, though
  `run --spares` stops at 1,000, so the rest would have to be written into the file.
- A customer without a freeze may be waived or refused, which changes nothing.
- A customer can be asked for a waiver if it has any freeze, even one outside the campaign.
- A list of several waivers is found by starting from all that can be asked for, and dropping each
  that isn't needed, in the file's order, until none can be dropped.
