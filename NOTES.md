# Notes

## Open questions
- **Is a "failed conversion" a machine's or a customer's?** Both are simulated. A reinstall can
  fail, and so can the transfer of a customer's data.
- **May a fault keep a customer offline past its window?** It may, even into a freeze. A server that
  hears nothing can't tell a failed transfer from a lost confirmation. It waits for the answer,
  however early in the move the other server went down, rather than risk running the customer in
  two places. The report lists every such overrun. The alternative is to retreat unasked at the
  deadline, which gives up rule 5.
- **Should the planner repack servers to get out of a stall?** It doesn't. It makes room only by
  emptying a whole server, so it can say "there's no room" where moving one neighbor aside would
  do. The alternative is a search, and more outages that gain their customers no version.
- **How empty is "nearly empty"?** A quarter of the capacity or less, unless the campaign says
  otherwise.
- **Does a freeze cost a chance if it only makes a move later in the same window?** Not unless it
  puts the move off by a day or more. Without that limit, a customer whose window never closes
  could never be blamed. A shorter delay goes unnamed even if it costs a neighbor its last window.
- **Did a frozen customer have somewhere to go, if the room then went to someone else?** Yes. Room
  is judged while the customer waits for the window, since the planner passes over a frozen
  customer. Nobody works out who would have got the room without the freeze. So a freeze can be
  named though the room would have gone anyway, and isn't named if the room went before its machine
  was nearly empty. The alternative is to run the campaign again without each freeze.
- **Is a freeze to blame if a neighbor would keep the machine in use anyway?** Yes, even if that
  neighbor can never move. The alternative is to name a freeze only if all the others could leave.
- **Is "tied up for" the time that the machine waited, or the delay that the freeze caused?** The
  wait. It starts once the lost window is the customer's next, which may be before the freeze does.

## Rules that must always hold
1. A customer is taken offline only if its estimated move and its retreat both fit, back to back,
   in its maintenance hours and outside its freezes.
2. No customer skips a required version, or goes back to an older one.
3. No server holds more than its capacity, counting customers that are on their way in and those
   that might return.
4. A server is reinstalled only when no customer lives there or might return there.
5. No customer is lost, or online on two servers at once.
6. A customer is blamed for tying up a machine only if its freeze cost it a chance to move.

## Other rules
- An upgrade goes straight to the next required version, or to the last one.
- Room goes first to the customers of the emptiest servers that could be emptied within a week.
- Room is always kept for all the customers of one server, if they fit anywhere, so that the last
  spare isn't used up without freeing another.
- While someone is waiting for room, a customer may be moved to its own version or an optional
  newer one, to empty its server. That move needs a window like any other.
- A customer may make several moves in one window.
- A move and its retreat also have to fit before the campaign ends.
- A transfer is given up when only the time to retreat is left in the window.
- A retreat never fails. A crash makes it start again.
- After a retreat, a customer isn't moved for 12 hours.
- A failed reinstall leaves a machine blank until it's reinstalled again.
- An empty server is only reinstalled when somebody needs it. Once every customer has the last
  version, the rest get it too. The campaign is finished as soon as they have it, whether or not the
  controller has heard.
- A freeze ties up a machine if the machine is nearly empty, and holds a customer whose next usable
  window the freeze takes away. That counts until the freeze ends or the machine fills up again.
- A machine on the last version is only tied up while the planner would empty it, to make room for
  another customer, if nobody on it had a freeze.
- A window is usable if the move and its retreat fit in it before the campaign ends, and after the
  customer has rested and has somewhere to go.
- A customer has somewhere to go if another server has room for it, and either is in use on a
  version that it may move to, or is empty. An empty one may have to be reinstalled first.
- If several freezes cover the first time at which the move would fit, the one that ends last is
  blamed.
- The controller looks for such freezes whenever it plans: when news comes, when a move is due, and
  every midnight, but at most once a minute. It notices none while it's down.
- A freeze is given as the reason that a customer is left behind if it took away a usable window,
  and left it no other before the campaign ended. Its machine needn't be nearly empty.
