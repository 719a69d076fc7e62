# Notes

## Open questions
- **Is a "failed conversion" a machine's or a customer's?** Both are simulated. A reinstall can
  fail, and so can the transfer of a customer's data.
- **What if a fault strikes late in a move?** A server that hears nothing can't tell a failed
  transfer from a lost confirmation. It waits for the answer, even past the end of the window,
  rather than risk running the customer in two places. The report lists every such overrun.
- **How empty is "nearly empty"?** A quarter of the capacity or less, unless the campaign says
  otherwise.

## Rules that must always hold
1. A customer is taken offline only if its estimated move and its retreat both fit, back to back,
   in its maintenance hours and outside its freezes.
2. No customer skips a required version, or goes back to an older one.
3. No server holds more than its capacity, counting customers that are on their way in and those
   that might return.
4. A server is reinstalled only when no customer lives there or might return there.
5. No customer is lost, or online on two servers at once.
6. A customer is blamed for tying up a machine only if its freeze cost it a chance to move.
