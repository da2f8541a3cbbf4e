# Notes

## Open questions
- **Does "claimed twice or repaid twice" count the money, or the times that a gift is named?** We
  count the money. A gift that is refunded in two parts is repaid in two parts, and a gift that was
  repaid is claimed again if it qualifies again, as after a new declaration. The other reading would
  have the charity keep money that it owes, or lose money that it's due.
- **Which scheme is this?** The brief names none, so every figure is supplied. The shape of the rules
  follows the United Kingdom's Gift Aid: a top-up that restores the donor's tax, a limit on each
  gift's benefits, a limit on each donor's benefits in a tax year, and a deadline in whole tax years.
- **Can a cancellation reach back?** Here it can, since it says from which date it applies. Whether a
  donor may do that is left to whoever keeps the records.

## Rules that must always hold
1. A gift is claimed only if a valid declaration covers its date.
2. A gift is claimed only if its benefits stay within the scheme's limits.
3. A top-up always uses the rate in force when the gift was given, on the part that wasn't refunded.
4. No gift is claimed twice or repaid twice: we never hold more for a gift than it earns, and never
   repay more than we received for it.
5. Each claim puts everything right: all that we owe is repaid, and all that we can still claim is
   claimed.
6. Nothing is claimed after its deadline, and a gift whose top-up is about to be lost is listed.
