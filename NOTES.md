# Notes

## Open questions
None.

## Rules that must always hold
1. A gift is claimed only if a valid declaration covers its date.
2. A gift is claimed only if its benefits stay within the scheme's limits.
3. A top-up always uses the rate in force when the gift was given, on the part that wasn't refunded.
4. No gift is claimed twice or repaid twice: we never hold more for a gift than it earns, and never
   repay more than we received for it.
5. Each claim puts everything right: all that we owe is repaid, and all that we can still claim is
   claimed.
6. Nothing is claimed after its deadline, and a gift whose top-up is about to be lost is listed.
7. Every Amount in the report is money that the charity kept: the gift less all its refunds.
8. The gifts shown at risk are just those that would lose their top-up if the listed donors declared
   all their gifts in those tax years.
9. A warning never changes what is claimed or repaid.
10. A dropped line, which is one that was rejected or is in a withdrawn claim, counts for nothing.
    We never repay money that we didn't get, and its gift is claimed and warned of as if the line
    had never been made.
11. Nothing recorded is ever erased or renumbered.
12. A disallowed gift is never claimed.
13. Capitals, spacing, invisible characters and how an accent is typed never make two donors of one,
    so they never keep a declaration from covering a gift.
14. A declaration never covers a gift whose donor's name differs from its own in any other way.
15. Where each name is written the same way throughout the records, ignoring capitals and spacing
    changes no answer.
16. No claim is prepared while a cancellation matches no declaration, or a line that counts is older
    than its gift.
17. A repayment says that it's too old to claim again just when its gift's deadline has passed.

## Other rules
- The scheme is shaped like the United Kingdom's Gift Aid, with every figure supplied: a top-up that
  restores the donor's tax, a limit on each gift's benefits, a limit on each donor's benefits in a
  tax year, and a deadline in whole tax years.
- "Twice" counts the money, and not the times that a gift is named. A gift that's refunded in two
  parts is repaid in two parts, and one that was repaid is claimed again if it qualifies again.
- A top-up is rounded down to the penny for each gift, and not once for the whole claim.
- A gift or a declaration that's dated after the claim doesn't count yet. A cancellation, refund or
  benefit counts as soon as it's in the records.
- A cancellation may reach back to gifts from before it was received.
- A cancellation also ends a declaration signed on the day it was received. One signed later stands,
  and may be backdated over the canceled time.
- Only the claim's deadline limits how far a declaration can be backdated.
- Benefits may equal a limit. Above it the whole gift is disqualified. The limits are those in force
  on the gift's date, and a band is set against what's left of the gift after refunds.
- Only qualifying gifts use up a donor's yearly limit, oldest first, and on one day in the text
  order of their ids. So backdating a declaration can disqualify a later gift, even one that was
  claimed, and even after the deadline. A gift with no benefits always passes.
- A gift can be claimed on the day of its deadline. After that its top-up is kept if it still
  qualifies, and repaid if it doesn't.
- A past claim that took too much or too little for a gift is corrected by the difference. Its date
  isn't compared with the gift's deadline, or with the dates of other past claims.
- A past claim that looks late is kept, and nothing is said. The scheme gives only today's time
  limit, which may not be the one that applied then.
- The records don't count the claims, so an old copy of the claims file has gifts claimed again.
- A gift that fails in several ways is given the first of these reasons: dated in the future, an
  amount of 0, refunded, disallowed, over the gift's limit, over the yearly limit, and last its
  declaration.
- A repayment's note says "partly refunded" only if nothing would be owed without the refunds.
- An addition's note is "rejected in claim N" if the gift's last addition, outside withdrawn claims,
  was rejected in claim N. That comes before any other note. A rejected repayment leaves no note.
- A gift that lacks a declaration is listed as if it alone were declared. So a donor's listed gifts
  may not all fit in the yearly limit together. A deadline after the year 9999 gets no warning.
- A gift that's refunded in full or over a benefit limit isn't listed as about to become too old.
  That's so even if declaring an earlier gift would rearrange the yearly limit and let it in.
- An empty claim isn't recorded, and uses no number.
- A claim that isn't withdrawn holds back the date of later ones, even if all its lines are
  rejected.
- A claim with rejected gifts can still be withdrawn, and keeps its list. A withdrawn claim can't
  have gifts rejected. The date of a withdrawal or a rejection isn't compared with any other.
- Only the files as they'd be after a withdrawal or a rejection have to be sound, so withdrawing a
  claim that repaid too much mends them. Repayments are set against all of a gift's additions that
  stand, even later ones.
- A run makes one change at most. With `--withdraw` or `--reject`, no option but `--gift` can be
  given two values.
- Names that match are one donor everywhere, or rules 1, 2 and 8 would break. A cancellation under
  any of them ends the declarations under all, and their gifts share one yearly limit.
- A Greek iota under a letter counts as one after it, as in Unicode's capitals, so `ᾳ` matches `αι`.
- A declaration or a cancellation whose donor is blank is refused.
- The report's tables show a control character as `�`, unless it's a tab in a name.
- A declaration from someone with no gift is accepted. So a misspelled name leaves gifts unclaimed,
  or has them repaid, and an unclaimed one is only listed near its deadline or by `--explain`.
- The history is refused if a claim's total, even a withdrawn one's, is too large to work with.
- Nothing is prepared if two gifts share an id; a gift is older than the first period or is refunded
  beyond its amount; a refund, benefit, entry in `disallowed` or line of a past claim, even a
  dropped one, names an unknown gift; a cancellation's name matches that of no declaration; past
  claims aren't numbered 1, 2, 3 and so on, or, without their dropped lines, repay more than they
  claimed for a gift; a line that isn't dropped, even one for 0.00, is for a gift that's dated after
  its claim; a claim that isn't withdrawn is dated after the new one; or a claim's `rejected` names
  a gift twice, or one that has no line in it. So a gift that was ever claimed has to stay in the
  records. If it was entered by mistake, set its amount to 0.
