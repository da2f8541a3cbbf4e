# Notes

## Rules that must always hold
1. A gift is claimed only if a valid declaration covers its date, its benefits stay within the
   scheme's limits, and it isn't disallowed.
2. A top-up always uses the rate in force when the gift was given, on the part that wasn't refunded.
3. No gift is claimed twice or repaid twice: we never hold more for a gift than it earns, and never
   repay more than we received for it.
4. Each claim puts everything right: all that we owe is repaid, and all that we can still claim is
   claimed.
5. Nothing is claimed after its deadline, and a gift whose top-up is about to be lost is listed. A
   repayment says that it's too old to claim again just when its gift's deadline has passed.
6. Every Amount in the report is money that the charity kept: the gift less all its refunds.
7. The gifts shown at risk are just those that would lose their top-up if the listed donors declared
   all their gifts in those tax years.
8. A warning never changes what is claimed or repaid.
9. A line that was rejected, or is in a withdrawn claim, counts for nothing: its gift is claimed,
   repaid and warned of as if the line had never been made.
10. Nothing recorded is ever erased or renumbered.
11. Two names are one donor just when they differ only in capitals, spacing, invisible characters or
    how an accent is typed. So those never keep a declaration from covering a gift, and any other
    difference always does.
12. No claim is prepared from files that have a fault in README.md's list, under "What's refused".

## Other rules

### Which gifts qualify
- A gift or a declaration that's dated after the claim doesn't count yet. A cancellation, refund or
  benefit counts as soon as it's in the records.
- Only the claim's deadline limits how far a declaration can be backdated.
- A declaration from someone with no gift is accepted.
- Benefits may equal a limit. Above it the whole gift is disqualified. The limits are those in force
  on the gift's date, and a band is set against what's left of the gift after refunds.
- Only qualifying gifts use up a donor's yearly limit, even those that are past their deadline. On
  one day, they take it in the text order of their ids. A gift with no benefits always passes.
- A gift can be claimed on the day of its deadline. After that its top-up is kept if it still
  qualifies, and repaid if it doesn't.
- A Greek iota under a letter counts as one after it, as in Unicode's capitals, so `ᾳ` matches `αι`.

### Past claims
- "Twice" counts the money, and not the times that a gift is named. A gift that's refunded in two
  parts is repaid in two parts, and one that was repaid is claimed again if it qualifies again.
- A past claim's date isn't compared with those of other past claims, or with its gifts' deadlines,
  so nothing is said of one that looks late. The scheme gives only today's time limit, which may not
  be the one that applied then.
- Repayments are set against all of a gift's additions that stand, even later ones.
- An empty claim isn't recorded, and uses no number.
- A claim whose lines are all rejected still holds back the date of later ones.
- A claim with rejected gifts can still be withdrawn, and keeps its list.
- With `--withdraw` or `--reject`, no option but `--gift` can be given two values.

### What the report says
- A gift that fails in several ways is given the first of these reasons: dated in the future, an
  amount of 0, refunded, disallowed, over the gift's limit, over the yearly limit, and last its
  declaration.
- A repayment's note says "partly refunded" only if nothing would be owed without the refunds.
- An addition's note is "rejected in claim N" if the gift's last addition, outside withdrawn claims,
  was rejected in claim N. That comes before any other note. A rejected repayment leaves no note.
- A gift that lacks a declaration is listed as if it alone were declared. So a donor's listed gifts
  may not all fit in the yearly limit together. A deadline after the year 9999 gets no warning.
- A gift that's refunded in full or over a benefit limit isn't listed as about to become too old.
  That's so even if declaring an earlier gift would rearrange the yearly limit and let it in.
- The gifts at risk are listed in order of date, and then of id.
- The report's tables show a control character as `�`, unless it's a tab in a name.
