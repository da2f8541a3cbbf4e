# topup

A library that corrects a charity's claims for tax top-ups, with a small command that drives it.
Give it the gifts, declarations, cancellations, refunds, benefits, past claims and the scheme's
figures. It retests every gift, and returns the next claim, with its additions and repayments, the
gifts that are about to become too old, and those that a late declaration would put at risk. It also
records what became of each claim. NOTES.md has the finer rules.

## The command

    stet build
    tmp/main example/records.json example/claims.json --on 2027-01-09

```text
Claim 2, dated 2027-01-09

Additions
Gift  Donor  Given       Amount  Top-up  Note
G1    Ann    2022-08-14   80.00   20.00  first claim
G6    Ann    2026-11-30   25.50    6.37  first claim

Repayments
Gift  Donor  Given       Amount  Top-up  Note
G3    Cora   2025-06-01  100.00   25.00  benefits over the limit for the gift
G4    Dev    2025-09-10   60.00   15.00  declaration canceled
G5    Cora   2026-02-01  400.00   25.00  partly refunded

Added 26.37, repaid 65.00: 38.63 to pay.

About to become too old
Gift  Donor  Given       Amount  At stake  Note
G1    Ann    2022-08-14   80.00     20.00  send this claim by 2027-04-05
G2    Bryn   2022-12-24  200.00     50.00  needs a declaration and a claim by 2027-04-05
```

In every table, Amount is the gift less all its refunds. In the JSON, a gift's `amount` is the whole
gift.

A repayment's note ends with `; too old to claim again` if its gift's deadline is before the claim's
date. **Check the records for such a gift before you send the claim,** since mending a slip
afterward brings nothing back.

That command changes nothing. When you send the claim, add `--record`, which appends it to the
claims file so that it isn't made again:

    cp example/claims.json tmp/claims.json
    tmp/main example/records.json tmp/claims.json --on 2027-01-09 --record

**Always use the latest claims file. With an old copy, gifts are claimed again,** and repayments are
made again, since nothing else says how many claims you've made. Before you send a claim, check that
its number follows that of the last one you sent.

If you have never claimed, start with a claims file that holds `[]`. `--explain` also lists every
gift with its verdict, `--json` prints everything as JSON, and `--warn-days N` changes the 90 days'
warning. The exit code is 1 for faulty contents or a change that can't be made, 2 for a wrong
option or a file that can't be read or saved, and 3 if output was lost.

## What became of a claim

A recorded claim counts as sent and paid in full until you say otherwise. Each of these options
prints the history of your claims, and makes no new one:

- `--withdraw N` drops every line of claim N, as when it was never sent. Its date no longer holds
  back later claims.
- `--reject N --gift ID` drops claim N's additions and repayments for a gift that the tax office
  turned down. Repeat `--gift` for more.
- `--history` changes nothing.

Give just one of them, without `--json` or `--explain`. A change is saved only with `--record`:

    tmp/main example/records.json tmp/claims.json --on 2027-02-01 --reject 2 --gift G6

```text
Claims
Claim  Dated        Added  Repaid     Net  Note
1      2026-04-30  165.00    0.00  165.00  stands
2      2027-01-09   26.37   65.00  -45.00  rejected: G6

Held 120.00.
Not saved: add --record.
```

Added and Repaid are as recorded, and Net leaves out dropped lines. Those lines stay in the claims
file, and their gifts have to stay in the records, but they count for nothing.

**Withdrawing a claim that was really paid has its gifts claimed again,** and its repayments made
again. No option undoes a change, so look at it without `--record` first.

A rejected gift is claimed again if it qualifies and is in time, with the note `rejected in claim
N`. If it's ruled out for good, also list it under `disallowed` in the records. It's then never
claimed, and whatever you still hold for it is repaid. So if the tax office never paid for it,
reject its line before you make the next claim.

A change is refused if there's no such claim or it's withdrawn, if a gift has no line in it or is
already rejected there, or if the files would then be refused for a claim, other than for the new
claim's date. So an addition can't be dropped if that leaves more repaid for its gift than was
received.

## Before you ask for a declaration

A donor's oldest gifts get their yearly limit on benefits, so declaring one gift can disqualify a
later one, even if it has been claimed. The report then has another table, and `--json` always has
the same list, as `at_risk`:

```text
About to become too old
Gift  Donor  Given        Amount  At stake  Note
G1    Ann    2022-06-01  1000.00    250.00  needs a declaration and a claim by 2027-04-05

At risk from a declaration
Gift  Donor  Given         Amount   At risk  Note
G2    Ann    2022-09-01  50000.00  12500.00  over the yearly limit if earlier gifts are declared
```

The warning takes each donor and tax year that has a gift listed as needing a declaration, or a new
one. It supposes that valid declarations cover **all** of that donor's gifts in that tax year. A
gift is at risk if it earns a top-up now and would then be over the yearly limit, whether or not it
has been claimed. The amount at risk is all that it earns now.

**Declaring only some of the gifts can come out differently:** a gift that's shown may be safe, and
one that isn't shown may lose its top-up. Nor is there a warning about any other tax year, such as
one whose deadline has passed, though a declaration that reaches it can still force a repayment. To
see what one declaration would do, add it to a copy of the records, and run without `--record`.

## The input

example/ has one of each file. Dates are written as `2027-01-09`, and amounts have at most two
decimal places. A field marked ? may be left out, and an unknown field is refused.

| In the records | Fields | Meaning |
|-|-|-|
| `scheme` | `year_ends`, `years_to_claim`, `periods` | A gift can be claimed until that many years after its tax year ends. |
| a period | `from`, `tax_percent`, `benefit_bands`, `yearly_benefit_limit`? | The terms for gifts from that date on, in order of date. At 20% tax, a gift of 80 earns 20. The yearly limit is for each donor. |
| a band | `above`, `base`?, `percent`? | A gift of more than `above` may bring benefits of `base` plus `percent` of the excess. Bands are in rising order, and the highest that a gift reaches applies. |
| `gifts` | `id`, `donor`, `date`, `amount` | A gift whose `donor` is blank is never claimed. Near its deadline, the report says that it needs a name as well as a declaration. |
| `declarations`? | `donor`, `signed`, `covers_from`, `covers_to`? | Both ends are included. To backdate one, put `covers_from` before `signed`. |
| `cancellations`? | `donor`, `received`, `applies_from` | Ends the donor's earlier declarations, for gifts from that date on. |
| `refunds`?, `benefits`? | `gift`, `amount`, `note`? | A gift may have several of each. |
| `disallowed`? | `gift`, `note`? | The tax office has ruled the gift out for good. It uses none of the yearly limit, and is in neither warning. |

Each past claim has a `number`, a `date`, `additions`? and `repayments`?. Their lines have a `gift`
and the `amount` of the top-up. A claim may also have `withdrawn`?, a date, and `rejected`?, a list
whose entries have a `gift` and the date it was rejected `on`. Those dates are only for the record.

## How names are matched

Two names are the same donor if they differ only in:

- Capital and small letters, accented ones included. `SIÂN REES` matches `Siân Rees`.
- White space at the start or the end.
- How much white space, and what kind, stands between two words. Spaces, tabs and non-breaking
  spaces are all white space.
- How an accent is typed, as part of its letter or as a separate character. Names that Unicode calls
  canonically equivalent match.
- The invisible characters that Unicode calls default ignorable, such as a zero-width space, a soft
  hyphen or a byte-order mark. They don't part words, so `Ann` and `Lee` with only a zero-width
  space between them are `AnnLee`.

Any other difference counts. `AnnLee`, `Ann-Lee`, `A. Lee` and `Lee Ann` don't match `Ann Lee`, and
`Sian` doesn't match `Siân`. Nor do `STRAUSS`, `YILMAZ` and `ALİ` match `Strauß`, `Yılmaz` and
`Ali`. A name with nothing but white space and invisible characters is blank, and matches nothing.

A donor's declarations, cancellations and yearly limit on benefits apply to all of their gifts,
however the name is written on each. **So two people with matching names need something added, such
as a postcode, to tell them apart.** Add it on their gifts, declarations and cancellations alike.

The report and the JSON show each gift's donor as it's written on that gift, though the report has a
space for each tab. The records file is never rewritten. Gift ids are matched exactly, so `G1` and
`g1` are different gifts.

## Mending a slip in the records

The slips below are refused like any other fault in the files. The exit code is 1 and nothing is
saved, whether you ask for a claim, the history, a withdrawal or a rejection. A change is judged by
the files as they'd be after it. Files that an earlier version accepted may have these slips.

**`a cancellation names "A Lee", who has no declaration`.** That cancellation would end nothing, so
the donor's gifts might still be claimed. Find their declaration, and write the name in the same way
on it, on the cancellation and on their gifts. Its dates don't matter. If it was never entered,
enter it. If the donor never signed one, take the cancellation out.

**`claim 1 has a line for gift G1, which is dated after that claim`.** An addition or a repayment
can't be older than its gift, though the same day is fine, and dropped lines don't count.

- If the id was reused, as when a spreadsheet is renumbered, put the old gift back under the id that
  it was claimed with. Give the new gift an id that was never used, and move its refunds, benefits
  and any entry in `disallowed` to that id.
- If the gift's date or the claim's was mistyped, correct it.
- If the claim was never sent or the line was turned down, withdraw or reject it. Don't do that just
  to get past the refusal: money that you really received would no longer count. A change is refused
  while another such line is left, so if several claims have them, mark each `withdrawn` or
  `rejected` in the claims file by hand.

**These checks can't catch every wrong name or reused id.** A cancellation under the name of another
declaration ends that one, and leaves the donor's own. A wrong name on a gift or a declaration isn't
refused, and can leave a gift with no declaration, or with someone else's. And a reused id passes if
the new gift is no later than the claims that name it, so never renumber a gift that was claimed.

## The library

The main entry point is `prepare` in topup.stet. It uses no files and no clock, and fails with a
`Problem` if its input contradicts itself. In your own project, run `stet add DIR station/topup`,
where DIR is this folder, and then:

```stet
import time { Date }
import station/topup { Claim, Records, prepare }

pub fn make_claim(records: Records, edit past: List<Claim>, today: Date) {
  review = prepare(records, past, today, warning_days: 60)
  Console.print("add {review.added}, repay {review.repaid}")
  for warning in review.expiring { Console.print("{warning.gift.id} by {warning.deadline}") }
  for risk in review.at_risk { Console.print("{risk.gift.id} could lose {risk.top_up}") }
  if not review.next_claim.is_empty() { past.push(review.next_claim) }
}
```

`history(records, past, today)`, `withdraw(records, past, number, today)` and
`reject(records, past, number, gift_ids, today)` each return a `History`, with an `Outcome` for each
claim and the total `held`. To keep a change, use its `claims()` as your past claims from then on.

## What's proved, and what's tested

**Proved,** for every call of `prepare`:
- It never panics or runs forever.
- It refuses input that has any of the faults listed at the end of NOTES.md.
- It accepts all other input, as long as the gifts, the benefits and the lines of past claims each
  total at most nine trillion.

**Proved,** for every review that it returns:
- A gift is claimed only if a signed, uncanceled declaration covers its date, its benefits are
  within its band and the donor's yearly limit, and its deadline hasn't passed. Gifts use up the
  yearly limit in order of date and then of id. A gift with no donor is never claimed.
- Two names that aren't blank are the same donor just when they have the same words in the same
  order, once invisible characters are taken out, accents are put in Unicode's decomposed form and
  capitals are made small. An invisible character never changes whose name it is, or whether it's
  blank. That holds for declarations, cancellations, the yearly limit and the gifts at risk. What
  Unicode's tables say of each character is only tested: see below.
- Each gift has the verdict that the records imply, including the reason why it doesn't qualify.
- A gift's top-up is at the rate in force when it was given, on the part that wasn't refunded,
  rounded down to the penny.
- What's *held* for a gift is what past claims added for it, less what they repaid. Rejected lines
  and withdrawn claims are *dropped*, and don't count. So nothing is repaid for a gift whose
  additions were all dropped.
- For each gift, the claim repays exactly what's held beyond what it earns, and adds exactly what's
  missing unless it's too old. So it never repays more than is held.
- No line that counts, in a past claim or the new one, is dated before its gift.
- A repayment's note ends with `; too old to claim again` just when its gift's deadline has passed.
- Once a claim is among the past claims, with no line dropped, the next one has nothing for a gift
  whose verdict, amounts and deadline haven't changed.
- A disallowed gift is never claimed, uses none of the yearly limit and is in neither warning. All
  that's held for it is repaid, whatever its age.
- The claim has the next number, its totals are the sums of its lines, and it counts as empty just
  when it adds nothing and repays nothing.
- A gift is listed as about to become too old just when its deadline is within the warning period,
  and either it qualifies and less than its top-up is held, or it would earn a top-up and lacks only
  a valid declaration.
- The gifts at risk are just those that would earn less if the listed donors declared all their
  gifts in those tax years, and nothing else changed. Each is there once, in order of date and then
  of id, with all that it earns now. No warning changes what's added or repaid for any gift.

**Proved,** for every call of `history`, `withdraw` and `reject`:
- It never panics or runs forever.
- It returns every claim with its number, date, lines and earlier rejections. The only difference is
  the withdrawal or the rejections that were asked for, with the date that was given.
- Each claim's totals are the sums of its lines, its net leaves out just the dropped ones, and the
  total held is the sum of the nets.
- It refuses a change to a claim that's missing or withdrawn.
- It refuses input that would have one of the faults at the end of NOTES.md once the change is made,
  except that a past claim may be dated after the day given. It accepts all else, within the same
  nine trillion.

**Proved** of the command: it changes no file without `--record`, and a new claim uses the date and
the warning period from its options.

The library's proofs start from the values that it's given and end at what it returns. They can't
tell whether the records are true, or whether the latest claim is missing from the past claims. The
deadline is applied to the new claim only, so a past claim that was made too late isn't repaid.

**Only tested:**
- Which fault a refusal names, the reasons in the notes on a claim's lines, the order of the lines
  and of the gifts about to become too old, and that a gift is at most once in each of those lists.
- Which names are blank, which characters are white space or invisible, which are capitals of which,
  and that each way of typing an accent gives the same donor. These rest on Unicode's tables, and a
  test tries every character. A gift whose name doesn't match, such as `STRAUSS` for `Strauß`, goes
  unclaimed, or is repaid, until it's retyped.
- Reading the options and the files, including the refusal of a misspelled or missing field.
- That the command hands the library all of the records and past claims, and withdraws or rejects
  just what its options name.
- The printed report, history and JSON, including that each Amount is the gift less its refunds and
  what each warning asks for, and the exit codes.
- That `--record` saves the printed claim or change, and keeps all that was there, whole or not at
  all, through crashes and simultaneous runs.

Generated histories are compared with a separate model. They vary the scheme, the warning period and
how each name is written. They include reused ids, and claims that were made by hand, never sent,
withdrawn or partly rejected. Each review is also compared with the one that it would be had the
dropped lines never been made. On drawn gifts, a test adds the declarations that the report asks
for, and compares what's lost with what it showed at risk. test/large.py makes and changes claims on
200,000 gifts, and test/caller.sh uses the library from another project.

**Checked as it runs:** each value's own limits, such as that an amount isn't negative, that
periods are in order, and that a declaration or a cancellation has a name. Beyond nine trillion, an
amount too large to work with is refused, and never wraps.
