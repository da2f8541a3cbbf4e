# topup

This program prepares a charity's claims for tax top-ups. It's a command for the treasurer, and a
library for programmers.

A *top-up* is the tax that a donor paid on the money that they gave, which the tax office pays to
the charity. At 20% tax, a gift of 80 earns a top-up of 20. A *declaration* is the donor's signed
statement that they pay that tax, and says which dates it covers. A *benefit* is something that the
donor was given in thanks, such as a dinner ticket. A gift earns its top-up only if a declaration
covers it and its benefits are within the limits, and it has to be claimed by a deadline. The scheme
is shaped like the United Kingdom's Gift Aid, but you supply every rate and limit.

Things change after a claim is sent. Declarations arrive late or are canceled, and gifts are
refunded. So each time you run the program, it tests every gift again, and compares what the gift
earns with what you've had for it. The next claim has an *addition* for each top-up that you're
owed, and a *repayment* for each that you have to give back. The program also warns you of gifts
that are about to become too old, and keeps track of what became of each claim.

## Making a claim

You keep two files. The *records* have the scheme's figures, the gifts, the declarations and all
else that you know. The *claims file* has the claims that you've made. If you have never claimed,
start with a claims file that holds `[]`.

To try the example, run these commands in this folder. They build the program, copy the example's
claims file, and show the claim that would be made on January 9, 2027:

    stet build
    cp example/claims.json tmp/claims.json
    tmp/main example/records.json tmp/claims.json --on 2027-01-09

```text
Claim 2, dated 2027-01-09

Additions
Gift  Donor  Given       Amount  Top-up  Note
G1    Ann    2022-08-14   80.00   20.00  first claim
G6    Ann    2026-11-30   25.50    6.37  first claim

Repayments
Gift  Donor  Given       Amount  Top-up  Note
G3    Cora   2025-06-01  100.00   25.00  benefits over the limit for the gift
G4    Dev    2025-09-10   60.00   15.00  declaration canceled
G5    Cora   2026-02-01  400.00   25.00  partly refunded

Added 26.37, repaid 65.00: 38.63 to pay.

About to become too old
Gift  Donor  Given       Amount  At stake  Note
G1    Ann    2022-08-14   80.00     20.00  send this claim by 2027-04-05
G2    Bryn   2022-12-24  200.00     50.00  needs a declaration and a claim by 2027-04-05
```

Ann has signed a backdated declaration, so her two gifts are claimed. Three others no longer earn
what claim 1 received for them, so the charity has 38.63 to pay in all. Bryn's top-up will be lost
unless Bryn signs a declaration in time for a claim by April 5.

In every table, Amount is the gift less all its refunds. Each gift's top-up is at the rate in force
when it was given, and is rounded down to the penny.

A repayment's note ends with `; too old to claim again` if its gift's deadline is before the claim's
date. **Check the records for such a gift before you send the claim,** since mending a slip
afterward brings nothing back.

These options change what's shown:

- `--explain` also lists every gift, and says why it does or doesn't qualify.
- `--warn-days N` lists the gifts that are within N days of their deadline, in place of 90.
- `--json` prints everything as JSON. There, a gift's `amount` is the whole gift, before refunds.

## Recording a claim

The command above saves nothing, and the program never sends anything to the tax office. When you
send the claim, run the command again with `--record`. That prints the same claim, and adds it to
the claims file so that it isn't made again:

    tmp/main example/records.json tmp/claims.json --on 2027-01-09 --record

**Always use the latest claims file. With an old copy, gifts are claimed again,** and repayments are
made again, since nothing else says how many claims you've made. Before you send a claim, check that
its number follows that of the last one you sent.

## Before you ask for a declaration

A donor's oldest gifts get their yearly limit on benefits, so declaring one gift can disqualify a
later one, even if it has been claimed. The report then has another table, and `--json` always has
the same list, as `at_risk`. The example has no such gift, so this comes from other records:

```text
About to become too old
Gift  Donor  Given        Amount  At stake  Note
G1    Ann    2022-06-01  1000.00    250.00  needs a declaration and a claim by 2027-04-05

At risk from a declaration
Gift  Donor  Given         Amount   At risk  Note
G2    Ann    2022-09-01  50000.00  12500.00  over the yearly limit if earlier gifts are declared
```

The warning takes each donor and tax year that has a gift listed as needing a declaration, or a new
one. It supposes that valid declarations cover **all** of that donor's gifts in that tax year. A
gift is at risk if it earns a top-up now and would then be over the yearly limit, whether or not it
has been claimed. The amount at risk is all that it earns now.

**Declaring only some of the gifts can come out differently:** a gift that's shown may be safe, and
one that isn't shown may lose its top-up. Nor is there a warning about any other tax year, such as
one whose deadline has passed, though a declaration that reaches it can still force a repayment. To
see what one declaration would do, add it to a copy of the records, and run without `--record`.

## What became of a claim

A recorded claim counts as sent and paid in full until you say otherwise. Each of these options
prints the history of your claims, and makes no new one:

- `--withdraw N` drops every line of claim N, as when it was never sent. Its date no longer holds
  back later claims.
- `--reject N --gift ID` drops claim N's additions and repayments for a gift that the tax office
  turned down. Repeat `--gift` for more.
- `--history` changes nothing.

Give just one of them, without `--json` or `--explain`. A change is saved only with `--record`. Say
that the tax office turns down gift G6 in the claim that you recorded above:

    tmp/main example/records.json tmp/claims.json --on 2027-02-01 --reject 2 --gift G6

```text
Claims
Claim  Dated        Added  Repaid     Net  Note
1      2026-04-30  165.00    0.00  165.00  stands
2      2027-01-09   26.37   65.00  -45.00  rejected: G6

Held 120.00.
Not saved: add --record.
```

A line that was rejected, or is in a withdrawn claim, is *dropped*. It stays in the claims file, and
its gift has to stay in the records, but it counts for nothing. Added and Repaid are as recorded,
Net leaves out the dropped lines, and Held is the sum of the nets.

**Withdrawing a claim that was really paid has its gifts claimed again,** and its repayments made
again. No option undoes a change, so look at it without `--record` first.

A rejected gift is claimed again if it qualifies and is in time, with the note `rejected in claim
N`. If it's ruled out for good, also list it under `disallowed` in the records. It's then never
claimed, and whatever you still hold for it is repaid. So if the tax office never paid for it,
reject its line before you make the next claim.

## Writing the files

Both files are JSON, and example/ has one of each to copy from. Dates are written as `2027-01-09`,
and amounts have at most two decimal places. A field marked ? may be left out.

| In the records | Fields | Meaning |
|-|-|-|
| `scheme` | `year_ends`, `years_to_claim`, `periods` | A gift can be claimed until that many years after its tax year ends. |
| a period | `from`, `tax_percent`, `benefit_bands`, `yearly_benefit_limit`? | The terms for gifts from that date on, in order of date. At 20% tax, a gift of 80 earns 20. The yearly limit is for each donor. |
| a band | `above`, `base`?, `percent`? | A gift of more than `above` may bring benefits of `base` plus `percent` of the excess. Bands are in rising order, and the highest that a gift reaches applies. |
| `gifts` | `id`, `donor`, `date`, `amount` | A gift whose `donor` is blank is never claimed. Near its deadline, the report says that it needs a name as well as a declaration. |
| `declarations`? | `donor`, `signed`, `covers_from`, `covers_to`? | Both ends are included. To backdate one, put `covers_from` before `signed`. |
| `cancellations`? | `donor`, `received`, `applies_from` | It ends every declaration that the donor signed on or before the day that it was `received`, for gifts from `applies_from` on. That may be an earlier date. |
| `refunds`?, `benefits`? | `gift`, `amount`, `note`? | A gift may have several of each. |
| `disallowed`? | `gift`, `note`? | The tax office has ruled the gift out for good. It uses none of the yearly limit, and is in neither warning. |

**A cancellation also ends a declaration that's signed on the day it's received.** So a donor who
replaces their form has to sign the new one on a later day. That one stands, and may be backdated
over the canceled time.

The claims file is a list of past claims, and `--record` adds to it for you. Each has a `number`, a
`date`, `additions`? and `repayments`?. Their lines have a `gift` and the `amount` of the top-up. A
claim may also have `withdrawn`?, a date, and `rejected`?, a list whose entries have a `gift` and
the date it was rejected `on`. Those dates are only for the record.

## How names are matched

Two names are the same donor if they differ only in:

- Capital and small letters, accented ones included. `SIÂN REES` matches `Siân Rees`.
- White space at the start or the end.
- How much white space, and what kind, stands between two words. Spaces, tabs and non-breaking
  spaces are all white space.
- How an accent is typed, as part of its letter or as a separate character. Names that Unicode calls
  canonically equivalent match.
- The invisible characters that Unicode calls default ignorable, such as a zero-width space, a soft
  hyphen or a byte-order mark. They don't part words, so `Ann` and `Lee` with only a zero-width
  space between them are `AnnLee`.

Any other difference counts. `AnnLee`, `Ann-Lee`, `A. Lee` and `Lee Ann` don't match `Ann Lee`, and
`Sian` doesn't match `Siân`. Nor do `STRAUSS`, `YILMAZ` and `ALİ` match `Strauß`, `Yılmaz` and
`Ali`. A name with nothing but white space and invisible characters is blank, and matches nothing.

A donor's declarations, cancellations and yearly limit on benefits apply to all of their gifts,
however the name is written on each. **So two people with matching names need something added, such
as a postcode, to tell them apart.** Add it on their gifts, declarations and cancellations alike.

The report and the JSON show each gift's donor as it's written on that gift, though the report has a
space for each tab. The records file is never rewritten. Gift ids are matched exactly, so `G1` and
`g1` are different gifts.

## What's refused

When the program refuses, it names the first fault that it finds, and saves nothing. The exit code
is 1 for faulty contents or a change that can't be made, and 2 for a wrong option or a file that
can't be read or saved. Code 3 means that output was lost, and its message says if anything was
saved.

A file can't be read as records or claims if a field is unknown, missing or repeated, or if a value
is outside its limits. For example, an amount can't be negative, periods have to be in order, and a
declaration or a cancellation can't have a blank donor.

### Faults in the records and past claims

Files that can be read are still refused for any of these faults, whether you ask for a claim, the
history, a withdrawal or a rejection. Files that an earlier version accepted may have some of them.

- A cancellation's name matches that of no declaration.
- Two gifts share an id.
- A refund, a benefit, an entry in `disallowed` or a line of a past claim, even a dropped one, names
  an unknown gift.
- A gift is older than the scheme's first period.
- A gift's refunds come to more than the gift.
- The past claims aren't numbered 1, 2, 3 and so on.
- A past claim that isn't withdrawn is dated after the new one. This only stops a new claim.
- A claim's `rejected` names a gift twice, or names one that has no line in that claim.
- The past claims, without their dropped lines, repay more for a gift than they claimed.
- A line that isn't dropped, even one for 0.00, is for a gift that's dated after its claim.

So a gift that was ever claimed has to stay in the records. If it was entered by mistake, set its
amount to 0.

A change is judged by the files as they'd be after it. So withdrawing a claim that repaid too much
mends them, and an addition can't be dropped if that leaves more repaid for its gift than was
received. A change is also refused if there's no such claim or it's withdrawn, or if a gift has no
line in it or is already rejected there.

Beyond nine trillion, an amount or a total that's too large to work with is refused, and never
wraps. For the history, that includes the total of a withdrawn claim.

### Mending a slip

**`a cancellation names "A Lee", who has no declaration`.** That cancellation would end nothing, so
the donor's gifts might still be claimed. Find their declaration, and write the name in the same way
on it, on the cancellation and on their gifts. Its dates don't matter. If it was never entered,
enter it. If the donor never signed one, take the cancellation out.

**`claim 1 has a line for gift G1, which is dated after that claim`.** An addition or a repayment
can't be older than its gift, though the same day is fine, and dropped lines don't count.

- If the id was reused, as when a spreadsheet is renumbered, put the old gift back under the id that
  it was claimed with. Give the new gift an id that was never used, and move its refunds, benefits
  and any entry in `disallowed` to that id.
- If the gift's date or the claim's was mistyped, correct it.
- If the claim was never sent or the line was turned down, withdraw or reject it. Don't do that just
  to get past the refusal: money that you really received would no longer count. A change is refused
  while another such line is left, so if several claims have them, mark each `withdrawn` or
  `rejected` in the claims file by hand.

**These checks can't catch every wrong name or reused id.** A cancellation under the name of another
declaration ends that one, and leaves the donor's own. A wrong name on a gift or a declaration isn't
refused, and can leave a gift with no declaration, or with someone else's. A gift with none is
repaid if it was claimed, and otherwise only shows near its deadline or with `--explain`. And a
reused id passes if the new gift is no later than the claims that name it, so never renumber a gift
that was claimed.

## The library

The main entry point is `prepare` in topup.stet. It uses no files and no clock, and fails with a
`Problem` if its input contradicts itself. In your own project, run `stet add DIR station/topup`,
where DIR is this folder, and then:

```stet
import time { Date }
import station/topup { Claim, Records, prepare }

pub fn make_claim(records: Records, edit past: List<Claim>, today: Date) {
  review = prepare(records, past, today, warning_days: 60)
  Console.print("add {review.added}, repay {review.repaid}")
  for warning in review.expiring { Console.print("{warning.gift.id} by {warning.deadline}") }
  for risk in review.at_risk { Console.print("{risk.gift.id} could lose {risk.top_up}") }
  if not review.next_claim.is_empty() { past.push(review.next_claim) }
}
```

**Read the files with `json.decode_strict`,** as in `json.decode_strict<List<Claim>>(bytes)`. A
plain `json.decode` skips a field that it doesn't know, so a misspelled `additions` would have its
gifts claimed again.

`history(records, past, today)`, `withdraw(records, past, number, today)` and
`reject(records, past, number, gift_ids, today)` each return a `History`, with an `Outcome` for each
claim and the total `held`. To keep a change, use its `claims()` as your past claims from then on.

## What's proved, and what's tested

A rule that's proved holds for every input, and one that's tested holds for the inputs that were
tried. The proofs start from the values that the library is given. They can't tell whether the
records are true, or whether the latest claim is missing from the claims file.

### Proved

**The right gifts are claimed.** A gift is claimed only if it has a donor, a signed and uncanceled
declaration covers its date, its benefits are within both limits, it isn't disallowed, and its
deadline hasn't passed. Each gift is given the verdict that the records imply, and gifts use up the
yearly limit oldest first. The deadline is applied to the new claim only, so a past claim that was
made too late isn't repaid.

**The amounts are right.** A top-up is at the rate of its gift's date, on the part that wasn't
refunded, rounded down. For each gift, the claim repays exactly what you hold beyond what it earns,
and adds exactly what's missing unless it's too old. Dropped lines count for nothing. So once a
claim is added to the past claims, and no more lines are dropped, the next one has nothing for a
gift whose verdict, amounts and deadline haven't changed.

**The claim is in good order.** It has the next number, its totals are the sums of its lines, and no
line is older than its gift. It counts as empty just when it adds and repays nothing. A repayment
says that it's too old to claim again just when its gift's deadline has passed.

**The warnings are complete.** A gift is listed as about to become too old just when its deadline is
within the warning period, and it has a top-up to claim, or would have with a declaration. The gifts
at risk are just those that would earn less if the listed donors declared all their gifts in those
tax years. A disallowed gift is in neither list, and no warning changes an amount in the claim.

**Names are matched by their words.** Two names that aren't blank are one donor just when they have
the same words in the same order, once Unicode's tables have taken out invisible characters, split
off accents and made capitals small. What those tables say is only tested.

**The history adds up, and nothing is erased.** Its totals are the sums of the claims' lines. A
withdrawal or a rejection changes only what was asked for, and is refused for a claim that's missing
or withdrawn.

**Just the faulty input is refused.** The library refuses all that has one of the [faults listed
above](#faults-in-the-records-and-past-claims). It accepts all else, as long as the gifts, the
benefits and the lines of past claims each total at most nine trillion. It never panics or runs
forever.

**The command changes no file without `--record`,** and a new claim uses the date and the warning
period from its options.

### Only tested

- Reading the options and the files is only tested, and so is handing the library all of the
  records, the past claims and the change that was asked for. Each value's own limits are checked as
  the program runs.
- All that's printed is only tested. That covers the report, its Amounts, what each warning asks
  for, the history, the JSON, the exit codes and which fault a refusal names.
- The reasons in the lines' notes are only tested. So is the order of the lines and of the gifts
  about to become too old, and that a gift is at most once in each of those lists.
- Which characters are white space, invisible, capitals or other ways to type an accent is only
  tested, and so is which names are blank. One test tries every character in Unicode.
- Saving is only tested. The tests show that `--record` saves what was printed and keeps all that
  was there, whole or not at all, through crashes and simultaneous runs.

## Working on the code

topup.stet has the library's entry points and the claims that prove the rules above. `prepare` tests
the gifts (src/gifts.stet), checks the past claims (src/past_claims.stet), makes the next claim
(src/corrections.stet), and finds the two warnings (src/deadlines.stet and src/risks.stet). The
command is src/main.stet. NOTES.md has the rules that must always hold, and the finer ones.

The command's tests are in src/main.tests and src/command/. src/model.tests compares generated
histories with a separate, slow model. test/large.py makes and changes claims on 200,000 gifts, and
test/caller.sh uses the library from another project. To check everything, run:

    stet prove --thorough
    stet test --thorough --scripts
